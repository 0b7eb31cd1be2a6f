fn wrapped(depth: Size, text: Str, width: Width) -> Text { write([Block { depth, text }], width) }

test "the marks count toward the width, and a line may fill it exactly" {
  expect wrapped(2, "one two three", 10) == ">> one two\n>> three\n"
  expect wrapped(2, "one two three", 9) == ">> one\n>> two\n>> three\n"
  expect wrapped(0, "one.  Two three", 9) == "one.  Two\nthree\n"
}

test "a list item hangs from its bullet" {
  expect wrapped(1, "1. one two three", 12) == "> 1. one two\n>    three\n"
  expect wrapped(0, "• elephants two", 8) == "• elephants\n  two\n"
}

test "a word that looks like a quote mark never begins a line" {
  expect wrapped(1, "if size > 5 then", 10) == "> if\n> size > 5\n> then\n"
}

test "a quote mark never begins a line, even with something invisible before it" {
  gap = each("\u{200b}", "\u{a0}", "\u{a0} ")
  expect wrapped(1, "elephants {gap}> five", 10) == "> elephants {gap}>\n> five\n"
}

test "a run of invisible words is still wrapped" {
  expect wrapped(0, "ab \u{a0} \u{a0} c", 2) == "ab\n\u{a0}\n\u{a0}\nc\n"
}

test "a long link stays in one piece" {
  expect wrapped(1, "see https://x.test/long now", 10) == "> see\n> https://x.test/long\n> now\n"
}

test "width is measured in columns" {
  expect wrapped(0, "ééé ééé 日本語 日本", 7) == "ééé ééé\n日本語\n日本\n"
}

test "preformatted text and blank lines are written as they are" {
  blocks = [Block { depth: 1, text: "  a   b c", is_preformatted: true }, Block { depth: 2 }]
  expect write(blocks, 4) == ">   a   b c\n>>\n"
}

test "deep marks don't multiply the size of a paragraph" {
  expect wrapped(2000, "a ".repeat(2000), 72).size < 12_000
}

table Word | text: Str {
  short    | "a"
  long     | "elephant"
  mark     | ">"
  marked   | ">b"
  bullet   | "-"
  wide     | "日本"
  gap      | ""
}

test "words keep their order and depth" (words: List<Word>, depth: u8, narrow: u8) {
  text = "start " + words.map(word => word.text).join(" ")
  var found = List<Text>()
  for line in wrapped(depth % 5, text, narrow % 30 + 1).lines() {
    // This reader takes any ">" before the first word for a mark, as the most lenient clients do.
    rest = line.trim_start_chars(ascii_set("> "))
    expect line.count(">") - rest.count(">") == depth % 5
    found += rest.words().map(word => copy word)
  }

  expect found.join(" ") == text.words().list().join(" ")
}

test "wrapping never makes a heading" {
  expect wrapped(1, "See From: Bob Date: Sunday Subject: Van", 1)
    == "> See From:\n> Bob Date:\n> Sunday Subject:\n> Van\n"
  expect wrapped(1, "See From: Bob Date: Sunday", 1) == "> See\n> From:\n> Bob\n> Date:\n> Sunday\n"

  lines: List<Text> = ["--- Forwarded ---", "From:", "Date:", "Subject:"]
  expect write(lines.map(text => Block { depth: 2, text }), 1).starts_with(">> --- Forwarded ---\n")
}

test "a row never ends as an introduction, even if it then passes the width" {
  expect wrapped(1, "so Bob wrote: no more", 14) == "> so Bob\n> wrote: no\n> more\n"
  expect wrapped(0, "Bob writes: elephants", 12) == "Bob\nwrites: elephants\n"
}

test "wrapping never ends a heading with a line of no-break spaces" {
  lines: List<Text> = ["From:", "Date:", "Subject: \u{a0} \u{a0} Van \u{a0}", "\u{a0} \u{a0} a b"]
  expect write(lines.map(text => Block { depth: 0, text }), 1)
    == "From:\nDate:\nSubject:\n~ ~ Van ~\n~ ~ a\nb\n".replace("~", "\u{a0}")
}
