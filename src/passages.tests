import /tests/helpers/bodies { late_order, slashed }

// Describes each passage as its depth and its text.
fn outline(body: Str, format: Format = :fixed) -> List<Text> {
  read(body, format).map(passage => "{passage.depth} {passage.text}")
}

const full = "This line is so long that the next word would not have fitted onto"

expect outline(each("", "\n \n", ">\n> > \n")).is_empty()

test "a line is blank only if it has nothing but no-break spaces, spaces and tabs" {
  format = each(Format.all)
  expect outline("a \n{each("", ">", ">> ")}\u{a0}\t \u{a0} \nb", format) == ["0 a", "0 b"]

  for code in 0xa1..0x3100 {
    if code is 0x2028 | 0x2029 { continue }  // These become spaces.
    text = "\u{a0}{Char(code)}\u{a0}"
    expect outline(text, format) == ["0 {text}"]
  }
}

test "blank lines separate passages" {
  expect read("\na\n\n>\n> b\n>     c\n\n", :fixed) == [
    Passage { depth: 0, text: "a" },
    Passage { depth: 1, text: "b", follows_blank: true },
    Passage { depth: 1, text: "    c", is_preformatted: true },
  ]
}

test "a full line runs on, and a short one or an unwrapped one doesn't" {
  expect outline("{full}\nit.\nThanks,\nAnn") == ["0 {full} it.", "0 Thanks,", "0 Ann"]
  expect outline("> > {full}\n>> it.") == ["2 {full} it."]
  expect outline("{full} {full}\nAnn") == ["0 {full} {full}", "0 Ann"]
}

test "lines of different depths are never joined" {
  expect outline("> {full} \nit. \n>> Yes", each(Format.all)) == ["1 {full}", "0 it.", "2 Yes"]
}

test "a list item runs on under its text" {
  expect outline("10. {full}\n    it.\n• {full}\n  it.") == ["0 10. {full} it.", "0 • {full} it."]
}

test "a year at the end of a sentence isn't a list item's number" {
  expect outline("{full}\n2027. So") == ["0 {full} 2027. So"]
  expect outline("{full}\n202. So") == ["0 {full}", "0 202. So"]
}

test "items, code, tables, labels and rules keep their own lines" {
  line =
    each("- a", "2) a", "    a()", "\ta()", "a   b", "Sent: today", "--", "-----Original", " > a")
  expect outline("{full}\n{line}") == ["0 {full}", "0 {line}"]
  expect outline("    {full}\nit") == ["0     {full}", "0 it"]
}

fn kept_whole(body: Str, format: Format = :fixed) -> List<Text> {
  read(slashed(body), format).filter(each => each.is_preformatted).map(each => each.text)
}

test "a patch lasts until other text or another depth" {
  expect kept_whole("+a / @@ -1 / -b /  / \u{a0}c / {each("d", "> +d")} / +e")
    == ["@@ -1", "-b", "\u{a0}c"]
  expect kept_whole("{each("@@ 1", " @@ -1", "See @@ -1")} / -a / +b").is_empty()
  expect outline("@@ -1\n+{full}\nit.") == ["0 @@ -1", "0 +{full}", "0 it."]
}

test "a line of a patch that flowed text broke is mended, and the patch goes on" {
  expect kept_whole("@@ -1 / -int  / size; / +b", :flowed) == ["@@ -1", "-int size;", "+b"]
  expect kept_whole("@@ -1 / -si  / ze; / +b", :flowed_delsp) == ["@@ -1", "-size;", "+b"]
}

test "flowed text runs on where a line ends with a space" {
  expect outline("> a \n> b\n> c \n-- \nAnn \n-- ", :flowed)
    == ["1 a b", "1 c", "0 --", "0 Ann", "0 --"]
  expect outline("un \nbroken  \nwords \n  too", :flowed_delsp) == ["0 unbroken words too"]
}

test "a flowed line that looks quoted stands alone" {
  expect outline("> Bob: \n> > yes \n> no", :flowed) == ["1 Bob:", "1 > yes", "1 no"]
}

test "a word that was split is joined, even if its end looks like a mark" {
  end = each("html>", "|b>")
  expect outline("<http://x.test/a. \n {end}", :flowed_delsp) == ["0 <http://x.test/a.{end}"]
  expect outline("> Bob: \n> > yes", :flowed_delsp) == ["1 Bob:", "1 > yes"]
}

test "a line that looks quoted takes in the rest of a word, and nothing else" {
  expect outline("Bob> ye \ns  \nNo.", :flowed_delsp) == ["0 Bob> yes", "0 No."]
  expect outline("{each("<a> b", "<a b", "b<>")} \n > yes", :flowed_delsp).size == 2
  expect outline("<a \n > yes", :flowed).size == 2
}

test "every kind of line ending is understood" {
  end = each("\n", "\r\n", "\r")
  expect outline("\u{feff}> a{end}b{end}") == ["1 a", "0 b"]
}

test "a character that some viewers break at can't move words out of their quotation" {
  expect outline("> a{each("\u{b}", "\u{c}", "\u{85}", "\u{2028}", "\u{2029}", "\u{1b}")}b")
    == ["1 a b"]
}

test "a control character at the end of a flowed line doesn't make it run on" {
  expect outline("not\u{85}\nable", each(:flowed_delsp, :flowed)) == ["0 not", "0 able"]
}

fn depths(body: Str) -> Text {
  read(slashed(body), :fixed).map(each => "{each.depth}").join("")
}

const heading = "From: Carol / Sent: Sunday / Subject: Van"
const quoted_heading = "> From: Carol / > Sent: Sunday / > Subject: Van"

test "history ends at the first text with fewer marks than its heading" {
  expect depths("> See below. / {quoted_heading} / > / > It's booked. / Thanks.") == "111120"
  expect depths("> a / {quoted_heading} /  / > b /  / >> c / > d / e / > f") == "111123201"
}

test "a heading deepens nothing where marks already do" {
  expect depths("{quoted_heading} / > / > It's booked. / Thanks.") == "11110"
  expect depths("a / > / > ---- / {quoted_heading} / > / > b") == "011111"
  expect depths("{heading} /  / > a / b") == "00010"
}

test "a heading needs a date and a subject below its From" {
  expect depths("From: London / To: Paris / Date: 4 May /  / Can I change this?") == "0000"
  expect depths("Date: 4 May / From: Bob / Subject: Van /  / a") == "0000"
  expect depths("-- Forwarded -- / Subject: Van / Date: 4 May / From: Bob / To: Ann /  / a")
    == "000000"
  expect depths("From: Bob / Date: 4 May /  / Subject: Van /  / a") == "0000"
  expect depths("From: Bob / Subject: Van / To: Ann / Date: 4 May /  / a") == "00001"
}

test "a second From is just more of a heading" {
  expect depths("{heading} / {heading} /  / a") == "0000001"
}

test "a heading and its From line each begin a passage in flowed text" {
  expect outline(slashed("a  / ---  / {heading} /  / b  / c"), :flowed)
    == ["0 a", "0 ---", "0 From: Carol", "0 Sent: Sunday", "0 Subject: Van", "1 b c"]
}

// Gives the first letter of each passage's role.
fn initials(body: Str, format: Format = :fixed, marks_only: Bool = false) -> Text {
  read(slashed(body), format, marks_only).map(each => "{each.role.name.first_bytes(1)}").join("")
}

test "each passage has a role" {
  expect initials(late_order) == "tsshihhtihht"
  expect initials(late_order, marks_only: true) == "tsssssssssss"
  expect initials("From: London / To: Paris / Date: 4 May /  / Can I change this?") == "tttt"
  expect initials("{quoted_heading} / > / > It's booked. / Thanks.") == "ttttt"
}

test "a heading that deepens nothing is still a heading" {
  expect initials("{heading} /  / > a") == "ihht"
  expect initials("{quoted_heading} / {each(">> a", "a")}") == "ihht"
  expect initials(quoted_heading) == "ihh"
}

test "a quoted From line is an introduction if its paragraph is cut short above deeper text" {
  cut = "> From: Bob / > Sent: Sunday / [...] / > Subject: Van / > / >> a"
  expect initials(cut) == "itttt" and depths(cut) == "11012" and inside_ones(cut).is_empty()
  expect initials(cut, marks_only: true) == "ttttt"
  expect initials("> From: London / Booked. / > Thanks.") == "ttt"
  expect initials("> From: London / {each("> / > To: Paris", ">> When?")} / >> a") == "ttt"
  expect initials("From: London / > When?") == "tt"

  // This is the limit that README.md gives.
  expect initials("> From: London / Booked. / >> When?") == "itt"
}

test "a passage outside a heading is an introduction if it ends as one" {
  verb = each("wrote:", "writes:")
  expect initials("Bob {verb} / > {full} / > {verb} / Bob {verb} no") == "iit"
  expect initials("Bob {verb}", marks_only: true) == "i"
  expect initials("{heading} {verb}") == "ihh"
}

// Gives the numbers of the introductions that are inside their quotations.
fn inside_ones(body: Str, format: Format = :fixed, marks_only: Bool = false) -> List<Int> {
  var numbers = List<Int>()
  for number, passage in read(slashed(body), format, marks_only) {
    if passage.is_inside { numbers.push(number) }
  }

  numbers
}

test "an introduction is inside if it opens a quotation that goes on with the same marks" {
  expect inside_ones("a / > / > Bob {each("wrote:", "writes:")} / >> / b / > c") == [1]
  expect inside_ones(
    each(
      "Bob wrote: / a",
      "> a /  / > Bob wrote: / > b",
      "> Bob wrote: / >> a / > b",
      "> Bob wrote: / a",
    )
  ).is_empty()
}

test "an introduction that was wrapped is still inside" {
  expect inside_ones("a / > {full}  / > wrote: / > b", each(Format.all)) == [1]
}

test "only marks decide whether an introduction is inside, and not what headings add" {
  expect inside_ones("{heading} /  / Bob wrote: / a / > Dan wrote: / b / > c") == [5]
}

test "a heading is never inside its quotation, even if its From line ends as an introduction" {
  body = "> From: Bob wrote: / > Sent: Sunday / > Subject: Van / >> a"
  expect inside_ones(body).is_empty()
  expect inside_ones(body, marks_only: true) == [0]
}

test "nothing is joined on after an introduction" {
  expect outline("{full} wrote: \nit.", each(Format.all)) == ["0 {full} wrote:", "0 it."]
  expect outline("Bob wro \nte: \nit.", :flowed_delsp) == ["0 Bob wrote:", "0 it."]
}

test "a signature begins with two hyphens or twenty underscores, even in flowed text" {
  expect initials("a  / {each("--", "--   ", "_".repeat(20))} /  / b", each(Format.all)) == "tss"
  expect initials("a / {each("---", " --", "-- b", "_".repeat(19))} / b") == "ttt"
}

test "a signature ends at an introduction, a heading or a change of depth" {
  expect initials("-- / a / > / b / Bob wrote: / c") == "sssit"
  expect initials("-- / a / -- / {heading} /  / b") == "sshihht"
  expect initials("> -- / > a / b / > c") == "sstt"
}
