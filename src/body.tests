import ./passages
import ./wrapping
import /tests/helpers/bodies { credited }

const bare = Frame { opening: "", attribution: "", omission_mark: "[...]", closing: "" }

fn reply(original: Str, answers: [Answer], frame: Frame = bare) -> Text {
  wrapping.write(lay_out(passages.read(original, :fixed), answers, frame), 72)
}

test "answers follow their passages, in the original's order" {
  answers = [Answer { quote: :passage(3), text: "D!" }, Answer { quote: :passage(1), text: "B!" }]
  frame = Frame { ..bare, opening: "Hi,", attribution: "Ann wrote:", closing: "-- \nMe\n" }
  expect reply("a\n\nb\n\nc\n\n> d\n\ne", answers, frame)
    == "Hi,\n\nAnn wrote:\n[...]\n> b\n\nB!\n\n[...]\n>> d\n\nD!\n\n[...]\n\n-- \nMe\n"
}

test "a whole message keeps its blank lines, and has no omission mark" {
  expect reply("> a\n>\n> b\n\n\nc\nd\n", [Answer { quote: :whole }])
    == ">> a\n>>\n>> b\n>\n> c\n> d\n"
}

test "an answer can go in the middle of a quoted line, and both halves keep their depth" {
  answers = [Answer { quote: :whole }, Answer { quote: :phrase("When?"), text: "Now." }]
  expect reply("> Who? When? Why?", answers) == ">> Who? When?\n\nNow.\n\n>> Why?\n"
}

test "words that are left out of a passage are marked" {
  expect reply("Who? When? Why?", [Answer { quote: :phrase("When?") }]) == "[...]\n> When?\n[...]\n"
}

test "two answers to one passage keep their order, and quote it once" {
  answers = [Answer { quote: :passage(0), text: "Z" }, Answer { quote: :passage(0), text: "A" }]
  expect reply("a", answers) == "> a\n\nZ\n\nA\n"
}

test "with nothing to quote there's no attribution or mark" {
  frame = Frame { ..bare, opening: "Thanks.", attribution: "Ann wrote:" }
  expect reply("a", [], frame) == "Thanks.\n"
  expect reply("", [Answer { quote: :whole, text: "Empty?" }], frame) == "Thanks.\n\nEmpty?\n"
  expect reply("a", []) == ""
}

test "an answer keeps its lines, and can't pass for a quotation" {
  answer = Answer { quote: :whole, text: "\n>5 of them.\r> I agree\r\n\r\n    code()  \n\n" }
  expect reply("a", [answer]) == "> a\n\n >5 of them.\n > I agree\n\n    code()\n"
}

expect reply("a", [Answer { quote: :whole, text: "\u{a0}\nb" }]) == "> a\n\n\u{a0}\nb\n"

test "another kind of quotation isn't run together with the author's answer to it" {
  mark = each("\u{a0}>", "|", "Bob>")
  promise = "{mark} I promise to pay the whole of the bill by Friday, and to send the goods"
  expect reply("{promise}\nNo, I won't.", [Answer { quote: :whole }])
    == "> {promise}\n> No, I won't.\n"
}

// The model works on numbered words, and knows nothing of passages or wrapping.
type Few = Int where 0 <= it <= 3
type Position = Int where 0 <= it <= 40
type Gap = space | line | blank_line | depth(Few)
type Pick { from: Position, length: Position, has_text: Bool }

test "matches a word-by-word model" (gaps: List<Gap>, picks: List<Pick>, width: Position) {
  var original = "w0-padding.", words: List<Text> = ["w0-padding."], depths: List<Int> = [0]
  for gap in gaps {
    depth = if gap is :depth(new) { new } else { depths[depths.size - 1] }
    if gap == :blank_line { original.add("\n") }
    original.add(if gap == :space { " " } else { "\n" + "> ".repeat(depth) })
    words.push("w{words.size}-padding.")
    depths.push(depth)
    original.add(words[words.size - 1])
  }

  ranges = picks.map(pick => {
    first = pick.from % words.size
    (first, min(first + pick.length % 5, words.size - 1))
  })

  answers = List.filled_by(picks.size, number => Answer {
    quote: :phrase(words[ranges[number].0..ranges[number].1 + 1].join(" ")),
    text: if picks[number].has_text { "answer{number}" } else { "" },
  })

  var expected = List<(Int, Text)>()
  for at, word in words {
    if ranges.any(((first, last)) => first <= at <= last) {
      expected.push((depths[at] + 1, word))
    } else if not picks.is_empty() and expected.last() != (0, "[...]") {
      expected.push((0, "[...]"))
    }

    for number, pick in picks {
      if pick.has_text and ranges[number].1 == at { expected.push((0, "answer{number}")) }
    }
  }

  blocks = lay_out(passages.read(original, :fixed), answers, bare)
  expect credited(wrapping.write(blocks, width + 1)) == expected
}
