// Checks that each quoted word is exactly one level deeper than it was.

import mail_reply { Answer, Options }
import ./helpers/bodies { credited }
import ./helpers/replies { answered, from_ann, whole }

const fragments: List<Text> = [
  "\n",
  "\n> ",
  "\n>> ",
  "\n > ",
  " ",
  "   ",
  "\t",
  ">",
  " > ",
  "- ",
  "1. ",
  "-- ",
  "word",
  "é日",
  "a long stretch of text that soon fills up a line ",
]

test "quoting a whole message puts each word one level deeper" (picks: List<u8>, narrow: u8) {
  text = "Start " + picks.map(pick => fragments[pick % fragments.size]).join("")
  original = from_ann(text, each(:fixed, :flowed))
  options = Options { attribution: "", width: narrow % 80 + 1 }
  reply = answered(original, whole, options)
  expect credited(reply) == credited(text).map(((depth, word)) => (depth + 1, word))
}

// Lists each word with the number of marks that a person would see before its line's text.
fn as_seen(text: Str) -> List<(Int, Text)> {
  shown = text.replace("\u{a0}", " ").replace("\u{3000}", " ").replace("\u{200f}", "")
  credited(shown.replace("Zoë>", ">").replace("|", ">"))
}

test "each word is seen one level deeper, whatever marks it" (picks: List<(u8, u8)>, narrow: u8) {
  gaps = [" ", " \n", "\n", "\n ", "\n\u{a0}", "\n\u{200f}", " \u{3000}", " \u{200f}", " \u{a0} "]
  pieces = [">", ">>", "|", "Zoë>", "Zoë>>", "no", "a full line ".repeat(5) + "ends"]
  text = "Start" + picks.map(((gap, piece)) => "{gaps[gap % 9]}{pieces[piece % 7]}").join("")
  original = from_ann(text, each(:fixed, :flowed))
  options = Options { attribution: "", width: narrow % 80 + 1 }
  reply = answered(original, whole, options)
  expect as_seen(reply) == as_seen(text).map(((depth, word)) => (depth + 1, word))
}

test "a quotation of any depth goes one level deeper, and its answer isn't quoted" {
  depth = each(0, 1, 5, 6, 7, 30, 300)
  original = from_ann(">".repeat(depth) + " Who? When?")
  answers = [Answer { quote: :whole }, Answer { quote: :phrase("Who?"), text: "Me." }]
  reply = answered(original, answers, Options { attribution: "" })
  expect credited(reply) == [(depth + 1, "Who?"), (0, "Me."), (depth + 1, "When?")]
}
