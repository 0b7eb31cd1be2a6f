// Checks how the history below a heading is quoted, and the limit on its depth.

import mail_reply { Answer, Message, passages }
import ./helpers/bodies { late_order, nested }
import ./helpers/replies { answered, from_ann, quoting, whole }

test "headings deepen the history below them, unless the message is read by its marks only" {
  expect passages(from_ann(late_order)).map(passage => passage.depth)
    == [0, 0, 0, 0, 0, 0, 0, 1, 1, 1, 1, 2]
  expect passages(Message { ..from_ann(late_order), marks_only: true })
      .map(passage => passage.depth)
    == List.filled(12, 0)
}

test "history is quoted with marks, and isn't deepened again when the reply is read" {
  text = answered(from_ann(late_order), whole)
  expect text.contains("\n>> We promise a full refund.\n") and text.contains("\n>>> Is it late?\n")
  expect not text.contains("[...]")

  again = passages(from_ann(text)).map(passage => "{passage.depth} {passage.text}")
  expect again.has("2 We promise a full refund.") and again.has("3 Is it late?")
}

test "words below more than 100 headings can't be quoted" {
  expect answered(from_ann(nested(100)), whole).ends_with("\n{">".repeat(101)} Hello.\n")
  expect answered(from_ann(nested(101)), whole) fails :history_too_deep
  expect answered(from_ann(nested(101) + "x y z"), [
    Answer { quote: :phrase(each("x", "y z")) },
  ]) fails :history_too_deep
  expect answered(from_ann(nested(101)), [Answer { quote: :passages(0, 403) }])
    .ends_with(" Van\n[...]\n")
}

test "marks don't count toward the limit on history" {
  expect answered(from_ann(nested(100) + ">> Deep."), whole)
    .ends_with("\n{">".repeat(103)} Deep.\n")
  expect answered(Message { ..from_ann(nested(101)), marks_only: true }, whole)
    .ends_with("\n> Hello.\n")
}

test "the limit on history covers an introduction that wasn't chosen" {
  history = (nested(101) + "Dan wrote:").lines().map(line => "> {line}\n").join("")
  text = "{history}Mine.\n{">".repeat(200)} Deep."
  expect answered(from_ann(text), quoting("Deep.")) fails :history_too_deep
}
