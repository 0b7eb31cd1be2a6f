// Checks that what's on a blank line makes no difference to any rule.

import mail_reply { Answer, Format, Message }
import ./helpers/replies { answered, from_ann }

table Piece | text: Str {
  blank     | ""
  words     | "Pay 10\u{a0}EUR."
  flowing   | "It goes on "
  full      | "This line is so long that the next word would not have fitted onto"
  wrote     | "Bob wrote:"
  dashes    | "-- "
  heading   | "From: Bob\nSent: Monday\nSubject: Van"
  history   | "From: Bob\nSent: Monday\nSubject: Van\n\nHello."
}

table Filler | text: Str {
  no_break   | "\u{a0}"
  space      | " "
  tab        | "\t"
}

type Marks = Int where 0 <= it <= 2

// Writes the pieces, with their fillers on each blank line or with nothing there.
fn written(pieces: [(Marks, Piece, List<Filler>)], format: Format, is_filled: Bool) -> Message {
  var body = ""
  for (marks, piece, fillers) in pieces {
    filling = if is_filled { fillers.map(filler => filler.text).join("") } else { "" }
    for line in piece.text.split('\n') {
      body.add(">".repeat(marks) + (if line == "" { filling[..] } else { line }) + "\n")
    }
  }

  from_ann(body, format)
}

test "blank lines give the same passages and the same reply, whatever spaces they have" (
  drawn: List<(Marks, Piece, List<Filler>)>,
  format: Format,
) {
  pieces = drawn.first_items(100)  // So that no history is too deep to quote.
  (empty, filled) = (written(pieces, format, false), written(pieces, format, true))
  passages = mail_reply.passages(empty)
  expect mail_reply.passages(filled) == passages

  var answers: List<Answer> = [Answer { quote: :whole }, Answer { quote: :latest, text: "No." }]
  if not passages.is_empty() { answers.push(Answer { quote: :passage(passages.size - 1) }) }
  for answer in answers {
    expect answered(filled, [answer]) == answered(empty, [answer])
  }
}
