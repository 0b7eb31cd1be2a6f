// Checks that what's on a blank line makes no difference to any rule.

import mail_reply { Answer, Format, Message, passages }
import ./helpers/bodies { spaced }
import ./helpers/replies { answered, from_ann, latest, whole }

test "a line with only a no-break space ends a heading" {
  text = spaced(
    "It still hasn't come. / ~ / From: Bob / Sent: Monday / Subject: Order 7 / ~ / We promise a full refund."
  )

  original = from_ann(text, each(Format.all))
  expect passages(original).size == 5
  expect answered(original, [Answer { quote: :phrase("full refund."), text: "No." }])
    == "Ann wrote:\n[...]\n> From: Bob\n[...]\n>> full refund.\n\nNo.\n"
}

test "a line with only a no-break space isn't the author's latest text" {
  expect answered(from_ann(spaced("Thanks. / Bob wrote: / > It's sent. / ~")), latest)
    == "Ann wrote:\n> Thanks.\n[...]\n"
}

test "no-break spaces are kept only on a line that has something else" {
  expect answered(from_ann(spaced("Pay 10~EUR. / ~ ~ / Thanks.")), whole)
    == spaced("Ann wrote: / > Pay 10~EUR. / > / > Thanks.\n")
}

test "a choice that ends beside a no-break space doesn't end a heading" {
  text = spaced("Help! / From: Bob ~ / Sent: 1 / Subject: Van ~ / ~ To: Ann /  / Hello.")
  answers = [
    Answer { quote: :whole },
    Answer { quote: :phrase(each("Bob", "Van", "Van \u{a0} \u{a0}")) },
  ]
  expect answered(from_ann(text), answers) == answered(from_ann(text), answers[..1])
}

table Piece | text: Str {
  blank     | ""
  words     | "Pay 10\u{a0}EUR."
  flowing   | "It goes on "
  full      | "This line is so long that the next word would not have fitted onto"
  wrote     | "Bob wrote:"
  dashes    | "-- "
  heading   | "From: Bob\nSent: Monday\nSubject: Van"
  history   | "From: Bob\nSent: Monday\nSubject: Van\n\nHello."
}

table Filler | text: Str {
  no_break   | "\u{a0}"
  space      | " "
  tab        | "\t"
}

type Marks = Int where 0 <= it <= 2

// Writes the pieces, with their fillers on each blank line or with nothing there.
fn written(pieces: [(Marks, Piece, List<Filler>)], format: Format, is_filled: Bool) -> Message {
  var body = ""
  for (marks, piece, fillers) in pieces {
    filling = if is_filled { fillers.map(filler => filler.text).join("") } else { "" }
    for line in piece.text.split('\n') {
      body.add(">".repeat(marks) + (if line == "" { filling[..] } else { line }) + "\n")
    }
  }

  from_ann(body, format)
}

test "blank lines give the same passages and the same reply, whatever spaces they have" (
  drawn: List<(Marks, Piece, List<Filler>)>,
  format: Format,
) {
  pieces = drawn.first_items(100)  // So that no history is too deep to quote.
  (empty, filled) = (written(pieces, format, false), written(pieces, format, true))
  found = passages(empty)
  expect passages(filled) == found

  var answers: List<Answer> = [Answer { quote: :whole }, Answer { quote: :latest, text: "No." }]
  if not found.is_empty() { answers.push(Answer { quote: :passage(found.size - 1) }) }
  for answer in answers {
    expect answered(filled, [answer]) == answered(empty, [answer])
  }
}
