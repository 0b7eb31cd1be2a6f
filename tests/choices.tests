// Checks what a phrase and `:latest` choose.

import mail_reply { Answer, Format, Options, passages }
import ./helpers/bodies { debate, late_order, nested, slashed }
import ./helpers/replies { answered, from_ann, latest, whole }

test "any body can be answered at any phrase in it" (
  text: Text,
  format: Format,
  from: u8,
  size: u8,
) {
  original = from_ann(text, format)
  for number, passage in passages(original) {
    phrase = passage.text.last_bytes(from).first_bytes(size)
    answers = [Answer { quote: :phrase_in(number, phrase), text: "Yes" }]
    reply = answered(original, answers) catch e {
      expect e
        == if phrase.trim().is_empty() {
          :phrase_not_found(phrase)
        } else {
          :ambiguous_phrase(phrase)
        }

      continue
    }

    expect reply.contains("\n\nYes\n")
  }
}

test "a long phrase is quoted to its end, in lines as wide as the caller allows" {
  words = List.filled_by(60, at => "word{at.zero_pad(2)}")
  answers = [Answer { quote: :phrase(words[10..50].join(" ")) }]
  options = Options { attribution: "", width: 141 }
  reply = answered(from_ann(words.join(" ")), answers, options)
  expect reply == "[...]\n> {words[10..30].join(" ")}\n> {words[30..50].join(" ")}\n[...]\n"
}

test "the latest message leaves out the signature and the history, and marks that" {
  from_list = slashed(
    "It still hasn't come. / Bob wrote: / > It's sent. / {"_".repeat(20)} / Unsubscribe at x.test/u7"
  )

  expect answered(from_ann(each(late_order, from_list)), [
    Answer { quote: :latest, text: "Sorry." },
  ]) == "Ann wrote:\n> It still hasn't come.\n\nSorry.\n\n[...]\n"
  expect answered(from_ann(each(nested(101), "Help!\n-- \nAnn")), latest)
    == "Ann wrote:\n> Help!\n[...]\n"
}

test "the latest message keeps the quotations that its author answered" {
  expect answered(from_ann(debate), latest) == answered(from_ann(debate), whole)
}

test "the latest message is the whole one if its author wrote no text" {
  expect answered(from_ann("Bob wrote:\n> It's sent."), latest)
    == "Ann wrote:\n> Bob wrote:\n>> It's sent.\n"
  expect answered(from_ann(""), latest) == ""
}

test "the latest message mixes with other choices" {
  expect answered(
    from_ann(late_order),
    [Answer { quote: :phrase("refund"), text: "Done." }] + latest,
  ) == """
    Ann wrote:
    > It still hasn't come.
    [...]
    > From: Bob <bob@x.test>
    [...]
    >> refund.

    Done.

    [...]

    """
}
