// Answers our own replies, as a colleague who was copied in would, and checks who is named.

import mail_reply { Answer, Options }
import ./helpers/bodies { slashed }
import ./helpers/replies { answered, from_ann, from_help, quoting, whole }

fn lines(text: Str) -> Text { slashed(text) + "\n" }

const refund = """
  Carol wrote:
  > No refunds.

  But see below.

  From: Bob
  Sent: Monday
  Subject: Refund

  I approve the refund.
  """

test "a name that a reply brought from a heading still introduces its speaker's words" {
  first = answered(from_ann(refund), quoting("No refunds.") + quoting("I approve the refund."))
  expect first == lines(
    "Ann wrote: / > Carol wrote: / >> No refunds. / [...] / > From: Bob / [...] / >> I approve the refund."
  )

  expect answered(from_help(first), quoting("I approve the refund.")) == lines(
    "Help wrote: / > Ann wrote: / [...] / >> From: Bob / [...] / >>> I approve the refund."
  )
}

test "each name that a reply brought from nested headings still introduces its speaker's words" {
  first = slashed(
    "Ann wrote: / [...] / > From: Bob / [...] / >> From: Carol / [...] / >>> Ship on Friday."
  )
  expect answered(from_help(first), quoting("Ship on Friday.")) == lines(
    "Help wrote: / > Ann wrote: / [...] / >> From: Bob / [...] / >>> From: Carol / [...] / >>>> Ship on Friday."
  )
}

test "a name from a heading lasts at any width, however much of the heading was quoted" {
  name = "Bob Featherstonehaugh <bob@x.test>"
  answers = each(quoting("I approve the refund."), whole)
  for width in 20..=100 {
    first = answered(from_ann(refund.replace("Bob", name)), answers, Options { width })
    expect answered(from_help(first), quoting("approve"))
      == lines("Help wrote: / > Ann wrote: / [...] / >> From: {name} / [...] / >>> approve / [...]")
  }
}

test "a name from a heading lasts if flowed text had run the heading's lines together" {
  body = "See below.\n\nFrom: Bob{each("", " ")}\nSent: Monday{each("", " ")}\nSubject: Van\n\nYes."
  answers = each(quoting("Yes."), whole)
  first = answered(from_ann(body, :flowed), answers)
  expect answered(from_help(first), quoting("Yes.")).contains("\n>> From: Bob")
}

const threat = """
  I asked about the refund again, and this is what your colleague wrote: no refunds. I think that is unfair.

  I will sue.
  """

test "wrapping doesn't give Ann's threat to a colleague whom she mentions" {
  verb = each("wrote:", "writes:")
  for width in 20..=100 {
    first = answered(from_ann(threat.replace("wrote:", verb)), whole, Options { width })
    expect first.lines()[1..].all(line => not line.ends_with(verb))
    expect answered(from_help(first), quoting("I will sue."))
      == lines("Help wrote: / > Ann wrote: / [...] / >> I will sue.")
  }
}

test "a phrase may still begin or end beside \"wrote:\"" {
  expect answered(from_ann(threat), quoting("no refunds."))
    == lines("Ann wrote: / [...] / > no refunds. / [...]")
  expect answered(from_ann(threat), quoting("colleague wrote:"))
    == lines("Ann wrote: / [...] / > colleague wrote: / [...]")
}

// Words that make a line an introduction if they end it or begin it, and some that don't.
table Word  | text: Str {
  short     | "a"
  long      | "elephants"
  wrote     | "wrote:"
  writes    | "writes:"
  overwrote | "overwrote:"
  from      | "From:"
  from_bob  | "From:Bob"
  mark      | ">"
  gap       | ""
}

// Each of these begins and ends with plain words, so it isn't an introduction as it's written.
fn sentence(words: [Word]) -> Text { "So {words.map(word => word.text).join(" ")} ends." }

// Lists the introductions that a reader finds in a body.
fn introductions(body: Str) -> List<Text> {
  mail_reply.passages(from_help(body))
    .filter(passage => passage.role == :introduction)
    .map(passage => passage.text)
}

test "wrapping makes no introduction, in quoted words or in ours" (
  theirs: List<Word>,
  ours: List<Word>,
  narrow: u8,
) {
  text = sentence(ours)
  options = Options { opening: text, closing: text, attribution: "", width: narrow % 80 + 1 }
  answers = [Answer { quote: :passage(0), text }, Answer { quote: :passage(1) }]
  first = answered(from_ann("{sentence(theirs)}\n> Earlier."), answers, options)
  expect introductions(first).is_empty()

  // Once they're quoted in turn, our own words have marks too.
  apart = List.filled_by(mail_reply.passages(from_help(first)).size, number => {
    Answer { quote: :passage(number), text: "Noted." }
  })

  expect introductions(answered(from_help(first), apart, Options { attribution: "" })).is_empty()
}

test "the break where a choice ends makes no introduction, if no answer goes there" (
  before: List<Word>,
  after: List<Word>,
) {
  start = "Start {before.map(word => word.text).join(" ")}"
  answers = quoting(start) + [Answer { quote: :passage(0) }, Answer { quote: :passage(2) }]
  body = slashed("{start} {after.map(word => word.text).join(" ")} ends. /  / Cut. / > Earlier.")
  expect introductions(answered(from_ann(body), answers, Options { attribution: "" })).is_empty()
}
