// Checks which names come with the words that are quoted.

import mail_reply { Answer, Mailbox, Message, passages }
import ./helpers/bodies { debate, late_order, slashed }
import ./helpers/replies { ann, answered, bob, from_ann, me, quoting, whole }

// The attribution, which introduces the message's author.

fn attribution_for(from: [Mailbox], date: Str = "") -> Text {
  original = Message { from, reply_to: [bob], to: [me], date, body: "a" }
  answered(original, whole).trim_suffix("\n> a\n")
}

expect attribution_for([Mailbox { ..ann, name: "Lee, Ann" }, bob])
  == "Lee, Ann and bob@x.test wrote:"

expect attribution_for([]) == "Someone wrote:"

test "an author whose name wouldn't show is named by their address" {
  blank = each(" ", "\u{1}", "\u{9f} \u{0}", "\u{a0}", "\u{200f}", "\u{3164}")
  expect attribution_for([Mailbox { ..ann, name: blank }], blank) == "ann@x.test wrote:"
}

test "a name or a date can't add a quotation" {
  expect attribution_for([Mailbox { ..ann, name: "> Ann\n> Yes" }]) == " > Ann > Yes wrote:"
  expect attribution_for([bob], "1\n> Yes") == "On 1 > Yes, bob@x.test wrote:"
}

// Introductions above their quotations.

test "a phrase from the history comes below the From lines that introduce it" {
  expect answered(from_ann(late_order), [Answer { quote: :phrase("Is it late?"), text: "Yes." }])
    == """
      Ann wrote:
      [...]
      > From: Bob <bob@x.test>
      [...]
      >> From: Carol <carol@x.test>
      [...]
      >>> Is it late?

      Yes.

      """
}

test "an introduction holds until the next one that's no deeper" {
  which = Answer { quote: :phrase("Use the van."), text: "Which?" }
  why = Answer { quote: :phrase("Paint it red."), text: "Why?" }
  expect answered(from_ann(debate), [which, why]) == """
    Ann wrote:
    > Bob wrote:
    >> Carol wrote:
    [...]
    >>> Use the van.

    Which?

    > Dan wrote:
    >>> Paint it red.

    Why?

    [...]

    """

  expect answered(from_ann(debate), [why])
    == "Ann wrote:\n[...]\n> Dan wrote:\n>>> Paint it red.\n\nWhy?\n\n[...]\n"
}

test "an introduction is quoted whole and once, even if an answer chose part of it" {
  answers = [Answer { quote: :passage(1) }, Answer { quote: :phrase("Monday"), text: "Sunday." }]
  expect answered(from_ann(slashed("On Monday Bob wrote: / > Yes.")), answers)
    == "Ann wrote:\n> On Monday\n\nSunday.\n\n> Bob wrote:\n>> Yes.\n"
}

// Introductions inside their quotations.

const from_iphone = """
  Fine.
  > On Monday, Bob wrote:
  >
  > We promise a full refund.
  >
  >> On Sunday, Carol wrote:
  >>
  >> Is it late?
  """

test "an introduction inside its quotation comes with its speaker's words" {
  expect answered(from_ann(from_iphone), [Answer { quote: :phrase("full refund."), text: "No." }])
    == """
      Ann wrote:
      [...]
      >> On Monday, Bob wrote:
      [...]
      >> full refund.

      No.

      [...]

      """
}

test "introductions inside their quotations nest, and keep their depth and role" {
  expect answered(from_ann(from_iphone), [Answer { quote: :phrase("Is it late?"), text: "Yes." }])
    == """
      Ann wrote:
      [...]
      >> On Monday, Bob wrote:
      [...]
      >>> On Sunday, Carol wrote:
      >>>
      >>> Is it late?

      Yes.

      """

  expect passages(from_ann(from_iphone)).map(passage => (passage.depth, passage.role))
    == [(0, :text), (1, :introduction), (1, :text), (2, :introduction), (2, :text)]
}

test "part of an introduction that's inside its quotation brings only the ones around it" {
  expect answered(from_ann(from_iphone), quoting("Sunday"))
    == "Ann wrote:\n[...]\n>> On Monday, Bob wrote:\n[...]\n>>> Sunday,\n[...]\n"
}

// Returns the first word of each "wrote:" line that comes with a phrase, below the attribution.
fn named(lines: Str, phrase: Str) -> List<Text> {
  reply = answered(from_ann(slashed(lines)), quoting(phrase))
  reply.lines()[1..]
    .filter(line => line.ends_with("wrote:"))
    .map(line => copy line.trim_start_chars(ascii_set("> ")).cut(' ').0)
}

test "introductions above and inside their quotations may be mixed" {
  text = "Bob wrote: / >> Carol wrote: / >> Is it late? / > It's sent. / Good."
  expect named(text, "Is it late?") == ["Bob", "Carol"]
  expect named(text, "It's sent.") == ["Bob"]
  expect named(text, "Good.").is_empty()
}

test "an introduction inside its quotation holds past the answers to it, until the next one" {
  text =
    "> Bob wrote: / > Use the van. / Which? / > Go early. / When? / > Dan wrote: / > Paint it red."
  expect named(text, "Go early.") == ["Bob"]
  expect named(text, "Paint it red.") == ["Dan"]
}

test "text with fewer marks doesn't decide whether an introduction is inside" {
  text = "Bob wrote: / > Carol wrote: / [...] / >> Ship on Friday. / > Too early."
  expect named(text, "Too early.") == ["Bob"]
  expect named("> Carol wrote: / [...] / > Ship on Friday.", "Ship on Friday.") == ["Carol"]
}

test "the rule for introductions inside their quotations has the limits that README.md gives" {
  expect named("Bob wrote: / > Carol wrote: / > Too early.", "Too early.") == ["Carol"]
  expect named("> Bob wrote: / >> Is it late? / > It's sent.", "It's sent.").is_empty()
  expect named("> Bob wrote: / > Go early. /  / > Dan wrote: / > Paint it.", "Paint it.") == ["Bob"]
}
