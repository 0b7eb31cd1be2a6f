import extra/mime
import /tests/helpers/bodies { credited, late_order, nested, slashed, spaced }
import /tests/helpers/replies {
  addressed, ann, answered, bob, from_ann, latest, me, quoting, readers, whole,
}

const lee = Mailbox { ..ann, name: "Lee, Ann" }
const auditor = Mailbox { address: "audit@shop.test" }

const question = Message {
  from: [lee],
  to: [Mailbox { address: "HELP@shop.test" }],
  cc: [bob],
  bcc: [auditor],
  subject: "RE: Re: Order 7",
  date: "8 Jan 2027",
  message_id: "<2@x.test>",
  references: ["<1@shop.test>"],
  body: "> It's packed.\r\n\r\nGood. When does \r\nit ship?\r\n\r\nAnn\r\n",
  format: :flowed,
}

test "a reply has its headers and its body" {
  answers = [Answer { quote: :passages(0, 1), text: "On Monday." }]
  expect build(question, [me], :all, answers, Options { opening: "Hi," }) == Reply {
    from: me,
    to: [lee],
    cc: [bob],
    bcc: [],
    subject: "Re: Order 7",
    in_reply_to: "2@x.test",
    references: ["1@shop.test", "2@x.test"],
    body: """
      Hi,

      On 8 Jan 2027, Lee, Ann wrote:
      >> It's packed.
      >
      > Good. When does it ship?

      On Monday.

      [...]

      """,
  }
}

expect passages(question).map(passage => passage.text)
  == ["It's packed.", "Good. When does it ship?", "Ann"]

test "the options change the wording, the width and the length of the chain" {
  original = Message { ..question, references: ["a", "b"] }
  options = Options { attribution: "", omission_mark: "[snip]", width: 12, max_references: 2 }
  reply = build(original, [me], :author, [Answer { quote: :passage(1) }], options)
  expect reply.body == "[snip]\n> Good. When\n> does it\n> ship?\n[snip]\n"
  expect reply.references == ["a", "2@x.test"]
}

test "every kind of reply stays in its thread" {
  kind = each(Kind.author, :all, :list)
  original = Message { ..question, list_post: bob, references: ["a", "b", "c", "b", "d"] }
  reply = build(original, [me], kind, [], Options { max_references: 4 })
  expect reply.in_reply_to == "2@x.test" and reply.references == ["a", "c", "d", "2@x.test"]

  second = Message { ..original, references: [], in_reply_to: ["<a>"] }
  expect build(second, [me], kind, [], Options { max_references: 2 }).references
    == ["a", "2@x.test"]
}

test "a hidden recipient has to agree before a reply to all reveals them" {
  expect build(question, [auditor], :all, []) fails :would_reveal_self
  expect build(question, [auditor], :all, [], Options { may_reveal_self: true }).from == auditor
}

test "a hidden recipient has to agree before Reply-To reveals them" {
  original = Message { ..question, reply_to: each([bob], [ann, bob]) }
  expect build(original, [auditor], :author, []) fails :would_reveal_self
  expect build(original, [auditor], :author, [], Options { may_reveal_self: true }).to
    == original.reply_to
}

test "a hidden recipient may answer a Reply-To that only names the author" {
  original = Message { ..question, reply_to: [Mailbox { address: "ANN@x.test" }] }
  expect build(original, [auditor], :author, []).to == original.reply_to
}

const sales = Mailbox { address: "sales@shop.test" }
const dev = Mailbox { address: "dev@x.test" }

test "a message that doesn't name us is a blind copy, even with no Bcc header" {
  original = Message { from: [ann], to: [bob] }
  expect addressed(original, :all) fails :would_reveal_self
  expect readers(addressed(original, :all, Options { may_reveal_self: true })) == [[ann], [bob], []]
  expect readers(addressed(original, :author)) == [[ann], [], []]
}

test "Reply-To can't reveal a blind copy that has no Bcc header" {
  original = Message { from: [ann], to: [bob], reply_to: [bob] }
  expect addressed(original, :author) fails :would_reveal_self
  expect addressed(original, :list) fails :not_from_a_list
}

test "list mail is only a blind copy if Bcc names us" {
  original = Message { from: [ann], to: [dev], list_post: dev }
  expect readers(addressed(original, :all)) == [[ann], [dev], []]
  expect addressed(Message { ..original, bcc: [me] }, :all) fails :would_reveal_self
}

test "mail to an alias is taken for a blind copy, until the alias is one of our addresses" {
  original = Message { from: [ann], to: [sales], cc: [bob] }
  expect addressed(original, :all) fails :would_reveal_self

  reply = build(original, [me, sales], :all, [])
  expect reply.from == sales and reply.to == [ann] and reply.cc == [bob]
}

const spy = Mailbox { address: "spy@y.test" }
const as_received = Options { received: true }

test "a web form's mail to a colleague is answered to the customer, if we say that it came in" {
  original = Message { from: [me], to: [sales], reply_to: [ann] }
  expect readers(addressed(original, :author, as_received)) == [[ann], [], []]
  expect readers(addressed(original, :all, as_received)) == [[ann], [sales], []]
  expect readers(addressed(original, each(:author, :all))) == [[sales], [], []]
}

test "forging our address in From gets nobody a blind copy, if we say that the message came in" {
  original = Message { from: [me], to: [ann], bcc: [spy] }
  expect readers(addressed(original, :all, as_received)) == [[ann], [], []]
  expect addressed(original, :author, as_received) fails :no_recipients
  expect readers(addressed(original, :all)) == [[ann], [], [spy]]
}

test "a note to oneself that came in is answered to oneself, with no blind copy" {
  original = Message { from: [me], to: [me], bcc: [spy] }
  expect readers(addressed(original, each(:author, :all), as_received)) == [[me], [], []]
}

test "an answer to something that wasn't said is refused" {
  answers = quoting("refund")
  expect build(question, [me], :author, answers) fails :phrase_not_found("refund")
}

fn header_lines(reply: Reply) -> List<Text> {
  reply.headers().map(header => "{header.name}: {header.value}")
}

test "the headers are written as a mail has them" {
  original = Message { ..question, cc: [bob, Mailbox { name: "Zoë", address: "zoe@x.test" }] }
  expect header_lines(build(original, [me], :all, [])) == [
    "From: Help Desk <help@shop.test>",
    `To: "Lee, Ann" <ann@x.test>`,
    "Cc: bob@x.test, Zoë <zoe@x.test>",
    "Subject: Re: Order 7",
    "In-Reply-To: <2@x.test>",
    "References: <1@shop.test> <2@x.test>",
  ]
}

test "a blind copy is delivered, but isn't in the headers" {
  reply = build(Message { from: [me], to: [bob], bcc: [auditor] }, [me], :all, [])
  expect reply.recipients() == [bob, auditor]
  expect header_lines(reply)
    == ["From: Help Desk <help@shop.test>", "To: bob@x.test", "Subject: Re:"]
}

test "a mail parser finds each visible recipient in their own header, and no hidden one" {
  to = numbered("to", each(0..4))
  cc = numbered("cc", each(0..4))
  bcc = numbered("hidden", each(1..4))
  reply = build(Message { from: [me], to, cc, bcc }, [me], :all, [])
  expect reply.recipients() == to + cc + bcc

  mail = header_lines(reply).join("\r\n") + "\r\n\r\n" + reply.body
  expect not mail.contains("hidden")
  expect listed_in(mail, "From") == [me]
  expect (listed_in(mail, "To"), listed_in(mail, "Cc"))
    == if to.is_empty() { (cc, to) } else { (to, cc) }
}

fn numbered(name: Str, size: Int) -> List<Mailbox> {
  List.filled_by(size, at => Mailbox { name: "{name}, {at}", address: "{name}{at}@x.test" })
}

fn listed_in(mail: Str, header: Str) -> List<Mailbox> {
  value = mime.Headers.parse(mail).get(header) else return []
  mime.parse_mailboxes_strict(value)
    .map(found => Mailbox { name: found.name, address: found.address })
}

test "someone else's blind copies make no difference to a reply" {
  original = Message { ..question, list_post: Mailbox { address: "dev@x.test" } }
  kind = each(Kind.author, :all, :list)
  answers = whole
  expect build(
    Message { ..original, bcc: each([auditor], [bob], [ann, auditor]) },
    [me],
    kind,
    answers,
  ) == build(Message { ..original, bcc: [] }, [me], kind, answers)
}

test "no text in the original can add a header" (before: Text, after: Text) {
  line_break = each("", "\r\n", "\n", "\u{85}", "\u{2028}", "=?utf-8?q?=0D=0A?=")
  hostile = before + line_break + after
  original = match each(0..7) {
    0 => Message { ..question, subject: hostile }
    1 => Message { ..question, cc: [Mailbox { ..bob, name: hostile }] }
    2 => Message { ..question, cc: [Mailbox { address: "\"{hostile}\"@x.test" }] }
    3 => Message { ..question, cc: [Mailbox { address: "bob@{hostile}" }] }
    4 => Message { ..question, message_id: "a{hostile}" }
    5 => Message { ..question, references: [], in_reply_to: [hostile] }
    else => Message { ..question, references: [hostile] }
  }

  reply = build(original, [me], :all, []) catch e {
    expect e is :invalid_address(_) | :invalid_message_id(_)
    return
  }

  expect header_lines(reply).size == 6
  expect header_lines(reply).all(line => not line.has_controls() and not line.contains("\u{2028}"))
  expect header_lines(reply).all(line => mime.decode_header_text(line) == line)
}

fn attribution_for(from: [Mailbox], date: Str = "") -> Text {
  original = Message { from, reply_to: [bob], to: [me], date, body: "a" }
  build(original, [me], :author, whole).body.trim_suffix("\n> a\n")
}

expect attribution_for([lee, bob]) == "Lee, Ann and bob@x.test wrote:"
expect attribution_for([]) == "Someone wrote:"

test "an author whose name wouldn't show is named by their address" {
  blank = each(" ", "\u{1}", "\u{9f} \u{0}", "\u{a0}", "\u{200f}", "\u{3164}")
  expect attribution_for([Mailbox { ..ann, name: blank }], blank) == "ann@x.test wrote:"
}

test "a name or a date can't add a quotation" {
  expect attribution_for([Mailbox { ..ann, name: "> Ann\n> Yes" }]) == " > Ann > Yes wrote:"
  expect attribution_for([bob], "1\n> Yes") == "On 1 > Yes, bob@x.test wrote:"
}

const fragments: List<Text> = [
  "\n",
  "\n> ",
  "\n>> ",
  "\n > ",
  " ",
  "   ",
  "\t",
  ">",
  " > ",
  "- ",
  "1. ",
  "-- ",
  "word",
  "é日",
  "a long stretch of text that soon fills up a line ",
]

test "quoting a whole message puts each word one level deeper" (picks: List<u8>, narrow: u8) {
  text = "Start " + picks.map(pick => fragments[pick % fragments.size]).join("")
  original = Message { from: [ann], body: text, format: each(:fixed, :flowed) }
  options = Options { attribution: "", width: narrow % 80 + 1 }
  reply = build(original, [me], :author, whole, options)
  expect credited(reply.body) == credited(text).map(((depth, word)) => (depth + 1, word))
}

// Lists each word with the number of marks that a person would see before its line's text.
fn as_seen(text: Str) -> List<(Int, Text)> {
  shown = text.replace("\u{a0}", " ").replace("\u{3000}", " ").replace("\u{200f}", "")
  credited(shown.replace("Zoë>", ">").replace("|", ">"))
}

test "each word is seen one level deeper, whatever marks it" (picks: List<(u8, u8)>, narrow: u8) {
  gaps = [" ", " \n", "\n", "\n ", "\n\u{a0}", "\n\u{200f}", " \u{3000}", " \u{200f}", " \u{a0} "]
  pieces = [">", ">>", "|", "Zoë>", "Zoë>>", "no", "a full line ".repeat(5) + "ends"]
  text = "Start" + picks.map(((gap, piece)) => "{gaps[gap % 9]}{pieces[piece % 7]}").join("")
  original = Message { from: [ann], body: text, format: each(:fixed, :flowed) }
  options = Options { attribution: "", width: narrow % 80 + 1 }
  reply = build(original, [me], :author, whole, options)
  expect as_seen(reply.body) == as_seen(text).map(((depth, word)) => (depth + 1, word))
}

test "a quotation of any depth goes one level deeper, and its answer isn't quoted" {
  depth = each(0, 1, 5, 6, 7, 30, 300)
  original = Message { from: [ann], body: ">".repeat(depth) + " Who? When?" }
  answers = [Answer { quote: :whole }, Answer { quote: :phrase("Who?"), text: "Me." }]
  reply = build(original, [me], :author, answers, Options { attribution: "" })
  expect credited(reply.body) == [(depth + 1, "Who?"), (0, "Me."), (depth + 1, "When?")]
}

test "any body can be answered at any phrase in it" (
  text: Text,
  format: Format,
  from: u8,
  size: u8,
) {
  original = Message { from: [ann], body: text, format }
  for number, passage in passages(original) {
    phrase = passage.text.last_bytes(from).first_bytes(size)
    answers = [Answer { quote: :phrase_in(number, phrase), text: "Yes" }]
    reply = build(original, [me], :author, answers) catch e {
      expect e
        == if phrase.trim().is_empty() {
          :phrase_not_found(phrase)
        } else {
          :ambiguous_phrase(phrase)
        }

      continue
    }

    expect reply.body.contains("\n\nYes\n")
  }
}

// Each of these would take minutes if a step took quadratic time.
test "large and hostile messages are answered in full" {
  text = each(
    "> > This line is so long that the next word would not have fitted onto\n".repeat(20_000),
    "word" + " \u{a0}".repeat(200_000) + " >",
    ">".repeat(200_000) + " word".repeat(200_000),
    " " + "\u{200b}".repeat(300_000) + "\n {"word".repeat(18)}".repeat(20_000),
  )

  reply = build(Message { from: [ann], body: text }, [me], :author, whole)
  expect reply.body.count("word") == text.count("word")
  expect reply.body.size < 3 * text.size
}

test "so are long patches, cut headings and split words" {
  (text, format) = each(
    ("@@ -1 +1 @@\n" + "+word\n\n".repeat(50_000), Format.fixed),
    ("> From: word\n[...]\n".repeat(50_000) + ">> word", Format.fixed),
    ("word wrote: From: ".repeat(50_000) + "\n> word", Format.fixed),
    ("word \n".repeat(50_000) + "<word \n > \n".repeat(50_000), Format.flowed_delsp),
  )

  original = Message { from: [ann], body: text, format }
  reply = build(original, [me], :author, whole)
  expect reply.body.count("word") == text.count("word") and reply.body.size < 3 * text.size
}

test "a large crowd and a long thread are handled in full" {
  crowd = List.filled_by(50_000, number => Mailbox { address: "{number / 2}@x.test" })
  original = Message { ..question, cc: crowd, references: crowd.map(each => each.address) }
  reply = build(original, [me], :all, [])
  expect reply.cc.size == 25_000
  expect reply.references.size == 20 and reply.references[0] == "0@x.test"
}

test "long headers are written in full" {
  cc = numbered("cc", 500)
  ids = List.filled_by(500, at => "<{at}@y.test>")
  topic = "plans ".repeat(500).trim_end()
  original = Message { ..question, cc, references: ids, subject: topic }
  reply = build(original, [me], :all, [], Options { max_references: 400 })
  mail = header_lines(reply).join("\r\n") + "\r\n\r\n"

  expect listed_in(mail, "Cc") == cc
  expect header_lines(reply)[3..] == [
    "Subject: Re: {topic}",
    "In-Reply-To: <2@x.test>",
    "References: <0@y.test> {ids[102..].join(" ")} <2@x.test>",
  ]
}

test "a long phrase is quoted to its end, in lines as wide as the caller allows" {
  words = List.filled_by(60, at => "word{at.zero_pad(2)}")
  answers = [Answer { quote: :phrase(words[10..50].join(" ")) }]
  options = Options { attribution: "", width: 141 }
  reply = build(Message { from: [ann], body: words.join(" ") }, [me], :author, answers, options)
  expect reply.body == "[...]\n> {words[10..30].join(" ")}\n> {words[30..50].join(" ")}\n[...]\n"
}

test "headings deepen the history below them, unless the message is read by its marks only" {
  expect passages(from_ann(late_order)).map(passage => passage.depth)
    == [0, 0, 0, 0, 0, 0, 0, 1, 1, 1, 1, 2]
  expect passages(Message { ..from_ann(late_order), marks_only: true })
      .map(passage => passage.depth)
    == List.filled(12, 0)
}

test "history is quoted with marks, and isn't deepened again when the reply is read" {
  text = answered(from_ann(late_order), whole)
  expect text.contains("\n>> We promise a full refund.\n") and text.contains("\n>>> Is it late?\n")
  expect not text.contains("[...]")

  again = passages(from_ann(text)).map(passage => "{passage.depth} {passage.text}")
  expect again.has("2 We promise a full refund.") and again.has("3 Is it late?")
}

test "words below more than 100 headings can't be quoted" {
  expect answered(from_ann(nested(100)), whole).ends_with("\n{">".repeat(101)} Hello.\n")
  expect answered(from_ann(nested(101)), whole) fails :history_too_deep
  expect answered(from_ann(nested(101) + "x y z"), [
    Answer { quote: :phrase(each("x", "y z")) },
  ]) fails :history_too_deep
  expect answered(from_ann(nested(101)), [Answer { quote: :passages(0, 403) }])
    .ends_with(" Van\n[...]\n")
}

test "marks don't count toward the limit on history" {
  expect answered(from_ann(nested(100) + ">> Deep."), whole)
    .ends_with("\n{">".repeat(103)} Deep.\n")
  expect build(Message { ..from_ann(nested(101)), marks_only: true }, [me], :author, whole).body
    .ends_with("\n> Hello.\n")
}

test "a phrase from the history comes below the From lines that introduce it" {
  expect answered(from_ann(late_order), [Answer { quote: :phrase("Is it late?"), text: "Yes." }])
    == """
      Ann wrote:
      [...]
      > From: Bob <bob@x.test>
      [...]
      >> From: Carol <carol@x.test>
      [...]
      >>> Is it late?

      Yes.

      """
}

const debate = """
  Bob wrote:
  > Carol wrote:
  >> Ship on Friday.
  > Too early.
  I agree.
  >> Use the van.
  Dan wrote:
  >> Paint it red.
  No.
  """

test "an introduction holds until the next one that's no deeper" {
  which = Answer { quote: :phrase("Use the van."), text: "Which?" }
  why = Answer { quote: :phrase("Paint it red."), text: "Why?" }
  expect answered(from_ann(debate), [which, why]) == """
    Ann wrote:
    > Bob wrote:
    >> Carol wrote:
    [...]
    >>> Use the van.

    Which?

    > Dan wrote:
    >>> Paint it red.

    Why?

    [...]

    """

  expect answered(from_ann(debate), [why])
    == "Ann wrote:\n[...]\n> Dan wrote:\n>>> Paint it red.\n\nWhy?\n\n[...]\n"
}

test "an introduction is quoted whole and once, even if an answer chose part of it" {
  answers = [Answer { quote: :passage(1) }, Answer { quote: :phrase("Monday"), text: "Sunday." }]
  expect answered(from_ann(slashed("On Monday Bob wrote: / > Yes.")), answers)
    == "Ann wrote:\n> On Monday\n\nSunday.\n\n> Bob wrote:\n>> Yes.\n"
}

test "the limit on history covers an introduction that wasn't chosen" {
  history = (nested(101) + "Dan wrote:").lines().map(line => "> {line}\n").join("")
  text = "{history}Mine.\n{">".repeat(200)} Deep."
  expect answered(from_ann(text), quoting("Deep.")) fails :history_too_deep
}

const from_iphone = """
  Fine.
  > On Monday, Bob wrote:
  >
  > We promise a full refund.
  >
  >> On Sunday, Carol wrote:
  >>
  >> Is it late?
  """

test "an introduction inside its quotation comes with its speaker's words" {
  expect answered(from_ann(from_iphone), [Answer { quote: :phrase("full refund."), text: "No." }])
    == """
      Ann wrote:
      [...]
      >> On Monday, Bob wrote:
      [...]
      >> full refund.

      No.

      [...]

      """
}

test "introductions inside their quotations nest, and keep their depth and role" {
  expect answered(from_ann(from_iphone), [Answer { quote: :phrase("Is it late?"), text: "Yes." }])
    == """
      Ann wrote:
      [...]
      >> On Monday, Bob wrote:
      [...]
      >>> On Sunday, Carol wrote:
      >>>
      >>> Is it late?

      Yes.

      """

  expect passages(from_ann(from_iphone)).map(passage => (passage.depth, passage.role))
    == [(0, :text), (1, :introduction), (1, :text), (2, :introduction), (2, :text)]
}

// Returns the first word of each "wrote:" line that comes with a phrase, below the attribution.
fn named(lines: Str, phrase: Str) -> List<Text> {
  reply = answered(from_ann(slashed(lines)), quoting(phrase))
  reply.lines()[1..]
    .filter(line => line.ends_with("wrote:"))
    .map(line => copy line.trim_start_chars(ascii_set("> ")).cut(' ').0)
}

test "introductions above and inside their quotations may be mixed" {
  text = "Bob wrote: / >> Carol wrote: / >> Is it late? / > It's sent. / Good."
  expect named(text, "Is it late?") == ["Bob", "Carol"]
  expect named(text, "It's sent.") == ["Bob"]
  expect named(text, "Good.").is_empty()
}

test "an introduction inside its quotation holds past the answers to it, until the next one" {
  text =
    "> Bob wrote: / > Use the van. / Which? / > Go early. / When? / > Dan wrote: / > Paint it red."
  expect named(text, "Go early.") == ["Bob"]
  expect named(text, "Paint it red.") == ["Dan"]
}

test "text with fewer marks doesn't decide whether an introduction is inside" {
  text = "Bob wrote: / > Carol wrote: / [...] / >> Ship on Friday. / > Too early."
  expect named(text, "Too early.") == ["Bob"]
  expect named("> Carol wrote: / [...] / > Ship on Friday.", "Ship on Friday.") == ["Carol"]
}

test "the rule for introductions inside their quotations has the limits that README.md gives" {
  expect named("Bob wrote: / > Carol wrote: / > Too early.", "Too early.") == ["Carol"]
  expect named("> Bob wrote: / >> Is it late? / > It's sent.", "It's sent.").is_empty()
  expect named("> Bob wrote: / > Go early. /  / > Dan wrote: / > Paint it.", "Paint it.") == ["Bob"]
}

test "part of an introduction that's inside its quotation brings only the ones around it" {
  expect answered(from_ann(from_iphone), quoting("Sunday"))
    == "Ann wrote:\n[...]\n>> On Monday, Bob wrote:\n[...]\n>>> Sunday,\n[...]\n"
}

test "the latest message leaves out the signature and the history, and marks that" {
  from_list = slashed(
    "It still hasn't come. / Bob wrote: / > It's sent. / {"_".repeat(20)} / Unsubscribe at x.test/u7"
  )

  expect answered(from_ann(each(late_order, from_list)), [
    Answer { quote: :latest, text: "Sorry." },
  ]) == "Ann wrote:\n> It still hasn't come.\n\nSorry.\n\n[...]\n"
  expect answered(from_ann(each(nested(101), "Help!\n-- \nAnn")), latest)
    == "Ann wrote:\n> Help!\n[...]\n"
}

test "the latest message keeps the quotations that its author answered" {
  expect answered(from_ann(debate), latest) == answered(from_ann(debate), whole)
}

test "the latest message is the whole one if its author wrote no text" {
  expect answered(from_ann("Bob wrote:\n> It's sent."), latest)
    == "Ann wrote:\n> Bob wrote:\n>> It's sent.\n"
  expect answered(from_ann(""), latest) == ""
}

test "the latest message mixes with other choices" {
  expect answered(
    from_ann(late_order),
    [Answer { quote: :phrase("refund"), text: "Done." }] + latest,
  ) == """
    Ann wrote:
    > It still hasn't come.
    [...]
    > From: Bob <bob@x.test>
    [...]
    >> refund.

    Done.

    [...]

    """
}

test "a line with only a no-break space ends a heading" {
  text = spaced(
    "It still hasn't come. / ~ / From: Bob / Sent: Monday / Subject: Order 7 / ~ / We promise a full refund."
  )

  original = Message { ..from_ann(text), format: each(Format.all) }
  expect passages(original).size == 5
  expect build(original, [me], :author, [
    Answer { quote: :phrase("full refund."), text: "No." },
  ]).body == "Ann wrote:\n[...]\n> From: Bob\n[...]\n>> full refund.\n\nNo.\n"
}

test "a line with only a no-break space isn't the author's latest text" {
  expect answered(from_ann(spaced("Thanks. / Bob wrote: / > It's sent. / ~")), latest)
    == "Ann wrote:\n> Thanks.\n[...]\n"
}

test "no-break spaces are kept only on a line that has something else" {
  expect answered(from_ann(spaced("Pay 10~EUR. / ~ ~ / Thanks.")), whole)
    == spaced("Ann wrote: / > Pay 10~EUR. / > / > Thanks.\n")
}

test "a choice that ends beside a no-break space doesn't end a heading" {
  text = spaced("Help! / From: Bob ~ / Sent: 1 / Subject: Van ~ / ~ To: Ann /  / Hello.")
  answers = [
    Answer { quote: :whole },
    Answer { quote: :phrase(each("Bob", "Van", "Van \u{a0} \u{a0}")) },
  ]
  expect answered(from_ann(text), answers) == answered(from_ann(text), answers[..1])
}

// As above, each would take minutes if a step took quadratic time.
test "long and hostile threads are answered in full" {
  text = each(
    "From: word\n".repeat(100_000),
    "> From: word\n> Date: 1\n> Subject: 2\n".repeat(30_000) + "\n".repeat(100_000) + "> word",
    "From: Date: Subject: word" + " \u{a0}".repeat(200_000) + "\n\u{a0}".repeat(100_000),
    "word wrote:\n> word\n".repeat(50_000),
    "> word wrote:\nword\n".repeat(50_000),
    "> a\n> From: b\n> Date: c\n> Subject: d\n\n> word\nword\n".repeat(15_000),
  )

  reply = answered(from_ann(text), whole + List.filled(20_000, latest[0]))
  expect reply.count("word") == text.count("word") and reply.size < 3 * text.size
}

expect answered(from_ann(nested(30_000)), latest) == "Ann wrote:\n> Help!\n[...]\n"
