// Tests a whole reply, its recipients and its headers, rule by rule. The rules for its body each
// have a file in tests/.

import extra/mime
import /tests/helpers/replies { addressed, ann, bob, me, quoting, readers, whole }

const lee = Mailbox { ..ann, name: "Lee, Ann" }
const auditor = Mailbox { address: "audit@shop.test" }
const sales = Mailbox { address: "sales@shop.test" }
const dev = Mailbox { address: "dev@x.test" }
const spy = Mailbox { address: "spy@y.test" }

const question = Message {
  from: [lee],
  to: [Mailbox { address: "HELP@shop.test" }],
  cc: [bob],
  bcc: [auditor],
  subject: "RE: Re: Order 7",
  date: "8 Jan 2027",
  message_id: "<2@x.test>",
  references: ["<1@shop.test>"],
  body: "> It's packed.\r\n\r\nGood. When does \r\nit ship?\r\n\r\nAnn\r\n",
  format: :flowed,
}

// A whole reply.

test "a reply has its headers and its body" {
  answers = [Answer { quote: :passages(0, 1), text: "On Monday." }]
  expect build(question, [me], :all, answers, Options { opening: "Hi," }) == Reply {
    from: me,
    to: [lee],
    cc: [bob],
    bcc: [],
    subject: "Re: Order 7",
    in_reply_to: "2@x.test",
    references: ["1@shop.test", "2@x.test"],
    body: """
      Hi,

      On 8 Jan 2027, Lee, Ann wrote:
      >> It's packed.
      >
      > Good. When does it ship?

      On Monday.

      [...]

      """,
  }
}

expect passages(question).map(passage => passage.text)
  == ["It's packed.", "Good. When does it ship?", "Ann"]

test "the options change the wording, the width and the length of the chain" {
  original = Message { ..question, references: ["a", "b"] }
  options = Options { attribution: "", omission_mark: "[snip]", width: 12, max_references: 2 }
  reply = build(original, [me], :author, [Answer { quote: :passage(1) }], options)
  expect reply.body == "[snip]\n> Good. When\n> does it\n> ship?\n[snip]\n"
  expect reply.references == ["a", "2@x.test"]
}

test "an answer to something that wasn't said is refused" {
  answers = quoting("refund")
  expect build(question, [me], :author, answers) fails :phrase_not_found("refund")
}

// Nobody learns of a blind copy that we got.

test "a hidden recipient has to agree before a reply to all reveals them" {
  expect build(question, [auditor], :all, []) fails :would_reveal_self
  expect build(question, [auditor], :all, [], Options { may_reveal_self: true }).from == auditor
}

test "a hidden recipient has to agree before Reply-To reveals them" {
  original = Message { ..question, reply_to: each([bob], [ann, bob]) }
  expect build(original, [auditor], :author, []) fails :would_reveal_self
  expect build(original, [auditor], :author, [], Options { may_reveal_self: true }).to
    == original.reply_to
}

test "a hidden recipient may answer a Reply-To that only names the author" {
  original = Message { ..question, reply_to: [Mailbox { address: "ANN@x.test" }] }
  expect build(original, [auditor], :author, []).to == original.reply_to
}

test "a message that doesn't name us is a blind copy, even with no Bcc header" {
  original = Message { from: [ann], to: [bob] }
  expect addressed(original, :all) fails :would_reveal_self
  expect readers(addressed(original, :all, Options { may_reveal_self: true })) == [[ann], [bob], []]
  expect readers(addressed(original, :author)) == [[ann], [], []]
}

test "Reply-To can't reveal a blind copy that has no Bcc header" {
  original = Message { from: [ann], to: [bob], reply_to: [bob] }
  expect addressed(original, :author) fails :would_reveal_self
  expect addressed(original, :list) fails :not_from_a_list
}

test "list mail is only a blind copy if Bcc names us" {
  original = Message { from: [ann], to: [dev], list_post: dev }
  expect readers(addressed(original, :all)) == [[ann], [dev], []]
  expect addressed(Message { ..original, bcc: [me] }, :all) fails :would_reveal_self
}

test "mail to an alias is taken for a blind copy, until the alias is one of our addresses" {
  original = Message { from: [ann], to: [sales], cc: [bob] }
  expect addressed(original, :all) fails :would_reveal_self

  reply = build(original, [me, sales], :all, [])
  expect reply.from == sales and reply.to == [ann] and reply.cc == [bob]
}

// Nobody learns of a blind copy that someone else got.

fn header_lines(reply: Reply) -> List<Text> {
  reply.headers().map(header => "{header.name}: {header.value}")
}

test "a blind copy is delivered, but isn't in the headers" {
  reply = build(Message { from: [me], to: [bob], bcc: [auditor] }, [me], :all, [])
  expect reply.recipients() == [bob, auditor]
  expect header_lines(reply)
    == ["From: Help Desk <help@shop.test>", "To: bob@x.test", "Subject: Re:"]
}

test "a mail parser finds each visible recipient in their own header, and no hidden one" {
  to = numbered("to", each(0..4))
  cc = numbered("cc", each(0..4))
  bcc = numbered("hidden", each(1..4))
  reply = build(Message { from: [me], to, cc, bcc }, [me], :all, [])
  expect reply.recipients() == to + cc + bcc

  mail = header_lines(reply).join("\r\n") + "\r\n\r\n" + reply.body
  expect not mail.contains("hidden")
  expect listed_in(mail, "From") == [me]
  expect (listed_in(mail, "To"), listed_in(mail, "Cc"))
    == if to.is_empty() { (cc, to) } else { (to, cc) }
}

fn numbered(name: Str, size: Int) -> List<Mailbox> {
  List.filled_by(size, at => Mailbox { name: "{name}, {at}", address: "{name}{at}@x.test" })
}

fn listed_in(mail: Str, header: Str) -> List<Mailbox> {
  value = mime.Headers.parse(mail).get(header) else return []
  mime.parse_mailboxes_strict(value)
    .map(found => Mailbox { name: found.name, address: found.address })
}

test "someone else's blind copies make no difference to a reply" {
  original = Message { ..question, list_post: Mailbox { address: "dev@x.test" } }
  kind = each(Kind.author, :all, :list)
  answers = whole
  expect build(
    Message { ..original, bcc: each([auditor], [bob], [ann, auditor]) },
    [me],
    kind,
    answers,
  ) == build(Message { ..original, bcc: [] }, [me], kind, answers)
}

// A message that came in isn't our own.

const as_received = Options { received: true }

test "a web form's mail to a colleague is answered to the customer, if we say that it came in" {
  original = Message { from: [me], to: [sales], reply_to: [ann] }
  expect readers(addressed(original, :author, as_received)) == [[ann], [], []]
  expect readers(addressed(original, :all, as_received)) == [[ann], [sales], []]
  expect readers(addressed(original, each(:author, :all))) == [[sales], [], []]
}

test "forging our address in From gets nobody a blind copy, if we say that the message came in" {
  original = Message { from: [me], to: [ann], bcc: [spy] }
  expect readers(addressed(original, :all, as_received)) == [[ann], [], []]
  expect addressed(original, :author, as_received) fails :no_recipients
  expect readers(addressed(original, :all)) == [[ann], [], [spy]]
}

test "a note to oneself that came in is answered to oneself, with no blind copy" {
  original = Message { from: [me], to: [me], bcc: [spy] }
  expect readers(addressed(original, each(:author, :all), as_received)) == [[me], [], []]
}

// A reply stays in its thread.

test "every kind of reply stays in its thread" {
  kind = each(Kind.author, :all, :list)
  original = Message { ..question, list_post: bob, references: ["a", "b", "c", "b", "d"] }
  reply = build(original, [me], kind, [], Options { max_references: 4 })
  expect reply.in_reply_to == "2@x.test" and reply.references == ["a", "c", "d", "2@x.test"]

  second = Message { ..original, references: [], in_reply_to: ["<a>"] }
  expect build(second, [me], kind, [], Options { max_references: 2 }).references
    == ["a", "2@x.test"]
}

test "a large crowd and a long thread are handled in full" {
  crowd = List.filled_by(50_000, number => Mailbox { address: "{number / 2}@x.test" })
  original = Message { ..question, cc: crowd, references: crowd.map(each => each.address) }
  reply = build(original, [me], :all, [])
  expect reply.cc.size == 25_000
  expect reply.references.size == 20 and reply.references[0] == "0@x.test"
}

// The headers are written whole, and the original adds none.

test "the headers are written as a mail has them" {
  original = Message { ..question, cc: [bob, Mailbox { name: "Zoë", address: "zoe@x.test" }] }
  expect header_lines(build(original, [me], :all, [])) == [
    "From: Help Desk <help@shop.test>",
    `To: "Lee, Ann" <ann@x.test>`,
    "Cc: bob@x.test, Zoë <zoe@x.test>",
    "Subject: Re: Order 7",
    "In-Reply-To: <2@x.test>",
    "References: <1@shop.test> <2@x.test>",
  ]
}

test "long headers are written in full" {
  cc = numbered("cc", 500)
  ids = List.filled_by(500, at => "<{at}@y.test>")
  topic = "plans ".repeat(500).trim_end()
  original = Message { ..question, cc, references: ids, subject: topic }
  reply = build(original, [me], :all, [], Options { max_references: 400 })
  mail = header_lines(reply).join("\r\n") + "\r\n\r\n"

  expect listed_in(mail, "Cc") == cc
  expect header_lines(reply)[3..] == [
    "Subject: Re: {topic}",
    "In-Reply-To: <2@x.test>",
    "References: <0@y.test> {ids[102..].join(" ")} <2@x.test>",
  ]
}

test "no text in the original can add a header" (before: Text, after: Text) {
  line_break = each("", "\r\n", "\n", "\u{85}", "\u{2028}", "=?utf-8?q?=0D=0A?=")
  hostile = before + line_break + after
  original = match each(0..7) {
    0 => Message { ..question, subject: hostile }
    1 => Message { ..question, cc: [Mailbox { ..bob, name: hostile }] }
    2 => Message { ..question, cc: [Mailbox { address: "\"{hostile}\"@x.test" }] }
    3 => Message { ..question, cc: [Mailbox { address: "bob@{hostile}" }] }
    4 => Message { ..question, message_id: "a{hostile}" }
    5 => Message { ..question, references: [], in_reply_to: [hostile] }
    else => Message { ..question, references: [hostile] }
  }

  reply = build(original, [me], :all, []) catch e {
    expect e is :invalid_address(_) | :invalid_message_id(_)
    return
  }

  expect header_lines(reply).size == 6
  expect header_lines(reply).all(line => not line.has_controls() and not line.contains("\u{2028}"))
  expect header_lines(reply).all(line => mime.decode_header_text(line) == line)
}
