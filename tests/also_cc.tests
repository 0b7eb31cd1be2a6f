// Copying people in, as a caller sees it.
import mail_reply { Kind, Mailbox, Message, Options, Reply, build }
import ./helpers/drawn_headers { Entry, Person, every_entry, message_of, named_in, shouted }
import ./helpers/people { people }
import ./helpers/replies { addressed, ann, bob, me, readers }

const archive = Mailbox { address: "archive@shop.test" }
const dana = Mailbox { name: "Dana", address: "dana@shop.test" }
const eve = Mailbox { address: "eve@shop.test" }
const dev = Mailbox { address: "dev@lists.test" }

const question = Message { from: [ann], to: [me], cc: [bob] }

fn copying(original: Message, kind: Kind, also_cc: [Mailbox], received: Bool = false) -> Reply {
  addressed(original, kind, Options { also_cc, received })
}

fn cc_header(reply: Reply) -> Text? {
  reply.headers().first_where(header => header.name == "Cc").map(header => header.value)
}

test "a private reply also goes to someone who's copied in" {
  reply = copying(question, :author, [dana], received: each(false, true))
  expect reply.to == [ann] and reply.recipients() == [ann, dana]
  expect cc_header(reply) == "Dana <dana@shop.test>"
}

test "those who are copied in come last in Cc, in the caller's order" {
  reply = copying(question, :all, [eve, dana])
  expect reply.to == [ann]
  expect cc_header(reply) == "bob@x.test, eve@shop.test, Dana <dana@shop.test>"
}

test "Mail-Followup-To doesn't keep out those who are copied in" {
  expect readers(copying(Message { ..question, followup_to: [bob] }, :all, [dana]))
    == [[bob], [dana], []]
}

test "a reply to the list also goes to those who are copied in" {
  original = Message { from: [ann], to: [dev], list_post: dev }
  expect readers(copying(original, :list, [dana])) == [[dev], [dana], []]
}

test "one of our own addresses can be copied in" {
  reply = build(question, [me, archive], :author, [], Options { also_cc: [archive] })
  expect reply.from == me and readers(reply) == [[ann], [archive], []]
}

test "the names of those who are copied in are written like any other recipient's" {
  expect cc_header(copying(question, :author, [Mailbox { ..dana, name: "Lee, Dana" }]))
    == `"Lee, Dana" <dana@shop.test>`
  expect cc_header(copying(question, :author, [Mailbox { ..dana, name: "=?x\r\nBcc: spy" }]))
    == `"= ?x Bcc: spy" <dana@shop.test>`
}

test "an unsafe address is refused, even as another spelling of one that the reply has" {
  address = each("warehouse", "", "dana@shop.test\r\nBcc: spy@y.test", "ann@x.test\n")
  expect copying(question, :author, [dana, Mailbox { address }]) fails :invalid_address(address)
}

test "those who are copied in don't make up for having nobody to reply to" {
  original = Message { from: [me], to: [dev], list_post: dev }
  expect copying(original, :author, []) fails :no_recipients
  expect copying(original, :author, [
    each(dana, Mailbox { address: "warehouse" }),
  ]) fails :no_recipients
}

test "those who are copied in don't move up to an empty To, or keep anyone else from doing so" {
  expect readers(copying(Message { from: [me], bcc: [bob] }, :all, [dana])) == [[], [dana], [bob]]
  expect readers(copying(Message { from: [me], cc: [bob] }, :all, [dana])) == [[bob], [dana], []]
}

test "a note to oneself is answered to oneself, whoever is copied in" {
  expect readers(copying(Message { from: [me], to: [me] }, :author, [me, dana]))
    == [[me], [dana], []]
}

test "someone who's already listed keeps their first place, spelling and name" {
  expect readers(copying(question, :all, [shouted(ann), dana, shouted(bob), shouted(dana)]))
    == [[ann], [bob, dana], []]
}

test "someone hidden stays in Bcc, if the reply has them there" {
  original = Message { from: [me], to: [ann], bcc: [dana, bob] }
  expect readers(copying(original, :all, [shouted(dana), eve])) == [[ann], [eve], [dana, bob]]
}

test "someone hidden can't be copied in unless the reply has them in Bcc, even if we may reveal ourselves" {
  original = Message { ..question, bcc: [dana, archive], list_post: dev }
  hidden = shouted(each(dana, archive))
  options = Options { also_cc: [eve, hidden], received: each(false, true), may_reveal_self: true }
  expect build(
    original,
    [me, archive],
    each(Kind.author, :all, :list),
    [],
    options,
  ) fails :would_reveal_blind_copy(hidden.address)
}

test "someone in Bcc whom a visible header names too isn't hidden, and moves to Cc" {
  original = Message { from: [me], to: [ann], cc: [dana], bcc: [dana, bob], followup_to: [ann] }
  expect readers(copying(original, :all, [])) == [[ann], [], [dana, bob]]
  expect readers(copying(original, :all, [dana])) == [[ann], [dana], [bob]]
}

test "if we got a blind copy, we have to agree before we copy in anyone but its author" {
  original = Message { from: [ann], to: [bob], bcc: each([me], List<Mailbox>()) }
  copied = each(bob, dana, archive)
  options = Options { also_cc: [copied] }
  expect build(original, [me, archive], :author, [], options) fails :would_reveal_self
  expect build(original, [me, archive], :author, [], Options { ..options, may_reveal_self: true })
      .recipients()
    == [ann, copied]
  expect copying(original, :author, [ann]).recipients() == [ann]
}

// This would take minutes if a step took quadratic time.
test "a large crowd is copied in" {
  crowd = List.filled_by(60_000, number => Mailbox { address: "{number}@x.test" })
  original = Message { from: [me], to: [ann], cc: crowd[..20_000], bcc: crowd[40_000..] }
  expect readers(copying(original, :all, crowd + crowd))
    == [[ann], crowd[..40_000], crowd[40_000..]]
}

fn lists(mailboxes: [Mailbox], person: Mailbox) -> Bool {
  mailboxes.any(each => each.address.lower_ascii() == person.address.lower_ascii())
}

// Compares a reply with what README.md and NOTES.md make of the one that has nobody copied in.
fn expect_modeled(entries: [Entry], kind: Kind, plain: Options) {
  original = Message { ..message_of(entries), subject: "Order 7", message_id: "2@x.test" }
  own = people("me archive")
  options = Options { ..plain, also_cc: named_in(entries, :also_cc) }
  anyway = build(original, own, kind, [], plain) catch problem {
    _ = build(original, own, kind, [], options) catch e {
      expect e == problem or (problem == :would_reveal_self and e is :would_reveal_blind_copy(_))
      return
    }

    panic("copying someone in got past a failure")
  }

  visible = original.from
    + original.reply_to
    + original.to
    + original.cc
    + original.followup_to
    + named_in(entries, :list_post).last_items(1)

  var cc = copy anyway.cc, bcc = copy anyway.bcc
  for copied in options.also_cc {
    if lists(original.bcc, copied) and not lists(visible, copied) {
      if lists(bcc, copied) { continue }
      expect build(original, own, kind, [], options) fails :would_reveal_blind_copy(copied.address)
      return
    }

    if not lists(anyway.to + cc, copied) { cc.push(copied) }
    bcc.retain(reader => not lists([copied], reader))
  }

  got_blind_copy = not own.any(each => lists(visible, each))
    and (original.list_post is none or own.any(each => lists(original.bcc, each)))
  if got_blind_copy
      and not plain.may_reveal_self
      and cc.any(each => not lists(original.from, each)) {
    expect build(original, own, kind, [], options) fails :would_reveal_self
    return
  }

  reply = build(original, own, kind, [], options)
  expect readers(reply) == [anyway.to, cc, bcc]
  expect reply.headers().filter(header => header.name != "Cc")
    == anyway.headers().filter(header => header.name != "Cc")
  expect reply.body == anyway.body
}

test "copying people in matches a model" (entries: List<Entry>, kind: Kind) {
  options = Options {
    opening: "Hi,",
    received: each(false, true),
    may_reveal_self: each(false, true),
  }

  expect_modeled(entries, kind, options)
}

// Generated messages are crowded, so they seldom hide anyone.
test "copying one person in matches the model, for an author and any two more names" {
  options = Options { received: each(false, true) }
  kind = each(Kind.author, :all, :list)
  author = Entry { place: :from, person: each(Person.me, :ann) }
  copied = Entry { place: :also_cc, person: each(Person.archive, :ann, :cy), is_shouted: true }
  entries = every_entry()
  for at, first in entries {
    for second in entries[at..] {
      expect_modeled([author, first, second, copied], kind, options)
    }
  }
}
