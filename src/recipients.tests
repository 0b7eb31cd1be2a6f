import /tests/helpers/drawn_headers { Entry, Person, Place, every_entry, message_of }
import /tests/helpers/people { names, people }

// Describes the recipients of a reply from "me", as "To | Cc | Bcc".
fn reply(original: Message, kind: Kind, received: Bool = false) -> Text {
  chosen = select(original, people("me alias"), kind, received)
  "{names(chosen.to)} | {names(chosen.cc)} | {names(chosen.bcc)}".trim_end_chars(ascii_set(" |"))
}

test "a reply goes to the author, and a reply to all copies the other readers once each" {
  original = Message { from: people("ann"), to: people("ME bob Ann"), cc: people("BOB cy alias") }
  expect reply(original, :author) == "ann"
  expect reply(original, :all) == "ann | bob cy"
  expect reply(original, :list) fails :not_from_a_list
}

test "Reply-To takes the author's place, unless it only names us" {
  original = Message { from: people("ann"), reply_to: people("desk"), to: people("me bob") }
  expect reply(original, :author) == "desk"
  expect reply(original, :all) == "desk | bob"
  expect reply(Message { ..original, reply_to: people("me") }, :author) == "ann"
}

test "a private reply doesn't go to a list that put itself in Reply-To" {
  original = Message { from: people("ann"), reply_to: people("dev"), list_post: people("Dev")[0] }
  expect reply(original, :author) == "ann"
  expect reply(original, :all) == "ann | dev"
  expect reply(original, :list) == "Dev"
}

test "a list that hides the author can't be answered in private" {
  original = Message { from: people("dev"), list_post: people("dev")[0] }
  expect reply(original, :author) fails :no_recipients
  expect reply(original, :all) == "dev"
}

test "a list that hides the author doesn't make the message ours, even if it's our list" {
  original = Message { from: people("alias"), to: people("alias"), list_post: people("alias")[0] }
  expect reply(original, :author) fails :no_recipients
  expect reply(original, each(:all, :list)) == "alias"
}

test "an author behind our own list is answered, and not another reader" {
  original = Message {
    from: people("alias"),
    reply_to: people("ann"),
    to: people("alias bob"),
    list_post: people("alias")[0],
  }

  expect reply(original, :author) == "ann"
  expect reply(original, :all) == "ann | bob"
}

test "Mail-Followup-To says who is in a reply to all" {
  original = Message { from: people("ann"), to: people("dev bob"), followup_to: people("dev me") }
  expect reply(original, :all) == "dev"
  expect reply(original, :author) == "ann"
}

test "a Mail-Followup-To that only names us is ignored" {
  original = Message {
    from: people("ann"),
    to: people("me"),
    cc: people("bob"),
    followup_to: people("me"),
  }

  expect reply(original, :all) == "ann | bob"
}

test "a follow-up to our own message goes to its readers, and blind copies stay blind" {
  original = Message {
    from: people("me"),
    to: people("ann"),
    cc: people("bob"),
    bcc: people("cy Bob"),
  }

  expect reply(original, :author) == "ann"
  expect reply(original, :all) == "ann | bob | cy"
}

test "a blind copy doesn't move up to fill an empty To" {
  original = Message { from: people("me"), bcc: people("cy di") }
  expect reply(original, :all) == " |  | cy di"
  expect reply(original, :author) fails :no_recipients
}

test "someone else's blind copies get no reply" {
  expect reply(Message { from: people("ann"), to: people("me"), bcc: people("cy") }, :all) == "ann"
}

test "an author who sent themselves a blind copy can be answered" {
  expect reply(Message { from: people("ann"), bcc: people("ann") }, :author) == "ann"
}

test "mail from our own web form is answered to the customer" {
  original = Message { from: people("me"), to: people("alias"), reply_to: people("ann") }
  expect reply(original, each(:author, :all)) == "ann"
}

test "a note to oneself is answered to oneself" {
  expect reply(Message { from: people("me"), to: people("alias") }, each(:author, :all)) == "me"
}

test "a message that came in is answered like anybody else's, but still not to us" {
  original = Message { from: people("me ann"), to: people("bob alias"), bcc: people("cy") }
  expect reply(original, :author, received: true) == "ann"
  expect reply(original, :all, received: true) == "ann | bob"
  expect reply(Message { ..original, followup_to: people("dev") }, :all, received: true) == "dev"
}

test "a message from nobody can't be answered" {
  expect reply(Message { from: [], to: people("me") }, each(:author, :all)) fails :no_recipients
}

test "a bad address only matters if the reply would go to it" {
  original = Message { from: people("ann"), cc: [Mailbox { address: "root" }] }
  expect reply(original, :author) == "ann"
  expect reply(original, :all) fails :invalid_address("root")
}

// Nobody is copied in here, and "me" is our only address.
type InHeader = Entry where it.place != :also_cc and it.person != :archive

fn persons(mailboxes: [Mailbox]) -> Text { names(mailboxes).lower_ascii().replace("@x.test", "") }

test "nobody is listed twice, exposed or dropped" (entries: List<InHeader>, kind: Kind) {
  chosen = select(message_of(entries), people("me"), kind, each(false, true)) catch e {
    expect e == if kind == :list { :not_from_a_list } else { :no_recipients }
    if kind == :all {
      expect entries.all(entry => entry.place is not :to | :cc or entry.person == :me)
    }

    return
  }

  shown = persons(chosen.to + chosen.cc)
  listed = "{shown} {persons(chosen.bcc)}"
  for person in Person.all {
    headers = entries.filter(entry => entry.person == person).map(entry => entry.place)
    expect listed.count(person.name) <= 1
    if headers.all(at => at == :bcc) { expect not shown.contains(person.name) }
    if kind == :all and person != :me and not entries.any(entry => entry.place == :followup_to) {
      if headers.has(:to) or headers.has(:cc) { expect shown.contains(person.name) }
    }
  }
}

// README.md's table and NOTES.md's rules, on names. It returns none if there can be no reply.
fn modeled(entries: [Entry], kind: Kind, received: Bool) -> List<List<Person>>? {
  list = persons_in(entries, :list_post).last_items(1).map(person => person)
  if kind == :list {
    return if list.is_empty() { none } else { [list, [], []] }
  }

  (from, to) = (persons_in(entries, :from), persons_in(entries, :to))
  reply_to = persons_in(entries, :reply_to)
  is_by_us = from.has(:me) and not list.has(:me) and not received
  sources: List<List<Person>> = if is_by_us { [to, reply_to, from] } else { [reply_to, from] }
  others = sources.map(source => source.filter(person => person != :me and not list.has(person)))

  var wanted: List<List<Person>> = [
    others.first_where(source => not source.is_empty()) else [],
    [],
    [],
  ]
  if kind == :all {
    followup_to = persons_in(entries, :followup_to)
    if followup_to.any(person => person != :me) {
      wanted[0] = followup_to
    } else {
      wanted[1] =
        to + persons_in(entries, :cc) + (reply_to + from).filter(person => list.has(person))
    }

    if is_by_us { wanted[2] = persons_in(entries, :bcc) }
  }

  var seen = Set.of([Person.me])
  for edit header in wanted { header.retain(person => seen.add(person)) }
  if wanted[0].is_empty() { wanted.swap(0, 1) }
  if seen.size > 1 { return wanted }
  if kind == :author and list.has(:me) { return none }
  if from.has(:me) and to.has(:me) { [[:me], [], []] } else { none }
}

fn persons_in(entries: [Entry], place: Place) -> List<Person> {
  entries.filter(entry => entry.place == place).map(entry => entry.person)
}

fn expect_modeled(entries: [Entry], kind: Kind, received: Bool) {
  expected = modeled(entries, kind, received)
  chosen = select(message_of(entries), people("me"), kind, received) catch _ {
    expect expected is none
    return
  }

  expect [chosen.to, chosen.cc, chosen.bcc].map(header => persons(header))
    == expected?.map(header => header.map(person => person.name).join(" "))
}

test "the recipients match a model" (entries: List<InHeader>, kind: Kind) {
  expect_modeled(entries, kind, each(false, true))
}

// Generated messages are crowded, so most of the rules for a missing header are only met here.
test "every message that names three people matches the model" {
  received = each(false, true)
  entries = every_entry()
  for first, a in entries {
    for second, b in entries[first..] {
      for c in entries[first + second..] {
        for kind in [Kind.author, :all, :list] { expect_modeled([a, b, c], kind, received) }
      }
    }
  }
}
