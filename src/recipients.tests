import ./people { names, people }

// Describes the recipients of a reply from "me", as "To | Cc | Bcc".
fn reply(original: Message, kind: Kind) -> Text {
  chosen = select(original, people("me alias"), kind)
  "{names(chosen.to)} | {names(chosen.cc)} | {names(chosen.bcc)}".trim_end_chars(ascii_set(" |"))
}

test "a reply goes to the author, and a reply to all copies the other readers once each" {
  original = Message { from: people("ann"), to: people("ME bob Ann"), cc: people("BOB cy alias") }
  expect reply(original, :author) == "ann"
  expect reply(original, :all) == "ann | bob cy"
  expect reply(original, :list) fails :not_from_a_list
}

test "Reply-To takes the author's place, unless it only names us" {
  original = Message { from: people("ann"), reply_to: people("desk"), to: people("me bob") }
  expect reply(original, :author) == "desk"
  expect reply(original, :all) == "desk | bob"
  expect reply(Message { ..original, reply_to: people("me") }, :author) == "ann"
}

test "a private reply doesn't go to a list that put itself in Reply-To" {
  original = Message { from: people("ann"), reply_to: people("dev"), list_post: people("Dev")[0] }
  expect reply(original, :author) == "ann"
  expect reply(original, :all) == "ann | dev"
  expect reply(original, :list) == "Dev"
}

test "a list that hides the author can't be answered in private" {
  original = Message { from: people("dev"), list_post: people("dev")[0] }
  expect reply(original, :author) fails :no_recipients
  expect reply(original, :all) == "dev"
}

test "Mail-Followup-To says who is in a reply to all" {
  original = Message { from: people("ann"), to: people("dev bob"), followup_to: people("dev me") }
  expect reply(original, :all) == "dev"
  expect reply(original, :author) == "ann"
}

test "a follow-up to our own message goes to its readers, and blind copies stay blind" {
  original = Message {
    from: people("me"),
    to: people("ann"),
    cc: people("bob"),
    bcc: people("cy Bob"),
  }

  expect reply(original, :author) == "ann"
  expect reply(original, :all) == "ann | bob | cy"
}

test "a blind copy doesn't move up to fill an empty To" {
  original = Message { from: people("me"), bcc: people("cy di") }
  expect reply(original, :all) == " |  | cy di"
  expect reply(original, :author) fails :no_recipients
}

test "someone else's blind copies get no reply" {
  expect reply(Message { from: people("ann"), to: people("me"), bcc: people("cy") }, :all) == "ann"
}

test "an author who sent themselves a blind copy can be answered" {
  expect reply(Message { from: people("ann"), bcc: people("ann") }, :author) == "ann"
}

test "mail from our own web form is answered to the customer" {
  original = Message { from: people("me"), to: people("alias"), reply_to: people("ann") }
  expect reply(original, each(:author, :all)) == "ann"
}

test "a note to oneself is answered to oneself" {
  expect reply(Message { from: people("me"), to: people("alias") }, each(:author, :all)) == "me"
}

test "a message from nobody can't be answered" {
  expect reply(Message { from: [], to: people("me") }, each(:author, :all)) fails :no_recipients
}

test "a bad address only matters if the reply would go to it" {
  original = Message { from: people("ann"), cc: [Mailbox { address: "root" }] }
  expect reply(original, :author) == "ann"
  expect reply(original, :all) fails :invalid_address("root")
}

// With few people and two spellings of each, generated headers often overlap.
type Person = me | ann | bob | cy
type Named { person: Person, is_shouted: Bool }
type Header = from | reply_to | to | cc | bcc | followup_to | list_post

fn message_of(entries: [(Header, Named)]) -> Message {
  var original = Message { from: [] }
  for (header, named) in entries {
    name = named.person.name
    entry = people(if named.is_shouted { name.upper_ascii() } else { name })
    match header {
      :from => original.from += entry
      :reply_to => original.reply_to += entry
      :to => original.to += entry
      :cc => original.cc += entry
      :bcc => original.bcc += entry
      :followup_to => original.followup_to += entry
      :list_post => original.list_post = entry[0]
    }
  }

  original
}

test "nobody is listed twice, exposed or dropped" (entries: List<(Header, Named)>, kind: Kind) {
  chosen = select(message_of(entries), people("me"), kind) catch e {
    expect e == if kind == :list { :not_from_a_list } else { :no_recipients }
    if kind == :all {
      expect entries.all(((at, named)) => at is not :to | :cc or named.person == :me)
    }

    return
  }

  shown = names(chosen.to + chosen.cc).lower_ascii()
  listed = "{shown} {names(chosen.bcc).lower_ascii()}"
  for person in Person.all {
    headers = entries.filter(((_, named)) => named.person == person).map(((at, _)) => at)
    expect listed.count(person.name) <= 1
    if headers.all(at => at == :bcc) { expect not shown.contains(person.name) }
    if kind == :all and person != :me and not entries.any(((at, _)) => at == :followup_to) {
      if headers.has(:to) or headers.has(:cc) { expect shown.contains(person.name) }
    }
  }
}
