// Domains with stray dots, as a caller sees them.
import mail_reply { Mailbox, Message, Options, Reply, build }
import ./helpers/replies { addressed, ann, me }

const dana = Mailbox { address: "dana@shop.example" }
const dotted = Mailbox { address: "dana@shop.example." }

const question = Message { from: [ann], to: [me] }

fn copying(address: Str) -> Reply {
  addressed(question, :author, Options { also_cc: [Mailbox { address }] })
}

test "a domain with a stray dot can't be copied in" {
  address =
    each("dana@shop..example", "dana@.shop.example", "dana@shop.example.", "dana@shop。。example")
  expect copying(address) fails :invalid_address(address)
}

test "a domain with a stray dot is only refused if the reply needs it" {
  original = Message { ..question, cc: [dotted] }
  expect addressed(original, :all) fails :invalid_address(dotted.address)
  expect addressed(original, :author).recipients() == [ann]
}

test "a final dot still makes no other address, and dots before the @ are still free" {
  expect addressed(Message { ..question, cc: [dana, dotted] }, :all).cc == [dana]
  expect copying("da..na@shop.example").cc == [Mailbox { address: "da..na@shop.example" }]
}

test "our own address is recognized with a final dot, and the reply comes from it without one" {
  reply = addressed(Message { ..question, to: [Mailbox { address: "{me.address}." }] }, :all)
  expect reply.from == me and reply.recipients() == [ann]
}

// What a domain is written with, and what that is once it's converted to ASCII by any version of
// IDNA. The older one drops a joiner.
table Piece   | written: Str | converted: Str {
  letter      | "a"          | "a"
  accented    | "é"          | "e"
  dot         | "."          | "."
  ideographic | "。"         | "."
  wide        | "．"         | "."
  narrow      | "｡"          | "."
  numbered    | "⒈"          | "1."
  ellipsis    | "…"          | "..."
  soft_hyphen | "\u{ad}"     | ""
  joiner      | "\u{200d}"   | ""
}

type Place = own | from | reply_to | to | cc | bcc | followup_to | list_post | also_cc

// Builds a reply that needs the mailbox, which it finds in this place.
fn needing(mailbox: Mailbox, place: Place) -> Reply {
  match place {
    :own => build(question, [mailbox], :author, [])
    :from => addressed(Message { ..question, from: [mailbox] }, :author)
    :reply_to => addressed(Message { ..question, reply_to: [mailbox] }, :author)
    :to => addressed(Message { ..question, to: [me, mailbox] }, :all)
    :cc => addressed(Message { ..question, cc: [mailbox] }, :all)
    :bcc => addressed(Message { from: [me], to: [ann], bcc: [mailbox] }, :all)
    :followup_to => addressed(Message { ..question, followup_to: [mailbox] }, :all)
    :list_post => addressed(Message { ..question, list_post: mailbox }, :list)
    :also_cc => copying(mailbox.address)
  }
}

test "a domain is accepted just if none of its labels is empty, however it's written" (
  pieces: List<Piece>,
) {
  mailbox = Mailbox { address: "dana@" + pieces.map(piece => piece.written).join("") }
  place = each(Place.all)
  if pieces.map(piece => piece.converted).join("").split('.').any(label => label.is_empty()) {
    expect needing(mailbox, place) fails :invalid_address(mailbox.address)
  } else {
    reply = needing(mailbox, place)
    expect ([reply.from] + reply.recipients()).has(mailbox)
  }
}
