// Domains with stray dots, as a caller sees them.
import mail_reply { Mailbox, Message, Options, Reply, build }

const me = Mailbox { address: "help@shop.example" }
const ann = Mailbox { address: "ann@example.com" }
const dana = Mailbox { address: "dana@shop.example" }
const dotted = Mailbox { address: "dana@shop.example." }

const question = Message { from: [ann], to: [me] }

fn copying(address: Str) -> Reply {
  build(question, [me], :author, [], Options { also_cc: [Mailbox { address }] })
}

test "a domain with a stray dot can't be copied in" {
  address =
    each("dana@shop..example", "dana@.shop.example", "dana@shop.example.", "dana@shop。。example")
  expect copying(address) fails :invalid_address(address)
}

test "it's only refused if the reply needs it" {
  original = Message { ..question, cc: [dotted] }
  expect build(original, [me], :all, []) fails :invalid_address(dotted.address)
  expect build(original, [me], :author, []).recipients() == [ann]
}

test "a final dot still makes no other address, and dots before the @ are still free" {
  expect build(Message { ..question, cc: [dana, dotted] }, [me], :all, []).cc == [dana]
  expect copying("da..na@shop.example").cc == [Mailbox { address: "da..na@shop.example" }]
}

// What a domain is written with, and what that is once it's converted to ASCII by any version of
// IDNA. The older one drops a joiner.
table Piece   | written: Str | converted: Str {
  letter      | "a"          | "a"
  accented    | "é"          | "e"
  dot         | "."          | "."
  ideographic | "。"         | "."
  wide        | "．"         | "."
  narrow      | "｡"          | "."
  numbered    | "⒈"          | "1."
  ellipsis    | "…"          | "..."
  soft_hyphen | "\u{ad}"     | ""
  joiner      | "\u{200d}"   | ""
}

type Place = own | from | reply_to | to | cc | bcc | followup_to | list_post | also_cc

// Builds a reply that needs the mailbox, which it finds in this place.
fn needing(mailbox: Mailbox, place: Place) -> Reply {
  match place {
    :own => build(question, [mailbox], :author, [])
    :from => build(Message { ..question, from: [mailbox] }, [me], :author, [])
    :reply_to => build(Message { ..question, reply_to: [mailbox] }, [me], :author, [])
    :to => build(Message { ..question, to: [me, mailbox] }, [me], :all, [])
    :cc => build(Message { ..question, cc: [mailbox] }, [me], :all, [])
    :bcc => build(Message { from: [me], to: [ann], bcc: [mailbox] }, [me], :all, [])
    :followup_to => build(Message { ..question, followup_to: [mailbox] }, [me], :all, [])
    :list_post => build(Message { ..question, list_post: mailbox }, [me], :list, [])
    :also_cc => copying(mailbox.address)
  }
}

test "a domain is accepted just if none of its labels is empty, however it's written" (
  pieces: List<Piece>,
) {
  mailbox = Mailbox { address: "dana@" + pieces.map(piece => piece.written).join("") }
  place = each(Place.all)
  if pieces.map(piece => piece.converted).join("").split('.').any(label => label.is_empty()) {
    expect needing(mailbox, place) fails :invalid_address(mailbox.address)
  } else {
    reply = needing(mailbox, place)
    expect ([reply.from] + reply.recipients()).has(mailbox)
  }
}
