// Domains with stray dots, as a caller sees them.
import mail_reply { Mailbox, Message, Options, Reply, build }

const me = Mailbox { address: "help@shop.example" }
const ann = Mailbox { address: "ann@example.com" }
const dana = Mailbox { address: "dana@shop.example" }
const dotted = Mailbox { address: "dana@shop.example." }

const question = Message { from: [ann], to: [me] }

fn copying(address: Str) -> Reply {
  build(question, [me], :author, [], Options { also_cc: [Mailbox { address }] })
}

test "a domain with a stray dot can't be copied in" {
  address =
    each("dana@shop..example", "dana@.shop.example", "dana@shop.example.", "dana@shop。。example")
  expect copying(address) fails :invalid_address(address)
}

test "it's only refused if the reply needs it" {
  original = Message { ..question, cc: [dotted] }
  expect build(original, [me], :all, []) fails :invalid_address(dotted.address)
  expect build(original, [me], :author, []).recipients() == [ann]
}

test "a final dot still makes no other address, and dots before the @ are still free" {
  expect build(Message { ..question, cc: [dana, dotted] }, [me], :all, []).cc == [dana]
  expect copying("da..na@shop.example").cc == [Mailbox { address: "da..na@shop.example" }]
}
