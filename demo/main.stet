// A help desk answers two of a customer's questions, and prints its reply.
import mail_reply { Answer, Mailbox, Message, Options }

const question = Message {
  from: [Mailbox { name: "Ann Lee", address: "ann@example.com" }],
  to: [Mailbox { address: "help@shop.example" }],
  cc: [Mailbox { name: "Bob", address: "bob@example.com" }, Mailbox { address: "ANN@example.com" }],
  subject: "RE: AW: Re: Order 7",
  date: "8 January 2027",
  message_id: "<3@example.com>",
  references: ["<1@example.com>", "<2@shop.example>"],
  body: """
    Hello,

    > Your kiln is packed, and will leave our workshop as soon as the carrier has
    > a van with a lift.

    That's good news. When will it arrive? We've cleared the garage for it, and
    the car has been out in the snow all week.

    Does it need its own circuit?

    Ann
    """,
}

fn main() {
  desk = Mailbox { name: "Help Desk", address: "help@shop.example" }
  answers = [
    Answer { quote: :passage(1) },
    Answer { quote: :phrase("When will it arrive?"), text: "On Monday, before noon." },
    Answer { quote: :phrase("Does it need its own circuit?"), text: "Yes, one of 32 amps." },
  ]

  options = Options { opening: "Hello Ann,", closing: "-- \nThe help desk", received: true }
  reply = mail_reply.build(question, [desk], :all, answers, options)

  for header in reply.headers() { Console.print("{header.name}: {header.value}") }
  Console.print("\n{reply.body.trim_end()}")
}
