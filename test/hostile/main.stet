// Answers hostile messages, and prints the recipient and the headers of each reply, then a blank
// line. test/python_email.py gives them to another mail library.
import mail_reply { Mailbox, Message }

const attacks: List<Text> = [
  "harmless",
  "x\r\nBcc: spy@y.test",
  "x\u{85}Bcc: spy@y.test",
  "x\u{2028}Bcc: spy@y.test",
  "x\", spy@y.test, \"",
  "=?utf-8?q?x=0D=0ABcc=3A_spy=40y.test?=",
  "=\\?utf-8?q?x=0D=0ABcc=3A_spy=40y.test?=",
  "==??utf-8?q?x=0D=0ABcc=3A_spy=40y.test?=",
  "é=?UTF-8?B?eA0KQmNjOiBzcHlAeS50ZXN0?=",
  "=?utf-8?q?spy?=",
]

const plain = Message {
  from: [Mailbox { address: "ann@x.test" }],
  to: [Mailbox { address: "me@x.test" }],
  subject: "Plans",
  message_id: "2@x.test",
}

fn main() {
  for attack in attacks {
    for original in carrying(attack) {
      reply = mail_reply.build(original, [Mailbox { address: "me@x.test" }], :all, []) catch _ {
        continue
      }

      Console.print("{reply.recipients()[0].address}")
      for header in reply.headers() { Console.print("{header.name}: {header.value}") }
      Console.print("")
    }
  }
}

// Returns a message for each place from which text reaches a reply's headers.
fn carrying(attack: Str) -> List<Message> {
  [
    Message { ..plain, subject: attack },
    Message { ..plain, from: [Mailbox { name: attack, address: "ann@x.test" }] },
    Message { ..plain, from: [Mailbox { address: "{attack}@x.test" }] },
    Message { ..plain, from: [Mailbox { address: "\"{attack}\"@x.test" }] },
    Message { ..plain, from: [Mailbox { address: "ann@{attack}" }] },
    Message { ..plain, message_id: "{attack}@x.test" },
    Message { ..plain, references: ["{attack}@x.test"] },
  ]
}
