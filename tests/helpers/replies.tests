// Builds replies as a caller does, and reads them back.

import mail_reply { Answer, Format, Mailbox, Message, Options, Reply }

pub const me = Mailbox { name: "Help Desk", address: "help@shop.test" }
pub const ann = Mailbox { name: "Ann", address: "ann@x.test" }
pub const bob = Mailbox { address: "bob@x.test" }

pub fn from_ann(body: Str, format: Format = :fixed) -> Message {
  Message { from: [ann], body, format }
}

// One of our replies, as a colleague who was copied in gets it.
pub fn from_help(body: Str) -> Message {
  Message { from: [Mailbox { name: "Help", address: "help@x.test" }], body }
}

// These answers have no text, so they just quote.
pub const whole: List<Answer> = [Answer { quote: :whole }]
pub const latest: List<Answer> = [Answer { quote: :latest }]
pub fn quoting(phrase: Str) -> List<Answer> { [Answer { quote: :phrase(phrase) }] }

// Returns the body of a reply to the author.
pub fn answered(original: Message, answers: [Answer], options: Options = Options {}) -> Text {
  mail_reply.build(original, [me], :author, answers, options).body
}

// Returns a reply that has no body, for the tests of who gets it.
pub fn addressed(original: Message, kind: mail_reply.Kind, options: Options = Options {}) -> Reply {
  mail_reply.build(original, [me], kind, [], options)
}

// Returns a reply's To, Cc and Bcc.
pub fn readers(reply: Reply) -> List<List<Mailbox>> { [reply.to, reply.cc, reply.bcc] }
