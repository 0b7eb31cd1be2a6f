// Checks that a word that flowed text split comes out whole.

import mail_reply { Answer, Choice, Mailbox, Message }

fn flowed(body: Str) -> Message {
  Message { from: [Mailbox { name: "Ann", address: "ann@x.test" }], body, format: :flowed_delsp }
}

fn reply(body: Str, quote: Choice) -> Text {
  mail_reply.build(flowed(body), [Mailbox { address: "me@x.test" }], :author, [
    Answer { quote },
  ]).body
}

const links =
  "See <https://example.com/a/index. \nhtml> and <https://example.com/b/in \ndex.html> too.\n"

test "a link is whole, even on a line that begins with the end of another" {
  expect mail_reply.passages(flowed(links)).size == 1
  expect reply(links, :whole)
    == "Ann wrote:\n> See <https://example.com/a/index.html> and\n> <https://example.com/b/index.html> too.\n"
  expect reply(links, :phrase("https://example.com/b/index.html"))
    == "Ann wrote:\n[...]\n> <https://example.com/b/index.html>\n[...]\n"
}
