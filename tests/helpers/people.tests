// Helpers for the tests that need mailboxes.

import ../../src/mailbox { Mailbox }

// Makes a mailbox at x.test for each word.
pub fn people(names: Str) -> List<Mailbox> {
  names.words().map(name => Mailbox { address: "{name}@x.test" })
}

pub fn names(mailboxes: [Mailbox]) -> Text {
  mailboxes.map(each => each.address.trim_suffix("@x.test")).join(" ")
}
