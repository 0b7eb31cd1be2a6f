// Headers for generated tests. With few people and two spellings of each, they often overlap.

import /src/mailbox { Mailbox }
import /src/message { Message }

pub type Person = me | archive | ann | bob | cy
pub type Place = from | reply_to | to | cc | bcc | followup_to | list_post | also_cc
pub data Entry { place: Place, person: Person, is_shouted: Bool = false }

pub fn every_entry() -> List<Entry> {
  Place.all.flat_map(place => Person.all.map(person => Entry { place, person }))
}

// Another spelling of the same address, with another name.
pub fn shouted(person: Mailbox) -> Mailbox {
  Mailbox { name: "Again", address: person.address.upper_ascii() }
}

pub fn named_in(entries: [Entry], place: Place) -> List<Mailbox> {
  entries.filter(entry => entry.place == place).map(entry => {
    plain = Mailbox { address: "{entry.person.name}@x.test" }
    if entry.is_shouted { shouted(plain) } else { plain }
  })
}

// A message has just one list, which is the last that was drawn.
pub fn message_of(entries: [Entry]) -> Message {
  Message {
    from: named_in(entries, :from),
    reply_to: named_in(entries, :reply_to),
    to: named_in(entries, :to),
    cc: named_in(entries, :cc),
    bcc: named_in(entries, :bcc),
    followup_to: named_in(entries, :followup_to),
    list_post: named_in(entries, :list_post).last().map(list => list),
  }
}
