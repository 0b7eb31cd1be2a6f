// Works out which of the caller's addresses a reply comes from.

import ./mailbox { Mailbox, has_key, key, keys }
import ./message { Message, is_hidden, shows }
import ./problem { Problem }
import ./recipients { Kind }

// Prefers the address that the other side already knows. The name is always the caller's own.
// `readers` is the reply's To and Cc.
pub fn select(
  original: Message,
  own: [Mailbox],
  kind: Kind,
  readers: [Mailbox],
  may_reveal_self: Bool,
) -> Mailbox {
  claim if succeeds { mailbox.is_safe(result) }
  claim if succeeds {
    any each in own { each.address == result.address }
  }

  claim if succeeds and is_hidden(original, result.address) {
    (kind == :author or may_reveal_self) and every each in own { is_hidden(original, each.address) }
  }

  claim if succeeds and not shows(original, key(result.address)) {
    every each in own { not shows(original, key(each.address)) }
  }

  // Only the author of a blind copy gets an answer unasked, and no other reply needs asking for.
  spec only_to_author = kind == :author
    and every reader in readers { has_key(original.from, key(reader.address)) }

  claim if own.size > 0 {
    (fails :would_reveal_self)
      == (is_unseen(original, own) and not only_to_author and not may_reveal_self)
  }

  usual = own.first() else fail Problem.no_own_address
  if first_shown(original, own) is some(known) { return known.checked() }

  // Most blind copies arrive with no Bcc header, so only a list explains mail that doesn't name us.
  blind_keys = keys(original.bcc)
  is_blind_copy = original.list_post is none or own.any(each => each.is_among(blind_keys))

  // The author knows about a blind copy, but anyone else would learn of it from our reply.
  author_keys = keys(original.from)
  is_private = kind == :author and readers.all(reader => reader.is_among(author_keys))
  if is_blind_copy and not is_private and not may_reveal_self { fail Problem.would_reveal_self }

  (own.first_where(each => not each.is_among(blind_keys)) else usual).checked()
}

// Returns our own mailbox for the first of our addresses that a visible header has.
fn first_shown(original: Message, own: [Mailbox]) -> Mailbox? {
  claim if result is some(known) { own.has(known) and shows(original, key(known.address)) }
  claim if result is none {
    every each in own { not shows(original, key(each.address)) }
  }

  own_keys = keys(own)
  visible = original.visible()

  shown = try visible.first_where(each => each.is_among(own_keys))
  shown_key = key(shown.address)
  prove has_key(visible, shown_key) and has_key(own, shown_key)
  own.first_where(each => key(each.address) == shown_key)
}

// Whether we got a blind copy: no visible header has any of our addresses, and either Bcc has one
// or there's no list to have brought us the message.
pub spec fn is_unseen(original: Message, own: [Mailbox]) -> Bool {
  (original.list_post is none or any each in own { has_key(original.bcc, key(each.address)) })
    and every each in own { not shows(original, key(each.address)) }
}
