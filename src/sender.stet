// Works out which of the caller's addresses a reply comes from.

import ./mailbox { Mailbox, key, keys }
import ./message { Message }
import ./problem { Problem }
import ./recipients { Kind }

// Prefers the address that the other side already knows. The name is always the caller's own.
pub fn select(original: Message, own: [Mailbox], kind: Kind, may_reveal_self: Bool) -> Mailbox {
  usual = own.first() else fail Problem.no_own_address
  own_keys = keys(own)
  if original.visible().first_where(each => each.is_among(own_keys)) is some(known) {
    known_key = key(known.address)
    for candidate in own {
      if key(candidate.address) == known_key { return candidate.checked() }
    }
  }

  // The author knows about a blind copy, but anyone else would learn of it from our reply.
  blind_keys = keys(original.bcc)
  is_blind_copy = own.any(each => each.is_among(blind_keys))
  if is_blind_copy and kind != :author and not may_reveal_self { fail Problem.would_reveal_self }

  (own.first_where(each => not each.is_among(blind_keys)) else usual).checked()
}
