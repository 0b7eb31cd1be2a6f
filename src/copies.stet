// Adds the people whom the caller copies in to those who would get the reply anyway.

import ./mailbox { Mailbox, keys }
import ./message { Message }
import ./problem { Problem }
import ./recipients { Recipients, unseen, without }

// Puts them at the end of Cc, apart from any who are in To or Cc already, or who have to stay in
// Bcc because they're hidden.
pub fn add(original: Message, take anyway: Recipients, also_cc: [Mailbox]) -> Recipients {
  if also_cc.is_empty() { return anyway }

  hidden = keys(original.bcc).difference(keys(original.visible()))
  blind_keys = keys(anyway.bcc)
  for copied in also_cc {
    // An unsafe address is refused even if it's a repeat, which wouldn't be written.
    _ = copied.checked()
    if copied.is_among(hidden) and not copied.is_among(blind_keys) {
      fail Problem.would_reveal_blind_copy(copied.address)
    }
  }

  var seen = keys(anyway.to + anyway.cc)
  added = unseen(without(also_cc, hidden), edit seen)
  Recipients { to: anyway.to, cc: anyway.cc + added, bcc: without(anyway.bcc, seen) }
}
