// Adds the people whom the caller copies in to those who would get the reply anyway.

import ./mailbox { Mailbox, are_safe, has_key, has_no_repeats, key, keys }
import ./message { Message, is_hidden, shows }
import ./problem { Problem }
import ./recipients { Recipients, are_from, without, without_repeats }

// Puts them at the end of Cc, apart from any who are in To or Cc already, or who have to stay in
// Bcc because they're hidden.
pub fn add(original: Message, take anyway: Recipients, also_cc: [Mailbox]) -> Recipients {
  claim if also_cc.is_empty() { succeeds and result == old anyway }
  claim if succeeds {
    is_added(original, old anyway, also_cc, result.to, result.cc, result.bcc)
  }

  claim if succeeds and also_cc.size > 0 { result.to.size + result.cc.size + result.bcc.size > 0 }
  claim if succeeds and has_no_repeats(old anyway.to + old anyway.cc + old anyway.bcc) {
    has_no_repeats(result.to + result.cc + result.bcc)
  }

  claim if succeeds and are_safe(old anyway.cc) and are_safe(old anyway.bcc) {
    are_safe(result.cc) and are_safe(result.bcc)
  }

  if also_cc.is_empty() { return anyway }

  hidden = hidden_keys(original)
  check(also_cc, hidden, keys(anyway.bcc))

  listed = anyway.to + anyway.cc
  wanted = without(also_cc, hidden)
  var seen = keys(listed)
  added = without_repeats(wanted, edit seen)

  proof mailbox.joined(anyway.to, anyway.cc)
  proof mailbox.joined(anyway.cc, added)
  proof mailbox.joined(listed, anyway.bcc)
  proof mailbox.joined(listed, added)
  prove anyway.to + (anyway.cc + added) == listed + added
  prove (anyway.cc + added)[anyway.cc.size..] == added
  prove every reader in added {
    has_key(also_cc, key(reader.address)) and not hidden.has(key(reader.address))
  }

  prove every copied in also_cc {
    hidden.has(key(copied.address)) or seen.has(key(copied.address))
  }

  bcc = without_repeats(anyway.bcc, edit seen)
  proof mailbox.joined(listed + added, bcc)
  prove every copied in also_cc { seen.has(key(copied.address)) }
  prove has_key(anyway.to + (anyway.cc + added) + bcc, key(also_cc[0].address))
  Recipients { to: anyway.to, cc: anyway.cc + added, bcc }
}

// Refuses a hidden address that the reply has no blind copy for, and an unsafe one even if it's a
// repeat that wouldn't be written.
fn check(also_cc: [Mailbox], hidden: Set<Text>, blind_keys: Set<Text>) {
  claim if succeeds {
    every copied in also_cc {
      blind_keys.has(key(copied.address)) or not hidden.has(key(copied.address))
    }
  }

  for copied in also_cc {
    _ = copied.checked()
    if copied.is_among(hidden) and not copied.is_among(blind_keys) {
      fail Problem.would_reveal_blind_copy(copied.address)
    }
  }
}

fn hidden_keys(original: Message) -> Set<Text> {
  claim every wanted: Text {
    result.has(wanted) == (has_key(original.bcc, wanted) and not shows(original, wanted))
  }

  keys(original.bcc).difference(keys(original.visible()))
}

// Whether these are the recipients that a reply has anyway, along with those who are copied in and
// nobody else.
pub spec fn is_added(
  original: Message,
  anyway: Recipients,
  also_cc: [Mailbox],
  to: [Mailbox],
  cc: [Mailbox],
  bcc: [Mailbox],
) -> Bool {
  to == anyway.to
    and cc.size >= anyway.cc.size
    and cc[..anyway.cc.size] == anyway.cc
    and every reader in cc[anyway.cc.size..] {
      has_key(also_cc, key(reader.address)) and not is_hidden(original, reader.address)
    }
    and every copied in also_cc {
      has_key(to, key(copied.address))
        or has_key(cc, key(copied.address))
        or (is_hidden(original, copied.address) and has_key(bcc, key(copied.address)))
    }
    and bcc.size <= anyway.bcc.size
    and are_from(bcc, anyway.bcc)
    and every reader in anyway.bcc {
      has_key(bcc, key(reader.address))
        or has_key(to, key(reader.address))
        or has_key(cc, key(reader.address))
    }
}
