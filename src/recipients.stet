// Works out who a reply goes to.

import ./mailbox { Mailbox, are_safe, has_key, has_no_repeats, key, keys }
import ./message { Message, shows }
import ./problem { Problem }

pub type Kind = author | all | list

pub data Recipients { to: List<Mailbox>, cc: List<Mailbox> = [], bcc: List<Mailbox> = [] }

pub fn select(original: Message, own: [Mailbox], kind: Kind) -> Recipients {
  claim if succeeds { has_no_repeats(result.to + result.cc + result.bcc) }
  claim if succeeds {
    are_safe(result.to) and are_safe(result.cc) and are_safe(result.bcc)
  }

  claim if succeeds {
    every reader in result.to + result.cc { shows(original, key(reader.address)) }
  }

  // A reply to all leaves out no visible reader but us, unless the author asked for that.
  claim if succeeds and kind == :all and original.followup_to.is_empty() {
    every reader in original.to + original.cc {
      has_key(own, key(reader.address))
        or has_key(result.to, key(reader.address))
        or has_key(result.cc, key(reader.address))
    }
  }

  own_keys = keys(own)
  wanted = candidates(original, own_keys, kind)

  // A list's own robot may have to write to the list.
  var seen = if kind == :list { Set<Text>() } else { copy own_keys }
  to = unseen(wanted.to, edit seen)
  cc = unseen(wanted.cc, edit seen)
  prove every reader in wanted.cc {
    own_keys.has(key(reader.address))
      or has_key(to, key(reader.address))
      or has_key(cc, key(reader.address))
  }

  bcc = unseen(wanted.bcc, edit seen)

  // Each list leaves out what the earlier ones have seen. Saying so keeps the proof short.
  prove every each in cc { not has_key(to, key(each.address)) }
  prove every each in bcc {
    not has_key(to, key(each.address)) and not has_key(cc, key(each.address))
  }

  proof mailbox.no_repeats_when_joined(to, cc)
  proof mailbox.no_repeats_when_joined(to + cc, bcc)

  if not to.is_empty() { return Recipients { to, cc, bcc } }
  if not cc.is_empty() or not bcc.is_empty() { return Recipients { to: cc, bcc } }

  // With nobody else to write to, a note to oneself is answered to oneself.
  own_author = original.from.first_where(author => author.is_among(own_keys))
  if own_author is some(author) and original.to.any(reader => reader.is_among(own_keys)) {
    return Recipients { to: [author.checked()] }
  }

  fail Problem.no_recipients
}

// Returns who the reply is meant for, which may still include repeats and ourselves.
fn candidates(original: Message, own_keys: Set<Text>, kind: Kind) -> Recipients {
  claim if succeeds {
    every reader in result.to + result.cc { shows(original, key(reader.address)) }
  }

  claim if succeeds and kind == :all and original.followup_to.is_empty() {
    every reader in original.to + original.cc { result.cc.has(reader) }
  }

  is_own_message = original.from.any(author => author.is_among(own_keys))
  match kind {
    :author => Recipients { to: correspondents(original, own_keys, is_own_message) }
    :all => everyone(original, own_keys, is_own_message)
    :list => Recipients { to: [original.list_post else fail Problem.not_from_a_list] }
  }
}

// Returns the other side of the conversation. It's never the mailing list, since some lists put
// themselves in Reply-To or From, and a private answer would then be published.
fn correspondents(original: Message, own_keys: Set<Text>, is_own_message: Bool) -> List<Mailbox> {
  claim every reader in result { shows(original, key(reader.address)) }

  left_out = own_keys.union(keys(original.mailing_list()))

  // A web form sends its mail from us and to us, with the customer in Reply-To.
  if is_own_message {
    readers = without(original.to, left_out)
    if not readers.is_empty() { return readers }
  }

  reply_to = without(original.reply_to, left_out)
  if reply_to.is_empty() { without(original.from, left_out) } else { reply_to }
}

fn everyone(original: Message, own_keys: Set<Text>, is_own_message: Bool) -> Recipients {
  // Only the author knows who got a blind copy, so only the author's follow-up goes to them.
  bcc = if is_own_message { copy original.bcc } else { List<Mailbox>() }
  if original.followup_to.any(reader => not reader.is_among(own_keys)) {
    return Recipients { to: original.followup_to, bcc }
  }

  to = correspondents(original, own_keys, is_own_message)
  cc = original.to + original.cc + lists_in(original.reply_to + original.from, original)
  Recipients { to, cc, bcc }
}

// Returns the mailing list wherever it's among these, which `correspondents` passed over.
fn lists_in(mailboxes: [Mailbox], original: Message) -> List<Mailbox> {
  list_keys = keys(original.mailing_list())
  mailboxes.filter(each => each.is_among(list_keys))
}

fn without(mailboxes: [Mailbox], left_out: Set<Text>) -> List<Mailbox> {
  mailboxes.filter(each => not each.is_among(left_out))
}

// Returns the first mailbox for each address that isn't in `seen`, and adds those addresses to it.
fn unseen(mailboxes: [Mailbox], edit seen: Set<Text>) -> List<Mailbox> {
  claim if succeeds { has_no_repeats(result) and are_safe(result) }
  claim if succeeds {
    every each in result {
      has_key(mailboxes, key(each.address)) and not (old seen).has(key(each.address))
    }
  }

  claim if succeeds {
    every k: Text { seen.has(k) == ((old seen).has(k) or has_key(result, k)) }
  }

  claim if succeeds {
    every each in mailboxes { seen.has(key(each.address)) }
  }

  var kept = List<Mailbox>()
  for candidate in mailboxes {
    invariant every k: Text { seen.has(k) == ((old seen).has(k) or has_key(kept, k)) }

    if seen.add(key(candidate.address)) { kept.push(candidate.checked()) }
  }

  kept
}
