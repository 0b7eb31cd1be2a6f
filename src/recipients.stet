// Works out who a reply goes to.

import ./mailbox { Mailbox, are_safe, has_key, has_no_repeats, key, keys }
import ./message { Message, shows }
import ./problem { Problem }

pub type Kind = author | all | list

pub data Recipients { to: List<Mailbox>, cc: List<Mailbox> = [], bcc: List<Mailbox> = [] }

// A message that was `received` isn't our own, even if From has one of our addresses.
pub fn select(original: Message, own: [Mailbox], kind: Kind, received: Bool) -> Recipients {
  claim if succeeds { result.to.size + result.bcc.size > 0 }
  claim if succeeds { has_no_repeats(result.to + result.cc + result.bcc) }
  claim if succeeds {
    are_safe(result.to) and are_safe(result.cc) and are_safe(result.bcc)
  }

  claim if succeeds {
    every reader in result.to + result.cc { shows(original, key(reader.address)) }
  }

  // A reply to all leaves out no visible reader but us, unless the author asked for that.
  claim if succeeds and kind == :all and original.followup_to.is_empty() {
    every reader in original.to + original.cc {
      has_key(own, key(reader.address))
        or has_key(result.to, key(reader.address))
        or has_key(result.cc, key(reader.address))
    }
  }

  claim if succeeds {
    is_contained(original, own, kind, received, [], result.to, result.cc, result.bcc)
  }

  claim if succeeds and received { reaches_reply_to(original, own, kind, result.to) }

  own_keys = keys(own)
  wanted = candidates(original, own, kind, received)

  // A list's own robot may have to write to the list.
  left_out = if kind == :list { Set<Text>() } else { copy own_keys }
  Recipients { to, cc, bcc } = once_each(wanted, left_out)

  if not to.is_empty() { return Recipients { to, cc, bcc } }
  if not cc.is_empty() or not bcc.is_empty() { return Recipients { to: cc, bcc } }
  Recipients { to: [oneself(original, own_keys, kind)] }
}

// With nobody else to write to, a note to oneself is answered to oneself.
fn oneself(original: Message, own_keys: Set<Text>, kind: Kind) -> Mailbox {
  claim if succeeds {
    mailbox.is_safe(result) and has_key(original.from, key(result.address))
  }

  claim if succeeds and kind == :author { not is_list(original, result) }

  if not original.to.any(reader => reader.is_among(own_keys)) { fail Problem.no_recipients }
  senders = if kind == :author { authors(original) } else { copy original.from }
  sender = senders.first_where(each => each.is_among(own_keys)) else fail Problem.no_recipients
  sender.checked()
}

// Returns who the reply is meant for, which may still include repeats and ourselves.
fn candidates(original: Message, own: [Mailbox], kind: Kind, received: Bool) -> Recipients {
  claim if succeeds {
    every reader in result.to + result.cc { shows(original, key(reader.address)) }
  }

  claim if succeeds and kind == :all and original.followup_to.is_empty() {
    every reader in original.to + original.cc { result.cc.has(reader) }
  }

  claim if succeeds and kind != :all { result.cc.size == 0 and result.bcc.size == 0 }
  claim if succeeds and kind == :list { result.to.size == 1 and is_list(original, result.to[0]) }
  claim if succeeds and result.bcc.size > 0 {
    is_ours(original, own, received) and result.bcc == original.bcc
  }

  claim if succeeds and kind == :author {
    every reader in result.to {
      is_correspondent(original, is_ours(original, own, received), key(reader.address))
    }
  }

  claim if succeeds and received { reaches_reply_to(original, own, kind, result.to) }

  own_keys = keys(own)
  is_own_message = not received and authors(original).any(author => author.is_among(own_keys))
  prove is_own_message == is_ours(original, own, received)
  match kind {
    :author => Recipients { to: correspondents(original, own_keys, is_own_message) }
    :all => everyone(original, own_keys, is_own_message)
    :list => Recipients { to: [original.list_post else fail Problem.not_from_a_list] }
  }
}

// A list that put itself in From didn't write the message, even if its address is one of ours.
fn authors(original: Message) -> List<Mailbox> {
  claim every author in result { original.from.has(author) and not is_list(original, author) }
  claim every author in original.from { result.has(author) or is_list(original, author) }

  without(original.from, keys(original.mailing_list()))
}

// Returns the other side of the conversation. It's never the mailing list, since some lists put
// themselves in Reply-To or From, and a private answer would then be published.
fn correspondents(original: Message, own_keys: Set<Text>, is_own_message: Bool) -> List<Mailbox> {
  claim every reader in result { shows(original, key(reader.address)) }
  claim every reader in result {
    is_correspondent(original, is_own_message, key(reader.address))
  }

  claim if not is_own_message {
    every reader in original.reply_to {
      result.has(reader) or own_keys.has(key(reader.address)) or is_list(original, reader)
    }
  }

  left_out = own_keys.union(keys(original.mailing_list()))

  // A web form sends its mail from us and to us, with the customer in Reply-To.
  if is_own_message {
    readers = without(original.to, left_out)
    if not readers.is_empty() { return readers }
  }

  reply_to = without(original.reply_to, left_out)
  if reply_to.is_empty() { without(original.from, left_out) } else { reply_to }
}

fn everyone(original: Message, own_keys: Set<Text>, is_own_message: Bool) -> Recipients {
  // Only the author knows who got a blind copy, so only the author's follow-up goes to them.
  bcc = if is_own_message { copy original.bcc } else { List<Mailbox>() }
  if original.followup_to.any(reader => not reader.is_among(own_keys)) {
    return Recipients { to: original.followup_to, bcc }
  }

  to = correspondents(original, own_keys, is_own_message)
  cc = original.to + original.cc + lists_in(original.reply_to + original.from, original)
  Recipients { to, cc, bcc }
}

// Returns the mailing list wherever it's among these, which `correspondents` passed over.
fn lists_in(mailboxes: [Mailbox], original: Message) -> List<Mailbox> {
  list_keys = keys(original.mailing_list())
  mailboxes.filter(each => each.is_among(list_keys))
}

pub fn without(mailboxes: [Mailbox], left_out: Set<Text>) -> List<Mailbox> {
  mailboxes.filter(each => not each.is_among(left_out))
}

// Keeps each address in its first place, in the order To, Cc, Bcc, unless it's to be left out.
fn once_each(wanted: Recipients, left_out: Set<Text>) -> Recipients {
  claim if succeeds { has_no_repeats(result.to + result.cc + result.bcc) }
  claim if succeeds {
    are_safe(result.to) and are_safe(result.cc) and are_safe(result.bcc)
  }

  claim if succeeds {
    are_from(result.to, wanted.to)
      and are_from(result.cc, wanted.cc)
      and are_from(result.bcc, wanted.bcc)
  }

  claim if succeeds {
    every reader in wanted.to {
      left_out.has(key(reader.address)) or has_key(result.to, key(reader.address))
    }
  }

  claim if succeeds {
    every reader in wanted.cc {
      left_out.has(key(reader.address))
        or has_key(result.to, key(reader.address))
        or has_key(result.cc, key(reader.address))
    }
  }

  var seen = copy left_out
  to = without_repeats(wanted.to, edit seen)
  cc = without_repeats(wanted.cc, edit seen)
  bcc = without_repeats(wanted.bcc, edit seen)
  Recipients { to, cc, bcc }
}

// Returns the first mailbox for each address that isn't in `seen`, and adds those addresses to it.
pub fn without_repeats(mailboxes: [Mailbox], edit seen: Set<Text>) -> List<Mailbox> {
  claim if succeeds {
    has_no_repeats(result) and are_safe(result) and result.size <= mailboxes.size
  }

  claim if succeeds {
    every each in result {
      has_key(mailboxes, key(each.address)) and not (old seen).has(key(each.address))
    }
  }

  claim if succeeds {
    every k: Text { seen.has(k) == ((old seen).has(k) or has_key(result, k)) }
  }

  claim if succeeds {
    every each in mailboxes { seen.has(key(each.address)) }
  }

  var kept = List<Mailbox>()
  for candidate in mailboxes {
    invariant every k: Text { seen.has(k) == ((old seen).has(k) or has_key(kept, k)) }

    if seen.add(key(candidate.address)) { kept.push(candidate.checked()) }
  }

  kept
}

// Whether a reply stays among those it's meant for. Apart from the copies in `also_cc`, a private
// one only reaches the other side of the conversation, and one to the list goes nowhere else. Only
// the author of a message writes to its blind copies.
pub spec fn is_contained(
  original: Message,
  own: [Mailbox],
  kind: Kind,
  received: Bool,
  also_cc: [Mailbox],
  to: [Mailbox],
  cc: [Mailbox],
  bcc: [Mailbox],
) -> Bool {
  match kind {
    :author => are_from(cc, also_cc) and bcc.size == 0 and every reader in to {
      is_correspondent(original, is_ours(original, own, received), key(reader.address))
    }
    :list => are_from(cc, also_cc)
      and bcc.size == 0
      and every reader in to { is_list(original, reader) }
    :all => bcc.size == 0 or (is_ours(original, own, received) and are_from(bcc, original.bcc))
  }
}

// Whether To has everyone in Reply-To, apart from us and the list. That isn't asked of a reply to
// the list, or of one to all that has a Mail-Followup-To to go by.
pub spec fn reaches_reply_to(original: Message, own: [Mailbox], kind: Kind, to: [Mailbox]) -> Bool {
  if kind == :list or (kind == :all and original.followup_to.size > 0) { return true }
  every reader in original.reply_to {
    has_key(to, key(reader.address))
      or has_key(own, key(reader.address))
      or is_list(original, reader)
  }
}

// Whether a private reply may go to the address with this key.
spec fn is_correspondent(original: Message, is_own_message: Bool, wanted: Text) -> Bool {
  opaque
  if original.list_post is some(list) and key(list.address) == wanted { return false }
  has_key(original.from, wanted)
    or has_key(original.reply_to, wanted)
    or (is_own_message and has_key(original.to, wanted))
}

spec fn is_ours(original: Message, own: [Mailbox], received: Bool) -> Bool {
  opaque
  not received and any author in original.from {
    has_key(own, key(author.address)) and not is_list(original, author)
  }
}

pub spec fn are_from(kept: [Mailbox], wanted: [Mailbox]) -> Bool {
  every each in kept { has_key(wanted, key(each.address)) }
}

spec fn is_list(original: Message, reader: Mailbox) -> Bool {
  original.list_post is some(list) and key(list.address) == key(reader.address)
}
