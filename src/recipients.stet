// Works out who a reply goes to.

import ./mailbox { Mailbox, key, keys }
import ./message { Message }
import ./problem { Problem }

pub type Kind = author | all | list

pub data Recipients { to: List<Mailbox>, cc: List<Mailbox> = [], bcc: List<Mailbox> = [] }

pub fn select(original: Message, own: [Mailbox], kind: Kind) -> Recipients {
  own_keys = keys(own)
  is_own_message = original.from.any(author => author.is_among(own_keys))
  wanted = match kind {
    :author => Recipients { to: correspondents(original, own_keys, is_own_message) }
    :all => everyone(original, own_keys, is_own_message)
    :list => Recipients { to: [original.list_post else fail Problem.not_from_a_list] }
  }

  // A list's own robot may have to write to the list.
  var seen = if kind == :list { Set<Text>() } else { copy own_keys }
  to = unseen(wanted.to, edit seen)
  cc = unseen(wanted.cc, edit seen)
  bcc = unseen(wanted.bcc, edit seen)

  if not to.is_empty() { return Recipients { to, cc, bcc } }
  if not cc.is_empty() or not bcc.is_empty() { return Recipients { to: cc, bcc } }

  // A note to oneself is the one case in which we're a recipient.
  own_author = original.from.first_where(author => author.is_among(own_keys))
  if own_author is some(author) and original.to.any(reader => reader.is_among(own_keys)) {
    return Recipients { to: [author.checked()] }
  }

  fail Problem.no_recipients
}

// Returns the other side of the conversation. It's never the mailing list, since some lists put
// themselves in Reply-To or From, and a private answer would then be published.
fn correspondents(original: Message, own_keys: Set<Text>, is_own_message: Bool) -> List<Mailbox> {
  left_out = own_keys.union(keys(original.mailing_list()))

  // A web form sends its mail from us and to us, with the customer in Reply-To.
  if is_own_message {
    readers = without(original.to, left_out)
    if not readers.is_empty() { return readers }
  }

  reply_to = without(original.reply_to, left_out)
  if reply_to.is_empty() { without(original.from, left_out) } else { reply_to }
}

fn everyone(original: Message, own_keys: Set<Text>, is_own_message: Bool) -> Recipients {
  // Only the author knows who got a blind copy, so only the author's follow-up goes to them.
  bcc = if is_own_message { copy original.bcc } else { List<Mailbox>() }
  if original.followup_to.any(reader => not reader.is_among(own_keys)) {
    return Recipients { to: original.followup_to, bcc }
  }

  to = correspondents(original, own_keys, is_own_message)
  cc = original.to + original.cc + lists_in(original.reply_to + original.from, original)
  Recipients { to, cc, bcc }
}

// Returns the mailing list wherever it's among these, which `correspondents` passed over.
fn lists_in(mailboxes: [Mailbox], original: Message) -> List<Mailbox> {
  list_keys = keys(original.mailing_list())
  mailboxes.filter(each => each.is_among(list_keys))
}

fn without(mailboxes: [Mailbox], left_out: Set<Text>) -> List<Mailbox> {
  mailboxes.filter(each => not each.is_among(left_out))
}

// Returns the first mailbox for each address that isn't in `seen`, and adds those addresses to it.
fn unseen(mailboxes: [Mailbox], edit seen: Set<Text>) -> List<Mailbox> {
  var kept = List<Mailbox>()
  for candidate in mailboxes {
    if seen.add(key(candidate.address)) { kept.push(candidate.checked()) }
  }

  kept
}
