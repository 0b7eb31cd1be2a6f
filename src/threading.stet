// Extends the chain of message references, as in RFC 5322, section 3.6.4.

import ./inert { is_inert }
import ./plain_text
import ./problem { Problem }

// A chain needs room for both its first message and its latest.
pub type MaxReferences = Int where it >= 2

// The IDs have no angle brackets.
pub data Thread { in_reply_to: Text?, references: List<Text> }

// Takes the threading headers of the message that's being answered, and returns the reply's.
pub fn extend(
  message_id: Str,
  in_reply_to: [Text],
  references: [Text],
  limit: MaxReferences,
) -> Thread {
  // The chain is as long as its limit allows, from the thread's first message to the parent.
  claim if succeeds {
    keeps_ends(result.references, whole_chain(message_id, in_reply_to, references), limit)
  }

  claim if succeeds
      and ancestry(in_reply_to, references).first() is some(root)
      and root != result.in_reply_to {
    result.references.first() == root
  }

  claim if succeeds { result.in_reply_to == id_in(message_id) }
  claim if succeeds and result.in_reply_to is some(id) { result.references.last() == id }

  // No ID can add a header.
  claim if succeeds { are_safe(result.references) }

  parent = read_id(message_id)
  var ancestors = read_ids(references)
  if ancestors.is_empty() {
    // Several IDs in In-Reply-To are several parents, which don't form a chain.
    parents = read_ids(in_reply_to)
    if parents.size == 1 { ancestors = parents }
  }

  kept = shorten(chain(ancestors, parent), limit)
  if kept.first_where(id => not is_writable(id)) is some(bad) {
    written = (references + in_reply_to).first_where(each => read_id(each) == bad) else message_id
    fail Problem.invalid_message_id(written)
  }

  Thread { in_reply_to: parent, references: kept }
}

// Writes IDs as the value of a header such as References.
pub fn header_list(ids: [Text]) -> Text {
  claim if are_safe(ids) { is_inert(result) }

  items = ids.map(bracketed)
  prove if are_safe(ids) { is_inert(items.join(" ")) } by { inert.listed(items, " ") }
  items.join(" ")
}

pub fn bracketed(id: Str) -> Text {
  claim if is_inert(id) { is_inert(result) }

  "<{id}>"
}

// Lists each message once, with the parent last, which is where mail clients look for it.
fn chain(ancestors: [Text], parent: Text?) -> List<Text> {
  claim every id in ancestors { result.has(id) }
  claim every id in result { ancestors.has(id) or id == parent }
  claim if parent is some(id) { result.last() == id }
  claim if ancestors.first() is some(root) and root != parent { result.first() == root }
  claim result == in_order(ancestors, parent)

  var ids = List<Text>(), seen = Set<Text>()
  for at, id in ancestors {
    invariant ids == first_mentions(ancestors[..at], parent)
    invariant every other: Text { seen.has(other) == ids.has(other) }

    if id != parent and seen.add(id) { ids.push(id) }
  }

  if parent is some(id) { ids.push(id) }
  ids
}

// Drops the oldest messages, apart from the one that began the thread.
fn shorten(ids: [Text], limit: MaxReferences) -> List<Text> {
  claim result.size == min(ids.size, limit)
  claim result.first() == ids.first() and result.last() == ids.last()
  claim every back in 1..result.size { result[result.size - back] == ids[ids.size - back] }

  if ids.size <= limit { return copy ids }
  var kept: List<Text> = [ids[0]]
  kept.extend(ids[ids.size - (limit - 1)..])
  kept
}

fn read_ids(written: [Text]) -> List<Text> {
  claim result == ids_in(written)

  written.filter_map(id => read_id(id))
}

// Returns none for an empty ID.
fn read_id(written: Str) -> Text? {
  claim result == id_in(written)

  id = written.trim().trim_prefix("<").trim_suffix(">").trim()
  if id.is_empty() { none } else { id }
}

// An ID without an @ is accepted, since real mailers write those.
fn is_writable(id: Str) -> Bool {
  claim if result { is_inert(id) } by { inert.without_controls(id) }

  // These would end the ID or its header early, and what follows would be read as another.
  if id.has_controls() or id.chars.any(c => c.is_space() or c is '<' | '>') { return false }

  // An ID can't be changed to keep it from being decoded, as a subject can.
  not plain_text.may_be_encoded(id)
}

pub spec fn are_safe(ids: [Text]) -> Bool {
  every id in ids { is_inert(id) }
}

// Whether a chain is as long as its limit allows, and has the first and the latest of these IDs.
pub spec fn keeps_ends(kept: [Text], ids: [Text], limit: Int) -> Bool {
  kept.size == min(ids.size, limit)
    and kept.first() == ids.first()
    and every back in 1..kept.size { kept[kept.size - back] == ids[ids.size - back] }
}

// The whole chain from the thread's first message to the one that has these headers.
pub spec fn whole_chain(message_id: Str, in_reply_to: [Text], references: [Text]) -> [Text] {
  in_order(ancestry(in_reply_to, references), id_in(message_id))
}

// The earlier messages, as a message's own headers list them.
pub spec fn ancestry(in_reply_to: [Text], references: [Text]) -> [Text] {
  if ids_in(references).size == 0 and ids_in(in_reply_to).size == 1 {
    ids_in(in_reply_to)
  } else {
    ids_in(references)
  }
}

spec fn in_order(ancestors: [Text], parent: Text?) -> [Text] {
  earlier = first_mentions(ancestors, parent)
  if parent is some(id) { earlier + [id] } else { earlier }
}

spec fn first_mentions(ids: [Text], left_out: Text?) -> [Text] {
  last = ids.last() else return []
  earlier = first_mentions(ids[..ids.size - 1], left_out)
  if last == left_out or earlier.has(last) { earlier } else { earlier + [last] }
}

spec fn ids_in(written: [Text]) -> [Text] { written.filter_map(each => id_in(each)) }

pub spec fn id_in(written: Str) -> Text? {
  id = written.trim().trim_prefix("<").trim_suffix(">").trim()
  if id.size == 0 { none } else { id }
}
