// Lays out a reply's body: the chosen passages, the answers between them, and what was left out.

import ./block { Block, credits_in }
import ./choices { Spot }
import ./credits
import ./excerpts { Answer }
import ./intended
import ./misreading
import ./own_words
import ./passages { Passage }
import ./roles { Role }

// The new text that isn't an answer.
pub data Frame { opening: Str, attribution: Str, omission_mark: Str, closing: Str }

pub fn lay_out(original: [Passage], answers: [Answer], frame: Frame) -> List<Block> {
  claim if succeeds {
    credits_in(result) == intended.reply(original, excerpts.select(original, answers), frame)
  }

  var blocks = List<Block>(), reached = Spot { passage: 0 }
  add_section(edit blocks, frame.opening)

  is_quoting = not answers.is_empty() and not original.is_empty()
  if is_quoting { blocks += own_words.plain(frame.attribution) }

  parts = excerpts.select(original, answers)
  spec above = credits_in(blocks)
  for at, excerpt in parts {
    invariant reached == intended.reached(parts[..at])
    invariant credits_in(blocks)
      == above + intended.dialogue(original, parts[..at], frame.omission_mark)

    // The mark is our own remark, so it's never put behind the author's quote marks.
    if excerpt.start > reached { blocks += own_words.plain(frame.omission_mark) }
    add_quotation(edit blocks, original, excerpt.start, excerpt.end)
    add_section(edit blocks, excerpt.answer)
    reached = excerpt.end
  }

  // These steps keep the proof short.
  prove is_quoting == (parts.size > 0 and original.size > 0)
  prove parts[..parts.size] == parts and reached == intended.reached(parts)
  prove credits_in(blocks) == above + intended.dialogue(original, parts, frame.omission_mark)

  if is_quoting and reached.passage < original.size {
    blocks += own_words.plain(frame.omission_mark)
  }

  add_section(edit blocks, frame.closing)
  drop_final_blank(edit blocks)
  blocks
}

fn drop_final_blank(edit blocks: List<Block>) {
  claim credits_in(blocks) == credits_in(old blocks)

  if blocks.last() is some(last) and last.text.is_empty() { _ = blocks.pop() }
}

fn add_quotation(edit blocks: List<Block>, original: [Passage], start: Spot, end: Spot) {
  claim credits_in(blocks) == credits_in(old blocks) + intended.quoted(original, start, end)

  var at = start
  spec var added: [credits.Credit] = []
  while at < end {
    decreases end.passage + 1 - at.passage
    invariant credits_in(blocks) == credits_in(old blocks) + added
    invariant if start < end {
      intended.up_to(original, if at < end { at } else { end })
        == intended.up_to(original, start) + added
    } else {
      at == start and added.size == 0
    }

    passage = original[at.passage]
    stop = if at.passage == end.passage { end.offset } else { passage.text.size }
    depth = passage.depth + 1
    if passage.follows_blank
        and at.offset == 0
        and blocks.last() is some(above)
        and above.depth > 0 {
      proof credits.no_ink(min(above.depth, depth), [])
      blocks.push(Block { depth: min(above.depth, depth) })
    }

    text = passage.text[at.offset..stop]
    proof intended.advanced(original, at, stop)
    spec added += credits.of_text(depth, text)
    least_width = misreading.least_width(passage)
    block = Block { depth, text, is_preformatted: passage.is_preformatted, least_width }
    if at.offset > 0 { resume(edit blocks, block, passage.role) } else { blocks.push(block) }
    at = Spot { passage: at.passage + 1 }
  }
}

// Adds more of a passage that a choice has cut, on a new line unless that would be misread.
fn resume(edit blocks: List<Block>, take more: Block, role: Role) {
  claim credits_in(blocks) == credits_in(old blocks) + credits.of_text(more.depth, more.text)

  if edit blocks.last() is some(above)
      and above.depth == more.depth
      and not misreading.allows_cut(above.text, more.text, role) {
    proof credits.joined(above.depth, above.text, more.text)

    // allow(slow-guard): each cut comes from a phrase, and finding that has already read the passage.
    above.text.add(more.text)
  } else {
    blocks.push(more)
  }
}

// Adds new text with a blank line on each side.
fn add_section(edit blocks: List<Block>, text: Str) {
  claim credits_in(blocks) == credits_in(old blocks) + intended.unquoted(text)

  section = own_words.with_patches(text)
  if section.is_empty() { return }
  if blocks.last() is some(above) and not above.text.is_empty() { blocks.push(Block { depth: 0 }) }
  blocks += section
  blocks.push(Block { depth: 0 })
}
