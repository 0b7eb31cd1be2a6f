// Lays out a reply's body: the chosen passages, the answers between them, and what was left out.

import ./choices { Choice, Index, Spot }
import ./passages { Passage }
import ./plain_text
import ./shape
import ./wrapping { Block }

// New text, and the part of the original that it follows. With no text, that part is just quoted.
pub data Answer { quote: Choice, text: Text = "" }

// The new text that isn't an answer.
pub data Frame { opening: Str, attribution: Str, omission_mark: Str, closing: Str }

// What to quote before an answer. It's empty if an earlier answer's excerpt ended at the same spot.
data Excerpt { start: Spot, end: Spot, answer: Text }

pub fn lay_out(original: [Passage], answers: [Answer], frame: Frame) -> List<Block> {
  claim if succeeds {
    every block in result { is_faithful(block, original) }
  }

  var blocks = List<Block>(), reached = Spot { passage: 0 }
  add_section(edit blocks, frame.opening)

  is_quoting = not answers.is_empty() and not original.is_empty()
  if is_quoting { blocks += own_words(frame.attribution) }

  // The mark is our own remark, so it's never put behind the author's quote marks.
  for excerpt in excerpts(original, answers) {
    if excerpt.start > reached { blocks += own_words(frame.omission_mark) }
    add_quotation(edit blocks, original, excerpt.start, excerpt.end)
    add_section(edit blocks, excerpt.answer)
    reached = excerpt.end
  }

  if is_quoting and reached.passage < original.size { blocks += own_words(frame.omission_mark) }
  add_section(edit blocks, frame.closing)

  if blocks.last() is some(last) and last.text.is_empty() { _ = blocks.pop() }
  blocks
}

// Puts the answers in the original's order, and divides what they quote so that nothing is
// repeated.
fn excerpts(original: [Passage], answers: [Answer]) -> List<Excerpt> {
  index = Index(original)
  var excerpts = answers.map(answer => {
    span = index.span(answer.quote)
    Excerpt { start: span.start, end: span.end, answer: answer.text }
  })

  excerpts.sort_by(excerpt => excerpt.end)

  // Where a choice reaches back past the end of the one before it, that one quotes the shared part.
  for at in reverse 1..excerpts.size {
    if excerpts[at].start < excerpts[at - 1].start { excerpts[at - 1].start = excerpts[at].start }
    if excerpts[at].start < excerpts[at - 1].end { excerpts[at].start = excerpts[at - 1].end }
  }

  excerpts
}

fn add_quotation(edit blocks: List<Block>, original: [Passage], start: Spot, end: Spot) {
  proved require every block in blocks { is_faithful(block, original) }

  claim every block in blocks { is_faithful(block, original) }

  var at = start
  while at < end {
    decreases end.passage + 1 - at.passage

    passage = original[at.passage]
    stop = if at.passage == end.passage { end.offset } else { passage.text.size }
    depth = passage.depth + 1
    if passage.follows_blank
        and at.offset == 0
        and blocks.last() is some(above)
        and above.depth > 0 {
      blocks.push(Block { depth: min(above.depth, depth) })
    }

    text = passage.text[at.offset..stop]
    prove appears_at(passage.text, text, at.offset)
    blocks.push(Block { depth, text, is_preformatted: passage.is_preformatted })
    at = Spot { passage: at.passage + 1 }
  }
}

// Adds new text with a blank line on each side.
fn add_section(edit blocks: List<Block>, text: Str) {
  claim every block in blocks { block.depth == 0 or (old blocks).has(block) }

  section = own_words(text)
  if section.is_empty() { return }
  if blocks.last() is some(above) and not above.text.is_empty() { blocks.push(Block { depth: 0 }) }
  blocks += section
  blocks.push(Block { depth: 0 })
}

// Returns a block for each of the caller's lines, apart from blank ones at either end.
fn own_words(text: Str) -> List<Block> {
  claim every block in result { block.depth == 0 }

  lines = plain_text.lines(text)
  first = lines.find_where(line => not line.trim().is_empty()) else return []
  last = lines.find_last_where(line => not line.trim().is_empty()) else return []
  lines[first..last + 1].map(line => own_line(line))
}

fn own_line(line: Str) -> Block {
  // Mail clients only recognize a signature if this line keeps its space.
  if line == "-- " { return Block { depth: 0, text: line, is_preformatted: true } }
  text = line.trim_end()
  Block { depth: 0, text, is_preformatted: shape.is_preformatted(text) }
}

// Whatever stands behind quote marks is taken from a passage that's one level less deep.
spec fn is_faithful(block: Block, original: [Passage]) -> Bool {
  block.depth == 0 or block.text.size == 0 or any passage in original {
    passage.depth + 1 == block.depth and passage.text.contains(block.text)
  }
}
