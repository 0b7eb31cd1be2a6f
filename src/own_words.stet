// Turns the caller's texts into blocks. Their lines are never joined, so each is a block.

import ./block { Block, credits_in }
import ./credits
import ./intended
import ./plain_text
import ./quote_marks { is_blank }
import ./shape

// Returns a block for each of the caller's lines, apart from blank ones at either end.
pub fn plain(text: Str) -> List<Block> {
  claim credits_in(result) == intended.unquoted(text)

  lines = plain_text.lines(text)
  prove every line in lines {
    if line.trim().is_empty() { credits.of_text(0, line).size == 0 }
  } by {
    credits.trimmed(0, line)
    credits.no_ink(0, [])
  }

  first = lines.find_where(line => not line.trim().is_empty()) else return []
  last = lines.find_last_where(line => not line.trim().is_empty()) else return []
  blocks = lines[first..last + 1].map(line => own_line(line))
  proof blank_ends_dropped(lines, first, last + 1, blocks)
  blocks
}

proof fn blank_ends_dropped(lines: [Text], from: Int, to: Int, blocks: [Block]) {
  require 0 <= from <= to <= lines.size, blocks.size == to - from
  require every at in 0..lines.size { from <= at < to or credits.of_text(0, lines[at]).size == 0 }
  require every at in 0..blocks.size {
    credits.of_text(blocks[at].depth, blocks[at].text) == credits.of_text(0, lines[from + at])
  }

  claim credits_in(blocks) == intended.at_depth_0(lines)

  flat_map_same(
    blocks,
    block => credits.of_text(block.depth, block.text),
    lines[from..to],
    line => credits.of_text(0, line),
  )
}

fn own_line(line: Str) -> Block {
  claim result.depth == 0 and credits.of_text(0, result.text) == credits.of_text(0, line)

  // Mail clients only recognize a signature if this line keeps its space.
  if line == "-- " { return Block { depth: 0, text: line, is_preformatted: true } }
  text = line.trim_end()
  Block { depth: 0, text, is_preformatted: shape.is_preformatted(text) }
}

// Returns the blocks of an opening, an answer or a closing, where a patch's lines mustn't be
// wrapped.
pub fn with_patches(text: Str) -> List<Block> {
  claim credits_in(result) == intended.unquoted(text)

  var lines = plain(text)
  mark_patches(edit lines)
  lines
}

fn mark_patches(edit lines: List<Block>) {
  claim credits_in(lines) == credits_in(old lines)

  var follows_patch = false
  for edit line in lines {
    if is_blank(line.text) { continue }
    is_patch = shape.is_in_patch(line.text, follows_patch)
    if is_patch { line.is_preformatted = true }
    follows_patch = is_patch
  }
}
