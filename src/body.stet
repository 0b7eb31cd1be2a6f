// Lays out a reply's body: the chosen passages, the answers between them, and what was left out.

import ./block { Block, credits_in }
import ./choices { Choice, Index, Spot }
import ./credits
import ./intended
import ./introductions
import ./misreading
import ./passages { Passage }
import ./plain_text
import ./problem { Problem }
import ./quote_marks { is_blank }
import ./roles { Role }
import ./shape

// New text, and the part of the original that it follows. With no text, that part is just quoted.
pub data Answer { quote: Choice, text: Text = "" }

// The new text that isn't an answer.
pub data Frame { opening: Str, attribution: Str, omission_mark: Str, closing: Str }

// What to quote before an answer. It's empty if an earlier answer's excerpt ended at the same spot.
pub data Excerpt { start: Spot, end: Spot, answer: Text }

// Each heading adds a mark to every line below it, so a small mail could make a huge reply.
const max_added_depth = 100

pub fn lay_out(original: [Passage], answers: [Answer], frame: Frame) -> List<Block> {
  claim if succeeds {
    credits_in(result) == intended.reply(original, excerpts(original, answers), frame)
  }

  var blocks = List<Block>(), reached = Spot { passage: 0 }
  add_section(edit blocks, frame.opening)

  is_quoting = not answers.is_empty() and not original.is_empty()
  if is_quoting { blocks += own_words(frame.attribution) }

  parts = excerpts(original, answers)
  spec above = credits_in(blocks)
  for at, excerpt in parts {
    invariant reached == intended.reached(parts[..at])
    invariant credits_in(blocks)
      == above + intended.dialogue(original, parts[..at], frame.omission_mark)

    // The mark is our own remark, so it's never put behind the author's quote marks.
    if excerpt.start > reached { blocks += own_words(frame.omission_mark) }
    add_quotation(edit blocks, original, excerpt.start, excerpt.end)
    add_section(edit blocks, excerpt.answer)
    reached = excerpt.end
  }

  // These steps keep the proof short.
  prove is_quoting == (parts.size > 0 and original.size > 0)
  prove parts[..parts.size] == parts and reached == intended.reached(parts)
  prove credits_in(blocks) == above + intended.dialogue(original, parts, frame.omission_mark)

  if is_quoting and reached.passage < original.size { blocks += own_words(frame.omission_mark) }
  add_section(edit blocks, frame.closing)
  drop_final_blank(edit blocks)
  blocks
}

fn drop_final_blank(edit blocks: List<Block>) {
  claim credits_in(blocks) == credits_in(old blocks)

  if blocks.last() is some(last) and last.text.is_empty() { _ = blocks.pop() }
}

// Puts the answers in the original's order, and divides what they quote so that nothing is
// repeated. Each introduction that they need is one more excerpt, with no answer.
pub fn excerpts(original: [Passage], answers: [Answer]) -> List<Excerpt> {
  claim if succeeds {
    (result.size > 0) == (answers.size > 0) and are_in_order(result)
  }

  claim if succeeds {
    every spot: Spot {
      covers(result, spot)
        == (covers(chosen(original, answers), spot)
          or introduces_any(original, spot.passage, chosen(original, answers)))
    }
  }

  claim if succeeds {
    is_permutation(
      placings(result),
      placings(chosen(original, answers))
        + placings(introductions_to(original, arranged(chosen(original, answers)))),
    )
  }

  claim if succeeds { not is_too_deep(original, result) }

  // Nothing that's quoted loses its speaker, not even an introduction that wasn't chosen.
  claim if succeeds {
    every spot: Spot {
      if introduces_any(original, spot.passage, result) { covers(result, spot) }
    }
  }

  wanted = chosen(original, answers)
  answered = arranged(wanted)
  excerpts = arranged(answered + introductions_to(original, answered))
  proof introductions_need_no_others(original, wanted, excerpts)
  check_depth(original, excerpts)
  excerpts
}

fn arranged(unordered: [Excerpt]) -> List<Excerpt> {
  claim result.size == unordered.size and are_in_order(result)
  claim is_permutation(placings(result), placings(unordered))
  claim every spot: Spot { covers(result, spot) == covers(unordered, spot) }

  var excerpts = unordered.sorted_by(excerpt => excerpt.end)
  divide(edit excerpts)
  excerpts
}

fn introductions_to(original: [Passage], excerpts: [Excerpt]) -> List<Excerpt> {
  claim every excerpt in result { excerpt.answer == "" }
  claim if excerpts.is_empty() { result.is_empty() }
  claim every spot: Spot {
    covers(result, spot) == introduces_any(original, spot.passage, excerpts)
  }

  prove every number in 0..original.size {
    touches(excerpts, number)
      == any spot: Spot { covers(excerpts, spot) and spot.passage == number }
  } by {
    touched_where_covered(excerpts, number)
  }

  introductions.needed(original, touched(original.size, excerpts)).map(number => {
    Excerpt { start: Spot { passage: number }, end: Spot { passage: number + 1 }, answer: "" }
  })
}

fn check_depth(original: [Passage], excerpts: [Excerpt]) {
  claim fails == is_too_deep(original, excerpts)

  prove every number in 0..original.size {
    touches(excerpts, number)
      == any spot: Spot { covers(excerpts, spot) and spot.passage == number }
  } by {
    touched_where_covered(excerpts, number)
  }

  for number, is_quoted in touched(original.size, excerpts) {
    if is_quoted and original[number].added_depth > max_added_depth {
      fail Problem.history_too_deep
    }
  }
}

// Says of each passage whether any part of it is quoted. Divide the excerpts first, or this could
// take quadratic time.
fn touched(passage_count: Size, excerpts: [Excerpt]) -> List<Bool> {
  claim result.size == passage_count
  claim every number in 0..passage_count { result[number] == touches(excerpts, number) }

  var is_quoted = List.filled(passage_count, false)
  for excerpt in excerpts {
    if excerpt.start >= excerpt.end { continue }
    end = if excerpt.end.offset == 0 { excerpt.end.passage } else { excerpt.end.passage + 1 }
    for number in excerpt.start.passage..end { is_quoted[number] = true }
  }

  is_quoted
}

// Returns all that each answer chooses, in the caller's order.
fn chosen(original: [Passage], answers: [Answer]) -> List<Excerpt> {
  spec in_latest = choices.latest_count(original)

  claim if succeeds { result.size == answers.size }
  claim if succeeds {
    every at, answer in answers {
      result[at].answer == answer.text
        and choices.fits(answer.quote, original.size, in_latest, result[at].start, result[at].end)
    }
  }

  index = Index(original)
  answers.map(answer => {
    span = index.span(answer.quote)
    Excerpt { start: span.start, end: span.end, answer: answer.text }
  })
}

// Where a choice reaches back past the end of the one before it, that one quotes the shared part.
fn divide(edit excerpts: List<Excerpt>) {
  proved require every later in 0..excerpts.size {
    every earlier in 0..later { excerpts[earlier].end <= excerpts[later].end }
  }

  claim placings(excerpts) == placings(old excerpts) and are_in_order(excerpts)
  claim every spot: Spot { covers(excerpts, spot) == covers(old excerpts, spot) }

  for at in reverse 1..excerpts.size {
    invariant every i in max(at, 1)..excerpts.size { excerpts[i - 1].end <= excerpts[i].start }

    // What one excerpt gives up, the one before it takes over.
    invariant every spot: Spot { covers(excerpts, spot) == covers(old excerpts, spot) }

    if excerpts[at].start < excerpts[at - 1].start { excerpts[at - 1].start = excerpts[at].start }
    if excerpts[at].start < excerpts[at - 1].end { excerpts[at].start = excerpts[at - 1].end }
  }
}

fn add_quotation(edit blocks: List<Block>, original: [Passage], start: Spot, end: Spot) {
  claim credits_in(blocks) == credits_in(old blocks) + intended.quoted(original, start, end)

  var at = start
  spec var added: [credits.Credit] = []
  while at < end {
    decreases end.passage + 1 - at.passage
    invariant credits_in(blocks) == credits_in(old blocks) + added
    invariant if start < end {
      intended.up_to(original, if at < end { at } else { end })
        == intended.up_to(original, start) + added
    } else {
      at == start and added.size == 0
    }

    passage = original[at.passage]
    stop = if at.passage == end.passage { end.offset } else { passage.text.size }
    depth = passage.depth + 1
    if passage.follows_blank
        and at.offset == 0
        and blocks.last() is some(above)
        and above.depth > 0 {
      proof credits.no_ink(min(above.depth, depth), [])
      blocks.push(Block { depth: min(above.depth, depth) })
    }

    text = passage.text[at.offset..stop]
    proof intended.advanced(original, at, stop)
    spec added += credits.of_text(depth, text)
    least_width = misreading.least_width(passage)
    block = Block { depth, text, is_preformatted: passage.is_preformatted, least_width }
    if at.offset > 0 { resume(edit blocks, block, passage.role) } else { blocks.push(block) }
    at = Spot { passage: at.passage + 1 }
  }
}

// Adds more of a passage that a choice has cut, on a new line unless that would be misread.
fn resume(edit blocks: List<Block>, take more: Block, role: Role) {
  claim credits_in(blocks) == credits_in(old blocks) + credits.of_text(more.depth, more.text)

  if edit blocks.last() is some(above)
      and above.depth == more.depth
      and not misreading.allows_cut(above.text, more.text, role) {
    proof credits.joined(above.depth, above.text, more.text)

    // allow(slow-guard): each cut comes from a phrase, and finding that has already read the passage.
    above.text.add(more.text)
  } else {
    blocks.push(more)
  }
}

// Adds new text with a blank line on each side.
fn add_section(edit blocks: List<Block>, text: Str) {
  claim credits_in(blocks) == credits_in(old blocks) + intended.unquoted(text)

  proof credits.no_ink(0, [])
  var section = own_words(text)
  if section.is_empty() { return }
  mark_patches(edit section)
  if blocks.last() is some(above) and not above.text.is_empty() { blocks.push(Block { depth: 0 }) }
  blocks += section
  blocks.push(Block { depth: 0 })
}

// Keeps the lines of each patch in one of the caller's texts from being wrapped.
fn mark_patches(edit lines: List<Block>) {
  claim credits_in(lines) == credits_in(old lines)

  var follows_patch = false
  for edit line in lines {
    if is_blank(line.text) { continue }
    is_patch = shape.is_in_patch(line.text, follows_patch)
    if is_patch { line.is_preformatted = true }
    follows_patch = is_patch
  }
}

// Returns a block for each of the caller's lines, apart from blank ones at either end.
fn own_words(text: Str) -> List<Block> {
  claim credits_in(result) == intended.unquoted(text)

  lines = plain_text.lines(text)
  prove every line in lines {
    if line.trim().is_empty() { credits.of_text(0, line).size == 0 }
  } by {
    credits.trimmed(0, line)
    credits.no_ink(0, [])
  }

  first = lines.find_where(line => not line.trim().is_empty()) else return []
  last = lines.find_last_where(line => not line.trim().is_empty()) else return []
  blocks = lines[first..last + 1].map(line => own_line(line))
  proof blank_ends_dropped(lines, first, last + 1, blocks)
  blocks
}

fn own_line(line: Str) -> Block {
  claim result.depth == 0 and credits.of_text(0, result.text) == credits.of_text(0, line)

  // Mail clients only recognize a signature if this line keeps its space.
  if line == "-- " { return Block { depth: 0, text: line, is_preformatted: true } }
  text = line.trim_end()
  Block { depth: 0, text, is_preformatted: shape.is_preformatted(text) }
}

// Whether each excerpt lies wholly after the ones before it, so that nothing is quoted twice.
spec fn are_in_order(excerpts: [Excerpt]) -> Bool {
  every at in 1..excerpts.size {
    excerpts[at - 1].end <= excerpts[at].start and excerpts[at - 1].end <= excerpts[at].end
  }
}

spec fn covers(excerpts: [Excerpt], spot: Spot) -> Bool {
  any excerpt in excerpts { excerpt.start <= spot and spot < excerpt.end }
}

// Whether any part of this passage is in an excerpt.
spec fn touches(excerpts: [Excerpt], number: Size) -> Bool {
  any excerpt in excerpts {
    excerpt.start < excerpt.end
      and excerpt.start.passage <= number
      and Spot { passage: number } < excerpt.end
  }
}

proof fn touched_where_covered(excerpts: [Excerpt], number: Size) {
  claim touches(excerpts, number)
    == any spot: Spot { covers(excerpts, spot) and spot.passage == number }

  spec top = Spot { passage: number }
  prove every excerpt in excerpts {
    if excerpt.start < excerpt.end { covers(excerpts, excerpt.start) }
  }

  prove every excerpt in excerpts {
    if excerpt.start.passage < number and top < excerpt.end { covers(excerpts, top) }
  }
}

spec fn is_too_deep(original: [Passage], excerpts: [Excerpt]) -> Bool {
  opaque
  any spot: Spot {
    covers(excerpts, spot)
      and original.get(spot.passage) is some(passage)
      and passage.added_depth > 100
  }
}

spec fn introduces_any(original: [Passage], number: Int, excerpts: [Excerpt]) -> Bool {
  opaque
  any spot: Spot {
    covers(excerpts, spot) and introductions.introduces(original, number, spot.passage)
  }
}

// Whatever introduces an introduction also introduces the passages for which that one holds.
proof fn introductions_need_no_others(original: [Passage], wanted: [Excerpt], quoted: [Excerpt]) {
  require every spot: Spot {
    covers(quoted, spot) == (covers(wanted, spot) or introduces_any(original, spot.passage, wanted))
  }

  claim every spot: Spot {
    if introduces_any(original, spot.passage, quoted) { covers(quoted, spot) }
  }
}

// Each answer, and the spot that it follows.
spec fn placings(excerpts: [Excerpt]) -> [(Spot, Text)] {
  excerpts.map(excerpt => (excerpt.end, excerpt.answer))
}

proof fn blank_ends_dropped(lines: [Text], from: Int, to: Int, blocks: [Block]) {
  require 0 <= from <= to <= lines.size, blocks.size == to - from
  require every at in 0..lines.size { from <= at < to or credits.of_text(0, lines[at]).size == 0 }
  require every at in 0..blocks.size {
    credits.of_text(blocks[at].depth, blocks[at].text) == credits.of_text(0, lines[from + at])
  }

  claim credits_in(blocks) == intended.at_depth_0(lines)

  flat_map_same(
    blocks,
    block => credits.of_text(block.depth, block.text),
    lines[from..to],
    line => credits.of_text(0, line),
  )
}
