// Says what a reply's body has to hold, character by character, and at what depth.

import ./body { Excerpt, Frame }
import ./choices { Spot }
import ./credits { Credit }
import ./passages { Passage }
import ./plain_text

pub spec fn reply(original: [Passage], excerpts: [Excerpt], frame: Frame) -> [Credit] {
  is_quoting = excerpts.size > 0 and original.size > 0
  is_cut_short = is_quoting and reached(excerpts).passage < original.size
  unquoted(frame.opening)
    + (if is_quoting { unquoted(frame.attribution) } else { [] })
    + dialogue(original, excerpts, frame.omission_mark)
    + (if is_cut_short { unquoted(frame.omission_mark) } else { [] })
    + unquoted(frame.closing)
}

// Each excerpt and then its answer, after a mark if it doesn't begin where the last one ended.
pub spec fn dialogue(original: [Passage], excerpts: [Excerpt], mark: Str) -> [Credit] {
  last = excerpts.last() else return []
  earlier = excerpts[..excerpts.size - 1]
  dialogue(original, earlier, mark)
    + (if last.start > reached(earlier) { unquoted(mark) } else { [] })
    + quoted(original, last.start, last.end)
    + unquoted(last.answer)
}

pub spec fn reached(excerpts: [Excerpt]) -> Spot {
  if excerpts.last() is some(last) { last.end } else { Spot { passage: 0 } }
}

pub spec fn unquoted(text: Str) -> [Credit] {
  opaque
  at_depth_0(plain_text.lines(text))
}

pub spec fn at_depth_0(lines: [Text]) -> [Credit] {
  lines.flat_map(line => credits.of_text(0, line))
}

// What the original has between two spots, one level deeper than it was.
pub spec fn quoted(original: [Passage], start: Spot, end: Spot) -> [Credit] {
  opaque
  all = up_to(original, end)
  if start < end { all[min(up_to(original, start).size, all.size)..] } else { [] }
}

pub spec fn up_to(original: [Passage], spot: Spot) -> [Credit] {
  opaque
  passage = original.get(spot.passage) else return one_deeper(original)
  one_deeper(original[..spot.passage])
    + credits.of_text(passage.depth + 1, passage.text.bytes[..min(spot.offset, passage.text.size)])
}

spec fn one_deeper(original: [Passage]) -> [Credit] {
  original.flat_map(passage => credits.of_text(passage.depth + 1, passage.text))
}

// Quoting more of a passage, up to its end or to a spot inside it.
pub proof fn advanced(original: [Passage], at: Spot, stop: Size) {
  require at.passage < original.size, at.offset <= stop <= original[at.passage].text.size

  spec passage = original[at.passage]
  spec more = credits.of_text(passage.depth + 1, passage.text.bytes[at.offset..stop])

  claim up_to(original, Spot { passage: at.passage, offset: stop }) == up_to(original, at) + more
  claim if stop == passage.text.size {
    up_to(original, Spot { passage: at.passage + 1 }) == up_to(original, at) + more
  }

  credits.joined(
    passage.depth + 1,
    passage.text.bytes[..at.offset],
    passage.text.bytes[at.offset..stop],
  )
  prove passage.text.bytes[..at.offset] + passage.text.bytes[at.offset..stop]
    == passage.text.bytes[..stop]
  prove every depth: Int { credits.of_text(depth, []).size == 0 }
  prove one_deeper(original[..at.passage + 1])
    == one_deeper(original[..at.passage]) + credits.of_text(passage.depth + 1, passage.text)
}
