// Says what a reply's body has to hold, character by character, and at what depth.

import ./body { Frame }
import ./choices { Spot }
import ./credits { Credit }
import ./excerpts { Excerpt }
import ./passages { Passage }
import ./plain_text

pub spec fn reply(original: [Passage], excerpts: [Excerpt], frame: Frame) -> [Credit] {
  is_quoting = excerpts.size > 0 and original.size > 0
  is_cut_short = is_quoting and reached(excerpts).passage < original.size
  unquoted(frame.opening)
    + (if is_quoting { unquoted(frame.attribution) } else { [] })
    + dialogue(original, excerpts, frame.omission_mark)
    + (if is_cut_short { unquoted(frame.omission_mark) } else { [] })
    + unquoted(frame.closing)
}

// Each excerpt and then its answer, after a mark if it doesn't begin where the last one ended.
pub spec fn dialogue(original: [Passage], excerpts: [Excerpt], mark: Str) -> [Credit] {
  last = excerpts.last() else return []
  earlier = excerpts[..excerpts.size - 1]
  dialogue(original, earlier, mark)
    + (if last.start > reached(earlier) { unquoted(mark) } else { [] })
    + quoted(original, last.start, last.end)
    + unquoted(last.answer)
}

pub spec fn reached(excerpts: [Excerpt]) -> Spot {
  if excerpts.last() is some(last) { last.end } else { Spot { passage: 0 } }
}

pub spec fn unquoted(text: Str) -> [Credit] {
  opaque
  at_depth_0(plain_text.lines(text))
}

pub spec fn at_depth_0(lines: [Text]) -> [Credit] {
  lines.flat_map(line => credits.of_text(0, line))
}

// What the original has between two spots, one level deeper than it was.
pub spec fn quoted(original: [Passage], start: Spot, end: Spot) -> [Credit] {
  opaque
  all = up_to(original, end)
  if start < end { all[min(up_to(original, start).size, all.size)..] } else { [] }
}

pub spec fn up_to(original: [Passage], spot: Spot) -> [Credit] {
  opaque
  passage = original.get(spot.passage) else return one_deeper(original)
  one_deeper(original[..spot.passage])
    + credits.of_text(passage.depth + 1, passage.text.bytes[..min(spot.offset, passage.text.size)])
}

spec fn one_deeper(original: [Passage]) -> [Credit] {
  original.flat_map(passage => credits.of_text(passage.depth + 1, passage.text))
}

// Nobody is credited with another's words: a quotation is an unbroken stretch of the original,
// exactly one level deeper.
pub proof fn quotations_are_faithful(original: [Passage], start: Spot, end: Spot) {
  require original.size <= 1 << 48

  spec said = deepened(passages.credited(original))

  claim (up_to(original, start) + quoted(original, start, end)).is_prefix_of(said)
  claim quoted(original, Spot { passage: 0 }, Spot { passage: original.size }) == said

  all_deepened(original)
  in_original(original, end)
}

// Nor is anyone credited with the replier's words.
pub proof fn new_words_are_not_quoted(text: Str) {
  claim every credit in unquoted(text) { credit.depth == 0 }
}

spec fn deepened(said: [Credit]) -> [Credit] {
  said.map(credit => Credit { depth: credit.depth + 1, byte: credit.byte })
}

proof fn all_deepened(original: [Passage]) {
  decreases original.size

  claim one_deeper(original) == deepened(passages.credited(original))

  if original.last() is some(last) { all_deepened(original[..original.size - 1]) }
}

proof fn in_original(original: [Passage], spot: Spot) {
  claim up_to(original, spot).is_prefix_of(one_deeper(original))

  if original.get(spot.passage) is some(passage) {
    cut = min(spot.offset, passage.text.size)
    credits.joined(passage.depth + 1, passage.text.bytes[..cut], passage.text.bytes[cut..])
    prove original == original[..spot.passage] + [passage] + original[spot.passage + 1..]
  }
}

// Quoting more of a passage, up to its end or to a spot inside it.
pub proof fn advanced(original: [Passage], at: Spot, stop: Size) {
  require at.passage < original.size, at.offset <= stop <= original[at.passage].text.size

  spec passage = original[at.passage]
  spec more = credits.of_text(passage.depth + 1, passage.text.bytes[at.offset..stop])

  claim up_to(original, Spot { passage: at.passage, offset: stop }) == up_to(original, at) + more
  claim if stop == passage.text.size {
    up_to(original, Spot { passage: at.passage + 1 }) == up_to(original, at) + more
  }
}
