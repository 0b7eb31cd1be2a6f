// Finds the part of a message that the caller chose to quote.

import ./passages { Passage }
import ./plain_text
import ./problem { Problem }
import ./shape

// Passages are numbered from 0. A phrase has to occur exactly once where it's looked for, and
// matches however its words were spaced or wrapped.
pub type Choice =
  | whole
  | latest  // All but the signature and history below the author's last words.
  | passage(Int)
  | passages(Int, Int)  // The first and the last.
  | phrase(Text)
  | phrase_in(Int, Text)

// A place between two words. The end of a passage is always written as the start of the next, so
// that two spans touch exactly when one's end equals the other's start.
pub data Spot { passage: Size, offset: Size = 0 }

Spot is Ordered

pub data Span { start: Spot, end: Spot }

// All of a message's words with single spaces between them, and the places where it may be cut.
pub type Index { passage_count: Size, latest_count: Size, words: Text, cuts: List<Cut> }

type Cut { in_words: Size, spot: Spot }

pub fn Index.new(passages: [Passage]) -> Index {
  var words = "", cuts = List<Cut>()
  for number, passage in passages {
    // Part of a preformatted line would lose its layout, or a ">" that may be a quote mark.
    points: List<Size> = if passage.is_preformatted {
      [0]
    } else {
      shape.break_points(passage.text)
    }

    for at, offset in points {
      cuts.push(Cut { in_words: words.size, spot: Spot { passage: number, offset } })
      for word in passage.text[offset..points.get(at + 1) else passage.text.size].words() {
        words.add(word)
        words.push(' ')
      }
    }
  }

  cuts.push(Cut { in_words: words.size, spot: Spot { passage: passages.size } })
  Index { passage_count: passages.size, latest_count: latest_count(passages), words, cuts }
}

// Returns how many passages `:latest` chooses.
pub fn latest_count(passages: [Passage]) -> Size {
  claim every later in passages[result..] { later.role != :text or later.depth > 0 }
  claim if passages.any(passage => passage.role == :text and passage.depth == 0) {
    result > 0 and passages[result - 1].role == :text and passages[result - 1].depth == 0
  } else {
    result == passages.size
  }

  last = passages.find_last_where(passage => passage.role == :text and passage.depth == 0)
  if last is some(number) { number + 1 } else { passages.size }
}

pub fn Index.span(self, choice: Choice) -> Span {
  claim if succeeds {
    fits(choice, @passage_count, @latest_count, result.start, result.end)
  }

  match choice {
    :whole => @everything()
    :latest => Span { start: Spot { passage: 0 }, end: Spot { passage: @latest_count } }
    :passage(number) => @range(number, number)
    :passages(first, last) => @range(first, last)
    :phrase(phrase) => @find(phrase, @everything())
    :phrase_in(number, phrase) => @find(phrase, @range(number, number))
  }
}

fn Index.everything(self) -> Span {
  Span { start: Spot { passage: 0 }, end: Spot { passage: @passage_count } }
}

fn Index.range(self, first: Int, last: Int) -> Span {
  if not (0 <= first <= last < @passage_count) { fail Problem.no_such_passages(first, last) }
  Span { start: Spot { passage: first }, end: Spot { passage: last + 1 } }
}

// The span is widened to whole words, so that "unhappy" is never quoted as "happy".
fn Index.find(self, phrase: Str, within: Span) -> Span {
  wanted = plain_text.one_line(phrase)
  if wanted.is_empty() { fail Problem.phrase_not_found(phrase) }

  from = @position(within.start)
  searched = @words.bytes[from..@position(within.end)]
  found = searched.find_bytes(wanted) else fail Problem.phrase_not_found(phrase)
  if searched[found + 1..].contains(wanted) { fail Problem.ambiguous_phrase(phrase) }

  start = from + found
  first = @cuts.partition_point(cut => cut.in_words <= start) - 1
  end = @cuts.partition_point(cut => cut.in_words < start + wanted.size)
  Span { start: @cuts[first].spot, end: @cuts[end].spot }
}

fn Index.position(self, spot: Spot) -> Size {
  @cuts[@cuts.partition_point(cut => cut.spot < spot)].in_words
}

// Whether a choice of whole passages is just what lies between two spots. It allows any phrase.
pub spec fn fits(
  choice: Choice,
  passage_count: Int,
  in_latest: Int,
  start: Spot,
  end: Spot,
) -> Bool {
  (first, last) = match choice {
    :whole => (0, passage_count - 1)
    :latest => (0, in_latest - 1)
    :passage(number) => (number, number)
    :passages(from, to) => (from, to)
    :phrase(_) | :phrase_in(_, _) => return true
  }

  start.passage == first and start.offset == 0 and end.passage == last + 1 and end.offset == 0
}
