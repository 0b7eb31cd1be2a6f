// Works out which stretches of the original a reply quotes, and the answer that follows each.

import ./choices { Choice, Index, Spot }
import ./introductions
import ./passages { Passage }
import ./problem { Problem }

// New text, and the part of the original that it follows. With no text, that part is just quoted.
pub data Answer { quote: Choice, text: Text = "" }

// What to quote before an answer. It's empty if an earlier answer's excerpt ended at the same spot.
pub data Excerpt { start: Spot, end: Spot, answer: Text }

spec fn covers(excerpts: [Excerpt], spot: Spot) -> Bool {
  any excerpt in excerpts { excerpt.start <= spot and spot < excerpt.end }
}

// Each answer, and the spot that it follows.
spec fn placings(excerpts: [Excerpt]) -> [(Spot, Text)] {
  excerpts.map(excerpt => (excerpt.end, excerpt.answer))
}

// Whether each excerpt lies wholly after the ones before it, so that nothing is quoted twice.
spec fn are_in_order(excerpts: [Excerpt]) -> Bool {
  every at in 1..excerpts.size {
    excerpts[at - 1].end <= excerpts[at].start and excerpts[at - 1].end <= excerpts[at].end
  }
}

// Puts the answers in the original's order, and divides what they quote so that nothing is
// repeated. Each introduction that they need is one more excerpt, with no answer.
pub fn select(original: [Passage], answers: [Answer]) -> List<Excerpt> {
  claim if succeeds {
    (result.size > 0) == (answers.size > 0) and are_in_order(result)
  }

  claim if succeeds {
    every spot: Spot {
      covers(result, spot)
        == (covers(chosen(original, answers), spot)
          or introduces_any(original, spot.passage, chosen(original, answers)))
    }
  }

  claim if succeeds {
    is_permutation(
      placings(result),
      placings(chosen(original, answers))
        + placings(introductions_to(original, arranged(chosen(original, answers)))),
    )
  }

  claim if succeeds { not is_too_deep(original, result) }

  // Nothing that's quoted loses its speaker, not even an introduction that wasn't chosen.
  claim if succeeds {
    every spot: Spot {
      if introduces_any(original, spot.passage, result) { covers(result, spot) }
    }
  }

  wanted = chosen(original, answers)
  answered = arranged(wanted)
  excerpts = arranged(answered + introductions_to(original, answered))
  proof introductions_need_no_others(original, wanted, excerpts)
  check_depth(original, excerpts)
  excerpts
}

// Whatever introduces an introduction also introduces the passages for which that one holds.
proof fn introductions_need_no_others(original: [Passage], wanted: [Excerpt], quoted: [Excerpt]) {
  require every spot: Spot {
    covers(quoted, spot) == (covers(wanted, spot) or introduces_any(original, spot.passage, wanted))
  }

  claim every spot: Spot {
    if introduces_any(original, spot.passage, quoted) { covers(quoted, spot) }
  }
}

// Returns all that each answer chooses, in the caller's order.
fn chosen(original: [Passage], answers: [Answer]) -> List<Excerpt> {
  spec in_latest = choices.latest_count(original)

  claim if succeeds { result.size == answers.size }
  claim if succeeds {
    every at, answer in answers {
      result[at].answer == answer.text
        and choices.fits(answer.quote, original.size, in_latest, result[at].start, result[at].end)
    }
  }

  index = Index(original)
  answers.map(answer => {
    span = index.span(answer.quote)
    Excerpt { start: span.start, end: span.end, answer: answer.text }
  })
}

fn arranged(unordered: [Excerpt]) -> List<Excerpt> {
  claim result.size == unordered.size and are_in_order(result)
  claim is_permutation(placings(result), placings(unordered))
  claim every spot: Spot { covers(result, spot) == covers(unordered, spot) }

  var excerpts = unordered.sorted_by(excerpt => excerpt.end)
  divide(edit excerpts)
  excerpts
}

// Where a choice reaches back past the end of the one before it, that one quotes the shared part.
fn divide(edit excerpts: List<Excerpt>) {
  proved require every later in 0..excerpts.size {
    every earlier in 0..later { excerpts[earlier].end <= excerpts[later].end }
  }

  claim placings(excerpts) == placings(old excerpts) and are_in_order(excerpts)
  claim every spot: Spot { covers(excerpts, spot) == covers(old excerpts, spot) }

  for at in reverse 1..excerpts.size {
    invariant every i in max(at, 1)..excerpts.size { excerpts[i - 1].end <= excerpts[i].start }

    // What one excerpt gives up, the one before it takes over.
    invariant every spot: Spot { covers(excerpts, spot) == covers(old excerpts, spot) }

    if excerpts[at].start < excerpts[at - 1].start { excerpts[at - 1].start = excerpts[at].start }
    if excerpts[at].start < excerpts[at - 1].end { excerpts[at].start = excerpts[at - 1].end }
  }
}

fn introductions_to(original: [Passage], excerpts: [Excerpt]) -> List<Excerpt> {
  claim every excerpt in result { excerpt.answer == "" }
  claim if excerpts.is_empty() { result.is_empty() }
  claim every spot: Spot {
    covers(result, spot) == introduces_any(original, spot.passage, excerpts)
  }

  introductions.needed(original, touched(original.size, excerpts)).map(number => {
    Excerpt { start: Spot { passage: number }, end: Spot { passage: number + 1 }, answer: "" }
  })
}

spec fn introduces_any(original: [Passage], number: Int, excerpts: [Excerpt]) -> Bool {
  opaque
  any spot: Spot {
    covers(excerpts, spot) and introductions.introduces(original, number, spot.passage)
  }
}

// Each heading adds a mark to every line below it, so a small mail could make a huge reply.
const max_added_depth = 100

fn check_depth(original: [Passage], excerpts: [Excerpt]) {
  claim fails == is_too_deep(original, excerpts)

  for number, is_quoted in touched(original.size, excerpts) {
    if is_quoted and original[number].added_depth > max_added_depth {
      fail Problem.history_too_deep
    }
  }
}

spec fn is_too_deep(original: [Passage], excerpts: [Excerpt]) -> Bool {
  opaque
  any spot: Spot {
    covers(excerpts, spot)
      and original.get(spot.passage) is some(passage)
      and passage.added_depth > 100
  }
}

// Says of each passage whether any part of it is quoted. Divide the excerpts first, or this could
// take quadratic time.
fn touched(passage_count: Size, excerpts: [Excerpt]) -> List<Bool> {
  claim result.size == passage_count
  claim every number in 0..passage_count { result[number] == touches(excerpts, number) }
  claim every number in 0..passage_count {
    result[number] == any spot: Spot { covers(excerpts, spot) and spot.passage == number }
  } by {
    touched_where_covered(excerpts, number)
  }

  var is_quoted = List.filled(passage_count, false)
  for excerpt in excerpts {
    if excerpt.start >= excerpt.end { continue }
    end = if excerpt.end.offset == 0 { excerpt.end.passage } else { excerpt.end.passage + 1 }
    for number in excerpt.start.passage..end { is_quoted[number] = true }
  }

  is_quoted
}

// Whether any part of this passage is in an excerpt.
spec fn touches(excerpts: [Excerpt], number: Size) -> Bool {
  any excerpt in excerpts {
    excerpt.start < excerpt.end
      and excerpt.start.passage <= number
      and Spot { passage: number } < excerpt.end
  }
}

proof fn touched_where_covered(excerpts: [Excerpt], number: Size) {
  claim touches(excerpts, number)
    == any spot: Spot { covers(excerpts, spot) and spot.passage == number }

  spec top = Spot { passage: number }
  prove every excerpt in excerpts {
    if excerpt.start < excerpt.end { covers(excerpts, excerpt.start) }
  }

  prove every excerpt in excerpts {
    if excerpt.start.passage < number and top < excerpt.end { covers(excerpts, top) }
  }
}
