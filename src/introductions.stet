// Finds the introductions that say who is speaking in the passages that are quoted.

import ./passages { Passage }

// Returns the numbers of the passages that introduce any of the quoted ones.
pub fn needed(original: [Passage], is_quoted: [Bool]) -> List<Size> {
  proved require is_quoted.size == original.size

  claim result.is_empty() or is_quoted.has(true)
  claim every number: Size {
    result.has(number)
      == any later in 0..original.size { is_quoted[later] and introduces(original, number, later) }
  }

  // One that's inside its quotation comes with whatever is quoted of its speaker's words.
  claim every number: Size {
    every later: Size {
      if is_still_speaking(original, number, later) and is_quoted[later] { result.has(number) }
    }
  }

  // An introduction here is needed if it's shallower than the limit.
  var numbers = List<Size>(), limit: Size = 0
  for at, passage in reverse original {
    invariant every depth: Size {
      (depth < limit)
        == any later in at..original.size { is_quoted[later] and holds(original, depth, at, later) }
    }

    invariant every number: Size {
      numbers.has(number)
        == (number >= at and any later in 0..original.size {
          is_quoted[later] and introduces(original, number, later)
        })
    }

    prove (level(passage) < limit) == any later in at + 1..original.size {
      is_quoted[later] and holds(original, level(passage), at + 1, later)
    }

    if passage.role == :introduction and level(passage) < limit {
      numbers.push(at)
      limit = level(passage)
    }

    if is_quoted[at] { limit = max(limit, level(passage)) }
  }

  numbers
}

// Returns the depth that a passage counts as. An introduction that's inside its quotation was
// written by whoever quoted it.
fn level(passage: Passage) -> Size {
  if passage.is_inside { passage.depth - 1 } else { passage.depth }
}

// Whether a passage is an introduction that's shallower than a later passage, and still holds
// there.
pub spec fn introduces(original: [Passage], number: Int, later: Int) -> Bool {
  0 <= number < later < original.size
    and original[number].role == :introduction
    and holds(original, level(original[number]), number + 1, later)
}

// Whether an introduction of this depth, just above `start`, would introduce the later passage.
spec fn holds(original: [Passage], depth: Int, start: Int, later: Int) -> Bool {
  0 <= start <= later < original.size
    and depth < level(original[later])
    and every next in start..=later {
      if original[next].role == :introduction { level(original[next]) > depth }
    }
}

// Whether a passage is an introduction inside its quotation, a later one has text of the same
// depth, and each introduction between them is of somebody whom that speaker quotes.
spec fn is_still_speaking(original: [Passage], number: Int, later: Int) -> Bool {
  0 <= number < later < original.size
    and original[number].role == :introduction
    and original[number].is_inside
    and original[later].depth == original[number].depth
    and not original[later].is_inside
    and every next in original[number + 1..later + 1] {
      if next.role == :introduction {
        next.depth > original[number].depth
          or (next.depth == original[number].depth and not next.is_inside)
      }
    }
}
