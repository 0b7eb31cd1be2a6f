// Finds the introductions that say who is speaking in the passages that are quoted.

import ./passages { Passage }

// Returns the numbers of the passages that introduce any of the quoted ones.
pub fn needed(original: [Passage], is_quoted: [Bool]) -> List<Size> {
  proved require is_quoted.size == original.size

  claim result.is_empty() or is_quoted.has(true)
  claim every number: Size {
    result.has(number)
      == any later in 0..original.size { is_quoted[later] and introduces(original, number, later) }
  }

  // An introduction here is needed if it's shallower than the limit.
  var numbers = List<Size>(), limit: Size = 0
  for at, passage in reverse original {
    invariant every depth: Size {
      (depth < limit)
        == any later in at..original.size { is_quoted[later] and holds(original, depth, at, later) }
    }

    invariant every number: Size {
      numbers.has(number)
        == (number >= at and any later in 0..original.size {
          is_quoted[later] and introduces(original, number, later)
        })
    }

    if passage.role == :introduction and passage.depth < limit {
      numbers.push(at)
      limit = passage.depth
    }

    if is_quoted[at] { limit = max(limit, passage.depth) }
  }

  numbers
}

// Whether a passage is an introduction that's shallower than a later passage, and still holds
// there.
pub spec fn introduces(original: [Passage], number: Int, later: Int) -> Bool {
  0 <= number < later < original.size
    and original[number].role == :introduction
    and holds(original, original[number].depth, number + 1, later)
}

// Whether an introduction of this depth, just above `start`, would introduce the later passage.
spec fn holds(original: [Passage], depth: Int, start: Int, later: Int) -> Bool {
  0 <= start <= later < original.size
    and depth < original[later].depth
    and every next in start..=later {
      if original[next].role == :introduction { original[next].depth > depth }
    }
}
