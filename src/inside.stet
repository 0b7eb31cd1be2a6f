// Finds the introductions that stand inside their quotation, as Apple Mail's do, and not above it.

import ./passages { Passage }

// `in_heading` says of each passage whether it's part of a heading.
pub fn mark(edit original: [Passage], in_heading: [Bool]) {
  proved require in_heading.size == original.size

  claim every at, before in old original {
    original[at] == Passage { ..before, is_inside: original[at].is_inside }
  }

  claim every at, passage in original {
    passage.is_inside
      == (passage.role == :introduction
        and not in_heading[at]
        and opens_quotation(old original, at)
        and goes_on(old original, at + 1, marks(passage)))
  }

  is_continued = continued(original)
  var above: Size = 0
  for at, edit passage in original {
    passage.is_inside = passage.role == :introduction
      and not in_heading[at]
      and marks(passage) > above
      and is_continued[at]
    above = marks(passage)
  }
}

fn marks(passage: Passage) -> Size { passage.depth - passage.added_depth }

// Says of each passage whether the next one that has at least as many marks has just as many.
fn continued(original: [Passage]) -> List<Bool> {
  claim result.size == original.size
  claim every at, passage in original { result[at] == goes_on(original, at + 1, marks(passage)) }

  // Looking ahead from each introduction would be too slow, so this goes backward with a stack.
  var is_continued = List.filled(original.size, false), ahead = List<Size>()
  for at, passage in reverse original {
    // It has each number of marks that's met from here on before any greater one, the least on top.
    invariant every wanted: Size { ahead.has(wanted) == goes_on(original, at, wanted) }
    invariant every near in 0..ahead.size {
      every far in 0..near { ahead[far] > ahead[near] }
    }

    while ahead.last() is some(next) and next < marks(passage) {
      invariant every wanted: Size {
        if wanted >= marks(passage) { ahead.has(wanted) == goes_on(original, at + 1, wanted) }
      }

      _ = ahead.pop()
    }

    prove every seen in ahead { seen >= marks(passage) }
    is_continued[at] = ahead.last() == marks(passage)
    if not is_continued[at] { ahead.push(marks(passage)) }
  }

  is_continued
}

// Whether a passage has marks, and the one above it has fewer or there's none.
spec fn opens_quotation(original: [Passage], at: Int) -> Bool {
  0 <= at < original.size
    and marks(original[at]) > 0
    and (at == 0 or marks(original[at - 1]) < marks(original[at]))
}

// Whether the first passage from `start` on that has at least this many marks has just this many.
spec fn goes_on(original: [Passage], start: Int, wanted: Int) -> Bool {
  decreases original.size - start

  next = original.get(start) else return false
  if marks(next) >= wanted { marks(next) == wanted } else { goes_on(original, start + 1, wanted) }
}
