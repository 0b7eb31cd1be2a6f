// Splits a body into passages, and says what each one is for.

import ./credits
import ./headings
import ./inside
import ./joining
import ./plain_text
import ./quote_marks { Format }
import ./roles { Role }

// A paragraph, a list item, or a line that stands by itself. Its text is one line with no quote
// marks. The author's own words have depth 0, what they quoted has depth 1, and so on.
pub data Passage {
  depth: Size,
  text: Text,
  role: Role = :text,
  follows_blank: Bool = false,
  is_preformatted: Bool = false,
  added_depth: Size = 0,    // How much of its depth comes from headings, and not from marks.
  is_inside: Bool = false,  // It's an introduction with the same marks as the words it introduces.
} where added_depth <= depth and (not is_inside or depth > 0)

pub fn read(body: Str, format: Format, marks_only: Bool = false) -> List<Passage> {
  claim credited(result) == joining.said(
    plain_text.lines(body),
    headings.places(plain_text.lines(body), format, marks_only),
    format,
  )

  lines = plain_text.lines(body)
  var passages = joining.join(lines, headings.places(lines, format, marks_only), format)
  in_heading = passages.map(passage => roles.is_in_heading(passage.role))
  settle_roles(edit passages)
  inside.mark(edit passages, in_heading)
  passages
}

fn settle_roles(edit passages: List<Passage>) {
  claim passages.size == (old passages).size and credited(passages) == credited(old passages)

  var signature_depth: Size? = none  // Of the passage above, if it's part of a signature.
  for edit passage in passages {
    passage.role = roles.settled(passage.role, passage.text, signature_depth == passage.depth)
    signature_depth = if passage.role == :signature { passage.depth } else { none }
  }
}

pub spec fn credited(passages: [Passage]) -> [credits.Credit] {
  passages.flat_map(passage => credits.of_text(passage.depth, passage.text))
}
