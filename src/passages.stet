// Splits a body into passages, undoing the sender's wrapping.

import unicode
import ./credits
import ./headings { Place }
import ./inside
import ./plain_text
import ./quote_marks { Format, Line }
import ./roles { Role }
import ./shape

// A paragraph, a list item, or a line that stands by itself. Its text is one line with no quote
// marks. The author's own words have depth 0, what they quoted has depth 1, and so on.
pub data Passage {
  depth: Size,
  text: Text,
  role: Role = :text,
  follows_blank: Bool = false,
  is_preformatted: Bool = false,
  added_depth: Size = 0,    // How much of its depth comes from headings, and not from marks.
  is_inside: Bool = false,  // It's an introduction with the same marks as the words it introduces.
} where added_depth <= depth and (not is_inside or depth > 0)

// What a passage's first line looks like. A later one may begin in the middle of a word, so it
// doesn't tell.
type Look = prose | quotation | patch

// Mail clients wrap fixed text somewhere between these columns.
pub const narrowest_wrap = 65
const widest_wrap = 80

pub fn read(body: Str, format: Format, marks_only: Bool = false) -> List<Passage> {
  claim credited(result) == said(
    plain_text.lines(body),
    headings.places(plain_text.lines(body), format, marks_only),
    format,
  )

  lines = plain_text.lines(body)
  places = headings.places(lines, format, marks_only)
  var passages = List<Passage>(), in_heading = List<Bool>(), previous: Str? = none
  var look = Look.prose  // Of the last passage.
  for at, written in lines {
    // The passages so far say just what the lines so far do.
    invariant credited(passages) == said(lines[..at], places, format)

    place = places[at]
    line = quote_marks.read(written, format, place.added_depth)
    proof credits.trimmed(line.depth, line.text)
    proof blank_says_nothing(written, format, place.added_depth, line)
    spec earlier = passages
    if line.is_blank() {
      previous = none
      continue
    }

    is_patch = shape.begins_hunk(line.text)
      or (look == :patch
        and passages.last()?.depth == line.depth
        and shape.continues_hunk(line.text))

    if previous is some(before)
        and not is_patch
        and place.part is not :rule | :from
        and edit passages.last() is some(open)
        and continuation(open, look, before, line, format) is some(more) {
      proof credits.joined(open.depth, open.text, more)
      open.text.add(more)
      open.is_preformatted = look != :prose  // Its sender wrapped it, so we may too if it's prose.
    } else {
      follows_signature =
        passages.last() is some(above) and above.role == :signature and above.depth == line.depth
      passages.push(Passage {
        depth: line.depth,
        text: line.text.trim_end(),
        role: roles.by_first_line(line.text, place.part, follows_signature),
        follows_blank: previous is none and not passages.is_empty(),
        is_preformatted: is_patch or shape.is_preformatted(line.text),
        added_depth: place.added_depth,
      })

      in_heading.push(place.part != :outside)
      look = if is_patch {
        :patch
      } else if shape.may_be_quotation(line.text) {
        :quotation
      } else {
        :prose
      }
    }

    prove credited(passages) == credited(earlier) + credits.of_text(line.depth, line.text)
    if place.part == :outside { note_introduction(edit passages) }
    previous = written
  }

  inside.mark(edit passages, in_heading)
  passages
}

fn note_introduction(edit passages: List<Passage>) {
  claim credited(passages) == credited(old passages)

  if edit passages.last() is some(last) and roles.ends_introduction(last.text) {
    last.role = :introduction
  }
}

// Returns what a line adds to the open passage, or none if it begins another. `before` is the line
// above it, as it was written.
fn continuation(open: Passage, look: Look, before: Str, line: Line, format: Format) -> Text? {
  claim if result is some(more) {
    line.depth == open.depth
      and credits.of_text(line.depth, more) == credits.of_text(line.depth, line.text)
  }

  proof credits.trimmed(line.depth, line.text)
  if line.depth != open.depth { return none }
  if roles.ends_introduction(open.text) or roles.begins_signature(line.text) { return none }
  above = quote_marks.read(before, format).text

  // The rest of a word, such as the "html>" that ends a link, isn't a mark.
  splits_word = format == :flowed_delsp and above.trim_end().size == above.size - 1
  if (look == :quotation or shape.may_be_quotation(line.text)) and not splits_word { return none }

  // A ">" still is one, unless it closes that word's bracket.
  if line.text.trim_start().starts_with(">")
      and not (line.text.starts_with(">") and ends_in_brackets(open.text)) {
    return none
  }

  if format == :fixed {
    is_wrapped = was_full(before, above, line.text) and may_continue(open, line.text)
    return if is_wrapped { " " + line.text.trim() } else { none }
  }

  // A flowed line goes on if it ends with a space, unless it's the one above a signature.
  if not above.ends_with(" ") or above == "-- " or line.text == "-- " { return none }
  (if splits_word { "" } else { " " }) + line.text.trim_end()
}

// Returns true if the last word has a "<" that's still open.
fn ends_in_brackets(text: Str) -> Bool {
  text.bytes.last_where(b => b is '<' | '>' | ' ') is some('<')
}

// Returns true if a line seems to have ended only because the next word didn't fit on it.
fn was_full(written: Str, text: Str, next: Str) -> Bool {
  needed = unicode.display_width(written.trim_end()) + 1 + unicode.display_width(first_word(next))
  needed > narrowest_wrap and unicode.display_width(text.trim_end()) <= widest_wrap
}

fn may_continue(open: Passage, text: Str) -> Bool {
  word = first_word(text)
  is_label = word.ends_with(":") and word.get(0) is some('A'..='Z')
  is_aligned = shape.indent(text) == 0 or shape.indent(text) == shape.margin_width(open.text)

  is_aligned
    and not (shape.is_rule(word) or is_label or shape.is_list_item(text))
    and not (open.is_preformatted or shape.is_preformatted(text.trim_start_chars(" ")))
}

fn first_word(text: Str) -> Str { text.trim_start().cut(' ').0 }

pub spec fn credited(passages: [Passage]) -> [credits.Credit] {
  passages.flat_map(passage => credits.of_text(passage.depth, passage.text))
}

// What the lines say, each as deep as its marks and its place make it.
pub spec fn said(lines: [Text], places: [Place], format: Format) -> [credits.Credit] {
  last = lines.last() else return []
  said(lines[..lines.size - 1], places, format) + credits.of_original_line(
    last,
    format == :fixed,
    places.get(lines.size - 1)?.added_depth else 0,
  )
}

proof fn blank_says_nothing(written: Str, format: Format, added_depth: Size, line: Line) {
  require credits.of_text(line.depth, line.text)
    == credits.of_line(written, format == :fixed, added_depth)

  claim credits.of_original_line(written, format == :fixed, added_depth)
    == if line.is_blank() { [] } else { credits.of_text(line.depth, line.text) }
}

pub proof fn said_by_marks(lines: [Text], places: [Place], format: Format) {
  decreases lines.size

  claim if places.all(place => place.added_depth == 0) {
    said(lines, places, format)
      == lines.flat_map(line => credits.of_original_line(line, format == :fixed, 0))
  }

  if lines.size > 0 { said_by_marks(lines[..lines.size - 1], places, format) }
}
