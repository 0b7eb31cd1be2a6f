// Undoes the sender's wrapping, by joining each line to the one that it continues.

import unicode
import ./credits
import ./headings { Part, Place }
import ./passages { Passage, credited }
import ./quote_marks { Format, Line }
import ./roles
import ./shape

type Look = prose | quotation | patch

// A line that isn't blank. `written` still has its marks.
data Source { written: Str, line: Line, look: Look }

// Returns the passages, each with the role that its first line gives it.
pub fn join(lines: [Text], places: [Place], format: Format) -> List<Passage> {
  claim credited(result) == said(lines, places, format)

  var passages = List<Passage>(), previous: Source? = none, follows_blank = false
  for at, written in lines {
    // The passages so far say just what the lines so far do.
    invariant credited(passages) == said(lines[..at], places, format)

    place = places[at]
    line = quote_marks.read(written, format, place.added_depth)
    proof blank_says_nothing(written, format, place.added_depth, line)
    spec earlier = passages
    if line.is_blank() {
      follows_blank = not passages.is_empty()
      continue
    }

    var next = Source { written, line, look: look_of(line, previous) }
    if not follows_blank
        and previous is some(above)
        and edit passages.last() is some(open)
        and continuation(open, above, next, place.part, format) is some(more) {
      proof credits.joined(open.depth, open.text, more)
      open.text.add(more)

      // Its sender wrapped it, so we may too if it's prose.
      open.is_preformatted = above.look != :prose

      // This line may begin in the middle of a word, so the look of the passage's first one stands.
      next.look = above.look
    } else {
      passages.push(begin(next, place, follows_blank))
    }

    prove credited(passages) == credited(earlier) + credits.of_text(line.depth, line.text)
    previous = next
    follows_blank = false
  }

  passages
}

fn look_of(line: Line, previous: Source?) -> Look {
  follows_patch =
    previous is some(above) and above.look == :patch and above.line.depth == line.depth
  if shape.is_in_patch(line.text, follows_patch) { return :patch }
  if shape.may_be_quotation(line.text) { :quotation } else { :prose }
}

fn begin(first: Source, place: Place, follows_blank: Bool) -> Passage {
  claim credits.of_text(result.depth, result.text)
    == credits.of_text(first.line.depth, first.line.text)

  Line { depth, text } = first.line
  Passage {
    depth,
    text: text.trim_end(),
    role: roles.by_first_line(text, place.part),
    follows_blank,
    is_preformatted: first.look != :prose or shape.is_code_or_table(text),
    added_depth: place.added_depth,
  }
}

// Returns what the next line adds to the open passage, or none if it begins another.
fn continuation(open: Passage, above: Source, next: Source, part: Part, format: Format) -> Text? {
  claim if result is some(more) {
    next.line.depth == open.depth
      and credits.of_text(open.depth, more) == credits.of_text(open.depth, next.line.text)
  }

  proof credits.trimmed(next.line.depth, next.line.text)
  if is_boundary(open, next, part) { return none }
  match format {
    :fixed => in_fixed(open, above, next)
    :flowed => in_flowed(above, next)
    :flowed_delsp => in_flowed_delsp(open, above, next)
  }
}

// No format joins lines across a change of speaker or role, or joins a patch's line to the one
// above.
fn is_boundary(open: Passage, next: Source, part: Part) -> Bool {
  next.line.depth != open.depth
    or next.look == :patch
    or part is :rule | :from
    or roles.ends_introduction(open.text)
    or roles.begins_signature(next.line.text)
}

// Some readers take such a line for another speaker's, so whole words aren't moved to it or from
// it.
fn either_looks_quoted(above: Source, next: Source) -> Bool {
  above.look == :quotation or next.look == :quotation
}

// Fixed text doesn't say where it was wrapped, so that's guessed from the lines' widths and shapes.
fn in_fixed(open: Passage, above: Source, next: Source) -> Text? {
  text = next.line.text
  if either_looks_quoted(above, next) { return none }
  if was_full(above, text) and may_continue(open, text) { " " + text.trim() } else { none }
}

// Mail clients wrap fixed text somewhere between these columns.
pub const narrowest_wrap = 65
const widest_wrap = 80

// Returns true if a line seems to have ended only because the next word didn't fit on it.
fn was_full(above: Source, next: Str) -> Bool {
  needed =
    unicode.display_width(above.written.trim_end()) + 1 + unicode.display_width(first_word(next))
  needed > narrowest_wrap and unicode.display_width(above.line.text.trim_end()) <= widest_wrap
}

fn may_continue(open: Passage, text: Str) -> Bool {
  word = first_word(text)
  is_label = word.ends_with(":") and word.get(0) is some('A'..='Z')
  is_aligned = shape.indent(text) == 0 or shape.indent(text) == shape.margin_width(open.text)

  is_aligned
    and not (shape.is_rule(word) or is_label or shape.is_list_item(text))
    and not (open.is_preformatted or shape.is_preformatted(text.trim_start_chars(" ")))
}

fn first_word(text: Str) -> Str { text.trim_start().cut(' ').0 }

// Flowed text says that a line goes on by ending it with a space.
fn in_flowed(above: Source, next: Source) -> Text? {
  if not flows_on(above.line.text) or either_looks_quoted(above, next) { return none }
  " " + next.line.text.trim_end()
}

// The line that begins a signature ends with a space too.
fn flows_on(text: Str) -> Bool { text.ends_with(" ") and text != "-- " }

// With delsp=yes that space is deleted, so a line that ends with just one has split a word.
fn in_flowed_delsp(open: Passage, above: Source, next: Source) -> Text? {
  (before, text) = (above.line.text, next.line.text)
  splits_word = flows_on(before) and before.trim_end().size == before.size - 1
  if not splits_word { return in_flowed(above, next) }

  // The rest of a word, such as the "html>" that ends a link, isn't a mark. A ">" still is one,
  // unless it closes that word's bracket.
  is_mark = text.trim_start().starts_with(">")
    and not (text.starts_with(">") and ends_in_brackets(open.text))
  if is_mark { none } else { text.trim_end() }
}

// Returns true if the last word has a "<" that's still open.
fn ends_in_brackets(text: Str) -> Bool {
  text.bytes.last_where(b => b is '<' | '>' | ' ') is some('<')
}

// What the lines say, each as deep as its marks and its place make it.
pub spec fn said(lines: [Text], places: [Place], format: Format) -> [credits.Credit] {
  last = lines.last() else return []
  said(lines[..lines.size - 1], places, format) + credits.of_original_line(
    last,
    format == :fixed,
    places.get(lines.size - 1)?.added_depth else 0,
  )
}

proof fn blank_says_nothing(written: Str, format: Format, added_depth: Size, line: Line) {
  require credits.of_text(line.depth, line.text)
    == credits.of_line(written, format == :fixed, added_depth)

  claim credits.of_original_line(written, format == :fixed, added_depth)
    == if line.is_blank() { [] } else { credits.of_text(line.depth, line.text) }
}

pub proof fn said_by_marks(lines: [Text], places: [Place], format: Format) {
  decreases lines.size

  claim if places.all(place => place.added_depth == 0) {
    said(lines, places, format)
      == lines.flat_map(line => credits.of_original_line(line, format == :fixed, 0))
  }

  if lines.size > 0 { said_by_marks(lines[..lines.size - 1], places, format) }
}
