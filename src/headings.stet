// Finds the headings ("From:", "Sent:", "Subject:") that some mail clients put above an earlier
// message in place of quote marks, and works out how much deeper they make each line.

import ./quote_marks { Format, Line }
import ./shape

// Which part of a heading a line is. The rule is the "-----Original Message-----" above "From:".
pub type Part = outside | rule | from | rest

// Where a line stands among the headings.
pub data Place {
  part: Part = :outside,
  opens_history: Bool = false,  // It's the last line of a heading that deepens what follows.
  added_depth: Size = 0,
}

// Lines of text with the same marks, and no blank line between them.
data Paragraph { start: Size, end: Size, marks: Size }

// Returns a place for each line.
pub fn places(written: [Text], format: Format, marks_only: Bool) -> List<Place> {
  claim result.size == written.size
  claim if marks_only or not mentions_from(written) {
    every place in result { place.added_depth == 0 }
  }

  claim deepens_just_history(result, read_marks(written, format))

  var places = List.filled(written.size, Place {})
  if marks_only or not mentions_from(written) { return places }

  lines = read_marks(written, format)
  mark_headings(edit places, lines)
  deepen(edit places, lines)
  places
}

pub fn mentions_from(written: [Text]) -> Bool { written.any(line => line.contains("From:")) }

fn read_marks(written: [Text], format: Format) -> List<Line> {
  claim result.size == written.size

  written.map(line => quote_marks.read(line, format))
}

fn mark_headings(edit places: [Place], lines: [Line]) {
  all = paragraphs(lines)
  mark_cut_headings(edit places, lines, all)
  for number, paragraph in all {
    Paragraph { start, end, marks } = paragraph
    opens_quotation = marks > (all.get(number - 1)?.marks else 0)
    would_deepen = all.get(number + 1)?.marks == marks

    // A quoted message that begins with its own heading is already as deep as it should be.
    from = start + (find_from(lines[start..end], opens_quotation and would_deepen) else continue)
    if from > start and shape.is_rule(lines[from - 1].text) { places[from - 1].part = :rule }
    places[from].part = :from
    for at in from + 1..end { places[at].part = :rest }
    places[end - 1].opens_history = would_deepen
  }
}

// A reply may quote just some of a heading, with an omission mark or an answer in place of the
// rest. Its "From:" line still introduces the words below, which have their marks already.
fn mark_cut_headings(edit places: [Place], lines: [Line], all: [Paragraph]) {
  var most_below: Size = 0
  for number, paragraph in reverse all {
    Paragraph { start, end, marks } = paragraph
    most_below = max(most_below, marks)
    if most_below == marks { continue }

    from = start + (lines[start..end].find_where(line => is_from(line.text)) else continue)
    next = all[number + 1].marks

    // Lines that were joined make no heading, even though none was left out.
    is_run_together = next > marks and has_every_label(lines[from..end].map(line => line.text))
    if next < marks or is_run_together { places[from].part = :from }
  }
}

fn paragraphs(lines: [Line]) -> List<Paragraph> {
  var found = List<Paragraph>()
  for at, line in lines {
    if line.is_blank() { continue }
    if edit found.last() is some(open) and open.end == at and open.marks == line.depth {
      open.end = at + 1
    } else {
      found.push(Paragraph { start: at, end: at + 1, marks: line.depth })
    }
  }

  found
}

// Returns the position of the "From:" line of a paragraph's heading. With `skips_top`, a heading
// that would begin the paragraph doesn't count.
fn find_from(paragraph: [Line], skips_top: Bool) -> Size? {
  // Such a heading has its "From:" on the first line, or on the second if it begins with its rule.
  top_from = if shape.is_rule(paragraph[0].text) { 1 } else { 0 }
  start = if skips_top { top_from + 1 } else { 0 }
  for at in start..paragraph.size {
    if not is_from(paragraph[at].text) { continue }
    rest = paragraph[at + 1..]
    is_complete = rest.any(line => is_date(line.text)) and rest.any(line => is_subject(line.text))
    return if is_complete { at } else { none }
  }

  none
}

// Returns true if these texts have every label that a heading needs, anywhere among their words.
pub fn has_every_label(texts: [Str]) -> Bool {
  texts.any(text => text.words().any(is_from))
    and texts.any(text => text.words().any(is_date))
    and texts.any(text => text.words().any(is_subject))
}

pub fn begins_with_label(text: Str) -> Bool { is_from(text) or is_date(text) or is_subject(text) }

pub fn is_from(text: Str) -> Bool { text.starts_with("From:") }
fn is_date(text: Str) -> Bool { text.starts_with("Sent:") or text.starts_with("Date:") }
fn is_subject(text: Str) -> Bool { text.starts_with("Subject:") }

fn deepen(edit places: [Place], lines: [Line]) {
  proved require places.size == lines.size

  claim deepens_just_history(places, lines)
  claim every at, place in places { place.opens_history == (old places)[at].opens_history }

  var open = List<Size>()  // The last line of each heading whose history hasn't ended.
  for at, line in lines {
    invariant every end in open {
      end < at and places[end].opens_history and lasts(lines, end, at - 1)
    }

    invariant every inner in 0..open.size {
      every outer in 0..inner { open[outer] < open[inner] }
    }

    invariant every end in 0..at {
      if places[end].opens_history and lasts(lines, end, at - 1) {
        open.get(places[end].added_depth) == end
      }
    }

    if line.is_blank() { continue }
    while open.last() is some(end) and lines[end].depth > line.depth { _ = open.pop() }
    places[at].added_depth = open.size
    if places[at].opens_history { open.push(at) }
  }
}

spec fn deepens_just_history(places: [Place], lines: [Line]) -> Bool {
  places.size == lines.size and every at in 0..lines.size {
    lines[at].is_blank()
      or (is_below_its_headings(places, lines, at)
        and is_deepened_only_in_history(places, lines, at))
  }
}

// Whether a line is deepened more than each heading in whose history it is.
spec fn is_below_its_headings(places: [Place], lines: [Line], at: Int) -> Bool {
  0 <= at < places.size and every end in 0..at {
    if places[end].opens_history and lasts(lines, end, at) {
      places[at].added_depth > places[end].added_depth
    }
  }
}

spec fn is_deepened_only_in_history(places: [Place], lines: [Line], at: Int) -> Bool {
  0 <= at < places.size
    and if places[at].added_depth > 0 {
      any end in 0..at { places[end].opens_history and lasts(lines, end, at) }
    }
}

// Whether no text below a heading's last line, down to a later line, has fewer marks than it.
spec fn lasts(lines: [Line], end: Int, later: Int) -> Bool {
  0 <= end <= later < lines.size
    and not lines[end].is_blank()
    and every at in end + 1..=later { lines[at].is_blank() or lines[at].depth >= lines[end].depth }
}
