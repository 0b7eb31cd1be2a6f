// Finds the headings ("From:", "Sent:", "Subject:") that some mail clients put above an earlier
// message in place of quote marks, and works out how much deeper they make each line.

import ./quote_marks { Format, Line }
import ./shape

// Which part of a heading a line is. The rule is the "-----Original Message-----" above "From:".
pub type Part = outside | rule | from | rest

// Where a line stands among the headings.
pub data Place {
  part: Part = :outside,
  opens_history: Bool = false,  // It's the last line of a heading that deepens what follows.
  added_depth: Size = 0,
}

// Lines of text with the same marks, and no blank line between them.
data Paragraph { start: Size, end: Size, marks: Size }

// Returns a place for each line.
pub fn places(written: [Text], format: Format, marks_only: Bool) -> List<Place> {
  var places = List.filled(written.size, Place {})
  if marks_only or not written.any(line => line.contains("From:")) { return places }

  lines = written.map(line => quote_marks.read(line, format))
  mark_headings(edit places, lines)
  deepen(edit places, lines)
  places
}

fn mark_headings(edit places: [Place], lines: [Line]) {
  all = paragraphs(lines)
  for number, paragraph in all {
    Paragraph { start, end, marks } = paragraph
    opens_quotation = marks > (all.get(number - 1)?.marks else 0)
    would_deepen = all.get(number + 1)?.marks == marks

    // A quoted message that begins with its own heading is already as deep as it should be.
    from = start + (find_from(lines[start..end], opens_quotation and would_deepen) else continue)
    if from > start and shape.is_rule(lines[from - 1].text) { places[from - 1].part = :rule }
    places[from].part = :from
    for at in from + 1..end { places[at].part = :rest }
    places[end - 1].opens_history = would_deepen
  }
}

fn paragraphs(lines: [Line]) -> List<Paragraph> {
  var found = List<Paragraph>()
  for at, line in lines {
    if line.is_blank() { continue }
    if edit found.last() is some(open) and open.end == at and open.marks == line.depth {
      open.end = at + 1
    } else {
      found.push(Paragraph { start: at, end: at + 1, marks: line.depth })
    }
  }

  found
}

// Returns the position of the "From:" line of a paragraph's heading. With `skips_top`, a heading
// that would begin the paragraph doesn't count.
fn find_from(paragraph: [Line], skips_top: Bool) -> Size? {
  skipped = if not skips_top { 0 } else if shape.is_rule(paragraph[0].text) { 2 } else { 1 }
  for at in skipped..paragraph.size {
    if not is_from(paragraph[at].text) { continue }
    rest = paragraph[at + 1..]
    is_complete = rest.any(line => is_date(line.text)) and rest.any(line => is_subject(line.text))
    return if is_complete { at } else { none }
  }

  none
}

// Returns true if these texts have every label that a heading needs, anywhere among their words.
pub fn has_every_label(texts: [Str]) -> Bool {
  texts.any(text => text.words().any(is_from))
    and texts.any(text => text.words().any(is_date))
    and texts.any(text => text.words().any(is_subject))
}

pub fn begins_with_label(text: Str) -> Bool { is_from(text) or is_date(text) or is_subject(text) }

pub fn is_from(text: Str) -> Bool { text.starts_with("From:") }
fn is_date(text: Str) -> Bool { text.starts_with("Sent:") or text.starts_with("Date:") }
fn is_subject(text: Str) -> Bool { text.starts_with("Subject:") }

fn deepen(edit places: [Place], lines: [Line]) {
  var open = List<Size>()  // The marks of each heading whose history hasn't ended.
  for at, line in lines {
    if not line.is_blank() {
      while open.last() is some(marks) and marks > line.depth { _ = open.pop() }
    }

    places[at].added_depth = open.size
    if places[at].opens_history { open.push(line.depth) }
  }
}
