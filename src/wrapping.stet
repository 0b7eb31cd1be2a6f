// Writes paragraphs as lines, each with its paragraph's quote marks.

import unicode
import ./credits
import ./headings
import ./passages { narrowest_wrap }
import ./quote_marks
import ./roles
import ./shape

// The columns in a line, including its quote marks.
pub type Width = Int where it >= 1

// A paragraph of the reply. One with no text is a blank line.
pub data Block {
  depth: Size,
  text: Text = "",
  is_preformatted: Bool = false,
  is_from_line: Bool = false,  // It names the speaker in a heading.
} where not text.has('\n')

// What a block's rows could be taken for when the reply is read, if they began with a label.
data Risks { heading: Bool, cut_heading: Bool }

// Returns the blocks as lines that each end with a line feed.
pub fn write(blocks: [Block], width: Width) -> Text {
  claim credits.of_body(result) == credits_in(blocks)

  // Wrapping mustn't make a heading, which would deepen the words below it for the reply's readers.
  risks_heading = headings.has_every_label(blocks.map(block => block.text[..]))
  deepest = blocks.max_by(block => block.depth)?.depth else 0

  var body = ""
  for at, block in blocks {
    risks = Risks { heading: risks_heading, cut_heading: block.depth < deepest }
    stays_whole = block.is_preformatted or (risks.heading and is_rule_above_from(blocks, at))
    add_rows(
      edit body,
      block.depth,
      if stays_whole { [block.text] } else { rows(block, width, risks) },
    )
  }

  body
}

// If such a rule were wrapped, the "From:" below it would no longer open its quotation.
fn is_rule_above_from(blocks: [Block], at: Size) -> Bool {
  shape.is_rule(blocks[at].text)
    and blocks.get(at + 1) is some(next)
    and headings.is_from(next.text)
}

fn add_rows(edit body: Text, depth: Size, rows: [Text]) {
  proved require body.size == 0 or body[body.size - 1] == '\n'
  proved require every row in rows { not row.has('\n') }

  claim body.size == 0 or body[body.size - 1] == '\n'
  claim credits.of_body(body)
    == credits.of_body(old body) + rows.flat_map(row => credits.of_text(depth, row))

  for at, row in rows {
    invariant credits.of_body(body)
      == credits.of_body(old body) + rows[..at].flat_map(done => credits.of_text(depth, done))

    line = quote_marks.write(depth, row)
    proof credits.line_added(body, line)
    body.add(line)
    body.push('\n')
  }
}

// Cuts a block's text into rows. The later ones are indented to line up with the first word.
fn rows(block: Block, width: Width, risks: Risks) -> List<Text> {
  claim every row in result { not row.has('\n') }
  claim result.flat_map(row => credits.of_text(block.depth, row))
    == credits.of_text(block.depth, block.text)

  text = block.text[..]
  hang = shape.margin_width(text)
  marks = if block.depth == 0 { 0 } else { block.depth + 1 }

  // Shorter rows wouldn't be joined when the reply is read, so the name would be cut off.
  columns = if block.is_from_line { max(width, narrowest_wrap) } else { width }

  // A row may hold as much as its margin, even past the width. Otherwise a deep quotation would get
  // a line of marks for every word, and a small message could make a huge reply.
  room = max(columns - marks, marks + 2 * hang)

  var rows = List<Text>(), start: Size = 0
  for end in row_starts(text, room, hang, risks) {
    invariant rows.flat_map(row => credits.of_text(block.depth, row))
      == credits.of_text(block.depth, text.bytes[..start])

    rows.push(indented(text[start..end], if start == 0 { 0 } else { hang }))
    proof credits.joined(block.depth, text.bytes[..start], text.bytes[start..end])
    start = end
  }

  rows.push(indented(text[start..], if start == 0 { 0 } else { hang }))
  proof credits.joined(block.depth, text.bytes[..start], text.bytes[start..])
  rows
}

fn indented(text: Str, columns: Int) -> Text {
  claim every depth: Size {
    credits.of_text(depth, result) == credits.of_text(depth, text)
  }

  claim if not text.has('\n') { not result.has('\n') }

  padding = " ".repeat(columns)
  prove every depth: Size {
    credits.of_text(depth, padding + text.trim_end()) == credits.of_text(depth, text)
  } by {
    credits.no_ink(depth, padding)
    credits.trimmed(depth, text)
  }

  padding + text.trim_end()
}

// Fills each row in turn, and returns where the ones after the first begin. A word that's too long
// for a row isn't split, since it may be a link.
fn row_starts(text: Str, room: Int, hang: Int, risks: Risks) -> List<Size> {
  var points = shape.break_points(text)
  points.retain(at => at == 0 or may_break(text[..at], text[at..], risks))

  // A row of no-break spaces would be read as blank, and could end a heading so that it deepened
  // the rows below.
  var starts = List<Size>(), used = 0, needs_word = risks.heading
  for index, start in points {
    piece = text[start..points.get(index + 1) else text.size]
    if index > 0 and not needs_word and used + unicode.display_width(piece.trim_end()) > room {
      starts.push(start)
      used = hang
      needs_word = risks.heading
    }

    used += unicode.display_width(piece)
    needs_word = needs_word and quote_marks.is_blank(piece)
  }

  if needs_word { _ = starts.pop() }
  starts
}

// A break mustn't make an introduction, which would take the real speaker's place, or a heading.
fn may_break(before: Str, after: Str, risks: Risks) -> Bool {
  not roles.ends_introduction(before.trim_end())
    and not (risks.cut_heading and headings.is_from(after))
    and not (risks.heading and headings.begins_with_label(after))
}

pub spec fn credits_in(blocks: [Block]) -> [credits.Credit] {
  blocks.flat_map(block => credits.of_text(block.depth, block.text))
}
