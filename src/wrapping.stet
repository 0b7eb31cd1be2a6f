// Writes paragraphs as lines, each with its paragraph's quote marks.

import unicode
import ./block { Block, credits_in }
import ./credits
import ./misreading { Risks, Survey }
import ./quote_marks
import ./shape

// The columns in a line, including its quote marks.
pub type Width = Int where it >= 1

// Returns the blocks as lines that each end with a line feed.
pub fn write(blocks: [Block], width: Width) -> Text {
  claim credits.of_body(result) == credits_in(blocks)

  survey = Survey(blocks)
  var body = ""
  for at, block in blocks {
    stays_whole = block.is_preformatted or not survey.allows_wrapping(blocks, at)
    add_rows(
      edit body,
      block.depth,
      if stays_whole { [block.text] } else { rows(block, width, survey.risks(block)) },
    )
  }

  body
}

fn add_rows(edit body: Text, depth: Size, rows: [Text]) {
  proved require body.size == 0 or body[body.size - 1] == '\n'
  proved require every row in rows { not row.has('\n') }

  claim body.size == 0 or body[body.size - 1] == '\n'
  claim credits.of_body(body)
    == credits.of_body(old body) + rows.flat_map(row => credits.of_text(depth, row))

  for at, row in rows {
    invariant credits.of_body(body)
      == credits.of_body(old body) + rows[..at].flat_map(done => credits.of_text(depth, done))

    line = quote_marks.write(depth, row)
    proof credits.line_added(body, line)
    body.add(line)
    body.push('\n')
  }
}

// Cuts a block's text into rows. The later ones are indented to line up with the first word.
fn rows(block: Block, width: Width, risks: Risks) -> List<Text> {
  claim every row in result { not row.has('\n') }
  claim result.flat_map(row => credits.of_text(block.depth, row))
    == credits.of_text(block.depth, block.text)

  text = block.text[..]
  hang = shape.margin_width(text)
  marks = if block.depth == 0 { 0 } else { block.depth + 1 }

  // A row may hold as much as its margin, even past the width. Otherwise a deep quotation would get
  // a line of marks for every word, and a small message could make a huge reply.
  room = max(max(width, block.least_width) - marks, marks + 2 * hang)

  var rows = List<Text>(), start: Size = 0
  for end in row_starts(text, room, hang, risks) {
    invariant rows.flat_map(row => credits.of_text(block.depth, row))
      == credits.of_text(block.depth, text.bytes[..start])

    rows.push(indented(text[start..end], if start == 0 { 0 } else { hang }))
    proof credits.joined(block.depth, text.bytes[..start], text.bytes[start..end])
    start = end
  }

  rows.push(indented(text[start..], if start == 0 { 0 } else { hang }))
  proof credits.joined(block.depth, text.bytes[..start], text.bytes[start..])
  rows
}

fn indented(text: Str, columns: Int) -> Text {
  claim every depth: Size {
    credits.of_text(depth, result) == credits.of_text(depth, text)
  }

  claim if not text.has('\n') { not result.has('\n') }

  padding = " ".repeat(columns)
  prove every depth: Size {
    credits.of_text(depth, padding + text.trim_end()) == credits.of_text(depth, text)
  } by {
    credits.no_ink(depth, padding)
    credits.trimmed(depth, text)
  }

  padding + text.trim_end()
}

// Fills each row in turn, and returns where the ones after the first begin. A word that's too long
// for a row isn't split, since it may be a link.
fn row_starts(text: Str, room: Int, hang: Int, risks: Risks) -> List<Size> {
  var points = shape.break_points(text)
  points.retain(at => at == 0 or risks.allow_break(text[..at], text[at..]))

  var starts = List<Size>(), used = 0, may_end_row = false
  for index, start in points {
    piece = text[start..points.get(index + 1) else text.size]
    if may_end_row and used + unicode.display_width(piece.trim_end()) > room {
      starts.push(start)
      used = hang
      may_end_row = false
    }

    used += unicode.display_width(piece)
    may_end_row = may_end_row or risks.allow_line(piece)
  }

  // A last row that can't stand alone stays on the one above.
  if not may_end_row { _ = starts.pop() }
  starts
}
