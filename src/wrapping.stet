// Writes paragraphs as lines, each with its paragraph's quote marks.

import unicode
import ./quote_marks
import ./shape

// The columns in a line, including its quote marks.
pub type Width = Int where it >= 1

// A paragraph of the reply. One with no text is a blank line.
pub data Block { depth: Size, text: Text = "", is_preformatted: Bool = false }
  where not text.has('\n')

// Returns the blocks as lines that each end with a line feed.
pub fn write(blocks: [Block], width: Width) -> Text {
  var body = ""
  for block in blocks {
    for row in rows(block, width) {
      body.add(quote_marks.write(block.depth, row))
      body.push('\n')
    }
  }

  body
}

// Cuts a block's text into rows. The later ones are indented to line up with the first word.
fn rows(block: Block, width: Width) -> List<Text> {
  text = block.text[..]
  if block.is_preformatted { return [text] }

  hang = shape.margin_width(text)
  marks = if block.depth == 0 { 0 } else { block.depth + 1 }

  // A row may hold as much as its margin, even past the width. Otherwise a deep quotation would get
  // a line of marks for every word, and a small message could make a huge reply.
  room = max(width - marks, marks + 2 * hang)

  var rows = List<Text>(), start: Size = 0, padding = ""
  for end in row_starts(text, room, hang) {
    rows.push(padding + text[start..end].trim_end())
    start = end
    padding = " ".repeat(hang)
  }

  rows.push(padding + text[start..].trim_end())
  rows
}

// Fills each row in turn, and returns where the ones after the first begin. A word that's too long
// for a row isn't split, since it may be a link.
fn row_starts(text: Str, room: Int, hang: Int) -> List<Size> {
  points = shape.break_points(text)
  var starts = List<Size>(), used = 0
  for index, start in points {
    piece = text[start..points.get(index + 1) else text.size]
    if index > 0 and used + unicode.display_width(piece.trim_end()) > room {
      starts.push(start)
      used = hang
    }

    used += unicode.display_width(piece)
  }

  starts
}
