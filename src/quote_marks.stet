// Reads and writes the ">" marks that say how deeply a line is quoted.

import ./credits

// How a body's lines were wrapped. The last two are format=flowed (RFC 3676), without and with
// delsp=yes.
pub type Format = fixed | flowed | flowed_delsp

pub data Line { depth: Size, text: Str }

pub fn Line.is_blank(self) -> Bool { is_blank(@text) }

// Returns true if a text has only white space and no-break spaces, which Outlook puts on its empty
// lines. Those are C2 A0 in UTF-8, and no other character is made of just these bytes.
pub fn is_blank(text: Str) -> Bool { text.bytes.all(b => b.is_space() or b is 0xc2 | 0xa0) }

// Splits a line into its marks and its text. One space after the marks isn't part of the text.
pub fn read(line: Str, format: Format, added_depth: Size = 0) -> Line {
  claim credits.of_text(result.depth, result.text)
    == credits.of_line(line, format == :fixed, added_depth)
  claim if not line.has('\n') { not result.text.has('\n') }

  var depth: Size = added_depth, rest = line
  while rest.starts_with(">") {
    invariant credits.of_line(rest, format == :fixed, depth)
      == credits.of_line(line, format == :fixed, added_depth)

    depth += 1
    rest = rest[1..]

    // Many clients write "> > ", but in flowed text a space ends the marks.
    if format == :fixed and rest.starts_with(" >") { rest = rest[1..] }
  }

  has_padding = rest.starts_with(" ") and (depth > added_depth or format != :fixed)
  prove if has_padding {
    credits.of_text(depth, rest[1..]) == credits.of_text(depth, rest)
  }

  Line { depth, text: if has_padding { rest[1..] } else { rest } }
}

// Returns a line that has this depth, whichever format its reader takes it to be in.
pub fn write(depth: Size, text: Str) -> Text {
  claim credits.of_line(result, true, 0) == credits.of_text(depth, text)
  claim if not text.has('\n') { not result.has('\n') }

  marks = ">".repeat(depth)
  var padding = if depth > 0 and not text.is_empty() { " " } else { "" }

  // Without another space, this would be read as one more mark.
  if text.starts_with(">") { padding.push(' ') }
  proof credits.marked(marks, padding + text, 0)
  marks + padding + text
}
