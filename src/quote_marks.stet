// Reads and writes the ">" marks that say how deeply a line is quoted.

// How a body's lines were wrapped. The last two are format=flowed (RFC 3676), without and with
// delsp=yes.
pub type Format = fixed | flowed | flowed_delsp

pub data Line { depth: Size, text: Str }

// Splits a line into its marks and its text. One space after the marks isn't part of the text.
pub fn read(line: Str, format: Format) -> Line {
  var depth: Size = 0, rest = line
  while rest.starts_with(">") {
    depth += 1
    rest = rest[1..]

    // Many clients write "> > ", but in flowed text a space ends the marks.
    if format == :fixed and rest.starts_with(" >") { rest = rest[1..] }
  }

  has_padding = rest.starts_with(" ") and (depth > 0 or format != :fixed)
  Line { depth, text: if has_padding { rest[1..] } else { rest } }
}

// Returns a line that has this depth, whichever format its reader takes it to be in.
pub fn write(depth: Size, text: Str) -> Text {
  var line = ">".repeat(depth)
  if depth > 0 and not text.is_empty() { line.push(' ') }

  // Without another space, this would be read as one more mark.
  if text.starts_with(">") { line.push(' ') }
  line + text
}
