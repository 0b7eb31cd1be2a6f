// Recognizes the lines whose layout means something: list items, code and tables.

pub fn indent(text: Str) -> Size { text.bytes.skip(0, " ") }

// Returns how many bytes come before the first word, counting a list item's bullet or number.
pub fn margin(text: Str) -> Size {
  start = indent(text)
  (word, rest) = text[start..].cut(' ')
  if rest is some(after) and is_bullet(word) {
    start + word.size + 1 + indent(after)
  } else {
    start
  }
}

pub fn margin_width(text: Str) -> Int { text[..margin(text)].char_count() }

pub fn is_list_item(text: Str) -> Bool { margin(text) > indent(text) }

// Some readers take an indented ">" for a quote mark and some don't. A line that begins with one
// is never joined or broken, so that its words keep their depth for both kinds.
pub fn may_be_quotation(text: Str) -> Bool { text.trim_start().starts_with(">") }

// Returns true for a line that was laid out by hand, which wrapping would spoil.
pub fn is_preformatted(text: Str) -> Bool {
  may_be_quotation(text)
    or text.has('\t')
    or text.trim().contains("   ")
    or (indent(text) >= 4 and not is_list_item(text))
}

// Returns 0, and the start of each later word that may begin a line. A word that starts with ">"
// may not, since it would look like a quote mark, so it stays with the word before it.
pub fn break_points(text: Str) -> List<Size> {
  var points: List<Size> = [0]
  for at in margin(text) + 1..text.size {
    if text[at - 1] == ' ' and text[at] is not ' ' | '\t' | '>' { points.push(at) }
  }

  points
}

// A number has at most three digits, so that a year at the end of a sentence isn't one.
fn is_bullet(word: Str) -> Bool {
  if word is "-" | "*" | "+" | "•" { return true }
  number = word.strip_suffix(".") else word.strip_suffix(")") else return false
  1 <= number.size <= 3 and number.bytes.all(b => b.is_digit())
}
