// Says which texts can't start another header, for the claims about header values.

// Whether the text has no line break, and nothing that could be decoded to one.
pub spec fn is_inert(text: [u8]) -> Bool {
  opaque
  is_one_line(text) and not has_encoded_word(text)
}

pub spec fn is_one_line(text: [u8]) -> Bool {
  every b in text { b != '\r' and b != '\n' }
}

// Every encoded word (RFC 2047) begins with "=?".
pub spec fn has_encoded_word(text: [u8]) -> Bool {
  any at in 1..text.size { text[at - 1] == '=' and text[at] == '?' }
}

pub proof fn joined(a: [u8], b: [u8]) {
  require is_inert(a), is_inert(b)
  require a.size == 0 or b.size == 0 or a[a.size - 1] != '=' or b[0] != '?'

  claim is_inert(a + b)
}

pub proof fn listed(items: [[u8]], separator: [u8]) {
  require every item in items { is_inert(item) }
  require separator == " " or separator == ", "
  decreases items.size

  claim is_inert(items.join(separator))

  if items.size > 1 {
    spec earlier = items[..items.size - 1]
    listed(earlier, separator)
    joined(earlier.join(separator), separator)
    joined(earlier.join(separator) + separator, items[items.size - 1])
  }
}

pub proof fn broken_up(text: [u8]) {
  require is_one_line(text)
  decreases text.size

  claim is_inert(text.replace("=?", "= ?"))

  if text.find_bytes("=?") is some(at) {
    broken_up(text[at + 2..])
    prove every i in 1..at { not appears_at(text, "=?", i - 1) }
    joined(text[..at], "= ?")
    joined(text[..at] + "= ?", text[at + 2..].replace("=?", "= ?"))
  } else {
    prove every i in 1..text.size { not appears_at(text, "=?", i - 1) }
  }
}

// Putting a backslash before each `mark` keeps a text inert.
pub proof fn escaped(text: [u8], mark: u8) {
  require is_inert(text), mark == '\\' or mark == '"'
  decreases text.size

  claim is_inert(text.replace([mark], ['\\', mark]))

  if text.find_bytes([mark]) is some(at) {
    part(text, 0, at)
    part(text, at + 1, text.size)
    escaped(text[at + 1..], mark)
    joined(text[..at], ['\\', mark])
    joined(text[..at] + ['\\', mark], text[at + 1..].replace([mark], ['\\', mark]))
  }
}

proof fn part(text: [u8], from: Int, to: Int) {
  require is_inert(text), 0 <= from <= to <= text.size

  claim is_inert(text[from..to])
}

pub proof fn without_controls(text: Str) {
  require not text.has_controls()

  claim is_one_line(text)

  every_break_is_a_char(text)
}

proof fn every_break_is_a_char(text: [u8]) {
  require is_utf8(text)

  claim every b in text {
    if b < 128 { utf8_chars(text).has(b) }
  }

  prove every at in 0..text.size {
    if text[at] < 128 { utf8_chars(text).has(text[at]) }
  } by {
    utf8_chars_cut(text, at)
  }
}

pub proof fn words_joined(words: [[u8]]) {
  require every word in words { is_one_line(word) }
  decreases words.size

  claim is_one_line(words.join(" "))

  if words.size > 1 { words_joined(words[..words.size - 1]) }
}
