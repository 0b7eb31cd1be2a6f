// Says which texts can't start another header, for the claims about header values.

// Whether the text has no line break, and nothing that could be decoded to one.
pub spec fn is_inert(text: [u8]) -> Bool {
  opaque
  is_one_line(text) and not has_encoded_word(text)
}

pub spec fn is_one_line(text: [u8]) -> Bool {
  every b in text { b != '\r' and b != '\n' }
}

// Every encoded word (RFC 2047) begins with "=?".
pub spec fn has_encoded_word(text: [u8]) -> Bool {
  any at in 1..text.size { text[at - 1] == '=' and text[at] == '?' }
}

pub proof fn listed(items: [[u8]], separator: [u8]) {
  require every item in items { is_inert(item) }
  require separator == " " or separator == ", "
  decreases items.size

  claim is_inert(items.join(separator))

  if items.size > 1 { listed(items[..items.size - 1], separator) }
}

pub proof fn broken_up(text: [u8]) {
  require is_one_line(text)
  decreases text.size

  claim is_inert(text.replace("=?", "= ?"))

  if text.find_bytes("=?") is some(at) {
    broken_up(text[at + 2..])
    prove every i in 1..at { not appears_at(text, "=?", i - 1) }
  } else {
    prove every i in 1..text.size { not appears_at(text, "=?", i - 1) }
  }
}

// Putting a backslash before each `mark` keeps a text inert.
pub proof fn escaped(text: [u8], mark: u8) {
  require is_inert(text), mark == '\\' or mark == '"'
  decreases text.size

  claim is_inert(text.replace([mark], ['\\', mark]))

  if text.find_bytes([mark]) is some(at) { escaped(text[at + 1..], mark) }
}

pub proof fn without_controls(text: Str) {
  require not text.has_controls()

  claim is_one_line(text)

  ascii_bytes_are_chars(text)
}

proof fn ascii_bytes_are_chars(text: [u8]) {
  require is_utf8(text)

  claim every b in text {
    if b < 128 { utf8_chars(text).has(b) }
  }
}
