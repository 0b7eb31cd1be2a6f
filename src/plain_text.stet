// Removes the characters that could start a line where we didn't mean one to start.

import unicode
import ./inert

// Returns the text on one line, with single spaces between its words.
pub fn one_line(text: Str) -> Text {
  claim inert.is_one_line(result)

  without_controls(text).words().list().join(" ")
}

// Returns the text on one line, with no encoded word (RFC 2047) that could decode to a line break.
// Encoding such a word isn't enough: some mail libraries undo that, and send the word as it was.
pub fn for_header(text: Str) -> Text {
  claim inert.is_inert(result)

  line = one_line(text)
  proof inert.broken_up(line)
  line.replace("=?", "= ?")
}

// Decoders differ on what else an encoded word needs, so we only go by how one begins.
pub fn may_be_encoded(text: Str) -> Bool {
  claim if not result { not inert.has_encoded_word(text) }

  prove every at in 1..text.size {
    if text[at - 1] == '=' and text[at] == '?' { appears_at(text, "=?", at - 1) }
  }

  text.contains("=?")
}

pub fn from_first_visible(text: Str) -> Str { unicode.split_prefix_where(text, is_invisible).1 }

// Returns true for a space of any kind, or a character that doesn't show, such as a direction mark.
pub fn is_invisible(c: Char) -> Bool { c.is_space() or unicode.is_default_ignorable(c) }

// Splits the text at LF, CR LF and CR.
pub fn lines(text: Str) -> List<Text> {
  text.replace("\r\n", "\n").replace("\r", "\n").lines().map(line => {
    // In flowed text, a space at the end would join the line to the next.
    var plain = without_controls(line)
    if not line.ends_with(" ") { plain.truncate(plain.trim_end_chars(" ").size) }
    plain
  })
}

// Puts a space in place of each control character or line separator, apart from tabs and line
// feeds.
fn without_controls(text: Str) -> Text {
  var plain = ""
  for c in text.chars {
    plain.push_char(if is_hazard(c) { ' ' } else { c })
  }

  plain
}

fn is_hazard(c: Char) -> Bool {
  c is '\u{0}'..='\u{8}' | '\u{b}'..='\u{1f}' | '\u{7f}'..='\u{9f}' | '\u{2028}' | '\u{2029}'
}
