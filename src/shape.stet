// Recognizes the lines whose layout means something: list items, code, tables and patches.

import unicode
import ./plain_text { from_first_visible }

// In bytes, as in "100.". A year at the end of a sentence is too long to be taken for a bullet.
const longest_bullet = 4

pub fn indent(text: Str) -> Size { text.bytes.skip(0, " ") }

// Returns how many bytes come before the first word, counting a list item's bullet or number.
pub fn margin(text: Str) -> Size {
  start = indent(text)

  // This is asked for each line that's added to a passage, so it mustn't scan a huge first word.
  (word, rest) = text[start..].first_bytes(longest_bullet + 1).cut(' ')
  if rest is not none and is_bullet(word) { text.bytes.skip(start + word.size, " ") } else { start }
}

pub fn margin_width(text: Str) -> Int { text[..margin(text)].char_count() }

pub fn is_list_item(text: Str) -> Bool { margin(text) > indent(text) }

pub fn is_rule(text: Str) -> Bool { text.starts_with("--") or text.starts_with("__") }

// Some readers take an indented ">", a "|" or "Bob>" for a quote mark and some don't. A line that
// begins with one is never joined or broken, so that its words keep their depth for both kinds.
pub fn may_be_quotation(text: Str) -> Bool {
  shown = from_first_visible(text)
  (_, after_name) = unicode.split_prefix_where(shown, c => unicode.is_letter(c))
  shown.starts_with("|") or after_name.starts_with(">")
}

// Returns true for a line that was laid out by hand, which wrapping would spoil.
pub fn is_preformatted(text: Str) -> Bool { may_be_quotation(text) or is_code_or_table(text) }

pub fn is_code_or_table(text: Str) -> Bool {
  text.has('\t') or text.trim().contains("   ") or (indent(text) >= 4 and not is_list_item(text))
}

// Returns true if a line that isn't blank begins a patch, or goes on with one that's just above it.
pub fn is_in_patch(text: Str, follows_patch: Bool) -> Bool {
  text.starts_with("@@ -") or (follows_patch and continues_patch(text))
}

// A patch has changes, context, and notes such as "\ No newline at end of file". Some clients turn
// the space before a line of context into a no-break one.
fn continues_patch(text: Str) -> Bool {
  text.get(0) is some('+' | '-' | ' ' | '\t' | '\\') or text.starts_with("\u{a0}")
}

// Returns 0, and the start of each later word that may begin a line. A word that would look like a
// quote mark may not, so it stays with the last visible word before it.
pub fn break_points(text: Str) -> List<Size> {
  var points: List<Size> = [0], settled: Size = 1
  for at in margin(text) + 1..text.size {
    if text[at - 1] != ' ' or text[at] == ' ' { continue }

    word = text[at..].cut(' ').0
    if may_be_quotation(word) {
      points.truncate(settled)
    } else if text[at] != '\t' {
      points.push(at)
    }

    if not from_first_visible(word).is_empty() { settled = points.size }
  }

  points
}

fn is_bullet(word: Str) -> Bool {
  if word is "-" | "*" | "+" | "•" { return true }
  number = word.strip_suffix(".") else word.strip_suffix(")") else return false
  not number.is_empty() and number.bytes.all(b => b.is_digit())
}
