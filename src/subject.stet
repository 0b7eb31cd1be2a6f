// Gives a reply's subject one "Re:", however many the thread has collected.

import unicode
import ./inert
import ./plain_text { from_first_visible, is_invisible }

// What mail clients write for "Re" in other languages. The Italian "R" and the Finnish "VS" are
// left out, since the first begins ordinary subjects and the second marks a forward in Norwegian.
const reply_words: List<Text> = [
  "re", "aw", "antw", "sv", "res", "rif", "odp", "ynt", "atb", "vá", "απ", "σχετ", "отв", "השב",
  "回复", "回覆", "答复", "返信", "회신",
]

// What stands before and after the number of replies, as in "Re[2]:" and "Re^2:".
const counter_marks: List<(Text, Text)> = [("[", "]"), ("(", ")"), ("^", ""), ("*", "")]

// In digits. A longer number is likelier to be a year or a ticket's.
const longest_counter = 3

pub fn for_reply(original: Str) -> Text {
  claim inert.is_inert(result)

  line = plain_text.one_line(original)
  var rest: Str = line, tags = Set<Str>()

  // A mailing list puts its tag among the prefixes, as in "Re: [dev] Re: [dev] Plans".
  loop {
    decreases rest.size

    shown = from_first_visible(rest)
    if after_prefix(shown) is some(after) {
      rest = after
    } else if leading_tag(shown) is some(tag) {
      tags.add(tag)
      rest = shown[tag.size..]
    } else {
      break
    }
  }

  var subject = "Re:"
  for tag in tags { subject.add(" {tag}") }
  topic = unicode.trim(rest)
  if not topic.is_empty() { subject.add(" {topic}") }
  plain_text.for_header(subject)
}

// Strips one prefix such as "Re:", "RE :", "Re[2]:" or "回复：".
fn after_prefix(subject: Str) -> Str? {
  (word, after_word) =
    unicode.split_prefix_where(subject, c => unicode.is_letter(c) and not is_invisible(c))
  if not reply_words.has(unicode.lower(word)) { return none }
  at_colon = from_first_visible(without_counter(from_first_visible(after_word)))
  at_colon.strip_prefix(":") else at_colon.strip_prefix("：")
}

fn without_counter(text: Str) -> Str {
  for (open, close) in counter_marks {
    inside = text.strip_prefix(open) else continue
    (digits, rest) = unicode.split_prefix_where(inside, c => c.is_digit())
    if 1 <= digits.size <= longest_counter and rest.strip_prefix(close) is some(after) {
      return after
    }
  }

  text
}

// Returns the "[dev]" of "[dev] Plans". Brackets that touch the next word are part of that word.
fn leading_tag(subject: Str) -> Str? {
  if not subject.starts_with("[") { return none }
  end = (try subject.find(']')) + 1
  after = subject[end..]
  stands_apart = after.chars.first()?.is_space() else true
  if stands_apart or after_prefix(from_first_visible(after)) is not none {
    subject[..end]
  } else {
    none
  }
}
