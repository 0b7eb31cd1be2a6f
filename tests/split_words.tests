// Checks that a word that flowed text split comes out whole.

import mail_reply { Message }
import ./helpers/replies { answered, from_ann, quoting, whole }

fn flowed(body: Str) -> Message { from_ann(body, :flowed_delsp) }

const links =
  "See <https://example.com/a/index. \nhtml> and <https://example.com/b/in \ndex.html> too.\n"

test "a link is whole, even on a line that begins with the end of another" {
  expect mail_reply.passages(flowed(links)).size == 1
  expect answered(flowed(links), whole)
    == "Ann wrote:\n> See <https://example.com/a/index.html> and\n> <https://example.com/b/index.html> too.\n"
  expect answered(flowed(links), quoting("https://example.com/b/index.html"))
    == "Ann wrote:\n[...]\n> <https://example.com/b/index.html>\n[...]\n"
}

// The later parts of some of these look like quote marks.
table Word | text: Str {
  plain    | "elephants"
  link     | "<https://x.test/index.html>"
  address  | "<ann@x.test>,"
  piped    | "either|or"
  japanese | "日本語の文"
}

type Length = Int where 2 <= it <= 12
type Marks = Int where 0 <= it <= 2

// Writes a paragraph as RFC 3676 says, in lines of these many characters and then one of the rest.
fn split(paragraph: Str, lengths: [Length], marks: Marks) -> Text {
  var body = "", rest = paragraph.char_list()
  for length in lengths {
    if length >= rest.size { break }
    body.add("{">".repeat(marks)} {rest[..length].map(c => "{c}").join("")} \n")
    rest.remove_range(0, length)
  }

  body + "{">".repeat(marks)} {rest.map(c => "{c}").join("")}\n"
}

test "a paragraph is read the same wherever it was split" (
  words: List<Word>,
  lengths: List<Length>,
  marks: Marks,
) {
  paragraph = (["See"] + words.map(word => copy word.text)).join(" ")
  expect mail_reply.passages(flowed(split(paragraph, lengths, marks)))
    == mail_reply.passages(flowed(split(paragraph, [], marks)))
}

test "the words of a line that looks quoted are whole, wherever they were split" (
  words: List<Word>,
  lengths: List<Length>,
  marks: Marks,
) {
  paragraph = ([each("Bob>", "|", ">")] + words.map(word => word.text)).join(" ")
  passages = mail_reply.passages(flowed(split(paragraph, [5] + lengths, marks)))
  expect passages.map(passage => passage.text.trim()).join(" ") == paragraph
  expect passages[0].is_preformatted
}
