// Sample bodies, and ways to write a body and to read one.

import /src/quote_marks { Format }

pub const late_order = """
  It still hasn't come.

  --
  Ann Lee

  -----Original Message-----
  From: Bob <bob@x.test>
  Sent: Monday
  Subject: RE: Order 7

  We promise a full refund.

  From: Carol <carol@x.test>
  Date: Sunday
  Subject: Order 7

  Is it late?
  """

pub const debate = """
  Bob wrote:
  > Carol wrote:
  >> Ship on Friday.
  > Too early.
  I agree.
  >> Use the van.
  Dan wrote:
  >> Paint it red.
  No.
  """

// Makes a body from lines that have " / " between them.
pub fn slashed(lines: Str) -> Text { lines.replace(" / ", "\n") }

pub fn nested(headings: Size) -> Text {
  "Help!\n" + "From: Bob\nSent: Monday\nSubject: Van\n\nHello.\n\n".repeat(headings)
}

// Makes a body as `slashed` does, with a no-break space for each "~".
pub fn spaced(lines: Str) -> Text { slashed(lines).replace("~", "\u{a0}") }

// Puts more marks before each line, as a mail client does. A space comes between the marks and the
// text, and flowed text has that space even with no marks.
pub fn marked(text: Str, marks: Size = 1, format: Format = :fixed) -> Text {
  text.lines()
    .map(line => {
      is_padded = (marks > 0 or format != :fixed) and not line.starts_with(">")
      "{">".repeat(marks)}{if is_padded { " " } else { "" }}{line}\n"
    })
    .join("")
}

// Lists each word with its depth, as the most lenient mail client would read them.
pub fn credited(body: Str) -> List<(Int, Text)> {
  body.lines().flat_map(line => {
    rest = line.trim_start_chars(ascii_set("> \t"))
    depth = line.count(">") - rest.count(">")
    rest.words().map(word => (depth, copy word))
  })
}
