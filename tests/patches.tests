// Checks that a patch keeps its lines.

import mail_reply { Answer, Choice, Format, Mailbox, Message, Options }

fn reply(body: Str, quote: Choice, format: Format = :fixed, options: Options = Options {}) -> Text {
  original = Message { from: [Mailbox { name: "Ann", address: "ann@x.test" }], body, format }
  own = [Mailbox { address: "me@x.test" }]
  mail_reply.build(original, own, :author, [Answer { quote }], options).body
}

fn marked(marks: Str, text: Str) -> Text { text.lines().map(line => "{marks}{line}\n").join("") }

const patch = """
  @@ -1,2 +1,2 @@
  -static int parse(struct message *message, const char *text, size_t size)
  +static int parse(struct message *message, const char *text, ssize_t size)
   \{
  """

const remark = "This changes the type of the size, so that the callers can pass on an error code."

const wrapped_remark = """
  > This changes the type of the size, so that the callers can pass on an
  > error code.

  """

test "a patch is quoted as it is, and the prose below it is wrapped" {
  expect reply("{patch}\n\n{remark}", :whole)
    == "Ann wrote:\n{marked("> ", patch)}>\n{wrapped_remark}"
}

test "a phrase from a quoted patch brings its whole line" {
  expect reply(marked("> ", patch), :phrase("ssize_t")) == """
    Ann wrote:
    [...]
    >> +static int parse(struct message *message, const char *text, ssize_t size)
    [...]

    """
}

table Sign | text: Str {
  added    | "+"
  removed  | "-"
  context  | " "
  note     | "\\ "
}

// What follows a line's sign. A context line with nothing there is blank.
table Code | text: Str {
  nothing  | ""
  short    | "return 0;"
  indented | "  return size;"
  spaced   | "return 1; "
  full     | "int parse(struct message *message, const char *text, size_t size)"
  long     | "// This comment is so long that no mail client can have wrapped it, since none goes past 80."
}

type Marks = Int where 0 <= it <= 3

test "each line of a patch is a line of the reply, and of the reply to that" (
  drawn: List<(Sign, Code)>,
  marks: Marks,
  format: Format,
  narrow: u8,
) {
  lines = ["@@ -1,9 +1,9 @@ int parse(struct message *message, const char *text)"]
    + drawn.map(((sign, code)) => sign.text + code.text)
    + ["+the end"]

  // In flowed text, a space before a line's text is padding.
  padding = if marks > 0 or format != :fixed { " " } else { "" }
  above = "Here is a line so long that the next word would not have fitted on it "
  var body = marked(">".repeat(marks) + padding, ([above] + lines).join("\n"))

  options = Options { attribution: "", width: narrow % 100 + 1 }
  for replies in 1..=2 {
    body = reply(body, :whole, if replies == 1 { format } else { :fixed }, options)
    prefix = ">".repeat(marks + replies)
    var expected = ""
    for at, line in lines {
      // A run of blank lines becomes one, as it does anywhere.
      if line.is_blank() and lines[at - 1].is_blank() { continue }
      expected.add("{prefix} {line}".trim_end() + "\n")
    }

    expect body.ends_with("\n" + expected)
  }
}
