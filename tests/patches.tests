// Checks that a patch keeps its lines, whether it's quoted or the caller wrote it.

import mail_reply { Answer, Format, Options }
import ./helpers/bodies { marked, slashed }
import ./helpers/replies { answered, from_ann, from_help, latest, quoting, whole }

const question = from_ann("Can you fix it?")

const patch = """
  @@ -1,2 +1,2 @@
  -static int parse(struct message *message, const char *text, size_t size)
  +static int parse(struct message *message, const char *text, ssize_t size)
   \{
  """

const remark = "This changes the type of the size, so that the callers can pass on an error code."

const wrapped_remark = """
  This changes the type of the size, so that the callers can pass on an
  error code.

  """

const wrapped_item = """
  - This changes the type of the size, so that the callers can pass on an
    error code.

  """

test "a patch is quoted as it is, and the prose below it is wrapped" {
  expect answered(from_ann("{patch}\n\n{remark}"), whole)
    == "Ann wrote:\n{marked(patch)}>\n{marked(wrapped_remark)}"
}

test "a phrase from a quoted patch brings its whole line" {
  expect answered(from_ann(marked(patch)), quoting("ssize_t")) == """
    Ann wrote:
    [...]
    >> +static int parse(struct message *message, const char *text, ssize_t size)
    [...]

    """
}

test "a phrase from a patch below a heading brings its whole line, and the heading's name" {
  long_line = patch.lines()[2]
  body = slashed(
    "See below. /  / From: Bob / Sent: Monday / Subject: Fix /  / @@ -1 +1 @@ / {long_line} /  \{"
  )

  expect answered(from_ann(body), quoting("ssize_t"))
    == slashed("Ann wrote: / [...] / > From: Bob / [...] / >> {long_line} / [...]\n")
}

test "a signature begins below a patch, though its line begins as a patch's does" {
  expect answered(from_ann("Here.\n\n@@ -1 +1 @@\n-a\n+b\n-- \n2.43.0\n"), latest)
    == slashed("Ann wrote: / > Here. / > / > @@ -1 +1 @@ / > -a / > +b / [...]\n")
}

test "a line with a mark ends a patch, whether it's quoted or the caller wrote it" {
  expect answered(from_ann("@@ -1 +1 @@\n> - one two three"), whole, Options { width: 12 })
    == slashed("Ann wrote: / > @@ -1 +1 @@ / >> - one two / >>   three\n")
  expect answered(question, [], Options { opening: "@@ -1 +1 @@\n> x\n- one two three", width: 12 })
    == "@@ -1 +1 @@\n > x\n- one two\n  three\n"
}

test "a patch in an answer keeps its lines" {
  expect answered(question, [Answer { quote: :whole, text: "Try this:\n\n{patch}" }])
    == "Ann wrote:\n> Can you fix it?\n\nTry this:\n\n{patch}\n"
}

test "a patch in the opening or the closing keeps its lines at any width" {
  for width in 1..=100 {
    expect answered(question, [], Options { opening: patch, width }) == "{patch}\n"
    expect answered(question, [], Options { closing: patch, width }) == "{patch}\n"
  }
}

test "the caller's prose above and below a patch is wrapped" {
  expect answered(question, [], Options { opening: "{remark}\n\n{patch}\n\n{remark}" })
    == "{wrapped_remark}\n{patch}\n\n{wrapped_remark}"
}

test "the caller's patch has its first line, and goes on past a blank one" {
  opening = """
    @@ -1,4 +1,4 @@ static int parse_header(struct message *m, const char *text)
    -a

    +// {remark}
    """

  expect answered(question, [], Options { opening }) == "{opening}\n"
}

test "a quoted patch doesn't run on into the answer" {
  answers = [Answer { quote: :whole, text: "- {remark}" }]
  expect answered(from_ann(patch), answers) == "Ann wrote:\n{marked(patch)}\n{wrapped_item}"
}

test "a patch in the opening doesn't run on into the closing" {
  expect answered(question, [], Options { opening: patch, closing: "- {remark}" })
    == "{patch}\n\n{wrapped_item}"
}

test "a phrase from the caller's patch brings its whole line in the next reply" {
  body = answered(question, [Answer { quote: :whole, text: "Try this:\n\n{patch}" }])
  expect answered(from_help(body), quoting("ssize_t")) == """
    Help wrote:
    [...]
    > +static int parse(struct message *message, const char *text, ssize_t size)
    [...]

    """
}

test "a line that's just \"-- \" keeps its space, and doesn't end the caller's patch" {
  closing = "@@ -1\n-- \n+{remark}\n-- \nMe\n"
  expect answered(question, [], Options { closing }) == closing
}

test "changes of the caller's that are in no patch are wrapped" {
  above = each("@@ 1", " @@ -1", "See @@ -1", "@@ -1\nA comment.")
  expect answered(question, [], Options { opening: "{above}\n- {remark}" })
    == "{above}\n{wrapped_item}"
}

test "the attribution and the omission mark are never taken for a patch" {
  options = Options { attribution: "@@ -a", omission_mark: "@@ -b", width: 1 }
  expect answered(from_ann("c\n\nd"), [Answer { quote: :passage(1) }], options)
    == "@@\n-a\n@@\n-b\n> d\n"
}

table Sign | text: Str {
  added    | "+"
  removed  | "-"
  context  | " "
  note     | "\\ "
}

// What follows a line's sign. A context line with nothing there is blank.
table Code | text: Str {
  nothing  | ""
  short    | "return 0;"
  indented | "  return size;"
  spaced   | "return 1; "
  full     | "int parse(struct message *message, const char *text, size_t size)"
  long     | "// This comment is so long that no mail client can have wrapped it, since none goes past 80."
}

type Marks = Int where 0 <= it <= 3

test "each line of a patch is a line of the reply, and of the reply to that" (
  drawn: List<(Sign, Code)>,
  marks: Marks,
  format: Format,
  narrow: u8,
) {
  lines = ["@@ -1,9 +1,9 @@ int parse(struct message *message, const char *text)"]
    + drawn.map(((sign, code)) => sign.text + code.text)
    + ["+the end"]

  above = "Here is a line so long that the next word would not have fitted on it "
  var body = marked(([above] + lines).join("\n"), marks, format)

  options = Options { attribution: "", width: narrow % 100 + 1 }
  for replies in 1..=2 {
    body = answered(from_ann(body, if replies == 1 { format } else { :fixed }), whole, options)
    prefix = ">".repeat(marks + replies)
    var expected = ""
    for at, line in lines {
      // A run of blank lines becomes one, as it does anywhere.
      if line.is_blank() and lines[at - 1].is_blank() { continue }
      expected.add("{prefix} {line}".trim_end() + "\n")
    }

    expect body.ends_with("\n" + expected)
  }
}

// Lines that a patch goes on past, though they have no change in them.
table Filler | text: Str {
  empty      | ""
  no_break   | "\u{a0}"
  pasted     | "\u{a0}return size + 1;"
  tabbed     | "\treturn size + 1;"
}

type PatchLine = code(Sign, Code) | filler(Filler)
type Part = prose | hunk(List<PatchLine>)

// The last two lines begin as a patch's do, but the remark has ended any patch above them.
const prose = "{remark}\n- {remark}\n+{remark}"

// Returns a text of the caller's, and the lines that the reply should have for it.
fn draft(parts: [Part], width: Int) -> (Text, Text) {
  // A patch in an earlier text would take this line for more of itself.
  item = "- {remark}"

  var text = "{item}\n", expected = wrapped_alone(item, width)
  for part in parts {
    :hunk(drawn) = part else {
      text.add("{prose}\n")
      expected.add(wrapped_alone(prose, width))
      continue
    }

    lines = ["@@ -1,9 +1,9 @@ int parse(struct message *message, const char *text)"]
      + drawn.map(line => match line {
        :code(sign, code) => sign.text + code.text
        :filler(filler) => copy filler.text
      })

    for line in lines {
      text.add("{line}\n")
      expected.add("{line.trim_end()}\n")
    }
  }

  (text, "{expected.trim_end()}\n")
}

fn wrapped_alone(opening: Str, width: Int) -> Text {
  answered(question, [], Options { opening, width })
}

test "in each of the caller's texts, patches keep their lines and prose is wrapped as usual" (
  opening: List<Part>,
  first: List<Part>,
  second: List<Part>,
  closing: List<Part>,
  narrow: u8,
) {
  width = Int(narrow) % 100 + 1
  [top, one, two, end] = [opening, first, second, closing].map(parts => draft(parts, width))
    else panic("there are four texts")

  answers = [Answer { quote: :whole, text: one.0 }, Answer { quote: :whole, text: two.0 }]
  options = Options { opening: top.0, closing: end.0, attribution: "", width }
  expect answered(from_ann(patch), answers, options)
    == [top.1, marked(patch), one.1, two.1, end.1].join("\n")
}
