// Checks that a patch keeps its lines.

import mail_reply { Answer, Choice, Format, Mailbox, Message, Options }

fn reply(body: Str, quote: Choice, format: Format = :fixed, options: Options = Options {}) -> Text {
  original = Message { from: [Mailbox { name: "Ann", address: "ann@x.test" }], body, format }
  own = [Mailbox { address: "me@x.test" }]
  mail_reply.build(original, own, :author, [Answer { quote }], options).body
}

fn marked(marks: Str, text: Str) -> Text { text.lines().map(line => "{marks}{line}\n").join("") }

const patch = """
  @@ -1,2 +1,2 @@
  -static int parse(struct message *message, const char *text, size_t size)
  +static int parse(struct message *message, const char *text, ssize_t size)
   \{
  """

const remark = "This changes the type of the size, so that the callers can pass on an error code."

const wrapped_remark = """
  > This changes the type of the size, so that the callers can pass on an
  > error code.

  """

test "a patch is quoted as it is, and the prose below it is wrapped" {
  expect reply("{patch}\n\n{remark}", :whole)
    == "Ann wrote:\n{marked("> ", patch)}>\n{wrapped_remark}"
}

test "a phrase from a quoted patch brings its whole line" {
  expect reply(marked("> ", patch), :phrase("ssize_t")) == """
    Ann wrote:
    [...]
    >> +static int parse(struct message *message, const char *text, ssize_t size)
    [...]

    """
}
