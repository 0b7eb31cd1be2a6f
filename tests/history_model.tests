// Compares replies with a slow model of headings, roles and introductions. Its lines are too short
// to be joined, so each line of text is a passage.

import mail_reply { Answer, Choice, Format, Mailbox, Message, Options, Role }

table Piece | text: Str {
  blank     | ""
  words     | "Some words."
  padded    | "\u{a0} Some \u{a0} words. \u{a0}"
  wrote     | "Bob wrote:"
  writes    | "Dan writes:"
  dashes    | "--"
  footer    | "____________________"
  rule      | "--- Original Message ---"
  from      | "From: Bob"
  both      | "From: Bob wrote:"
  sent      | "Sent: Monday"
  subject   | "Subject: Van"
  heading   | "From: Bob\nDate: Sunday\nSubject: Van"
  history   | "From: Bob\nSent: Monday\nSubject: Van\n\nHello."
  flattened | "See From: Bob Date: Sunday Subject: Van"
}

type Marks = Int where 0 <= it <= 2
type Pick = latest | passage(u8)
data Line { marks: Int, text: Text }
data Heading { start: Int, from: Int, end: Int, deepens: Bool }
data Said { depth: Int, added_depth: Int, role: Role, text: Text, is_inside: Bool }

fn heading_at(lines: [Line], from: Int) -> Heading? {
  if not lines[from].text.starts_with("From:") { return none }
  marks = lines[from].marks
  var end = from
  while lines.get(end) is some(line) and line.text != "" and line.marks == marks { end += 1 }
  labels = lines[from..end].map(line => copy line.text.cut(' ').0)
  if not ((labels.has("Sent:") or labels.has("Date:")) and labels.has("Subject:")) { return none }

  has_rule = lines.get(from - 1) is some(line)
    and line.marks == marks
    and line.text.first_bytes(2) is "--" | "__"
  start = if has_rule { from - 1 } else { from }
  before = lines[..start].last_where(line => line.text != "")?.marks else 0
  after = lines[end..].first_where(line => line.text != "")?.marks else -1
  if before < marks and after == marks { return none }
  Heading { start, from, end, deepens: after <= marks }
}

// Whether a line is the first "From:" of a paragraph that was cut short, above deeper text.
fn is_cut_heading(lines: [Line], from: Int) -> Bool {
  marks = lines[from].marks
  start = lines[..from].find_last_where(line => line.text == "" or line.marks != marks) else -1
  end = from
    + (lines[from..].find_where(line => line.text == "" or line.marks != marks) else return false)
  below = lines[end..].filter(line => line.text != "")
  said = lines[from..end].map(line => line.text).join(" ")
  has_labels = (said.contains("Sent:") or said.contains("Date:")) and said.contains("Subject:")

  lines[from].text.starts_with("From:")
    and not lines[start + 1..from].any(line => line.text.starts_with("From:"))
    and below.any(line => line.marks > marks)
    and (below[0].marks < marks or (below[0].marks > marks and has_labels))
}

fn model(lines: [Line], marks_only: Bool) -> List<Said> {
  var headings = List<Heading>(), said = List<Said>()
  for at, line in lines {
    if line.text == "" or marks_only or headings.any(each => at < each.end) { continue }
    if heading_at(lines, at) is some(heading) {
      headings.push(heading)
    } else if is_cut_heading(lines, at) {
      headings.push(Heading { start: at, from: at, end: at + 1, deepens: false })
    }
  }

  for at, line in lines {
    if line.text == "" { continue }
    depth = line.marks + headings.count(each => {
      each.deepens
        and each.end <= at
        and lines[each.end..at + 1].all(
          below => below.text == "" or below.marks >= lines[each.from].marks
        )
    })

    is_signed = said.last() is some(above) and above.role == :signature and above.depth == depth
    role: Role = if headings.first_where(each => each.start <= at < each.end) is some(heading) {
      if heading.from == at { :introduction } else { :heading }
    } else if line.text is "Bob wrote:" | "Dan writes:" | "From: Bob wrote:" {
      :introduction
    } else if is_signed or line.text is "--" | "____________________" {
      :signature
    } else {
      :text
    }

    is_inside = role == :introduction
      and not headings.any(each => each.from == at)
      and (lines[..at].last_where(above => above.text != "")?.marks else 0) < line.marks
      and lines[at + 1..].first_where(
        below => below.text != "" and below.marks >= line.marks
      )?.marks == line.marks

    said.push(Said { depth, added_depth: depth - line.marks, role, text: line.text, is_inside })
  }

  said
}

fn is_chosen(said: [Said], picks: [Pick], at: Int) -> Bool {
  is_new = said.map(each => each.role == :text and each.depth == 0)
  picks.any(pick => match pick {
    :latest => is_new[at..].has(true) or not is_new.has(true)
    :passage(number) => number % said.size == at
  })
}

fn counts_as(said: Said) -> Int {
  if said.is_inside { said.depth - 1 } else { said.depth }
}

fn is_quoted(said: [Said], picks: [Pick], at: Int) -> Bool {
  if is_chosen(said, picks, at) { return true }
  if said[at].role != :introduction { return false }
  for later in at + 1..said.size {
    is_deeper = counts_as(said[later]) > counts_as(said[at])
    if said[later].role == :introduction and not is_deeper { break }
    if is_deeper and is_chosen(said, picks, later) { return true }
  }

  false
}

// A no-break space isn't a word, and isn't read again if wrapping leaves it alone on a line.
fn words_at(depth: Int, text: Str) -> List<Text> {
  text.words().filter(word => word != "\u{a0}").map(word => "{depth}:{word}")
}

test "a thread is read and quoted as the model says" (
  pieces: List<(Marks, Piece)>,
  picks: List<Pick>,
  format: Format,
) {
  marks_only = each(false, true)
  lines =
    pieces.flat_map(((marks, piece)) => piece.text.split('\n').map(text => Line { marks, text }))
  body = lines.map(line => if line.marks == 0 {
    line.text
  } else {
    "{">".repeat(line.marks)} {line.text}"
  })

  original = Message {
    from: [Mailbox { address: "ann@x.test" }],
    body: body.join("\n"),
    format,
    marks_only,
  }

  said = model(lines, marks_only)
  expect said == mail_reply.passages(original).map(passage => Said {
    depth: passage.depth,
    added_depth: passage.added_depth,
    role: passage.role,
    text: passage.text,
    is_inside: passage.is_inside,
  })

  if said.is_empty() or picks.is_empty() { return }

  for size in [1, 3, picks.size] { check_reply(original, said, picks.first_items(size)) }
}

fn check_reply(original: Message, said: [Said], picks: [Pick]) {
  own = [Mailbox { address: "me@x.test" }]
  answers = picks.map(pick => Answer {
    quote: if pick is :passage(number) { :passage(number % said.size) } else { :latest },
  })

  var expected = List<Text>()
  for at, each in said {
    if not is_quoted(said, picks, at) {
      if expected.last() != "0:[...]" { expected.push("0:[...]") }
    } else if each.added_depth > 100 {
      expect mail_reply.build(original, own, :author, answers) fails :history_too_deep
      return
    } else {
      expected += words_at(each.depth + 1, each.text)
    }
  }

  for width in [1, 72] {
    reply = mail_reply.build(original, own, :author, answers, Options { attribution: "", width })

    // The reply's marks say it all, so reading it as the original was read deepens nothing again.
    for marks_only in [true, original.marks_only] {
      again = mail_reply.passages(Message { from: own, body: reply.body, marks_only })
      expect again.flat_map(passage => words_at(passage.depth, passage.text)) == expected
    }
  }
}
