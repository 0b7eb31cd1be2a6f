// Writes threads as mail clients do, so that it's known who said what, and checks whom a reply
// names. It knows nothing of the rules by which a thread is read.

import mail_reply { Answer, Format, Mailbox, Message }

// Where a client names the author of the message that it quotes.
type Style = above | inside | heading

// How a speaker answered the one before. Speaker 0 wrote the latest message.
data Turn { style: Style, writes_above: Bool, writes_below: Bool, leaves_gaps: Bool }

// The rules can't read every thread, and README.md says so. A heading needs words on each side and
// none added below, and there have to be words between two introductions that are both inside.
fn readable(turns: [Turn]) -> List<Turn> {
  List.filled_by(turns.size, at => {
    turn = turns[at]
    outer = turns.get(at - 1)?.style else :above
    Turn {
      ..turn,
      writes_above: turn.writes_above
        or (outer, turn.style) is (:heading, _) | (_, :heading) | (:inside, :inside),
      writes_below: turn.writes_below and turn.style != :heading,
    }
  })
}

// Returns a speaker's message, with all that it quotes.
fn written(turns: [Turn], speaker: Int) -> List<Text> {
  turn = turns.get(speaker) else return ["First of {speaker}."]
  earlier = written(turns, speaker + 1)
  name = "Speaker{speaker + 1}"
  gap: List<Text> = if turn.leaves_gaps { [""] } else { [] }

  var lines = List<Text>()
  if turn.writes_above { lines += ["First of {speaker}."] + gap }
  lines += match turn.style {
    :above => ["{name} wrote:"] + gap + marked(earlier)
    :inside => marked(["{name} wrote:"] + gap + earlier)
    :heading => ["From: {name}", "Sent: Monday", "Subject: Van", ""] + earlier
  }

  if turn.writes_below { lines += gap + ["Last of {speaker}."] }
  lines
}

fn marked(lines: [Text]) -> List<Text> {
  lines.map(line => if line.starts_with(">") { ">{line}" } else { "> {line}" })
}

test "quoted words come below their speaker and those who passed them on, and nobody else" (
  drawn: List<Turn>,
  format: Format,
) {
  turns = readable(drawn.first_items(6))
  body = written(turns, 0).join("\n")
  original = Message { from: [Mailbox { name: "Speaker0", address: "ann@x.test" }], body, format }

  for speaker in 0..=turns.size {
    for words in ["First of {speaker}.", "Last of {speaker}."] {
      if not body.contains(words) { continue }
      answers = [Answer { quote: :phrase(words) }]
      reply = mail_reply.build(original, [Mailbox { address: "me@x.test" }], :author, answers)
      (above, below) = reply.body.cut_text("\n{">".repeat(speaker + 1)} {words}\n")

      expect below is "" | "[...]\n"
      expect above.replace("\n", " ").words().filter(word => word.starts_with("Speaker")).join(" ")
        == List.filled_by(speaker + 1, at => "Speaker{at}").join(" ")
    }
  }
}
