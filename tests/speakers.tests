// Writes threads as mail clients do, so that it's known who said what, and checks whom a reply
// names. It knows nothing of the rules by which a thread is read.

import mail_reply { Answer, Format, Mailbox, Message, Options }
import ./helpers/bodies { marked }
import ./helpers/replies { answered, from_help, quoting }

// Where a client names the author of the message that it quotes.
type Style = above | inside | heading

// How a speaker answered the one before. Speaker 0 wrote the latest message.
data Turn { style: Style, writes_above: Bool, writes_below: Bool, leaves_gaps: Bool }

// The rules can't read every thread, and README.md says so. A heading needs words on each side and
// none added below, and there have to be words between two introductions that are both inside.
fn readable(turns: [Turn]) -> List<Turn> {
  List.filled_by(turns.size, at => {
    turn = turns[at]
    outer = turns.get(at - 1)?.style else :above
    Turn {
      ..turn,
      writes_above: turn.writes_above
        or (outer, turn.style) is (:heading, _) | (_, :heading) | (:inside, :inside),
      writes_below: turn.writes_below and turn.style != :heading,
    }
  })
}

// Returns a speaker's message, with all that it quotes.
fn written(turns: [Turn], speaker: Int) -> Text {
  turn = turns.get(speaker) else return "First of {speaker}.\n"
  earlier = written(turns, speaker + 1)
  name = "Speaker{speaker + 1}"
  gap = if turn.leaves_gaps { "\n" } else { "" }

  var body = ""
  if turn.writes_above { body += "First of {speaker}.\n{gap}" }
  body += match turn.style {
    :above => "{name} wrote:\n{gap}{marked(earlier)}"
    :inside => marked("{name} wrote:\n{gap}{earlier}")
    :heading => "From: {name}\nSent: Monday\nSubject: Van\n\n{earlier}"
  }

  if turn.writes_below { body += "{gap}Last of {speaker}.\n" }
  body
}

fn thread(turns: [Turn], format: Format) -> Message {
  from = [Mailbox { name: "Speaker0", address: "ann@x.test" }]
  Message { from, body: written(turns, 0).trim_end(), format }
}

// Quotes a speaker's words, in a thread that has had this many more replies since it was written.
fn expect_named(original: Message, words: Str, speaker: Int, replies: Int) {
  (above, below) =
    answered(original, quoting(words)).cut_text("\n{">".repeat(speaker + replies + 1)} {words}\n")

  expect below is "" | "[...]\n"
  expect above.replace("\n", " ").words().filter(word => word.starts_with("Speaker")).join(" ")
    == List.filled_by(speaker + 1, at => "Speaker{at}").join(" ")
}

test "quoted words come below their speaker and those who passed them on, and nobody else" (
  drawn: List<Turn>,
  format: Format,
) {
  turns = readable(drawn.first_items(6))
  original = thread(turns, format)
  for speaker in 0..=turns.size {
    for words in ["First of {speaker}.", "Last of {speaker}."] {
      if original.body.contains(words) { expect_named(original, words, speaker, 0) }
    }
  }
}

// Something else that a reply quotes: a passage, or just its last word.
data Extra { number: u8, is_last_word: Bool, has_answer: Bool }

fn answers_to(original: Message, extras: [Extra]) -> List<Answer> {
  passages = mail_reply.passages(original)

  // README.md says that a "wrote:" line whose speaker's words were cut may be taken to be inside.
  extras
    .filter(extra => not passages[extra.number % passages.size].text.ends_with("wrote:"))
    .map(extra => {
      number = extra.number % passages.size
      last_word = passages[number].text.cut_last(' ').1
      Answer {
        quote: if extra.is_last_word and last_word is some(word) {
          :phrase_in(number, word)
        } else {
          :passage(number)
        },
        text: if extra.has_answer { "Noted." } else { "" },
      }
    })
}

test "quoted words keep their speakers when our replies are answered again, whatever else those quoted" (
  drawn: List<Turn>,
  extras: (List<Extra>, List<Extra>),
) {
  // Leaving words out can take a thread beyond README.md's limits on inside introductions.
  turns = readable(drawn.filter(turn => turn.style != :inside).first_items(5))
  options = Options { omission_mark: each("[...]", "(some was cut)") }
  for speaker in 0..=turns.size {
    for words in ["First of {speaker}.", "Last of {speaker}."] {
      var latest = thread(turns, :fixed)
      if not latest.body.contains(words) { continue }
      for earlier, others in [extras.0.first_items(4), extras.1.first_items(4)] {
        answers = answers_to(latest, others) + quoting(words)
        latest = from_help(answered(latest, answers, options))
        expect_named(latest, words, speaker, earlier + 1)
      }
    }
  }
}
