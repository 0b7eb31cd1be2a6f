// Builds a reply to a parsed mail message: its recipients, its threading headers, and a plain-text
// body with answers between the quotations. Start with `build`.

pub module

import ./src/body
import ./src/choices
import ./src/copies
import ./src/credits
import ./src/excerpts
import ./src/headings
import ./src/inert { is_inert }
import ./src/intended
import ./src/joining
import ./src/mailbox
import ./src/message
import ./src/passages as reading
import ./src/plain_text
import ./src/problem
import ./src/quote_marks
import ./src/recipients
import ./src/roles
import ./src/sender
import ./src/subject
import ./src/threading
import ./src/wrapping

pub type Mailbox = mailbox.Mailbox
pub type Message = message.Message
pub type Format = quote_marks.Format
pub type Kind = recipients.Kind
pub type Passage = reading.Passage
pub type Role = roles.Role
pub type Choice = choices.Choice
pub type Answer = excerpts.Answer
pub type Problem = problem.Problem
pub type Width = wrapping.Width
pub type MaxReferences = threading.MaxReferences

// A mark that can't be seen wouldn't show that anything was left out.
pub type OmissionMark = Text where not it.is_blank() and not it.has_controls()

pub data Options {
  opening: Text = "",  // Goes above the quotations: a greeting, or the whole of a top-posted reply.
  closing: Text = "",  // Goes at the end. Begin a signature with the line "-- ".
  attribution: Text? = none,  // Replaces "On …, Ann wrote:". An empty one leaves that line out.
  omission_mark: OmissionMark = "[...]",
  width: Width = 72,
  max_references: MaxReferences = 20,
  may_reveal_self: Bool = false,  // Lets a reply from a blind copy go to more than its author.
  received: Bool = false,  // The message came in, so it isn't the caller's own, whatever From says.
  also_cc: List<Mailbox> = [],  // People to copy in, after anyone who's in Cc anyway.
}

// The IDs have no angle brackets, and each of the body's lines ends with a line feed. The fields
// can't be changed, so `headers` only ever writes what `build` has checked.
pub type Reply {
  pub readonly from: Mailbox,
  pub readonly to: List<Mailbox>,
  pub readonly cc: List<Mailbox>,
  pub readonly bcc: List<Mailbox>,
  pub readonly subject: Text,
  pub readonly in_reply_to: Text?,
  pub readonly references: List<Text>,
  pub readonly body: Text,
}
  // No field that goes in a header can start another, whoever writes it there, and no address
  // has a stray dot in its domain.
  claim mailbox.is_safe(@from) and is_inert(@subject)
  claim mailbox.are_safe(@to) and mailbox.are_safe(@cc) and mailbox.are_safe(@bcc)
  claim threading.are_safe(@references) and if @in_reply_to is some(id) { is_inert(id) }

// The value is one line of UTF-8. Folding and encoding it are left to whatever sends the mail.
pub data Header { name: Text, value: Text }

// Returns the paragraphs, list items and single lines that an answer can choose by number.
pub fn passages(original: Message) -> List<Passage> {
  spec lines = plain_text.lines(original.body)
  spec places = headings.places(lines, original.format, original.marks_only)

  claim reading.credited(result) == joining.said(lines, places, original.format)
  claim if original.marks_only or not headings.mentions_from(lines) {
    reading.credited(result)
      == lines.flat_map(line => credits.of_original_line(line, original.format == :fixed, 0))
  }

  proof joining.said_by_marks(lines, places, original.format)
  reading.read(original.body, original.format, original.marks_only)
}

// Builds a reply. `own` is all of the caller's addresses, with the usual one first. Only what the
// answers choose is quoted, with its introductions, and they may come in any order.
pub fn build(
  original: Message,
  own: [Mailbox],
  kind: Kind,
  answers: [Answer],
  options: Options = Options {},
) -> Reply fails Problem {
  // The reply goes to somebody, and comes from us.
  claim if succeeds { result.to.size + result.cc.size + result.bcc.size > 0 }
  claim if succeeds and options.also_cc.is_empty() { result.to.size + result.bcc.size > 0 }
  claim if succeeds {
    any each in own { each.address == result.from.address }
  }

  // Nobody is listed twice.
  claim if succeeds { mailbox.has_no_repeats(result.to + result.cc + result.bcc) }

  // Someone who got a blind copy is in no visible header, apart from From if we have no other
  // address.
  claim if succeeds {
    every reader in result.to + result.cc { not message.is_hidden(original, reader.address) }
  }

  claim if succeeds and message.is_hidden(original, result.from.address) {
    (kind == :author or options.may_reveal_self)
      and every each in own { message.is_hidden(original, each.address) }
  }

  // If we got a blind copy, only its author hears from us unless we agree. Nor does anyone else
  // learn an address of ours that the message didn't show, list mail aside.
  claim if succeeds and sender.is_unseen(original, own) and not options.may_reveal_self {
    kind == :author and every reader in result.to + result.cc + result.bcc {
      mailbox.has_key(original.from, mailbox.key(reader.address))
    }
  }

  claim if succeeds and original.list_post is none and not options.may_reveal_self {
    message.shows(original, mailbox.key(result.from.address))
      or every reader in result.to + result.cc + result.bcc {
        mailbox.has_key(original.from, mailbox.key(reader.address))
      }
  }

  // Each kind of reply stays among those it's meant for.
  claim if succeeds {
    recipients.is_contained(
      original, own, kind, options.received, options.also_cc, result.to, result.cc, result.bcc,
    )
  }

  // A reply to all leaves out no visible reader but us, unless the author asked for that.
  claim if succeeds and kind == :all and original.followup_to.is_empty() {
    every reader in original.to + original.cc {
      mailbox.has_key(own, mailbox.key(reader.address))
        or mailbox.has_key(result.to, mailbox.key(reader.address))
        or mailbox.has_key(result.cc, mailbox.key(reader.address))
    }
  }

  // Mail that came in can't have our reply sent to its Bcc, or a private one to its other readers.
  // Nor can it keep the answer from a customer in Reply-To, whatever From says.
  claim if succeeds and options.received { result.bcc.size == 0 }
  claim if succeeds and options.received and kind == :author {
    every reader in result.to + result.cc {
      mailbox.has_key(original.reply_to, mailbox.key(reader.address))
        or mailbox.has_key(original.from, mailbox.key(reader.address))
        or mailbox.has_key(options.also_cc, mailbox.key(reader.address))
    }
  }

  claim if succeeds and options.received {
    recipients.reaches_reply_to(original, own, kind, result.to)
  }

  // Everyone who's copied in gets the reply, as well as those who would anyway.
  claim if succeeds {
    every copied in options.also_cc {
      mailbox.has_key(result.to + result.cc + result.bcc, mailbox.key(copied.address))
    }
  }

  claim if succeeds {
    recipients.select(original, own, kind, options.received) returns usual
      and copies.is_added(original, usual, options.also_cc, result.to, result.cc, result.bcc)
  }

  // Every kind of reply stays in its thread.
  spec ancestry = threading.ancestry(original.in_reply_to, original.references)
  spec whole_chain =
    threading.whole_chain(original.message_id, original.in_reply_to, original.references)

  claim if succeeds {
    threading.keeps_ends(result.references, whole_chain, options.max_references)
  }

  claim if succeeds { result.in_reply_to == threading.id_in(original.message_id) }
  claim if succeeds and result.in_reply_to is some(parent) { result.references.last() == parent }
  claim if succeeds and ancestry.first() is some(root) and root != result.in_reply_to {
    result.references.first() == root
  }

  // The body has just what was chosen and answered, in order, and each word at its proper depth.
  claim if succeeds {
    credits.of_body(result.body)
      == intended.reply(
        passages(original),
        excerpts.select(passages(original), answers),
        body.Frame {
          opening: options.opening,
          attribution: options.attribution else usual_attribution(original),
          omission_mark: options.omission_mark,
          closing: options.closing,
        },
      )
  }

  anyway = recipients.select(original, own, kind, options.received)
  readers = copies.add(original, anyway, options.also_cc)
  from = sender.select(original, own, kind, readers.to + readers.cc, options.may_reveal_self)
  thread = threading.extend(
    original.message_id, original.in_reply_to, original.references, options.max_references,
  )

  Reply {
    from,
    to: readers.to,
    cc: readers.cc,
    bcc: readers.bcc,
    subject: subject.for_reply(original.subject),
    in_reply_to: thread.in_reply_to,
    references: thread.references,
    body: write_body(original, answers, options),
  }
}

// Returns everyone to deliver the reply to, including those who get a blind copy.
pub fn Reply.recipients(self) -> List<Mailbox> { @to + @cc + @bcc }

// Returns the headers that every recipient sees, so Bcc isn't among them. Empty ones are left out.
pub fn Reply.headers(self) -> List<Header> {
  claim every header in result { is_inert(header.value) }
  claim every header in result {
    header.name is "From" | "To" | "Cc" | "Subject" | "In-Reply-To" | "References"
  }

  claim result.all_distinct(header => header.name)
  claim says(result, "From", mailbox.header_text(@from))
  claim says(result, "To", mailbox.header_list(@to))
  claim says(result, "Cc", mailbox.header_list(@cc))
  claim says(result, "Subject", @subject)
  claim says(result, "In-Reply-To", @in_reply_to.map(id => threading.bracketed(id)) else "")
  claim says(result, "References", threading.header_list(@references))

  headers = [
    Header { name: "From", value: mailbox.header_text(@from) },
    Header { name: "To", value: mailbox.header_list(@to) },
    Header { name: "Cc", value: mailbox.header_list(@cc) },
    Header { name: "Subject", value: @subject },
    Header { name: "In-Reply-To", value: @in_reply_to.map(id => threading.bracketed(id)) else "" },
    Header { name: "References", value: threading.header_list(@references) },
  ]

  headers.filter(header => not header.value.is_empty())
}

// Nobody can tell from the headers who got a blind copy, or whether anyone did.
pub proof fn headers_hide_blind_copies(reply: Reply) {
  claim reply.headers() == Reply { ..reply, bcc: [] }.headers()
}

// Whether a header has this value, or is left out if the value is empty.
spec fn says(headers: [Header], name: Str, value: Str) -> Bool {
  if value.size == 0 {
    every header in headers { header.name != name }
  } else {
    any header in headers { header.name == name and header.value == value }
  }
}

fn write_body(original: Message, answers: [Answer], options: Options) -> Text {
  attribution = options.attribution else usual_attribution(original)
  frame = body.Frame {
    opening: options.opening,
    attribution,
    omission_mark: options.omission_mark,
    closing: options.closing,
  }

  wrapping.write(body.lay_out(passages(original), answers, frame), options.width)
}

// Names the author, who may not be the one that the reply goes to.
fn usual_attribution(original: Message) -> Text {
  names =
    original.from.map(author => if shows_up(author.name) { author.name } else { author.address })
  authors = if names.is_empty() { "Someone" } else { names.join(" and ") }
  when = if shows_up(original.date) { "On {original.date}, " } else { "" }
  plain_text.one_line("{when}{authors} wrote:")
}

fn shows_up(text: Str) -> Bool {
  not plain_text.one_line(text).chars.all(plain_text.is_invisible)
}
