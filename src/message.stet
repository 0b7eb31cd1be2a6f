// The message that's being answered.

import ./mailbox { Mailbox, has_key, key }
import ./quote_marks { Format }

// Every text is already decoded. Leave out whatever the message doesn't have.
pub data Message {
  from: List<Mailbox>,
  reply_to: List<Mailbox> = [],
  to: List<Mailbox> = [],
  cc: List<Mailbox> = [],
  bcc: List<Mailbox> = [],
  followup_to: List<Mailbox> = [],  // The Mail-Followup-To header.
  list_post: Mailbox? = none,       // The List-Post header's address, with no "mailto:" or query.
  subject: Text = "",
  date: Text = "",        // As it should read in "On …, Ann wrote:".
  message_id: Text = "",  // IDs may have their angle brackets or not.
  in_reply_to: List<Text> = [],
  references: List<Text> = [],
  body: Text = "",
  format: Format = :fixed,
  // Only ">" marks give the body's words their depth, and headings don't.
  marks_only: Bool = false,
}

// Returns everyone whom the message's readers can see in its headers.
internal fn Message.visible(self) -> List<Mailbox> {
  claim every wanted: Text { has_key(result, wanted) == shows(self, wanted) }

  @from + @to + @cc + @reply_to + @followup_to + @mailing_list()
}

// Returns the list that the message came through, if there is one.
internal fn Message.mailing_list(self) -> List<Mailbox> {
  if @list_post is some(list) { [list] } else { [] }
}

// Whether Bcc has this address and no other header does, however they spell it.
pub spec fn is_hidden(original: Message, address: Text) -> Bool {
  has_key(original.bcc, key(address)) and not shows(original, key(address))
}

// Whether a header other than Bcc has an address with this key.
pub spec fn shows(original: Message, wanted: Text) -> Bool {
  opaque
  has_key(original.from, wanted)
    or has_key(original.to, wanted)
    or has_key(original.cc, wanted)
    or has_key(original.reply_to, wanted)
    or has_key(original.followup_to, wanted)
    or (original.list_post is some(list) and key(list.address) == wanted)
}
