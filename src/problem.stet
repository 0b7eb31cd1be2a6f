// The reasons why a reply can't be built.

pub type Problem =
  | no_own_address
  | no_recipients
  | not_from_a_list
  | would_reveal_self
  | would_reveal_blind_copy(Text)
  | invalid_address(Text)
  | invalid_message_id(Text)
  | no_such_passages(Int, Int)
  | phrase_not_found(Text)
  | ambiguous_phrase(Text)
  | history_too_deep

Problem is Shown {
  fn text(self) -> Text {
    match self {
      :no_own_address => "a reply needs an address to come from"
      :no_recipients => "the message names nobody to reply to"
      :not_from_a_list => "the message didn't come through a mailing list"
      :would_reveal_self => "this reply would show that you got a blind copy (see may_reveal_self)"
      :would_reveal_blind_copy(address) => "{address} got a blind copy, which Cc would show"
      :invalid_address(address) => "{address} isn't a mail address"
      :invalid_message_id(id) => "the message ID {id} can't be written in a header"
      :no_such_passages(first, last) => "the message has no passages from {first} to {last}"
      :phrase_not_found(phrase) => "the message doesn't say \"{phrase}\""
      :ambiguous_phrase(phrase) => "the message says \"{phrase}\" more than once"
      :history_too_deep => "the message's history is nested too deeply to quote (see marks_only)"
    }
  }
}
