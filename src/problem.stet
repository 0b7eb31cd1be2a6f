// The reasons why a reply can't be built.

pub type Problem =
  | no_recipients
  | not_from_a_list
  | invalid_address(Text)
  | invalid_message_id(Text)

Problem is Shown {
  fn text(self) -> Text {
    match self {
      :no_recipients => "the message names nobody to reply to"
      :not_from_a_list => "the message didn't come through a mailing list"
      :invalid_address(address) => "{address} isn't a mail address"
      :invalid_message_id(id) => "the message ID {id} can't be written in a header"
    }
  }
}
