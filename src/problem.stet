// The reasons why a reply can't be built.

pub type Problem = invalid_address(Text) | invalid_message_id(Text)

Problem is Shown {
  fn text(self) -> Text {
    match self {
      :invalid_address(address) => "{address} isn't a mail address"
      :invalid_message_id(id) => "the message ID {id} can't be written in a header"
    }
  }
}
