// Bodies for the tests that need a message with its history.

pub const late_order = """
  It still hasn't come.

  --
  Ann Lee

  -----Original Message-----
  From: Bob <bob@x.test>
  Sent: Monday
  Subject: RE: Order 7

  We promise a full refund.

  From: Carol <carol@x.test>
  Date: Sunday
  Subject: Order 7

  Is it late?
  """

// Makes a body from lines that have " / " between them.
pub fn slashed(lines: Str) -> Text { lines.replace(" / ", "\n") }

pub fn nested(headings: Size) -> Text {
  "Help!\n" + "From: Bob\nSent: Monday\nSubject: Van\n\nHello.\n\n".repeat(headings)
}
