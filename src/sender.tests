import /tests/helpers/people { people }

fn address(original: Message, own: Str, kind: Kind, may_reveal_self: Bool = false) -> Text {
  select(original, people(own), kind, original.from, may_reveal_self).address
}

test "a reply comes from the address that was written to, under our own name" {
  own = [Mailbox { address: "me@x.test" }, Mailbox { name: "Sales", address: "sales@x.test" }]
  to = Mailbox { name: "Those crooks", address: "SALES@x.test" }
  original = Message { from: people("ann"), to: [to], cc: people("me") }
  expect select(original, own, :all, original.from, false) == own[1]
}

test "a follow-up comes from the address that wrote the message" {
  original = Message { from: people("alias"), to: people("me ann") }
  expect address(original, "me alias", :all) == "alias@x.test"
}

test "our first address is used if the message names none of them" {
  original = Message { from: people("ann"), to: people("dev") }
  expect address(original, "me alias", :author) == "me@x.test"
  expect address(original, "me alias", :all, may_reveal_self: true) == "me@x.test"
  expect address(Message { ..original, list_post: people("dev")[0] }, "me alias", :all)
    == "me@x.test"
  expect address(original, "", :all) fails :no_own_address
}

test "a blind copy can only be answered to its author, unless the caller says otherwise" {
  original = Message { from: people("ann"), to: people("bob"), bcc: people("ME") }
  expect address(
    original,
    each("me", "me alias", "alias me"),
    each(:all, :list),
  ) fails :would_reveal_self
  expect address(original, "me", :author) == "me@x.test"
  expect address(original, "me", :all, may_reveal_self: true) == "me@x.test"
}

test "a hidden address isn't used if we have another" {
  original = Message { from: people("ann"), bcc: people("me") }
  expect address(original, "me alias", :author) == "alias@x.test"
  expect address(Message { ..original, cc: people("alias") }, "me alias", :all) == "alias@x.test"
}
