test "the parent is added to the end of its own references" {
  expect extend("<c@x>", ["b@x"], ["a@x", " <b@x> "], 20)
    == Thread { in_reply_to: "c@x", references: ["a@x", "b@x", "c@x"] }
}

test "a lone In-Reply-To stands in for missing references" {
  expect extend("c@x", ["b@x"], [], 20).references == ["b@x", "c@x"]
  expect extend("c@x", ["a@x", "b@x"], [], 20).references == ["c@x"]
}

test "an ID keeps its exact spelling" {
  expect extend("<C+1=@X.Test>", [], ["<c+1=@x.test>"], 20).references
    == ["c+1=@x.test", "C+1=@X.Test"]
}

test "a message with no ID passes on its references" {
  expect extend(each("", " ", "<>"), [], ["a@x"], 20)
    == Thread { in_reply_to: none, references: ["a@x"] }
}

test "a message is listed once, even if it refers to itself" {
  expect extend("c@x", [], ["a@x", "c@x", "b@x", "a@x"], 20).references == ["a@x", "b@x", "c@x"]
}

test "a long chain keeps its first and latest messages" {
  expect extend("e", [], ["a", "b", "c", "d"], 5).references == ["a", "b", "c", "d", "e"]
  expect extend("e", [], ["a", "b", "c", "d"], 4).references == ["a", "c", "d", "e"]
  expect extend("e", [], ["a", "b", "c", "d"], 2).references == ["a", "e"]
}

test "a thread keeps its root however many replies it gets" {
  var references = List<Text>()
  for number in 0..50 {
    references = extend("{number}@x", [], references, 4).references
  }

  expect references == ["0@x", "47@x", "48@x", "49@x"]
}

test "an ID that would break its header is refused" {
  id = each(
    "a@x>\r\nBcc: <spy@y",
    "<a@x> <b@x>",
    "a b@x",
    "a\u{2028}b@x",
    "a\u{2029}b@x",
    "a\u{85}b@x",
    "a\u{0}@x",
  )
  expect extend(id, [], [], 20) fails Problem.invalid_message_id(id)
  expect extend("c@x", [], [id], 20) fails Problem.invalid_message_id(id)
}

test "an ID that a mail library would decode is refused" {
  id = "<=?utf-8?q?x=0D=0ABcc=3A_spy=40y.test?=@x>"
  expect extend(id, [], [], 20) fails Problem.invalid_message_id(id)
  expect extend("c@x", [id], [], 20) fails Problem.invalid_message_id(id)
  expect extend("c@x", [], [id], 20) fails Problem.invalid_message_id(id)
  expect extend("<a=b?c==@x>", [], [], 20).references == ["a=b?c==@x"]
}

test "a bad ID doesn't matter if the reply leaves it out" {
  expect extend("e", [], ["a", "b b", "c", "d"], 3).references == ["a", "d", "e"]
  expect extend("e", ["a", "b b"], [], 3).references == ["e"]
}

test "a reply is refused just if it would have the bad ID" {
  (size, limit) = (each(1..7), each(2..7))
  at = each(0..size)
  (parent, is_chain) = (each("", "z"), each(true, false))
  var ids = List.filled_by(size, number => "{number}")
  sound = extend(parent, ids, if is_chain { ids } else { [] }, limit)

  ids[at] = "b b"
  if sound.references.has("{at}") {
    expect extend(parent, ids, if is_chain { ids } else { [] }, limit) fails :invalid_message_id(
      "b b"
    )
  } else {
    expect extend(parent, ids, if is_chain { ids } else { [] }, limit) == sound
  }
}
