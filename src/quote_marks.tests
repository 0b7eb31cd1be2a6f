test "marks are counted with or without a space between them" {
  expect read(each(">> a", "> > a", ">>a", "> >a"), :fixed) == Line { depth: 2, text: "a" }
  expect read(">   a", :fixed) == Line { depth: 1, text: "  a" }
  expect read(" > a", :fixed) == Line { depth: 0, text: " > a" }
}

test "in flowed text, a space ends the marks and is dropped" {
  expect read("> > a", :flowed) == Line { depth: 1, text: "> a" }
  expect read(" > a", :flowed) == Line { depth: 0, text: "> a" }
}

expect write(2, "a") == ">> a"
expect write(2, "") == ">>"
expect write(0, ">5") == " >5"

test "a line is read at the depth at which it was written" (depth: u8, text: Text, format: Format) {
  content = each("", ">", " >", "> ") + text
  line = write(depth, content)
  expect read(line, format).depth == depth
  expect read(line, format).text.trim() == content.trim()
}
