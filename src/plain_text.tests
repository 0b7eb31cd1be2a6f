// The claims about a body begin with `lines`, so a character that it lost wouldn't break them.
test "control characters and line separators become spaces, and no other character changes" {
  for code in range_of(0, 0x3100) + range_of(0xfe00, 0x1_0100) {
    c = Char.of(u32(code)) else continue
    text = "a{c}b"
    is_control = text.has_controls() or code is 0x2028 | 0x2029
    expect for_header(text) == if is_control { "a b" } else { text }

    if c is '\n' | '\r' {
      expect lines(text) == ["a", "b"]
    } else {
      expect lines(text) == [if is_control and c != '\t' { "a b" } else { text }]
    }
  }
}

// In flowed text, that space says that the line goes on.
test "a line ends with a space only if it was written with one" {
  for code in 0..0x3100 {
    c = Char.of(u32(code)) else continue
    if c is '\n' | '\r' { continue }
    for written in ["a{c}", "a {c}", "a{c} "] {
      expect lines("{written}\nb")[0].ends_with(" ") == written.ends_with(" ")
    }
  }
}

fn range_of(from: Int, to: Int) -> List<Int> { List.filled_by(to - from, at => from + at) }

table Ending | text: Str {
  lf         | "\n"
  crlf       | "\r\n"
  cr         | "\r"
}

test "lines come back as they were, however each one ended" (written: List<(Bool, Ending)>) {
  var text = "", expected = List<Text>()
  for at, (has_text, ending) in written {
    // A CR and then an LF would be one ending.
    line = if has_text or (text.ends_with("\r") and ending == :lf) { "> {at}" } else { "" }
    text.add(line + ending.text)
    expected.push(line)
  }

  expect lines(text) == expected
}
