// Says who is credited with each character of a text, for the claims about quotation depth.

// A byte that isn't white space, and the depth at which it's quoted.
pub spec data Credit { depth: Int, byte: u8 }

pub spec fn ink(text: [u8]) -> [u8] { text.filter(b => b is not ' ' | '\t' | '\n' | '\r' | 0x0c) }

pub spec fn of_text(depth: Int, text: [u8]) -> [Credit] {
  opaque
  ink(text).map(byte => Credit { depth, byte })
}

// Reads a line, of which `depth` marks have been read already. In fixed text, one space may stand
// between two marks.
pub spec fn of_line(line: [u8], is_fixed: Bool, depth: Int) -> [Credit] {
  decreases line.size

  if line.size == 0 or line[0] != '>' { return of_text(depth, line) }
  is_spaced = is_fixed and line.size >= 3 and line[1] == ' ' and line[2] == '>'
  of_line(line[if is_spaced { 2 } else { 1 }..], is_fixed, depth + 1)
}

// A line of the original says nothing if all that it has is no-break spaces. In UTF-8, no other
// character is made of just their two bytes.
pub spec fn of_original_line(line: [u8], is_fixed: Bool, depth: Int) -> [Credit] {
  opaque
  all = of_line(line, is_fixed, depth)
  if all.all(credit => credit.byte is 0xc2 | 0xa0) { [] } else { all }
}

pub spec fn of_body(body: [u8]) -> [Credit] {
  opaque
  body.parts('\n').flat_map(line => of_line(line, true, 0))
}

pub proof fn joined(depth: Int, a: [u8], b: [u8]) {
  claim ink(a + b) == ink(a) + ink(b)
  claim of_text(depth, a + b) == of_text(depth, a) + of_text(depth, b)
}

pub proof fn no_ink(depth: Int, text: [u8]) {
  require every b in text { b is ' ' | '\t' | '\n' | '\r' | 0x0c }

  claim ink(text).size == 0 and of_text(depth, text).size == 0
}

pub proof fn trimmed(depth: Int, text: Str) {
  claim of_text(depth, text.trim_end()) == of_text(depth, text)
  claim of_text(depth, text.trim()) == of_text(depth, text)
}

// Marks that are followed by anything but another mark are read as just that many.
pub proof fn marked(marks: [u8], rest: [u8], depth: Int) {
  require every b in marks { b == '>' }
  require rest.size == 0 or rest[0] != '>'
  require marks.size == 0 or rest.size < 2 or rest[0] != ' ' or rest[1] != '>'
  decreases marks.size

  claim of_line(marks + rest, true, depth) == of_text(depth + marks.size, rest)

  if marks.size > 0 { marked(marks[1..], rest, depth + 1) }
}

pub proof fn line_added(body: [u8], line: [u8]) {
  require body.size == 0 or body[body.size - 1] == '\n'
  require not line.has('\n')

  claim of_body(body + line + ['\n']) == of_body(body) + of_line(line, true, 0)

  spec read = of_line(line, true, 0)
  no_ink(0, [])
  parts_join(line, '\n', [])
  prove of_body(line + ['\n']) == read
  if body.size > 0 {
    spec before = body[..body.size - 1]
    parts_join(before, '\n', [])
    parts_join(before, '\n', line + ['\n'])
    prove body == before + ['\n'] + []
    prove body + line + ['\n'] == before + ['\n'] + (line + ['\n'])
    prove of_body(body) == of_body(before)
    prove of_body(body + line + ['\n']) == of_body(before) + of_body(line + ['\n'])
  }
}
