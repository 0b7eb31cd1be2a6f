expect for_reply("Plans") == "Re: Plans"
expect for_reply("") == "Re:"
expect for_reply("Re: re:") == "Re:"

test "any run of reply prefixes becomes one" {
  prefixes = each("Re: ", "RE:re: Re : ", "Re[2]: Re(3): Re^4: ", "AW: SV: Antw: ", "回复：ОТВ: ")
  expect for_reply("{prefixes}Plans") == "Re: Plans"
}

expect for_reply("RE\u{a0}: Re: RE\u{a0}: Plans") == "Re: Plans"
expect for_reply("回复：\u{3000}回复：Plans") == "Re: Plans"

test "no kind of space or invisible character hides a prefix" {
  for code in 0..0x1_0000 {
    c = Char.of(u32(code)) else continue
    if c.is_space() or unicode.is_default_ignorable(c) {
      expect for_reply("{c}Re{c}:{c}[dev]{c}Re{c}[2]{c}: Plans") == "Re: [dev] Plans"
    }

    if c.is_space() {
      expect for_reply("[dev]{c}[dev]{c}Re:{c}Plans") == "Re: [dev] Plans"
    }
  }
}

// A direction mark before the topic is part of it.
expect for_reply("Re: \u{200f}Plans") == "Re: \u{200f}Plans"

test "a list's tag is kept once" {
  expect for_reply("[dev] Re: [dev] RE: Plans") == "Re: [dev] Plans"
  expect for_reply("[dev]Re: Plans") == "Re: [dev] Plans"
  expect for_reply("Re: [dev] Re: [PATCH 1/2] Plans") == "Re: [dev] [PATCH 1/2] Plans"
}

test "what only looks like a prefix is kept" {
  topic =
    each("Review: plans", "Re-entry", "Re 2 things", "R: plots", "Fwd: Re: Plans", "[a]b", "[a")
  expect for_reply(topic) == "Re: {topic}"
}

expect for_reply("Re 10:30 meeting") == "Re: Re 10:30 meeting"
expect for_reply("Re: AW139: rotor") == "Re: AW139: rotor"
expect for_reply("RES (2027): Budget") == "Re: RES (2027): Budget"

test "nothing but a counter is removed from between a reply word and its colon" {
  parts = ["", " ", "2", "2027", "[", "]", "(", ")", "^", "*"]
  for pick in 0..10_000 {
    between = [1, 10, 100, 1000].map(place => parts[pick / place % 10]).join("")
    counters = ["", "[2]", "[22]", "(2)", "(22)", "^2", "^22", "^222", "*2", "*22", "*222"]
    subject = plain_text.one_line("Re{between}: Plans")
    expect for_reply(subject)
      == if counters.has(between.trim()) { "Re: Plans" } else { "Re: {subject}" }
  }
}

test "a line break can't start another header" {
  gap = each("\r\n", "\r", "\n\t", "\u{85}", "\u{2028}", "\u{0}")
  expect for_reply("Plans{gap}Bcc: spy@x") == "Re: Plans Bcc: spy@x"
}

test "a subject stops changing after the first reply" (pieces: List<u8>, topic: Text) {
  parts = ["Re:", "aw", ":", " ", "[dev]", "[", "]", "2", "Fwd:"]
  subject = for_reply(pieces.map(piece => parts[piece % 9]).join("") + topic)
  expect for_reply(subject) == subject
  expect not subject.has_controls()
}

test "a subject can't hold an encoded word, which a mail library would decode again" {
  expect for_reply("=?utf-8?q?x=0D=0ABcc=3A_spy=40y.test?=")
    == "Re: = ?utf-8?q?x=0D=0ABcc=3A_spy=40y.test?="
  expect for_reply("[=?a] ==??=?") == "Re: [= ?a] == ??= ?"
  expect for_reply("Is 1+1=2? Why?=") == "Re: Is 1+1=2? Why?="
}
