import extra/mime

test "every spelling of an address has the same key" {
  spelling = each("Ann@X.Test", " ann@x.test ", "ann@x.test.", `"ann"@x.test`, `"a\nn"@x.test`)
  expect key(spelling) == "ann@x.test"
  expect key("ZOË@Müller.de") == key("zoe\u{308}@xn--mller-kva.de")
}

test "a final sigma, a dotted I and a wide domain don't make another address" {
  expect key("οδος@x.test") == key("ΟΔΟΣ@x.test")
  expect key("İ@İ.test") == key("I\u{307}@I\u{307}.test")
  expect key(each("ann@ｘ.test", "ann@x。test", "ann@Ｘ．test｡")) == "ann@x.test"
}

test "a ligature, a soft hyphen and narrow kana don't make another domain" {
  expect key(each("ann@oﬃce.test", "ann@of\u{ad}fice.test")) == "ann@office.test"
  expect key("ann@ｿﾆｰ.jp") == key("ann@ソニー.jp")
}

// Python's punycode codec gave these.
test "a domain is the same as its punycode, whether or not it could be registered today" {
  expect key("ann@ශ්\u{200d}රී.lk") == "ann@xn--10cl1a0b660p.lk"
  expect key("ann@ᏣᎳᎩ.com") == "ann@xn--f9dt7l.com"
  expect key("ann@i❤.ws") == "ann@xn--i-7iq.ws"
  expect key("ann@ab--ü.de") == "ann@xn--ab---3ra.de"
  expect key("ann@a_b.müller.de") == "ann@a_b.xn--mller-kva.de"
}

test "no character keeps a domain from being spelled in ASCII" {
  for code in 0x80..0x2_0000 {
    c = Char.of(u32(code)) else continue
    expect key("ann@a{c}b.test").is_ascii()
  }
}

test "no character's case or normal form makes another address" {
  for code in 0x21..0x1_f000 {
    c = Char.of(u32(code)) else continue
    (whole, apart) = ("{c}", unicode.nfd("{c}"))
    if apart != whole {
      expect key("{whole}@{whole}.test") == key("{apart}@{apart}.test")
    }

    // The Turkish İ and ı are letters of their own, and not cases of i.
    if c is 'İ' | 'ı' { continue }
    upper = unicode.upper_char(c)
    lower = unicode.lower_char(c)
    if upper != c { expect key("{c}@x.test") == key("{upper}@x.test") }
    if lower != c { expect key("{c}@{c}.test") == key("{lower}@{lower}.test") }
  }
}

test "no character that only differs in appearance makes another domain" {
  for code in 0x80..0x1_f000 {
    c = Char.of(u32(code)) else continue

    // UTS 46 maps the other forms of ς to σ, and keeps the joiners.
    plain = unicode.nfkc("{c}")
    if plain != "{c}" {
      expect key("ann@a{c}b.test") == key("ann@a{plain.replace("ς", "σ")}b.test")
    }

    if unicode.is_default_ignorable(c) {
      expect (key("ann@a{c}b.test") == "ann@ab.test") == (c is not '\u{200c}' | '\u{200d}')
    }
  }
}

test "addresses that may be different people have different keys" {
  expect key(each("ann+shop@x.test", "a.nn@x.test", "ann@y.test", "änn@x.test"))
    != key("ann@x.test")
  expect key("ann@straße.de") != key("ann@strasse.de")
  expect key("ann@οδος.gr") != key("ann@οδοσ.gr")
  expect key(each("ali@İ.test", "ali@ı.test", "alı@i.test")) != key("ali@i.test")
}

test "unusual addresses are accepted" {
  address = each(
    "o'hara+a=b@x.test",
    "a..b.@docomo.ne.jp",
    `"ann, \"a\" @ b"@x.test`,
    "zoë@müller.de",
    "root@localhost",
    "ann@[192.0.2.1]",
  )

  expect header_text(Mailbox { address }.checked()) == address
}

test "an address that's incomplete, or could be read as more than one, is refused" {
  address = each(
    "",
    "root",
    "@x.test",
    "ann@",
    "ann@.",
    "ann@x.test, spy@y.test",
    "Ann <ann@x.test>",
    "ann@x.test\r\nBcc: spy@y.test",
    `"a", "b"@x.test`,
    `"ann\"@x.test`,
    "\"a\u{2028}b\"@x.test",
    "ann@[a,b]",
    "ann@[192.0..1]",
  )

  expect Mailbox { address }.checked() fails Problem.invalid_address(address)
}

test "an address can't hold a character that some programs take for a line's end" {
  gap = each("\n", "\r", "\u{b}", "\u{c}", "\u{1c}", "\u{85}", "\u{a0}", "\u{2028}", "\u{2029}")
  address = each("a{gap}b@x.test", "\"a{gap}b\"@x.test", "ann@x{gap}y.test")
  expect Mailbox { address }.checked() fails Problem.invalid_address(address)
}

test "an address that a mail library would decode into another is refused" {
  address = each(
    "ann@=?utf-8?q?x=0D=0ABcc=3A_spy=40y.test?=",
    "=?utf-8?q?hidden?=@x.test",
    `"=?utf-8?q?hidden?="@x.test`,
    `"=\?utf-8?q?hidden?="@x.test`,
  )

  expect Mailbox { address }.checked() fails Problem.invalid_address(address)
}

test "an address that its domain's conversion to ASCII would turn into more is refused" {
  address = each(
    "ann@x.test，spy＠y.test",
    "ann@＝？utf-8？q？x＝0D＝0ABcc＝3A_spy＝40y？＝",
    "ann@=\u{200d}?utf-8?q?x=0D=0ABcc=3A_spy=40y?=",
  )

  expect Mailbox { address }.checked() fails Problem.invalid_address(address)
}

test "a domain that has to be converted is refused just if it would then have punctuation or a stray dot" {
  for code in 0x21..0x1_f200 {
    c = Char.of(u32(code)) else continue
    converted = unicode.nfkc("{c}").bytes.filter(b => b < 0x80)
    if converted.is_empty() { continue }

    mailbox = Mailbox { address: "ann@é{c}x.test" }
    if converted.all(b => b.is_letter() or b.is_digit() or b is '-' | '_' | '.')
        and not converted.contains("..") {
      expect mailbox.checked() == mailbox
    } else {
      expect mailbox.checked() fails Problem.invalid_address(mailbox.address)
    }
  }
}

fn written(name: Str) -> Text {
  header_text(Mailbox { name, address: "ann@x.test" }.checked())
}

expect written("Ann Lee") == "Ann Lee <ann@x.test>"
expect written(`Lee, "Ann" \`) == `"Lee, \"Ann\" \\" <ann@x.test>`
expect written("Ann\r\nBcc: spy@y.test") == `"Ann Bcc: spy@y.test" <ann@x.test>`
expect written("=?utf-8?q?x=0D=0A?=") == "= ?utf-8?q?x=0D=0A?= <ann@x.test>"

test "a mail parser finds just the one address, whatever the name" (pieces: List<u8>, rest: Text) {
  parts = ["\"", "\\", ",", "<spy@y.test>", "(", ":", ";", "\n", "Ann"]
  header = written(pieces.map(piece => parts[piece % 9]).join("") + rest)
  expect mime.parse_mailboxes_strict(header).map(found => found.address) == ["ann@x.test"]
}
