// Compares mail addresses, and writes them in headers.

import unicode
import ./inert { is_inert }
import ./plain_text
import ./problem { Problem }
import ./punycode

// A person or a list. The name is decoded text, and the address has no angle brackets.
pub data Mailbox { name: Text = "", address: Text }

const atom_marks = ascii_set("!#$%&'*+-/=?^_`\{|}~")

// Returns a text that's the same for every spelling of one address.
//
// The standard lets a host tell Ann@ from ann@, but hosts don't, and people type both.
pub fn key(address: Str) -> Text {
  (local, after_at) = address.trim().cut_last('@')
  domain = after_at else return local_key(local)
  "{local_key(local)}@{domain_key(domain)}"
}

// The case is changed while the accents stand apart, or İ would lose its dot in only one spelling.
fn local_key(local: Str) -> Text {
  text = unquoted(local) else local
  if text.is_ascii() { return text.lower_ascii() }
  unicode.nfc(unicode.fold_simple(unicode.nfd(text)))
}

fn domain_key(domain: Str) -> Text {
  if domain.is_ascii() { return domain.trim_suffix(".").lower_ascii() }
  mapped(domain).trim_suffix(".").split('.').map(punycode.label).join(".")
}

// Returns the domain as it's looked up (UTS 46), with no differences of case or appearance.
fn mapped(domain: Str) -> Text {
  var plain = ""
  for c in unicode.nfd(domain).chars {
    match c {
      'ß' | 'ς' | '\u{200c}' | '\u{200d}' => plain.push_char(c)  // These make different domains.
      'ẞ' => plain.push_char('ß')
      else => if not unicode.is_default_ignorable(c) {
        plain.add(unicode.fold_full(unicode.nfkd("{c}")))
      }
    }
  }

  unicode.nfkc(plain).replace("。", ".")
}

pub fn keys(mailboxes: [Mailbox]) -> Set<Text> {
  claim every wanted: Text { result.has(wanted) == has_key(mailboxes, wanted) }

  Set.of(mailboxes.map(each => key(each.address)))
}

internal fn Mailbox.is_among(self, others: Set<Text>) -> Bool { others.has(key(@address)) }

// Returns the mailbox in a form that's safe to put in a header. An address isn't repaired, since a
// guess could send the reply to a stranger.
internal fn Mailbox.checked(self) -> Mailbox {
  claim if succeeds { result.address == @address and is_safe(result) }

  if not is_address(@address) { fail Problem.invalid_address(@address) }
  Mailbox { name: plain_text.for_header(@name), address: @address }
}

// Writes a checked mailbox as it appears in a header.
pub fn header_text(mailbox: Mailbox) -> Text {
  claim if is_safe(mailbox) { is_inert(result) }

  Mailbox { name, address } = mailbox
  prove if is_safe(mailbox) { is_inert(name.bytes.replace(`\`, `\\`).replace(`"`, `\"`)) } by {
    inert.escaped(name, '\\')
    inert.escaped(name.bytes.replace(`\`, `\\`), '"')
  }

  if name.is_empty() { return address }
  if name.chars.all(c => c == ' ' or is_atom_char(c)) { return "{name} <{address}>" }
  escaped = name.replace(`\`, `\\`).replace(`"`, `\"`)
  "\"{escaped}\" <{address}>"
}

// Writes checked mailboxes as the value of a header such as To.
pub fn header_list(mailboxes: [Mailbox]) -> Text {
  claim if are_safe(mailboxes) { is_inert(result) }

  items = mailboxes.map(header_text)
  prove if are_safe(mailboxes) { is_inert(items.join(", ")) } by { inert.listed(items, ", ") }
  items.join(", ")
}

// Dots may stand anywhere in the local part, as they do in some real addresses.
fn is_address(address: Str) -> Bool {
  claim if result { is_inert(address) } by { inert.without_controls(address) }
  claim if result { has_sound_dots(address) }

  (local, after_at) = address.cut_last('@')
  domain = after_at else return false
  not address.has_controls()
    and not plain_text.may_be_encoded(address)
    and not plain_text.may_be_encoded(unquoted(local) else "")
    and address.chars.all(c => c == ' ' or not c.is_space())
    and (is_dotted_atoms(local) or unquoted(local) is not none)
    and (is_dotted_atoms(domain) or is_address_literal(domain))
    and not has_stray_dot(domain)
    and (domain.is_ascii() or converts_safely(domain))
}

// A mail parser finds no address if its domain has such a dot.
fn has_stray_dot(domain: Str) -> Bool {
  domain.starts_with(".") or domain.ends_with(".") or domain.contains("..")
}

// The sender will convert such a domain to ASCII, which turns a wide comma, @ or dot into a real
// one, and may leave nothing of a label that doesn't show.
fn converts_safely(domain: Str) -> Bool {
  plain = mapped(domain)
  plain.bytes.all(b => b > 0x7f or b.is_letter() or b.is_digit() or b is '-' | '_' | '.')
    and plain.split('.').all(label => not label.chars.all(plain_text.is_invisible))
}

fn is_dotted_atoms(text: Str) -> Bool {
  text.chars.any(c => c != '.') and text.chars.all(c => c == '.' or is_atom_char(c))
}

// Accepts a domain such as [192.0.2.1] or [IPv6:2001:db8::1].
fn is_address_literal(domain: Str) -> Bool {
  inside = domain.strip_prefix("[")?.strip_suffix("]") else return false
  not inside.is_empty() and inside.bytes.all(b => b.is_letter() or b.is_digit() or b is '.' | ':')
}

fn is_atom_char(c: Char) -> Bool {
  Int(c) > 0x7f or c is 'a'..='z' | 'A'..='Z' | '0'..='9' or atom_marks.has(u8(Int(c)))
}

// Returns what a quoted local part stands for, or none if it isn't one quoted string.
fn unquoted(local: Str) -> Text? {
  inside = try local.strip_prefix("\"")?.strip_suffix("\"")
  var text = "", is_escaped = false
  for c in inside.chars {
    if c == '"' and not is_escaped { return none }
    is_escaped = c == '\\' and not is_escaped
    if not is_escaped { text.push_char(c) }
  }

  if is_escaped { none } else { text }
}

pub spec fn is_safe(mailbox: Mailbox) -> Bool {
  is_inert(mailbox.name) and is_inert(mailbox.address) and has_sound_dots(mailbox.address)
}

// Whether there's a domain, in which each dot stands between two other characters.
spec fn has_sound_dots(address: Str) -> Bool {
  opaque
  address.cut_last('@').1 is some(domain) and every at in 0..domain.size {
    if domain[at] == '.' { 0 < at < domain.size - 1 and domain[at + 1] != '.' }
  }
}

pub spec fn are_safe(mailboxes: [Mailbox]) -> Bool {
  every each in mailboxes { is_safe(each) }
}

// Whether one of the mailboxes has an address with this key.
pub spec fn has_key(mailboxes: [Mailbox], wanted: Text) -> Bool {
  any each in mailboxes { key(each.address) == wanted }
}

pub spec fn has_no_repeats(mailboxes: [Mailbox]) -> Bool {
  opaque
  every later in 0..mailboxes.size {
    every earlier in 0..later {
      key(mailboxes[earlier].address) != key(mailboxes[later].address)
    }
  }
}

// Says which addresses two lists have once they're joined, and when none of them is repeated.
pub proof fn joined(first: [Mailbox], second: [Mailbox]) {
  claim every wanted: Text {
    has_key(first + second, wanted) == (has_key(first, wanted) or has_key(second, wanted))
  }

  claim if has_no_repeats(first + second) { has_no_repeats(first) }
  claim if has_no_repeats(first)
      and has_no_repeats(second)
      and every each in second { not has_key(first, key(each.address)) } {
    has_no_repeats(first + second)
  }
}
