// Spells a domain's labels in ASCII (RFC 3492). The smtp library only converts some domains, and we
// have to compare any that a message names.

const digits = "abcdefghijklmnopqrstuvwxyz0123456789"

// The parameters in section 5.
const base = 36
const min_threshold = 1
const max_threshold = 26
const skew = 38
const damp = 700
const initial_bias = 72

const longest_label = 63

// Spells "müller" as "xn--mller-kva". A label that's too long for DNS has no other spelling.
pub fn label(text: Str) -> Text {
  if text.is_ascii() or text.char_count() > longest_label { return text }

  codes = text.char_list().map(c => Int(c))
  var spelled = ""
  for c in text.chars {
    if Int(c) < 0x80 { spelled.push_char(c) }
  }

  ascii_count = spelled.size
  if ascii_count > 0 { spelled.push('-') }

  // The other characters are inserted from the lowest up. Each number says how far to move on,
  // first through the places in the label, and then to the next character.
  var others = codes.filter(code => code >= 0x80).sorted()
  others.dedup()

  var placed: Int = ascii_count, next = 0x80, delta = 0, bias = initial_bias
  for inserted in others {
    delta += (inserted - next) * (placed + 1)
    for code in codes {
      if code < inserted { delta += 1 }
      if code == inserted {
        add_number(edit spelled, delta, bias)
        bias = adapted_bias(delta, placed + 1, placed == ascii_count)
        placed += 1
        delta = 0
      }
    }

    delta += 1
    next = inserted + 1
  }

  "xn--{spelled}"
}

// Writes the lowest digit first. A digit below its threshold ends the number.
fn add_number(edit spelled: Text, number: Int, bias: Int) {
  var rest = number, position = base
  loop {
    decreases rest

    threshold = (position - bias).clamp(min_threshold, max_threshold)
    if rest < threshold { break }
    spelled.push_char(Char(digits[threshold + (rest - threshold) % (base - threshold)]))
    rest = (rest - threshold) / (base - threshold)
    position += base
  }

  spelled.push_char(Char(digits[rest]))
}

// This is section 6.1.
fn adapted_bias(delta: Int, placed: Int, is_first: Bool) -> Int {
  var scaled = delta / (if is_first { damp } else { 2 }), bias = 0
  scaled += scaled / placed
  while scaled > (base - min_threshold) * max_threshold / 2 {
    scaled /= base - min_threshold
    bias += base
  }

  bias + (base - min_threshold + 1) * scaled / (scaled + skew)
}
