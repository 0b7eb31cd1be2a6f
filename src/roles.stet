// Says what each passage is for: naming a speaker, heading an earlier message, signing off, or
// text.

import ./headings { Part }

pub type Role = introduction | heading | signature | text

// A shorter row of underscores is more likely a blank to fill in than the top of a list's footer.
const shortest_footer_rule = 20

// Returns the role of a passage that begins with this line, as far as that line can tell.
pub fn by_first_line(text: Str, part: Part) -> Role {
  match part {
    :from => :introduction
    :rule | :rest => :heading
    :outside => if begins_signature(text) { :signature } else { :text }
  }
}

// Returns the role of a whole passage, given the one that its first line gave it.
pub fn settled(first: Role, text: Str, follows_signature: Bool) -> Role {
  if is_in_heading(first) { return first }
  if ends_introduction(text) {
    :introduction
  } else if follows_signature {
    :signature
  } else {
    first
  }
}

// Only a heading gives a first line one of these roles.
pub fn is_in_heading(first: Role) -> Bool { first is :introduction | :heading }

pub fn begins_signature(text: Str) -> Bool {
  rule = text.trim_end_chars(" ")
  rule == "--" or (rule.size >= shortest_footer_rule and rule.bytes.all(b => b == '_'))
}

pub fn ends_introduction(text: Str) -> Bool {
  text.ends_with("wrote:") or text.ends_with("writes:")
}
