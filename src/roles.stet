// Says what each passage is for: naming a speaker, heading an earlier message, signing off, or
// text.

import ./headings { Part }

pub type Role = introduction | heading | signature | text

// A shorter row of underscores is more likely a blank to fill in than the top of a list's footer.
const shortest_footer_rule = 20

// Returns the role of a passage that begins with this line, unless its ending makes it an
// introduction.
pub fn by_first_line(text: Str, part: Part, follows_signature: Bool) -> Role {
  match part {
    :from => :introduction
    :rule | :rest => :heading
    :outside => if follows_signature or begins_signature(text) { :signature } else { :text }
  }
}

pub fn begins_signature(text: Str) -> Bool {
  rule = text.trim_end_chars(" ")
  rule == "--" or (rule.size >= shortest_footer_rule and rule.bytes.all(b => b == '_'))
}

pub fn ends_introduction(text: Str) -> Bool {
  text.ends_with("wrote:") or text.ends_with("writes:")
}
