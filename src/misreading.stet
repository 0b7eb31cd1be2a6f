// Says where a reply's lines may be broken. When the reply is answered in turn, it's read by the
// same rules as any message, and a break of ours mustn't change whose words it seems to have.
//
// A line is broken by a cut, where a choice ends inside a passage, or by wrapping. Both follow the
// rules here, and differ only in the risks that they allow for. Neither can put a word that looks
// like a quote mark at the start of a line, since `shape.break_points` offers no such place.

import ./block { Block }
import ./headings
import ./joining
import ./passages { Passage }
import ./quote_marks { is_blank }
import ./roles { Role }
import ./shape

// The misreadings that depend on the text around a break.
pub type Risks {
  // A line that begins with "From:" would be a cut heading, and take the real speaker's place.
  cut_heading: Bool,
  // A line that begins with any of a heading's labels could complete a heading, which would deepen
  // the words below it.
  new_heading: Bool,
  // A line of no-break spaces would be read as blank. That would end a heading early, and the rest
  // of it would be deepened as history.
  split_heading: Bool,
}

// This is inline because wrapping asks it for every word.
pub inline fn Risks.allow_break(self, before: Str, after: Str) -> Bool {
  // A line that ends with "wrote:" is an introduction wherever it is, so that's always a risk.
  not roles.ends_introduction(before.trim_end())
    and not (@cut_heading and headings.is_from(after))
    and not (@new_heading and headings.begins_with_label(after))
}

pub fn Risks.allow_line(self, text: Str) -> Bool { not (@split_heading and is_blank(text)) }

// Returns true if two pieces of a passage that has this role may go on separate lines.
//
// A cut is made while the reply is laid out, so it knows its passage and not the rest of the reply.
// It takes any "From:" for a risk, which costs little since the joined line is still wrapped. It
// doesn't look for the other labels, which is one of the limits in README.md.
pub fn allows_cut(before: Str, after: Str, role: Role) -> Bool {
  risks = Risks {
    cut_heading: true,
    new_heading: false,
    split_heading: role is :introduction | :heading,
  }

  risks.allow_break(before, after) and risks.allow_line(before) and risks.allow_line(after)
}

// What wrapping knows of the whole reply.
pub type Survey { deepest: Size, has_every_label: Bool }

pub fn Survey.new(blocks: [Block]) -> Survey {
  Survey {
    deepest: blocks.max_by(block => block.depth)?.depth else 0,
    has_every_label: headings.has_every_label(blocks.map(block => block.text[..])),
  }
}

// A break that wrapping gives up can take a line past the width, so it only allows for what this
// reply makes possible. A cut heading needs deeper text, and a whole one needs all of its labels.
pub fn Survey.risks(self, block: Block) -> Risks {
  Risks {
    cut_heading: block.depth < @deepest,
    new_heading: @has_every_label,
    split_heading: @has_every_label,
  }
}

// A rule just above "From:" isn't wrapped. With its rows above it, "From:" would no longer open its
// quotation, and would become a heading.
pub fn Survey.allows_wrapping(self, blocks: [Block], at: Size) -> Bool {
  not (@has_every_label
    and shape.is_rule(blocks[at].text)
    and blocks.get(at + 1) is some(next)
    and headings.is_from(next.text))
}

// A heading's "From:" line needs rows that are long enough to be joined again when the reply is
// read. Otherwise only its first row would be the introduction, and the name would be cut off.
pub fn least_width(passage: Passage) -> u8 {
  if passage.role == :introduction and headings.is_from(passage.text) {
    joining.narrowest_wrap
  } else {
    1
  }
}
