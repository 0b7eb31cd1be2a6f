// The paragraphs of a reply, once they're laid out and before they're wrapped.

import ./credits

// A block with no text is a blank line.
pub data Block {
  depth: Size,
  text: Text = "",
  is_preformatted: Bool = false,
  least_width: u8 = 1,  // It's wrapped at this width if the reply's is less.
} where not text.has('\n')

pub spec fn credits_in(blocks: [Block]) -> [credits.Credit] {
  blocks.flat_map(block => credits.of_text(block.depth, block.text))
}
