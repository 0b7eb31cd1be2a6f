# Notes

## Open questions about the spec
- **Is an address hidden if Bcc and a visible header both name it?** We say no, since every reader
  has already seen it. Otherwise nobody could answer an author who sent themselves a blind copy.
- **What if the hidden recipient is the one who replies?** A reply needs a From. We use another of
  the caller's addresses if one isn't hidden, and the hidden one only if there's no other. A reply
  to all or to the list would tell everyone about the blind copy, so it's refused unless the caller
  sets `may_reveal_self`. We only know of a blind copy if the message still has its Bcc header.
- **Which kinds of reply are there?** We offer three: to the author, to all, and to the mailing list.

## Rules that must always hold
1. Nobody is listed twice among the recipients, however their address is spelled.
2. Someone who got a blind copy never shows up in a visible header.
3. Nobody is credited with another person's words: a quoted word is exactly one level deeper than it
   was, and the new words aren't quoted at all.
4. What I chose is quoted once and in order, my answer comes after it, and whatever was left out is
   marked.
5. My reply stays in its thread: a shortened chain of references keeps its first and latest messages.
6. Nothing in the message that I answer can add a header to my reply.
