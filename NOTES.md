# Notes

## Rules that must always hold
1. Nobody is listed twice among the recipients, however their address is spelled.
2. Someone who got a blind copy never shows up in a visible header. The one exception is my own address
   in From, if I have no other.
3. If a message doesn't show any of my addresses and didn't come through a list, nobody but its author
   hears from me unless I allow it.
4. A reply to a message that I say I received has no blind copies, and a private one goes only to its
   Reply-To or From, and to those whom I copied in.
5. Everyone whom I copy in gets the reply, and so does everyone who would have got it anyway. Copying
   them in changes only Cc, and takes out of Bcc only someone who's now in Cc.
6. Every address in my reply has a domain that a mail parser can read.
7. Nothing in the message that I answer can add a header to my reply, even once it's decoded again.
8. My reply stays in its thread: a shortened chain of references keeps its first and latest messages.
9. Nobody is credited with another person's words. A quoted word is exactly one level deeper than it was,
   whatever is rewrapped or introduced, and my new words aren't quoted at all. The history below a heading
   is deeper than the person who passed it on, unless the next text has more marks: that heading deepens
   nothing, even if the marks stop further down.
10. What I chose is quoted once and in order, my answer comes after it, and whatever was left out is
    marked, a signature included.
11. Whatever I quote comes below the introductions that the original gave it, even one that's inside its
    quotation, and nothing else that I didn't choose is quoted. When my reply is answered again, a name
    that it brought from a heading still introduces its speaker's words, and my wrapping has made no new
    introduction, in quoted words or in mine.
12. A message gets the same passages and the same reply, whether its blank lines are empty or have
    no-break spaces.
13. A patch keeps its lines, whether I quote it or write it.
14. A word that flowed text split comes out whole.

## Other rules
These are the ones that neither SPEC.md nor README.md gives.

### Addresses
- Addresses are the same if they differ only in case, Unicode normal form, quoting of the local part,
  or the domain's final dot, punycode form or appearance (UTS 46: wide letters, ligatures, soft
  hyphens). `ann+shop@` and `ann@` are different, and so are the Turkish `İ` and `ı` from `i`, and two
  ways to write an IP address in brackets.
- A repeated address keeps its first spelling and name, and its first place in the order To, Cc, Bcc. So
  if that spelling has a final dot, the reply fails, though a later one has none.
- A domain that isn't ASCII is refused if it would have punctuation other than `-`, `_` and `.` once
  it's converted, as a wide comma would.

### Recipients
- The list in `list_post` never makes a message my own, even if it's in From and is one of my addresses.
- My own message with nobody else in To is answered to its Reply-To, as a web form needs.
- `received` only changes the recipients. One of my addresses in From still counts as shown, so the
  message isn't a blind copy, and the reply comes from that address.
- If nobody is left for To, Cc moves up. Bcc never does.
- I'm a recipient only of a reply to a note to myself, if I am the list, or if I copy myself in. It's such
  a note if From and To both name me, and the reply has nobody else to go to, apart from those copied in.
- Someone who's copied in, isn't hidden and would have been in the reply's Bcc moves to Cc. Copying
  someone in never makes a new blind copy.
- Every address that's copied in has to be safe, even another spelling of one that the reply has.
- The list gets a private reply if it's copied in.

### Subjects and references
- The reply prefixes of other languages are tidied too. A leading `[tag]` is kept once, after `Re:`.
  `Fwd:` and all that follows it are kept.
- A prefix may have a counter of up to three digits, as in `Re[2]:`, `Re(2):`, `Re^2:` or `Re*2:`. With
  any other number, as in `AW139:`, it's part of the subject.
- Each ID is listed once, in its first place, but a message that refers to itself is listed last.

### Reading a body
- LF, CR LF and CR end a line. Other control characters apart from tab, and Unicode's line and
  paragraph separators, become spaces.
- "From:", "wrote:" and the like are matched with their case. An indented label or `--` doesn't count.
- A second "From:" line in a heading is just more of that heading.
- A blank line's marks never open or end a quotation, a history or a signature.
- An introduction isn't inside its quotation if no later text has as many marks. The levels that headings
  add aren't marks.
- `marks_only` turns cut headings off too. It leaves signatures, and introductions that end with "wrote:"
  or "writes:".
- No line is joined on after "wrote:" or "writes:", even in a heading.
- In fixed text, a line runs on if the next word would have taken it past 65 columns and its text is
  at most 80 wide, unless the next line is a list item, a label such as "Sent:", a rule, or indented
  differently.
- In `:flowed_delsp`, one space at a line's end splits a word, which is mended even if either line looks
  quoted. So that nobody gets another's words, it isn't mended before a `>` that closes no `<` of that
  word. Nor is it before a line that begins a signature or a heading, or is a patch's.
- A line still looks quoted if the first thing that shows is `>`, `|`, or letters and a `>`, as in
  `Bob>`. It's quoted whole, and isn't joined or wrapped.
- A line that has a tab or three spaces between words, or is indented by four and isn't a list item,
  is taken for code or a table. It's quoted whole and isn't wrapped.

### Choosing what to quote
- A phrase is matched with its case and without quote marks, even inside a word, and is then widened to
  whole words. So "Order 7" is ambiguous beside "Order 71". A line break in fixed text counts as a
  space, even in a script that has none.
- Answers that end at the same place keep my order.
- Quoting part of an inside introduction doesn't bring the rest of it.
- `history_too_deep` also covers an introduction that's quoted without being chosen.

### Writing the reply
- Omission marks are unquoted, and also mark what's left out at the start and the end.
- My own lines are never joined. One that has only no-break spaces keeps them, and one that's just "-- "
  keeps its space, even in a patch.
- Text that begins with `>` gets a space before it, so that it isn't read as one more mark. So does an
  answer's line, though a client that takes an indented `>` for a mark still shows it as quoted.
- A line whose marks and indent take up over half of the width may pass it.
- Wrapping never makes a line that looks quoted, an introduction or a heading, and passes the width if
  there's no other way. It never breaks just after "wrote:" or "writes:", or just before "From:" if the
  reply has deeper text. In a reply that has all of a heading's labels, it never breaks just before one or
  so as to leave only no-break spaces on a line, and a `--` or `__` line just above "From:" isn't wrapped.
- A heading's "From:" line is wrapped at 65 columns if `width` is less, so that it's joined when it's read.
- A quoted line is broken where a choice ends inside it, even with no answer there, unless that's just
  after "wrote:" or "writes:", is just before "From:", or would leave only no-break spaces on a line of a
  heading or an introduction. An answer or an omission always breaks it, so one just before "From:" can
  make a heading when the reply is read.
