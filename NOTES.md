# Notes

## Open questions
There are none.

## Rules that must always hold
1. Nobody is listed twice among the recipients, however their address is spelled.
2. Someone who got a blind copy never shows up in a visible header.
3. Nobody is credited with another person's words: a quoted word is exactly one level deeper than it
   was, and the new words aren't quoted at all.
4. What I chose is quoted once and in order, my answer comes after it, and whatever was left out is
   marked, a signature included.
5. My reply stays in its thread: a shortened chain of references keeps its first and latest messages.
6. Nothing in the message that I answer can add a header to my reply, even once it's decoded again.
7. If a message doesn't show any of my addresses and didn't come through a list, nobody but its author
   hears from me unless I allow it.
8. A reply to a message that I say I received has no blind copies, and a private one goes only to its
   Reply-To or From, and to those whom I copied in.
9. Words in the history below a heading are never quoted at the depth of the person who passed them on,
   and rewrapping never changes their depth. A heading deepens nothing, though, if the next text has more
   marks, even if the marks stop further down.
10. Whatever I quote comes below the introductions that the original gave it, and nothing else that I
    didn't choose is quoted.
11. An introduction that's inside its quotation comes with whatever I quote of that speaker's words.
12. No introduction changes the depth of any word.
13. A message gets the same passages and the same reply, whether its blank lines are empty or have
    no-break spaces.
14. Whenever a reply is built, everyone whom I copied in gets it, and so does everyone who would have
    got it anyway.
15. Copying people in changes only Cc, and takes out of Bcc only someone who's now in Cc.
16. When my reply is answered again, a name that it brought from a heading still introduces its speaker's
    words.
17. My wrapping never makes an introduction, in quoted words or in mine.
18. Every address in my reply has a domain that a mail parser can read.
19. A patch keeps its lines, whether I quote it or write it.
20. A word that flowed text split comes out whole.

## Other rules
Recipients
- There are three kinds of reply: to the author, to all, and to the mailing list.
- An address that a visible header names isn't hidden, even if Bcc names it too.
- A hidden caller replies from another of their addresses if one isn't hidden, though the author may
  never have seen it. They use the hidden one only if there's no other, which is the one exception to
  rule 2. If Bcc names none of their addresses, they reply from the first.
- Addresses are the same if they differ only in case, Unicode normal form, quoting of the local part,
  or the domain's final dot, punycode form or appearance (UTS 46: wide letters, ligatures, soft
  hyphens). `ann+shop@` and `ann@` are different, and so are the Turkish `İ` and `ı` from `i`, and two
  ways to write an IP address in brackets.
- A domain that isn't ASCII is refused if it would have punctuation other than `-`, `_` and `.` once
  it's converted, as a wide comma would.
- A repeated address keeps its first spelling and name, and its first place in the order To, Cc, Bcc. So
  if that spelling has a final dot, the reply fails, though a later one has none.
- Reply-To takes the author's place even in a reply to all. It's ignored if it only names the caller.
- A Mail-Followup-To that only names the caller is ignored too.
- A message is the caller's own if From has one of their addresses, other than the list in `list_post`,
  and they don't set `received`.
- `received` only changes the recipients. One of the caller's addresses in From still counts as shown,
  so the message isn't a blind copy, and the reply comes from that address.
- The caller's own message with nobody else in To is answered to its Reply-To, as a web form needs.
- If nobody is left for To, Cc moves up. Bcc never does, and nor does anyone who's copied in.
- The caller is a recipient only of a reply to a note to themselves, if they are the list, or if they
  copy themselves in. It's such a note if From and To both name them, and the reply has nobody else to
  go to, apart from those who are copied in.
- Someone who's copied in, isn't hidden and would have been in the reply's Bcc moves to Cc.
- Every address that's copied in has to be safe, even another spelling of one that the reply has.
- The list gets a private reply if it's copied in.
- Copying someone in never makes a new blind copy. Nor does it allow them to hear from a caller who got
  one, even if the address is the caller's own: that takes `may_reveal_self` as well.

Headers
- Any `=?` in a subject gets a space, even in a harmless one such as "x=?".
- A long name stays in its header, correctly quoted, though some mail libraries drop the quotes.
- If there are no References, a single In-Reply-To stands in for them. Each ID is listed once, in its
  first place, but a message that refers to itself is listed last.
- The reply prefixes of other languages are tidied too. A leading `[tag]` is kept once, after `Re:`.
  `Fwd:` and all that follows it are kept.
- A prefix may have a counter of up to three digits, as in `Re[2]:`, `Re(2):`, `Re^2:` or `Re*2:`. With
  any other number, as in `AW139:`, it's part of the subject.

Bodies
- Only `>` at the start of a line, and the headings above it, add to a passage's depth.
- "From:", "wrote:" and the like are matched with their case. An indented label or `--` doesn't count.
- A second "From:" line in a heading is just more of that heading.
- A heading opens a `>` quotation if it has marks, and the nearest text above it has fewer or there's
  none. A blank line's marks never open or end a quotation, a history or a signature.
- An introduction isn't inside its quotation if no later text has as many marks. The levels that headings
  add aren't marks. Quoting part of an inside introduction doesn't bring the rest of it.
- No line is joined on after "wrote:" or "writes:", even in a heading.
- `marks_only` leaves signatures, and introductions that end with "wrote:" or "writes:". It turns cut
  headings off too.
- `history_too_deep` counts only the levels that headings add. It also covers an introduction that's
  quoted without being chosen.
- A line may still look quoted, if the first thing that shows is `>`, `|`, or letters and a `>`, as in
  `Bob>`. It's quoted whole, and isn't joined or wrapped. Wrapping never makes such a line.
- In `:flowed_delsp`, one space at a line's end splits a word, which is mended even if either line looks
  quoted. So that nobody gets another's words, it isn't mended after "wrote:" or "writes:", or before a
  `>` that closes no `<` of that word. Nor is it before a line that begins a signature or a heading, or
  is a patch's.
- Wrapping never makes a heading either. In a reply that has all of a heading's labels, no line is
  broken just before one or so as to leave only no-break spaces on a line, and a `--` or `__` line just
  above "From:" isn't wrapped.
- Wrapping never breaks a line just after "wrote:" or "writes:", or just before "From:" if the reply has
  deeper text. The line passes the width if there's no other way.
- A quoted line is broken where a choice ends inside it, even with no answer there, unless that's just
  after "wrote:" or "writes:", is just before "From:", or would leave only no-break spaces on a line of a
  heading or an introduction. An answer or an omission always breaks it, so one just before "From:" can
  make a heading when the reply is read.
- LF, CR LF and CR end a line. Other control characters apart from tab, and Unicode's line and
  paragraph separators, become spaces. A run of blank lines in a quotation becomes one.
- In fixed text, a line runs on if the next word would have taken it past 65 columns and its text is
  at most 80 wide, unless the next line is a list item, a label such as "Sent:", a rule, or indented
  differently.
- A line that has a tab or three spaces between words, or is indented by four and isn't a list item,
  is taken for code or a table. It's quoted whole and isn't wrapped.
- Text that begins with `>` gets a space before it, so that it isn't read as one more mark. So does an
  answer's line, though a client that takes an indented `>` for a mark still shows it as quoted.
- Lines only break at spaces, so a link, or text in a script without spaces, may pass the width. So
  may a line whose marks and indent take up over half of it.
- A heading's "From:" line is wrapped at 65 columns if `width` is less, so that it's joined when it's read.
- A phrase is matched with its case and without quote marks, even inside a word, and is then widened to
  whole words. So "Order 7" is ambiguous beside "Order 71". A line break in fixed text counts as a
  space, even in a script that has none.
- Omission marks are unquoted, and also mark what's left out at the start and the end. With no
  answers, nothing is quoted or marked. Answers that end at the same place keep the caller's order.
- The caller's own lines are never joined. One that has only no-break spaces keeps them, and one that's
  just "-- " keeps its space, even in a patch.
- The attribution and the omission mark are never taken for a patch.
