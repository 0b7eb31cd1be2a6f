# Reviews

## 8 January 2027, at 55e0484
Tried through a caller that isn't committed:
- Recipients: all three kinds of reply were read against the rules. Blind copies, aliases, forged mail,
  Mail-Followup-To and `also_cc` were run, as were odd subjects and references.
- Mail in the styles of Gmail, Outlook and Thunderbird, flowed text, ordinary text that resembles a
  prefix or an introduction, and the library's own replies given back to it.
- 60,000 random bodies, in all three formats and at widths from 1 to 200. None panicked or lost a chosen
  word, and each word was exactly one level deeper when the reply was read again.
- 27 kinds of large or hostile input, of up to 14 MB. The slowest took 3 s, to find 20,000 phrases.

Unless a case says otherwise, Ann writes to help@shop.example, and the options are the defaults.

### Bugs, worst first
**1. An answer to one of our own replies gives Bob's words to Carol.** Ann's body is:
```text
Carol wrote:
> No refunds.

But see below.

From: Bob
Sent: Monday
Subject: Refund

I approve the refund.
```
Answer the phrases "No refunds." and "I approve the refund.". That reply is right: it has `> From: Bob`,
`[...]` and `>> I approve the refund.`. Now make its body that of a message from Help, as when a colleague
who was copied in answers it, and quote "I approve the refund." again. The words should come below Bob's
name, and never below Carol's (SPEC.md: "nobody is credited with another person's words"). It gave:
```text
Help wrote:
> Ann wrote:
>> Carol wrote:
[...]
>>> I approve the refund.
[...]
```
Without Carol's two lines, the second reply names no wrong speaker, but it still loses Bob.

**2. Our wrapping makes an introduction, which then takes the real speaker's place.** Ann's body has these
two lines, with a blank one between:
```text
I asked about the refund again, and this is what your colleague wrote: no refunds. I think that is unfair.

I will sue.
```
Quote `:whole`. The reply breaks the line just after "wrote:". Answer that reply as in bug 1, and quote
"I will sue.". It should come below "Ann wrote:", since Ann's message had no introduction and SPEC.md says
that rewrapping credits nobody with another's words. Ann's name is gone, and the colleague has her threat:
```text
Help wrote:
[...]
>> I asked about the refund again, and this is what your colleague
>> wrote:
[...]
>> I will sue.
[...]
```

**3. A link is cut in two in `:flowed_delsp` text.** The body is
`"See <https://example.com/a/index. \nhtml> and <https://example.com/b/in \ndex.html> too.\n"`. Quote
`:whole`. Both links should be whole: RFC 3676 makes this one paragraph, and NOTES.md says that lines only
break at spaces. The first link is mended, but the second stays broken, with no warning:
```text
> See <https://example.com/a/index.html> and <https://example.com/b/in
> dex.html> too.
```
`passages` gives two passages, and `:phrase("https://example.com/b/index.html")` fails with
`phrase_not_found`. If the first link is split as `in \ndex.html>`, both come out whole.

**4. Tidying a subject deletes the start of a link or a name.** None of these has a reply prefix, so each
should be kept whole after "Re: ".

| Subject | The reply's subject |
|-|-|
| `res://ieframe.dll/dnserror.htm shows up` | `Re: //ieframe.dll/dnserror.htm shows up` |
| `re::engine::PCRE2 fails` | `Re: :engine::PCRE2 fails` |

### For the owner to decide
These follow the written rules or look deliberate, but could hurt a user. Each was run.

Recipients
- A Mail-Followup-To that names only me is ignored, so a reply to all goes to the author and all of To and
  Cc. README.md says "just those in it", and NOTES.md has no exception, though the tests' model has it.
- Without `received`, a forged message from my address with a Bcc header has my reply to all delivered to
  that Bcc, and `headers()` doesn't show it. The safe setting isn't the default.
- If Bcc names help@ and my other address is boss@, the reply comes from boss@, which Ann never saw.
- NOTES.md's two open questions stop ordinary uses of `also_cc`. Copying Dana in on mail to an unlisted
  alias fails, and so does copying in my archive on a message of mine that had it in Bcc.
- A reply to all on a message from me and Dana leaves Dana out.

The wrong speaker, in cases that README.md's list of limits doesn't give
- Ann quotes Bob with `>`, and Bob's message has Carol's below a heading. If Ann types a line of her own
  just above that heading, or in the middle of Carol's words, those after it are quoted as Bob's.
- "Bob wrote:" with a no-break space after it is no introduction, so his words come below an earlier name.
- A heading with bold labels, as in `*From:* Carol`, is no heading, so her words are quoted as Bob's.
- A line that ends with "overwrote:" is an introduction, and takes the real one's place.

The wrong speaker, in cases that it gives
- Words below a German heading, or in a Thunderbird forward, are quoted as Ann's own.
- The two limits on inside introductions each put Bob's words below somebody else's name.

`:latest` leaves out the request itself, though it marks the omission
- The body is "Hello,", a blank line, "Please cancel my order and refund the whole amount to my card
  today.", and "On 4 Jan, Help Desk wrote:" on the very next line. The request is joined to the
  introduction, and only "Hello," is quoted.
- The same happens to a request below a `--` that's used as a divider, or below pasted mail headers.

Subjects
- Prefixes still pile up behind `Antwort:`, `答覆:` and `[EXTERNAL]:`.

## 8 January 2027, second review, at 27cc062
The code is as it was for the review above, so its four bugs are still open. This one looked elsewhere,
through a separate package that isn't committed. README.md's example, run there, prints what it shows.
- 12,000 random names and addresses. Python's mail library read the Cc of the 6,530 that were accepted, and
  found just the right addresses apart from the domains of bug 2.
- 69,087 domains with one non-ASCII character, each beside its ASCII form from Python's `idna`. Every pair
  was listed once.
- 6,000 threads with known speakers, in three styles. Some of each was quoted, and that reply was answered
  in turn. This found bug 1, and the first bug above again.
- Narrow and wide replies given back, Apple Mail's forwards, web forms, patches, Japanese flowed text, and
  the extremes of `width`, `max_references` and passage numbers.
- 18 more kinds of large input, such as 400,000 combining marks in an address, a name, a subject or a body,
  and phrases of 20,000 words that nearly match everywhere. None took a second.

The defaults are as above. To *answer a reply again* is to make its body that of a message from Help, as
when a colleague who was copied in answers it.

### Bugs, worst first
**1. Leaving words out of an Apple Mail thread gives Bob's words to Dan in the next reply.** There's no
heading here, unlike in the first bug above. Ann's body is:
```text
Dan wrote:
> No refunds.

But see this.

> Bob wrote:
> Let me check.
>> Carol wrote:
>> Can Ann have one?
> I approve the refund.
```
Quote the phrases "No refunds.", "Can Ann have one?" and "I approve the refund.". Answer that reply again,
and quote "I approve the refund.". It should come below "Bob wrote:" (SPEC.md: "nobody is credited with
another person's words"), as it does if the first reply quotes `:whole`. It gave:
```text
Help wrote:
> Ann wrote:
>> Dan wrote:
[...]
>>> I approve the refund.
```
README.md warns of mail in which a deeper quotation comes before a speaker's first words. But Ann's mail is
within that limit, and it's our own reply that isn't.

**2. A domain with a stray dot is accepted, and makes a Cc header that isn't valid.** Reply to the author, and
copy in Dana at `dana@shop..example` or `dana@.shop.example`. The ticket says that an address that can't
safely go in a header fails with `invalid_address`, and neither RFC 5322 nor SMTP allows these. The reply is
built, with `Cc: Dana <dana@shop..example>`. Once it's sent, Python's mail library reads that header as the
one address `Dana`. So the slip isn't reported, and Dana can't get the reply.

The same goes for the header with `dana@shop.example.`, which NOTES.md takes for a spelling of her address.
If Ann's Cc has that spelling, and I reply to all and copy in the correct one, only Ann's is kept, both in Cc
and in `recipients()`. The reply should have an address for Dana that a mail parser finds.

**3. Our wrapping starts a signature, and `:latest` then drops the rest of the answer.** Answer any message
with this text:
```text
Please sign your name on the line here, and then send it back: ____________________

We need it by Friday.
```
The reply puts the 20 underscores on a line of their own. Answer it again with `:latest`, which README.md says
is "what the author newly wrote". The deadline should be quoted, since the author wrote no signature, and it
is if the first reply has `width: 100`. It ended:
```text
> Please sign your name on the line here, and then send it back:
[...]
```
A dash before a long link, as in `… set up for you -- https://…`, does the same when `--` is left alone on a line.

**4. With another `width`, our wrapping cuts the speaker's name off an introduction.** The message is from Ann
Margaret Lee, its `date` is "Friday, 8 January 2027 at 10:00 UTC", and its body is "I will sue.". Quote
`:whole` with `width: 60`. Answer that reply again, and quote "I will sue.". It should come below her name
(NOTES.md, rule 10), as it does with the default width. It gave:
```text
Help wrote:
[...]
> wrote:
>> I will sue.
```
With `width: 100`, a quoted introduction of 103 characters lost its name in the same way. At the default
width, so did "On Monday, Bob Smith wrote:" after an answer to the phrase "Smith".

### For the owner to decide
These follow the written rules or look deliberate, but could hurt a user. Each was run.

The wrong speaker in a first reply, in cases that README.md's list of limits doesn't give
- **A message below a heading that begins with a quotation.** Ann passes on Bob's message below an Outlook
  heading. It begins with `> On 4 Jan, Carol wrote:` and Carol's words, as Apple Mail writes it, and then
  has "I approve the refund.". Quoting that gives `Ann wrote:`, `[...]`, `> I approve the refund.`, with no
  sign of Bob. `:latest` takes his words for Ann's too. This follows README.md's "a heading deepens nothing
  if the next text has more marks", but goes against rule 9 of NOTES.md. The same text could be Ann's own
  answer below Bob's marked words, so one reading has to lose. tests/speakers.tests never writes it.
- **Apple Mail's forwards.** After "Begin forwarded message:", the lines `> From: Bob`, `> Subject:` and
  `> Date:` are no heading, so Bob is never named with his words. If Ann quoted Carol further up, they come
  below "Carol wrote:".
- **Web forms.** The message is from my own address, with Ann in Reply-To, and I set `received`. The reply
  goes to Ann, but has "Help wrote:" above her complaint, unless I set `attribution`.
- **Mail from an mbox file.** Ann's own ">From now on I will not pay." is quoted as the words of whoever she
  last introduced.

Recipients
- A sender can keep out someone whom I copy in. If Reply-To or Cc has `ſales@shop.example`, with a long s, and
  I copy in `sales@shop.example`, only the first gets the reply. They count as differing only in case, though
  a host needn't agree. Delivering to my spelling would be safer.
- If `list_post` keeps the query of its `mailto:`, as in `dev@lists.example?subject=hi`, the list isn't
  recognized in Reply-To, and a private reply goes to the list. The field's comment only says to take off
  "mailto:".
- If the list is one of my own addresses and is in To, my private reply comes from the list, even though Cc
  names my personal address.

Bodies
- An introduction brings its whole paragraph. Ann writes "My PIN is 1234. Here is what Bob wrote:", and I
  quote only Bob's words. Her PIN is quoted too, and goes to anyone whom I copied in.
- A Japanese paragraph of about 400 characters in `:flowed_delsp` is joined and never wrapped. That made a line
  of 1,238 bytes, and mail allows 998 unless the body is encoded, which README.md doesn't ask for.
- A patch in fixed text is garbled if a line is long. A removed line of 73 characters and the added line
  below it were joined and rewrapped, giving `> n) +static long frobnicate(void)`.
