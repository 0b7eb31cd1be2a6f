# Reviews

## 8 January 2027, at 55e0484
Tried through a caller that isn't committed:
- Recipients: all three kinds of reply were read against the rules. Blind copies, aliases, forged mail,
  Mail-Followup-To and `also_cc` were run, as were odd subjects and references.
- Mail in the styles of Gmail, Outlook and Thunderbird, flowed text, ordinary text that resembles a
  prefix or an introduction, and the library's own replies given back to it.
- 60,000 random bodies, in all three formats and at widths from 1 to 200. None panicked or lost a chosen
  word, and each word was exactly one level deeper when the reply was read again.
- 27 kinds of large or hostile input, of up to 14 MB. The slowest took 3 s, to find 20,000 phrases.

Unless a case says otherwise, Ann writes to help@shop.example, and the options are the defaults.

### Bugs, worst first
**1. An answer to one of our own replies gives Bob's words to Carol.** Ann's body is:
```text
Carol wrote:
> No refunds.

But see below.

From: Bob
Sent: Monday
Subject: Refund

I approve the refund.
```
Answer the phrases "No refunds." and "I approve the refund.". That reply is right: it has `> From: Bob`,
`[...]` and `>> I approve the refund.`. Now make its body that of a message from Help, as when a colleague
who was copied in answers it, and quote "I approve the refund." again. The words should come below Bob's
name, and never below Carol's (SPEC.md: "nobody is credited with another person's words"). It gave:
```text
Help wrote:
> Ann wrote:
>> Carol wrote:
[...]
>>> I approve the refund.
[...]
```
Without Carol's two lines, the second reply names no wrong speaker, but it still loses Bob.

**2. Our wrapping makes an introduction, which then takes the real speaker's place.** Ann's body has these
two lines, with a blank one between:
```text
I asked about the refund again, and this is what your colleague wrote: no refunds. I think that is unfair.

I will sue.
```
Quote `:whole`. The reply breaks the line just after "wrote:". Answer that reply as in bug 1, and quote
"I will sue.". It should come below "Ann wrote:", since Ann's message had no introduction and SPEC.md says
that rewrapping credits nobody with another's words. Ann's name is gone, and the colleague has her threat:
```text
Help wrote:
[...]
>> I asked about the refund again, and this is what your colleague
>> wrote:
[...]
>> I will sue.
[...]
```

**3. A link is cut in two in `:flowed_delsp` text.** The body is
`"See <https://example.com/a/index. \nhtml> and <https://example.com/b/in \ndex.html> too.\n"`. Quote
`:whole`. Both links should be whole: RFC 3676 makes this one paragraph, and NOTES.md says that lines only
break at spaces. The first link is mended, but the second stays broken, with no warning:
```text
> See <https://example.com/a/index.html> and <https://example.com/b/in
> dex.html> too.
```
`passages` gives two passages, and `:phrase("https://example.com/b/index.html")` fails with
`phrase_not_found`. If the first link is split as `in \ndex.html>`, both come out whole.

**4. Tidying a subject deletes the start of a link or a name.** None of these has a reply prefix, so each
should be kept whole after "Re: ".

| Subject | The reply's subject |
|-|-|
| `res://ieframe.dll/dnserror.htm shows up` | `Re: //ieframe.dll/dnserror.htm shows up` |
| `re::engine::PCRE2 fails` | `Re: :engine::PCRE2 fails` |

### For the owner to decide
These follow the written rules or look deliberate, but could hurt a user. Each was run.

Recipients
- A Mail-Followup-To that names only me is ignored, so a reply to all goes to the author and all of To and
  Cc. README.md says "just those in it", and NOTES.md has no exception, though the tests' model has it.
- Without `received`, a forged message from my address with a Bcc header has my reply to all delivered to
  that Bcc, and `headers()` doesn't show it. The safe setting isn't the default.
- If Bcc names help@ and my other address is boss@, the reply comes from boss@, which Ann never saw.
- NOTES.md's two open questions stop ordinary uses of `also_cc`. Copying Dana in on mail to an unlisted
  alias fails, and so does copying in my archive on a message of mine that had it in Bcc.
- A reply to all on a message from me and Dana leaves Dana out.

The wrong speaker, in cases that README.md's list of limits doesn't give
- Ann quotes Bob with `>`, and Bob's message has Carol's below a heading. If Ann types a line of her own
  just above that heading, or in the middle of Carol's words, those after it are quoted as Bob's.
- "Bob wrote:" with a no-break space after it is no introduction, so his words come below an earlier name.
- A heading with bold labels, as in `*From:* Carol`, is no heading, so her words are quoted as Bob's.
- A line that ends with "overwrote:" is an introduction, and takes the real one's place.

The wrong speaker, in cases that it gives
- Words below a German heading, or in a Thunderbird forward, are quoted as Ann's own.
- The two limits on inside introductions each put Bob's words below somebody else's name.

`:latest` leaves out the request itself, though it marks the omission
- The body is "Hello,", a blank line, "Please cancel my order and refund the whole amount to my card
  today.", and "On 4 Jan, Help Desk wrote:" on the very next line. The request is joined to the
  introduction, and only "Hello," is quoted.
- The same happens to a request below a `--` that's used as a divider, or below pasted mail headers.

Subjects
- Prefixes still pile up behind `Antwort:`, `答覆:` and `[EXTERNAL]:`.
