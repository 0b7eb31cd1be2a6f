// Each of these would take minutes if a step took quadratic time.

import mail_reply { Format }
import ./helpers/bodies { nested }
import ./helpers/replies { answered, from_ann, latest, whole }

test "large and hostile messages are answered in full" {
  text = each(
    "> > This line is so long that the next word would not have fitted onto\n".repeat(20_000),
    "word" + " \u{a0}".repeat(200_000) + " >",
    ">".repeat(200_000) + " word".repeat(200_000),
    " " + "\u{200b}".repeat(300_000) + "\n {"word".repeat(18)}".repeat(20_000),
  )

  reply = answered(from_ann(text), whole)
  expect reply.count("word") == text.count("word")
  expect reply.size < 3 * text.size
}

test "long patches, and many cut headings and split words, are answered in full" {
  (text, format) = each(
    ("@@ -1 +1 @@\n" + "+word\n\n".repeat(50_000), Format.fixed),
    ("> From: word\n[...]\n".repeat(50_000) + ">> word", Format.fixed),
    ("word wrote: From: ".repeat(50_000) + "\n> word", Format.fixed),
    ("word \n".repeat(50_000) + "<word \n > \n".repeat(50_000), Format.flowed_delsp),
  )

  original = from_ann(text, format)
  reply = answered(original, whole)
  expect reply.count("word") == text.count("word") and reply.size < 3 * text.size
}

test "long and hostile threads are answered in full" {
  text = each(
    "From: word\n".repeat(100_000),
    "> From: word\n> Date: 1\n> Subject: 2\n".repeat(30_000) + "\n".repeat(100_000) + "> word",
    "From: Date: Subject: word" + " \u{a0}".repeat(200_000) + "\n\u{a0}".repeat(100_000),
    "word wrote:\n> word\n".repeat(50_000),
    "> word wrote:\nword\n".repeat(50_000),
    "> a\n> From: b\n> Date: c\n> Subject: d\n\n> word\nword\n".repeat(15_000),
  )

  reply = answered(from_ann(text), whole + List.filled(20_000, latest[0]))
  expect reply.count("word") == text.count("word") and reply.size < 3 * text.size
}

expect answered(from_ann(nested(30_000)), latest) == "Ann wrote:\n> Help!\n[...]\n"
