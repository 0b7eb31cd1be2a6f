// Checks where a line is left unbroken, so that the reply isn't misread.

import mail_reply { Options }
import ./helpers/bodies { slashed }
import ./helpers/replies { answered, from_ann, quoting, whole }

const travel = "Go From: London today"

test "a choice that ends just before \"From:\" doesn't break the line, even with no deeper text" {
  expect answered(from_ann(travel), quoting("Go") + whole) == "Ann wrote:\n> {travel}\n"
}

test "wrapping breaks a line just before \"From:\" only if the reply has no deeper text" {
  narrow = Options { width: 8 }
  expect answered(from_ann(travel), whole, narrow)
    == slashed("Ann / wrote: / > Go / > From: / > London / > today\n")
  expect answered(from_ann("{travel}\n> When?"), whole, narrow)
    == slashed("Ann / wrote: / > Go From: / > London / > today / >> When?\n")
}

test "a heading's From line passes a narrow width, and its other lines don't" {
  body = slashed(
    "See below. /  / From: Bob Smith <bob@x.test> / Sent: Monday / Subject: The blue van is late /  / It is booked."
  )

  expect answered(from_ann(body), whole, Options { width: 20 }) == """
    Ann wrote:
    > See below.
    >
    > From: Bob Smith <bob@x.test>
    > Sent: Monday
    > Subject: The blue
    > van is late
    >
    >> It is booked.

    """
}
