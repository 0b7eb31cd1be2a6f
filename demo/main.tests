import system { FakeLog, FakeStdout }

test "the demo prints the help desk's reply" {
  var stdout = FakeStdout.new()
  code = with Console = edit stdout, Log = FakeLog.new() { main() }
  expect code == 0
  expect stdout.out.utf8_lossy() == """
    From: Help Desk <help@shop.example>
    To: Ann Lee <ann@example.com>
    Cc: Bob <bob@example.com>
    Subject: Re: Order 7
    In-Reply-To: <3@example.com>
    References: <1@example.com> <2@shop.example> <3@example.com>

    Hello Ann,

    On 8 January 2027, Ann Lee wrote:
    [...]
    >> Your kiln is packed, and will leave our workshop as soon as the
    >> carrier has a van with a lift.
    [...]
    > When will it arrive?

    On Monday, before noon.

    [...]
    > Does it need its own circuit?

    Yes, one of 32 amps.

    [...]

    --\u{20}
    The help desk

    """
}
