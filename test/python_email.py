#!/usr/bin/env python3
# Sends the headers of replies to hostile messages through Python's mail library, which decodes
# whatever looks encoded, and checks that it writes the same headers and the same recipient.
import subprocess
from email import message_from_bytes, policy
from email.message import EmailMessage

printed = subprocess.run(
    ["stet", "run", "test/hostile/main.stet"], check=True, stdout=subprocess.PIPE, encoding="utf-8"
).stdout
replies = printed.removesuffix("\n\n").split("\n\n")

for reply in replies:
    recipient, *lines = reply.split("\n")
    headers = dict(line.split(": ", 1) for line in lines)
    assert list(headers) == ["From", "To", "Subject", "In-Reply-To", "References"], reply

    for sending in [policy.SMTP, policy.SMTPUTF8]:
        message = EmailMessage(sending)
        for name, value in headers.items():
            message[name] = value

        received = message_from_bytes(message.as_bytes(), policy=policy.default)
        assert received.keys() == list(headers), reply
        assert [each.addr_spec for each in received["To"].addresses] == [
            recipient.replace('"', "")
        ], reply

# All 20 subjects and names are answered. So are the 5 harmless addresses and IDs, and the 2 IDs
# that a backslash keeps from being decoded.
assert len(replies) == 27, len(replies)
