#!/bin/sh
# Disposes of one message in a long mailbox, and then of a third of them, with the built program.
set -eu

"$PROGRAM" init long long
awk 'BEGIN {
  for (number = 1; number <= 120000; number++)
    printf "From ann@example.com Thu Jan  7 09:00:00 2027\nSubject: %d\n\nHello.\n\n", number
}' > long/mail.mbox

{
  "$PROGRAM" append long
  "$PROGRAM" dispose long 120000 --reason 'Erasure request 17'
  "$PROGRAM" dispose long $(seq 3 3 120000) --reason Expired
  "$PROGRAM" list long | sed -n '119997,$s/ [^ ]*Z//gp'
  "$PROGRAM" verify long
  grep -c '^Expired$' long/mail.mbox
  tail -n 6 long/mail.mbox
} > out
diff - out <<END
long: added 120,000 messages and 0 anchors
long: recorded 1 disposal and erased 1 message
long: recorded 39,999 disposals and erased 39,999 messages
119997 disposed of at: Expired
119998 From ann@example.com Thu Jan  7 09:00:00 2027
119999 From ann@example.com Thu Jan  7 09:00:00 2027
120000 disposed of at: Erasure request 17
long: ok, 120,000 messages in 160,001 entries, 120,000 messages not yet anchored; 40,000 disposed of, 40,000 not yet anchored
39999
From MAILER-DAEMON Thu Jan  1 00:00:00 1970
Subject: Message 120000 was disposed of
Content-Type: text/plain; charset=utf-8

Erasure request 17

END
