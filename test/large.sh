#!/bin/sh
# Runs a long mailbox, and hostile messages that a sender could write, through the built program.
set -eu

from_line='From ann@example.com Thu Jan  7 09:00:00 2027'
repeat() { awk -v count="$1" -v text="$2" 'BEGIN { while (count-- > 0) printf text, count }'; }

"$PROGRAM" init long long
repeat 200000 "$from_line\nSubject: Number\n %d\n\nHello.\n\n" > long/mail.mbox

"$PROGRAM" init hostile hostile
{
  echo "$from_line"
  repeat 200 'Content-Type: message/rfc822\n\n'
  repeat 1000000 'The innermost text, line %d.\n'

  printf '%s\nContent-Type: multipart/mixed; boundary=b\n\n' "$from_line"
  repeat 500000 '--b\n'

  echo "$from_line"
  repeat 500000 'X-Field: %d\nstray\n'

  printf '%s\nSubject: Long\n' "$from_line"
  repeat 1000000 '\tfold\n \n'

  printf '%s\nContent-Type: multipart/mixed; boundary=' "$from_line"
  repeat 2000 'b'
  printf '\n\nThe end.\n'
} > hostile/mail.mbox

"$PROGRAM" append long hostile
"$PROGRAM" verify long hostile > out
diff - out <<END
long: ok, 200,000 messages in 200,002 entries
hostile: ok, 5 messages in 7 entries
END

sed 's/^ 0$/ 1/' long/mail.mbox > altered
mv altered long/mail.mbox
if "$PROGRAM" verify long hostile > out; then exit 1; fi
grep -qF "long: ALTERED at entry 200001: message 200000 isn't" out
