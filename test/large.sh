#!/bin/sh
# Runs a long mailbox, and hostile messages that a sender could write, through the built program.
set -eu
. "$(dirname "$0")/helpers.sh"

from_line='From ann@example.com Thu Jan  7 09:00:00 2027'

"$PROGRAM" init long long
repeat 200000 "$from_line\nSubject: Number\n %d\n\nHello.\n\n" > long/mail.mbox

"$PROGRAM" init hostile hostile
{
  echo "$from_line"
  repeat 200 'Content-Type: message/rfc822\n\n'
  repeat 1000000 'The innermost text, line %d.\n'

  printf '%s\nContent-Type: multipart/mixed; boundary=b\n\n' "$from_line"
  repeat 500000 '--b\n'

  echo "$from_line"
  repeat 500000 'X-Field: %d\nstray\n'

  printf '%s\nSubject: Long\n' "$from_line"
  repeat 1000000 '\tfold\n \n'

  printf '%s\n\n' "$from_line"
  repeat 1000000 '>From here, From there\n'

  printf '%s\nContent-Type: multipart/mixed; boundary=' "$from_line"
  repeat 2000 'b'
  printf '\n\nThe end.\n'
} > hostile/mail.mbox

"$PROGRAM" append long hostile
"$PROGRAM" verify long hostile > out
diff - out <<END
long: ok, 200,000 messages in 200,002 entries
hostile: ok, 6 messages in 8 entries
END

# Prints a message that's inside $1 attached messages, each of which is inside $2 multiparts.
nested() {
  awk -v messages="$1" -v parts="$2" 'BEGIN {
    for (level = 0; level < messages * parts; level++) {
      printf "Content-Type: multipart/mixed; boundary=b%d\n\n--b%d\n", level, level
      if (level % parts == parts - 1) printf "Content-Type: message/rfc822\n\n"
    }
  }'
  echo
  repeat 250000 '--x\n'
}

nested 99 99 | expect_quick '99 messages in 99 multiparts each'
echo 'More.' >> a/mail.mbox
(ulimit -t 1; "$PROGRAM" verify a > out) || true
grep -qF "a: ALTERED at entry 2: message 1 isn't" out

nested 2000 5 | expect_quick '2,000 messages in 5 multiparts each'
nested 50 200 | expect_quick '50 messages in 200 multiparts each'

# Today's form takes this one to end at once, but the raw_parse form would follow it all the way
# down.
{
  printf 'Content-Type: multipart/mixed; boundary="x y"\n\n--x\ty--\n--x y\n'
  nested 99 98
} | expect_quick 'a tab in a closing boundary'

sed 's/^ 0$/ 1/' long/mail.mbox > altered
mv altered long/mail.mbox
if "$PROGRAM" verify long hostile > out; then exit 1; fi
grep -qF "long: ALTERED at entry 200001: message 200000 isn't" out
