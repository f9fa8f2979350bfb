#!/bin/sh
# Runs a long mailbox, and hostile messages that a sender could write, through the built program.
set -eu

from_line='From ann@example.com Thu Jan  7 09:00:00 2027'
repeat() { awk -v count="$1" -v text="$2" 'BEGIN { while (count-- > 0) printf text, count }'; }

"$PROGRAM" init long long
repeat 200000 "$from_line\nSubject: Number\n %d\n\nHello.\n\n" > long/mail.mbox

"$PROGRAM" init hostile hostile
{
  echo "$from_line"
  repeat 200 'Content-Type: message/rfc822\n\n'
  repeat 1000000 'The innermost text, line %d.\n'

  printf '%s\nContent-Type: multipart/mixed; boundary=b\n\n' "$from_line"
  repeat 500000 '--b\n'

  echo "$from_line"
  repeat 500000 'X-Field: %d\nstray\n'

  printf '%s\nSubject: Long\n' "$from_line"
  repeat 1000000 '\tfold\n \n'

  printf '%s\n\n' "$from_line"
  repeat 1000000 '>From here, From there\n'

  printf '%s\nContent-Type: multipart/mixed; boundary=' "$from_line"
  repeat 2000 'b'
  printf '\n\nThe end.\n'
} > hostile/mail.mbox

"$PROGRAM" append long hostile
"$PROGRAM" verify long hostile > out
diff - out <<END
long: ok, 200,000 messages in 200,002 entries
hostile: ok, 6 messages in 8 entries
END

# Prints a message that's inside $1 attached messages, each of which is inside $2 multiparts.
nested() {
  echo "$from_line"
  awk -v messages="$1" -v parts="$2" 'BEGIN {
    for (level = 0; level < messages * parts; level++) {
      printf "Content-Type: multipart/mixed; boundary=b%d\n\n--b%d\n", level, level
      if (level % parts == parts - 1) printf "Content-Type: message/rfc822\n\n"
    }
  }'
  echo
  repeat 250000 '--x\n'
}

# Expects a mail file to be added, and then checked, in a second of CPU time for each run.
expect_quick() {
  rm -rf deep
  "$PROGRAM" init deep deep
  cat > deep/mail.mbox
  for command in append append verify; do
    (ulimit -t 1; "$PROGRAM" $command deep > out) || { echo "$command was slow or failed"; exit 1; }
  done
  grep -qF 'deep: ok, 1 message in 2 entries' out
}

nested 99 99 | expect_quick
echo 'More.' >> deep/mail.mbox
(ulimit -t 1; "$PROGRAM" verify deep > out) || true
grep -qF "deep: ALTERED at entry 2: message 1 isn't" out

nested 2000 5 | expect_quick
nested 50 200 | expect_quick

# The current form takes this one to end at once, but the first would follow it all the way down.
{
  printf '%s\nContent-Type: multipart/mixed; boundary="x y"\n\n--x\ty--\n--x y\n' "$from_line"
  nested 99 98 | sed 1d
} | expect_quick

sed 's/^ 0$/ 1/' long/mail.mbox > altered
mv altered long/mail.mbox
if "$PROGRAM" verify long hostile > out; then exit 1; fi
grep -qF "long: ALTERED at entry 200001: message 200000 isn't" out
