#!/bin/sh
# Tests the output and exit codes of the built program, $PROGRAM. It runs in an empty folder.
set -eu

# Runs a command, saves what it prints in the files out and err, and checks its exit code.
expect_exit() {
  expected_code=$1
  shift
  code=0
  "$@" > out 2> err || code=$?
  if [ "$code" != "$expected_code" ]; then
    echo "$*: expected exit code $expected_code, but got $code: $(cat err)"
    exit 1
  fi
}

expect_text() {
  grep -qF -- "$2" "$1" || { echo "expected '$2' in $1, but got: $(cat "$1")"; exit 1; }
}

digest() { sha256sum | cut -d' ' -f1; }

from_line='From ann@example.com Thu Jan  7 09:00:00 2027'
printf 'Subject: The\r\n price\r\n\r\nPay 100.\r\n' > message

for name in sales legal; do
  expect_exit 0 "$PROGRAM" init $name $name
  { echo "$from_line"; cat message; echo; } >> $name/mail.mbox
done
expect_exit 0 "$PROGRAM" append sales --peer legal
expect_exit 0 "$PROGRAM" append sales legal
expect_exit 0 "$PROGRAM" verify sales legal
expect_text out 'sales: ok, 1 message in 4 entries'

# An auditor can check a journal with ordinary tools.
previous=$(printf '%064d' 0)
while read -r hash rest; do
  [ "$hash" = "$(printf %s "$rest" | digest)" ]
  [ "${rest%% *}" = "$previous" ]
  previous=$hash
done < sales/journal
expect_text sales/journal \
  "message $("$PROGRAM" canonical message | digest) $(printf %s "$from_line" | digest)"

expect_exit 0 "$PROGRAM" init quoted quoted
printf '%s\nFrom: ann\n\n>From now on.\n' "$from_line" > quoted/mail.mbox
expect_exit 0 "$PROGRAM" append quoted
expect_text quoted/journal "message $(
  printf 'From: ann\n\nFrom now on.\n' | "$PROGRAM" canonical - | digest
) $({ echo "$from_line"; grep -o '^>*From' quoted/mail.mbox; } | digest)"

# A delivery that holds the mail file's lock is never archived in part.
if command -v flock > /dev/null; then
  flock sales/mail.mbox sh -c 'printf "%s\nA: b\n\n" "$1"; : > started; sleep 1; echo "Done."' \
    sh "$from_line" >> sales/mail.mbox &
  until [ -e started ]; do sleep 0.05; done
  expect_exit 0 "$PROGRAM" append sales legal
  wait
  expect_exit 0 "$PROGRAM" verify sales legal
  expect_text out 'sales: ok, 2 messages'
fi

# Deliveries that run flat out lose nothing to a dispose, by either kind of lock.
by_lock_file() {
  until (set -C; : > busy/mail.mbox.lock) 2> /dev/null; do sleep 0.01; done
  printf '%s\nSubject: %s\n\n' "$from_line" "$1" >> busy/mail.mbox
  rm busy/mail.mbox.lock
}

by_flock() {
  until (
    flock 9 && [ /dev/fd/9 -ef busy/mail.mbox ] &&
      printf '%s\nSubject: %s\n\n' "$from_line" "$1" >&9
  ) 9>> busy/mail.mbox; do :; done
}

for deliver in by_lock_file by_flock; do
  if [ $deliver = by_flock ] && ! command -v flock > /dev/null; then continue; fi
  rm -rf busy done
  expect_exit 0 "$PROGRAM" init busy busy
  for number in 1 2 3; do $deliver Secret; done
  expect_exit 0 "$PROGRAM" append busy
  chmod 640 busy/mail.mbox
  (
    count=0
    until [ -e done ] || [ $count = 20000 ]; do count=$((count + 1)); $deliver "New $count"; done
    seq -f 'Subject: New %g' $count > delivered
  ) &
  for number in 1 2 3; do
    expect_exit 0 "$PROGRAM" dispose busy $number --reason Expired
    expect_exit 0 "$PROGRAM" verify busy
  done
  : > done
  wait
  grep '^Subject: New' busy/mail.mbox | cmp - delivered
  if grep -q Secret busy/*; then echo 'a disposed message is still there'; exit 1; fi
  ls -l busy/mail.mbox | grep -q '^-rw-r-----'
done

# Deliveries that keep failing raise no alarm, and nothing that they take back is archived.
rm -rf busy done
expect_exit 0 "$PROGRAM" init busy busy
(
  count=0
  until [ -e done ] || [ $count = 20000 ]; do
    count=$((count + 1))
    by_lock_file "New $count"
    size=$(wc -c < busy/mail.mbox)
    : > busy/mail.mbox.lock
    printf '%s\nSubject: Withdrawn\n\n' "$from_line" >> busy/mail.mbox
    dd if=/dev/null of=busy/mail.mbox bs=1 seek=$((size)) 2> /dev/null
    rm busy/mail.mbox.lock
  done
) &
trap ': > done' EXIT
for round in $(seq 20); do
  for command in append verify list; do expect_exit 0 "$PROGRAM" $command busy; done
done
: > done
wait
expect_exit 0 "$PROGRAM" verify busy

# A named pipe or a folder in place of any file is reported, and holds up no other mailbox.
for make in mkfifo mkdir; do
  for file in journal mail.mbox; do
    rm -rf odd
    expect_exit 0 "$PROGRAM" init odd odd
    rm odd/$file
    $make odd/$file
    for command in 'verify odd' 'append odd' 'append --peer odd'; do
      if [ "$file $command" = 'mail.mbox append --peer odd' ]; then continue; fi # It isn't read.
      expect_exit 2 timeout 30 "$PROGRAM" $command sales legal
      expect_text out "odd: NOT CHECKED: odd/$file"
      expect_text out 'legal: '
    done
    for command in 'list odd' 'dispose odd 1 --reason Expired'; do
      expect_exit 2 timeout 30 "$PROGRAM" $command
      expect_text out "odd: NOT CHECKED: odd/$file"
    done
  done
done

sed 's/Pay 100/Pay 900/' sales/mail.mbox > altered
mv altered sales/mail.mbox
expect_exit 1 "$PROGRAM" verify sales legal
expect_text out 'sales: ALTERED at entry 2'

# Starting the chain again over the altered mail doesn't hide it.
rm sales/journal
expect_exit 0 "$PROGRAM" init sales sales
expect_exit 0 "$PROGRAM" append sales
expect_exit 1 "$PROGRAM" verify sales legal
expect_text out 'sales: FORKED between entries 1 and 3'

expect_exit 2 "$PROGRAM" verify
expect_exit 0 "$PROGRAM" --help
expect_text out usage
