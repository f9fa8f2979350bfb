# What the scripts in this folder share. It has no #! line, so it isn't run as a test.

# Prints the text $2, $1 times. A %d in it is how many are still to come.
repeat() { awk -v count="$1" -v text="$2" 'BEGIN { while (count-- > 0) printf text, count }'; }

# Runs a command in $2 seconds of CPU time, and saves what it prints in the file out. $1 names the
# case.
run_within() {
  (ulimit -t "$2"; "$PROGRAM" $3 > out) || { echo "$1: $3 was slow or failed"; exit 1; }
}

# Expects the message on standard input to be added to a new mailbox a, and then checked, in a
# second for each run, or in $2 seconds. $1 names the case.
expect_quick() {
  rm -rf a
  "$PROGRAM" init a a
  { echo 'From ann@example.com Wed Jan  6 08:00:00 2027'; cat; } > a/mail.mbox
  for command in append append verify; do run_within "$1" "${2:-1}" "$command a"; done
  grep -qF 'a: ok, 1 message in 2 entries' out
}
