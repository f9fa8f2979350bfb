#!/bin/sh
# Runs 2 MB messages whose parts were made to be slow through the built program.
set -eu
. "$(dirname "$0")/helpers.sh"

multipart='Content-Type: multipart/mixed; boundary'
attached='Content-Type: message/rfc822\n\nSubject: x\n\nHi\n'

# Like expect_quick, and then the message is disposed of as quickly.
expect_quick_disposal() {
  expect_quick "$@"
  run_within "$1" "${2:-1}" 'dispose a 1 --reason Spam'
  grep -qF 'a: recorded 1 disposal and erased 1 message' out
}

{
  printf "$multipart*=''b%%20\n\n--b%1000s\n" ''
  repeat 50000 'X-Pad: aaaaaaaaaaaa\n'
  printf "$multipart=c\n\n"
  repeat 160000 '--b \n\n'
  printf -- "--b \n$attached--b --\n\n"
} | expect_quick_disposal 'a long header above many parts'

# Each attached message is inside as many multiparts as there would be room for, if a line that's
# like the outermost one's boundary had closed the others.
{
  for level in $(seq 49); do
    printf "$multipart*=''b$level%%20\n\n--b$level \n"
    for part in $(seq $((99 - 2 * level))); do
      printf "$multipart=c$level.$part\n\n--c$level.$part\n"
    done
    printf "$multipart=d$level\n\n--b$level\n--d$level\nContent-Type: message/rfc822\n\n"
  done
  echo
  repeat 460000 '--x\n'
} | expect_quick_disposal 'thousands of levels' 2

# No line may cost as much as a header above it: whatever the outer boundary is and however it's
# padded, wherever the header's bulk is, and whether or not the lines are all alike.
long_header() {
  case $1 in
    fields) repeat 50000 'X-Pad: aaaaaaaaaaaa\n'; printf '%s' "$multipart*=''c%20" ;;
    parameters) printf '%s' "$multipart*=''c%20"; repeat 50000 '; pad=aaaaaaaaaaaaaa' ;;
  esac
  printf '\n\n'
}

many_lines() {
  case $1 in
    parts) repeat 160000 '--b \n\n' ;;
    padded_parts) for spaces in $(seq 999) $(seq 999); do printf -- "--b%${spaces}s\n\n" ''; done ;;
    inner_parts) printf -- '--c%999s\n' ''; repeat 160000 '--c \n\n' ;;
    preamble) repeat 100000 '--c%d\n' ;;
    attachments) repeat 20000 "--b \n$attached" ;;
  esac
}

for boundary in b b%20; do
  for padding in 1 1000; do
    for bulk in fields parameters; do
      for lines in parts padded_parts inner_parts preamble attachments; do
        {
          printf "$multipart*=''%s\n\n--b%${padding}s\n" $boundary ''
          long_header $bulk
          many_lines $lines
          printf -- "--b \n$attached"
        } | expect_quick_disposal "$boundary, $padding spaces, $bulk, $lines"
      done
    done
  done
done
