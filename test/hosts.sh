#!/bin/sh
# Builds the library for C, and tries it from there. It runs in the package's folder.
set -eu

work=$(mktemp -d)
trap 'rm -r "$work"' EXIT

stet build --lib c phonelist.stet -o "$work"

compile() {
  cc -O2 -Wall -Wextra -Werror -iquote "$work" "hosts/c/$1.c" "$work/phonelist_rt.c" \
    "$work/phonelist_try.c" "$work/libphonelist.a" -pthread -o "$work/$1"
}

# Takes an area code and a request, and then the exit code and the output that they should give.
expect() {
  status=0
  output=$(printf "$2" | "$work/check_transfer" "$1" 2>&1) || status=$?
  if [ "$status" != "$3" ] || [ "$output" != "$4" ]; then
    printf 'For %s, it exited with %s and printed:\n%s\n' "$2" "$status" "$output"
    exit 1
  fi
}

compile check_transfer

expect 20 '020 555 0100-49, 555 0150 to 555 0210\n+999 20 555 0120 ext. 7\n0800 123 456\n' 0 \
'111 geographic numbers:
  +999 20 555 0100 to +999 20 555 0210
1 toll-free number:
  +999 800 123 456
4 prefix blocks:
  +999 20 555 01xx
  +999 20 555 020x
  +999 20 555 0210
  +999 800 123 456
Listed more than once:
  +999 20 555 0120 (lines 1 and 2)
Listed with an extension, and transferred whole:
  +999 20 555 0120 ext. 7 (line 2)'

expect '' '020 555 0195-05, 0900 123 456\n555 0100\n' 1 \
"line 1, column 1: the range ends below its start
line 1, column 18: this transfer can't include premium-rate numbers
line 2, column 1: the number needs its area code"

expect 20 '555 0200\n020 555 0100-49.12, 0800 000 100 - 0800 00\n' 1 \
"line 2, column 1: the range's end isn't grouped like its start
line 2, column 21: the range's end isn't grouped like its start"

expect 20 '555 0100\000\377' 1 \
  'line 1, column 1: expected a number, or two with one dash between them for a range'
expect 20 '' 1 'the request lists no numbers'
expect 2o '555 0100' 1 'the area code has to be digits, in a plan that has a trunk prefix'

compile tests
"$work/tests"
