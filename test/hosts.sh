#!/bin/sh
# Builds the library for C, and tries it from there. It runs in the package's folder.
set -eu

work=$(mktemp -d)
trap 'rm -r "$work"' EXIT

stet build --lib c phonelist.stet -o "$work"

compile() {
  cc -O2 -Wall -Wextra -Werror -iquote "$work" "hosts/c/$1.c" "$work/phonelist_rt.c" \
    "$work/phonelist_try.c" "$work/libphonelist.a" -pthread -o "$work/$1"
}

# Takes an area code and a request, and then the exit code and the output that they should give.
# The path of a file of holdings may follow.
expect() {
  status=0
  output=$(printf "$2" | "$work/check_transfer" "$1" ${5+"$5"} 2>&1) || status=$?
  if [ "$status" != "$3" ] || [ "$output" != "$4" ]; then
    printf 'For %s, it exited with %s and printed:\n%s\n' "$2" "$status" "$output"
    exit 1
  fi
}

compile check_transfer

expect 20 '020 555 0100-49, 555 0150 to 555 0210\n+999 20 555 0120 ext. 7\n0800 123 456\n' 0 \
'111 geographic numbers:
  +999 20 555 0100 to +999 20 555 0210
1 toll-free number:
  +999 800 123 456
4 prefix blocks:
  +999 20 555 01xx
  +999 20 555 020x
  +999 20 555 0210
  +999 800 123 456
Listed more than once:
  +999 20 555 0120 (lines 1 and 2)
Listed with an extension, and transferred whole:
  +999 20 555 0120 ext. 7 (line 2)'

expect '' '020 555 0195-05, 0900 123 456\n555 0100\n' 1 \
"line 1, column 1: the range ends below its start
line 1, column 18: this transfer can't include premium-rate numbers
line 2, column 1: the number needs its area code"

expect 20 '555 0200\n020 555 0100-49.12, 0800 000 100 - 0800 00\n' 1 \
"line 2, column 1: the range's end isn't grouped like its start
line 2, column 21: the range's end isn't grouped like its start"

expect 20 '020 555 0100-08/9/250' 0 \
'11 geographic numbers:
  +999 20 555 0100 to +999 20 555 0109
  +999 20 555 0250
2 prefix blocks:
  +999 20 555 010x
  +999 20 555 0250'

expect 20 '020 555 0198/99/00\n555 0100, 0900 123 456/57\n' 1 \
"line 1, column 1: the number after a slash is below the one before it
line 2, column 11: this transfer can't include premium-rate numbers"

unreadable="line 1, column 1: can't read this entry: put a comma between separate numbers, \
a dash only in a range, and just the last digits after a slash"

for request in '555 0100 / 555 0200' '555 0100 & 555 0200' '555 0100 x12/13'; do
  expect 20 "$request" 1 "$unreadable"
done

expect 20 '555 0100\000\377' 1 "$unreadable"
expect 20 '555 0100-\r555 0199' 1 "$unreadable"
expect 20 '\f\r' 1 'the request lists no numbers'
expect 20 '' 1 'the request lists no numbers'

bad_area_code='the area code has to be digits that begin a number, in a plan that has a trunk prefix'

for area_code in 020 29 2o 34512345; do
  for request in '555 0100' '020 555 0100'; do
    expect "$area_code" "$request" 2 "$bad_area_code"
  done
done

# Takes a request, an exit code, the standard output and the standard error, and then any arguments.
expect_streams() {
  request=$1 wanted="$2|$3|$4"
  shift 4
  status=0
  output=$(printf "$request" | "$work/check_transfer" "$@" 2> "$work/errors") || status=$?
  found="$status|$output|$(cat "$work/errors")"
  if [ "$found" != "$wanted" ]; then
    printf 'For %s, its exit code, output and errors were:\n%s\n' "$request" "$found"
    exit 1
  fi
}

expect_streams '020 555 0100' 0 \
'1 geographic number:
  +999 20 555 0100
1 prefix block:
  +999 20 555 0100' ''

expect_streams '555 0100' 1 '' 'line 1, column 1: the number needs its area code'
expect_streams '555 0100' 2 '' 'usage: check_transfer [AREA_CODE [HOLDINGS_FILE]] < request.txt' \
  20 holdings.txt extra

# Takes what a file of holdings has in it, and then the same as `expect`.
expect_against() {
  printf -- "$1" > "$work/holdings"
  shift
  expect "$@" "$work/holdings"
}

hundred='999205550100 999205550199\n'

expect_against "$hundred" 20 '020 555 0100-49' 0 \
'50 geographic numbers:
  +999 20 555 0100 to +999 20 555 0149
5 prefix blocks:
  +999 20 555 010x
  +999 20 555 011x
  +999 20 555 012x
  +999 20 555 013x
  +999 20 555 014x
Left behind, 50 numbers:
  +999 20 555 0150 to +999 20 555 0199
Left behind, 5 prefix blocks:
  +999 20 555 015x
  +999 20 555 016x
  +999 20 555 017x
  +999 20 555 018x
  +999 20 555 019x'

expect_against ' 999205550150\t999205550199 \r\n999205550100  999205550149' '' '020 555 0100-99' 0 \
'100 geographic numbers:
  +999 20 555 0100 to +999 20 555 0199
1 prefix block:
  +999 20 555 01xx
Nothing is left behind.'

expect_against "$hundred" 20 \
  '020 555 0100 to 020 556 0149\n020 555 0195-05\n0900 123 456\n555 0200 x1\n' 1 \
"line 1, column 1: the customer doesn't hold +999205550200 and 9949 more
line 2, column 1: the range ends below its start
line 3, column 1: this transfer can't include premium-rate numbers
line 4, column 1: the customer doesn't hold +999205550200"

expect_against "$hundred" 20 '555 0198/99/200/201' 1 \
  "line 1, column 1: the customer doesn't hold +999205550200"

expect_against '' 20 '555 0100' 1 "line 1, column 1: the customer doesn't hold +999205550100"

for holding in '999205550300 999205550299' '999219999990 999220000000' '0 5' \
  '999205550100 9223372036854775807'; do
  for request in '555 0100' ''; do
    expect_against "$hundred$holding\n" 20 "$request" 2 \
      "holding 2 isn't a range of the plan's numbers"
  done
done

expect_against '0 5\n' 2o '555 0100' 2 "$bad_area_code"
expect_against '999205550100\n' 2o '555 0100' 2 \
  "line 1 of the holdings isn't two numbers, as in 999205550100 999205550199"

# The last of these would be 999205550199 if it wrapped around at 64 bits.
for line in '' '999205550100' '999205550100\n999205550199' '999205550100 999205550199 7' \
  '999205550100-999205550199' '+999205550100 +999205550199' '0999205550100 0999205550199' \
  '999205550100 999205550199\000' '999205550100 18446745072915101815'; do
  expect_against "$hundred$line\n" 20 '555 0100' 2 \
    "line 2 of the holdings isn't two numbers, as in 999205550100 999205550199"
done

# These end an item of a request, but not a line of the holdings.
for byte in '\r' '\f'; do
  expect_against "999205550200 999205550299$byte$hundred" 20 '555 0100' 2 \
    "line 1 of the holdings isn't two numbers, as in 999205550100 999205550199"
done

expect 20 '555 0100' 2 "can't read the holdings: No such file or directory" "$work/missing"
expect 20 '555 0100' 2 "can't read the holdings: No such file or directory" ''
expect 20 '555 0100' 2 "can't read the holdings: Is a directory" "$work"

compile tests
"$work/tests"
