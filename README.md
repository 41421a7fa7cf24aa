# phonelist

A library for C that reads the phone numbers and ranges in a transfer request, checks them against a
numbering plan, and returns sorted ranges, overlaps, readable text and the fewest prefix blocks that
cover exactly those numbers.

## Try it
Build the library and its small caller, which has a made-up plan in `hosts/c/sample_plan.h`:

    stet release phonelist.stet --lib c -o dist/c
    cc -O2 -iquote dist/c hosts/c/check_transfer.c dist/c/*.c dist/c/libphonelist.a -pthread -o dist/check_transfer

Its argument is the customer's area code.

    $ printf '020 555 0100-49, 555 0150 to 555 0210\n+999 20 555 0120 ext. 7\n' | dist/check_transfer 20
    111 geographic numbers:
      +999 20 555 0100 to +999 20 555 0210
    3 prefix blocks:
      +999 20 555 01xx
      +999 20 555 020x
      +999 20 555 0210
    Listed more than once:
      +999 20 555 0120 (lines 1 and 2)
    Listed with an extension, and transferred whole:
      +999 20 555 0120 ext. 7 (line 2)

    $ echo '020 555 0195-05, 0900 123 456' | dist/check_transfer 20
    line 1, column 1: the range ends below its start
    line 1, column 18: this transfer can't include premium-rate numbers

## What a request may say
Entries are separated by line ends, commas or semicolons. Spaces, dots and parentheses may group digits.

| Form | Examples |
|-|-|
| Local or national | `555 0100`, `(020) 555 0100` |
| International | `+999 20 555 0100`, `00 999 20 555 0100`, `+999 (0)20 555 0100` |
| Shorthand range, whose end replaces the last digits | `020 555 0100-49`, `020 555 0195-205` |
| Full range | `020 555 0100 to 020 555 0149`, or with a dash |
| One number with an extension | `555 0100 x12`, or with `ext`, `ext.`, `extension` or `#` |

A group is an unbroken run of digits. A shorthand end of two or more groups has to line up with its
start: its groups have the same sizes, in order, as the start's last groups, either as it was written
or in the plan's pattern. Whole groups must match, the end's first one too. So `020 555 01 00 - 01 49`
and `+999205550100 to 555 0149` are accepted, and `020 555 0100 to 555 014` and `020 555 0100-49 12`
are refused.

A slip in an end of one group can't be seen: `020 555 0100-555014` is accepted as 4,915 numbers. Nor
can one that happens to line up: `0800 000 100-149 123` ends at `0800 149 123`, even if 123 was meant
as an extension.

A dash always marks a range, so `020-555-0100` is refused. NOTES.md says why, and has the finer rules.

## Calling it
Start from `hosts/c/check_transfer.c`. The generated `phonelist.h` documents every type.

1. `phonelist_Plan_new` checks a plan: a country code, the trunk and international prefixes, and rows
   such as `20 xxx xxxx`, each with a service. Make it once. Threads may share it.
2. `phonelist_read_request` takes the plan, the terms (an area code and the allowed services) and the
   request's bytes. It gives a `Transfer`, or a `Refusal` with the place and reason of each bad entry.
3. A number is an `int64_t` of its international digits, such as 999205550100. A block is a `prefix`
   and a count of `free_digits`, so 9992055501 and 2 are `+999 20 555 01xx`.

The library sets no limit on a request's size. Call it as the sample does, by the `phonelist_try_`
forms with a heap that has a `limit`, so that running out of memory ends only that call. So does a
bad argument, such as an area code that isn't UTF-8. A million ranges that need 8 million blocks
took about 3 seconds and 420 MB.

## What's proved
For every request that's accepted:
- The ranges and the blocks hold exactly the numbers of its entries, in order, and none twice.
- No shorter list of blocks holds exactly those numbers.
- Every number in a block lies in one of the plan's series whose service the terms allow.
- Expanding a shorthand end is refused just when it's below the digits that it replaces, and never
  changes the digits in front of those.
- A shorthand end of several groups lines up with its start's groups or its pattern's. Finding where
  the groups begin and end is only tested.
- An entry's numbers come only from the text before its first `x`, `e` or `#`, where an extension
  begins.
- Everything in the text but blanks and separators is part of an entry that's in the result.
- The overlaps hold exactly the numbers that are in more than one entry.

## What's only tested
Reading digits, prefixes and dashes, telling a shorthand end from a full one, turning a plan's
patterns into ranges, refusing bad plans, accepting good requests, the readable text, and the C side.
`test/hosts.sh` runs the caller, and `hosts/c/tests.c` with four threads, damaged requests and a
million entries.

Indexes and arithmetic are proved safe. A few assumptions, such as that digits which were checked
can be parsed, are checked on every call, and would stop it.
