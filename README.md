# phonelist

When a business changes phone carriers, it sends a *transfer request*, which is a text that lists the
numbers to be moved. People write those in many ways, such as `555 0100`, `+999 20 555 0100`, or
`020 555 0100-49` for a range of fifty. This library reads that text for the national registry's daemon,
which is written in C.

It checks each number against a *numbering plan*, which says which numbers a country has, and which
service each is for, such as mobile or toll-free. It then returns the numbers as sorted ranges, as
readable text and as the fewest prefix blocks. A *prefix block* is all the numbers of one length that
begin with the same digits, so `+999 20 555 01xx` is the hundred from 555 0100 to 555 0199. The library
also points out any *overlap*, where a number is listed more than once, and transfers that number once.

A *holding* is a range of numbers that the registry's records say the customer has. If the daemon gives
the customer's holdings, the library refuses numbers that aren't held, and says what's left behind.

## Three promises
These are proved for every plan and every request.
1. **The prefix blocks cover exactly the requested numbers,** without one extra.
2. **A shorthand range that ends below its start is refused.** `020 555 0195-05` is never taken to roll
   over to 555 0205.
3. **An extension never becomes part of a number,** so long as it's marked as one, as in `555 0100 x12`.

They're about what was written, which may not be what was meant, so read "Limits" too. "What's proved"
and "What's only tested" cover the library's other rules.

## Try it
In this folder, build the library and its small caller, which is a command that checks one request
against the made-up plan in `hosts/c/sample_plan.h`:

    stet release phonelist.stet --lib c -o dist/c
    cc -O2 -iquote dist/c hosts/c/check_transfer.c dist/c/*.c dist/c/libphonelist.a -pthread -o dist/check_transfer

The caller reads the request from its standard input. Its first argument is the customer's area code,
which goes in front of local numbers, and may be empty.

    $ printf '020 555 0100-49, 555 0150 to 555 0210\n+999 20 555 0120 ext. 7\n' | dist/check_transfer 20
    111 geographic numbers:
      +999 20 555 0100 to +999 20 555 0210
    3 prefix blocks:
      +999 20 555 01xx
      +999 20 555 020x
      +999 20 555 0210
    Listed more than once:
      +999 20 555 0120 (lines 1 and 2)
    Listed with an extension, and transferred whole:
      +999 20 555 0120 ext. 7 (line 2)

If any entry is bad, the whole request is refused, and nothing is transferred.

    $ echo '020 555 0195-05, 0900 123 456' | dist/check_transfer 20
    line 1, column 1: the range ends below its start
    line 1, column 18: this transfer can't include premium-rate numbers

An optional second argument is a file of the customer's holdings, with a first and a last number on
each line. An empty file means that the customer holds nothing.

    $ echo '999205550100 999205550299' > dist/holdings.txt
    $ echo '020 555 0100-99' | dist/check_transfer 20 dist/holdings.txt
    100 geographic numbers:
      +999 20 555 0100 to +999 20 555 0199
    1 prefix block:
      +999 20 555 01xx
    Left behind, 100 numbers:
      +999 20 555 0200 to +999 20 555 0299
    Left behind, 1 prefix block:
      +999 20 555 02xx

    $ echo '020 555 0100 to 020 556 0149' | dist/check_transfer 20 dist/holdings.txt
    line 1, column 1: the customer doesn't hold +999205550300 and 9849 more

The caller exits with 0 if the request is accepted, and 1 if it's refused. It exits with 2 if the
request couldn't be checked, as when the area code or a holding is bad, the file is unreadable or one
of its lines isn't two numbers.

## What a request may say
A request is cut into *items* at line ends, form feeds, commas and semicolons. A line ends in a line
feed, a carriage return or the pair CR LF, and a form feed doesn't begin a new one.

An *entry* is one number or one range. Most items are a single entry, but a slash list has one more for
each *ending* after a slash. Spaces, dots and parentheses may group digits.

| Form | Examples |
|-|-|
| Local or national | `555 0100`, `(020) 555 0100` |
| International | `+999 20 555 0100`, `00 999 20 555 0100`, `+999 (0)20 555 0100` |
| Shorthand range, whose end replaces the last digits | `020 555 0100-49`, `020 555 0195-205` |
| Full range | `020 555 0100 to 020 555 0149`, or with a dash |
| One number with an extension | `555 0100 x12`, or with `ext`, `ext.`, `extension` or `#` |
| Slash list, whose endings each name one more number | `020 555 0100/05/12`, `555 0100-08 / 9 / 250` |

A group is an unbroken run of digits. A shorthand end of two or more groups has to line up with its
start: its groups have the same sizes, in order, as the start's last groups, either as it was written
or in the plan's pattern. Whole groups must match, the end's first one too. So `020 555 01 00 - 01 49`
and `+999205550100 to 555 0149` are accepted, and `020 555 0100 to 555 014` and `020 555 0100-49 12`
are refused.

An ending is one group of four digits at most, and no longer than a shorthand end may be. A longer one
is unreadable, even if it would name the number that was meant. An ending replaces the last digits of
the number before its slash, which after a range is the range's end. So `555 0100/205/7` is 555 0100,
555 0205 and 555 0207, and none of the numbers between them. An ending that names a lower number is
refused, and one that names the same number is an overlap. Each number is checked as if it had been
written in full. A bad list is reported once, at its start, with the reason of its first bad entry.

A slash can't follow an extension, since the 13 of `555 0100 x12/13` may be a second extension.

A dash always marks a range, so `020-555-0100` is refused. Otherwise `020 555 01-49`, a range with two
digits missing, would pass as somebody's number.

A number with an extension is transferred whole, and the extension is handed back beside it. NOTES.md
has the finer rules.

### Limits
A request is read as it's written, so some slips are accepted. **Holdings catch a slip only when it
reaches a number that isn't held.**
- There's no limit on a range's size. `020 555 0100-555014` is 4,915 numbers, and
  `0800 000 100-149 123` ends at `0800 149 123`, even if 123 was meant as an extension.
- A range that's cut short can grow. `020 555 0100 to 555 0149` is 50 numbers, but without its last
  group, it's the 456 numbers up to 555 0555. A wrapped line can do the same where local numbers are
  short. In area 345, `020 555 1100 to 555`, with `1149` on the next line, is 457 numbers.
- Any digits of the right count are a local number. In area 20, the date `8.01.2027` is
  +999 20 801 2027, and `345 1234` is +999 20 345 1234, even if 0345 1234 was meant.
- A pattern with no spaces lets a slip reach other areas, since a shorthand end may then replace any of
  its x's. `020 555 0100-55500149`, with a doubled 0, is refused under the pattern `2x xxx xxxx`. Under
  `2xxxxxxxx`, it's 49,950,050 numbers, as far as area 25. So put a space after a pattern's area code.
- A whole end needn't line up, even if it's local. With the pattern `209xxxxxx` and the area code 20,
  `020 900 0100 to 90149 12` is 14,813 numbers.
- A slash after a number always marks an ending. `555 0100/49` is two numbers, even if it was meant
  as a range, or 49 as an extension.
- A short ending can still be mistaken, as where local numbers have four digits. In area 345,
  `071 234 5678/6789` is two mobile numbers, even if 6789 was meant as a local one. With a digit
  dropped, `555 0100/1200` becomes `555 0100/120`, which names 555 0120.
- A comma always ends an item. In area 345, `0345 1200,1234` is two numbers, even if 1234 was meant
  as an extension. `555 0100,12` and `555 0100;ext=12` are refused, since `12` and `ext=12` aren't
  numbers.
- Where digits can be read as two numbers of the plan, one reading wins with no warning. Digits that
  begin with the trunk prefix are never local, and after a country code that prefix is dropped only if
  the digits don't begin a series as they stand.
- The plan lists no area codes. The terms' area code may be any digits that begin a number, and a
  start is in that area if it begins with them. So in area 20, with `208 xxx xxx` and `20 9xx xxxx`,
  `0208 999 100 to 999 1499` is 992,400 numbers.
- Parentheses needn't close, so `555 01 (49` is `555 0149`.

## Calling it
Start from `hosts/c/check_transfer.c`. The generated `phonelist.h` documents every type.

1. `phonelist_Plan_new` checks a plan. That's a country code, the *trunk prefix* that's dialed in front
   of a national number, the international prefix, and a list of *series*. Each series has a service and
   a *pattern*, such as `20 xxx xxxx`. Make the plan once. Threads may share it.
2. `phonelist_read_request` takes the plan, the *terms* (an area code, the allowed services and any
   holdings) and the request's bytes. It gives a `Transfer`, in which each entry has the place of its
   whole item, or else a `Refusal`. The refusal `bad_entries` has one problem for each bad item, with
   the item's place and the reason of its first bad entry.
3. A number is an `int64_t` of its international digits, such as 999205550100. A block is a `prefix`
   and a count of `free_digits`, so 9992055501 and 2 are `+999 20 555 01xx`.

An area code has to be empty, or digits that begin some number of the plan after its country code, in a
plan that has a trunk prefix. That number may be of any service, allowed or not. Any other area code,
such as `020` for `20`, gives the refusal `bad_area_code`, whatever the request says.

To give holdings, set `terms.holdings.is_some`, and put the list in its `value`. They may come in any
order, touch, overlap and span services. If the field is left zero, there's no list, and no check.
- A holding that ends below its start, or has a number that isn't in the plan, gives the refusal
  `bad_holding`, with the first one's index, counted from 0.
- An entry that's otherwise good, but has numbers in no holding, gets the reason `not_held`, with the
  `lowest` of them and their `count`. In a slash list, those are of its first bad entry alone.
- The transfer's `remainder` has the `ranges` and `blocks` that are left behind. Its
  `transferred_counts` say how many of each holding's numbers are transferred, in the order given.

The library sets no limit on a request's size. A million ranges that need 8 million blocks
took about 3 seconds and 420 MB. With holdings too, time and memory go by the count of blocks.
100,000 entries against 100,000 holdings took about a second and 310 MB for 8 million blocks, and in a
plan of 15 digits, 6 seconds and 1.1 GB for 30 million. A list of a million endings took half a second
and 160 MB.

### Carrying on after a stopped call
A call is stopped if it runs out of memory, or has a bad argument, such as an area code that isn't
UTF-8. **Its heap is then lost, with every value that was made on it.** Each later call on that heap
gives `phonelist_HEAP_LOST`, even after `phonelist_free_heap`. To carry on, a daemon must do as the
sample does:
1. Make the plan with no heap, or on one that no request uses.
2. Give each request a fresh heap, as in `phonelist_Heap heap = {.limit = 1 << 30};`.
3. Make the request's calls on that heap, by the `phonelist_try_` forms, and use a result only if the
   status is `phonelist_RETURNED`. A plain call that's stopped aborts the whole process.
4. Copy what it needs from the answer, and then call `phonelist_free_heap`. A freed heap is lost too,
   even if no call was stopped, so the next request begins again at step 2.

## What's proved
The three promises come first, and these rules are proved with them. An entry is *good* if it follows
"What a request may say", and its numbers are all in the plan, under one allowed service.

These hold for any plan, terms and bytes:
- A plan is accepted exactly when its prefixes and patterns are well formed, and pass the checks in
  NOTES.md. In an accepted plan, no number has two services.
- The text is cut into items at each line feed, carriage return, form feed, comma and semicolon, and
  nowhere else. Apart from those, only blanks and a byte order mark are left out.
- The items are in order, each with its true line and column. A column counts bytes, not characters.
- A request is accepted exactly when all of these are true:
  - The area code is empty, or is digits that begin a number, in a plan that has a trunk prefix.
  - The request has an entry, and every entry is good.
  - If holdings are given, each is a range of the plan's numbers, and every requested number is held.
- The refusal is `bad_area_code` exactly when the area code is anything else, so no entry is blamed.
- A refusal for bad entries points out each bad item once, and no other.
- If a holding is bad, the refusal names the first bad one, unless the area code is bad too.
- An item's reason is `not_held` exactly when all that's wrong with its first bad entry is numbers that
  aren't held. The reason has the lowest of those numbers, and their true count.
- The reason is `ending_below_previous` exactly when the first bad entry is an ending that names a lower
  number than the one before its slash.
- A request with a slash after an extension's mark, in the same item, is refused.
- The rules on endings don't affect whether an item with no slash is accepted.
- `phonelist_Plan_format` and `phonelist_Plan_format_block` write exactly the digits and x's of the
  number or block that they're given.
- Checking a plan and reading a request always end, and never panic. They may run out of memory.

These hold for every request that's accepted:
- The transfer has every entry, in the order written, with the place of its whole item.
- An ending adds one number: the one before its slash, with its last digits replaced by the ending.
  It's never lower than the one before the slash, and differs from it in the last four digits at most.
- A number, or a range's start and end, has the digits that were written, after the plan's rules for
  prefixes and the area code. No digit is lost, added or moved when punctuation is taken out.
- Numbers come only from the text before an item's first `x`, `e` or `#`, in either case, and its
  extension is just the digits after that.
- A shorthand range ends in the digits that were written, and never changes those in front of them.
- No range changes more of its start's last digits than its end has, whether that end is shorthand,
  local or whole.
- A shorthand end of several groups lines up with its start's groups or its pattern's.
- The transferred ranges and blocks hold exactly the numbers of its entries, in order, and none twice.
- No shorter list of blocks holds exactly those numbers.
- Every number in those blocks fits, in its length and its leading digits, one of the patterns that
  the plan was made from, whose service the terms allow.
- The overlaps hold exactly the numbers that are in more than one entry.
- It has a remainder exactly when holdings were given.

These hold for every request that's accepted with holdings:
- No number is transferred that isn't in a holding.
- Every held number is in either the transferred blocks or the blocks left behind, never both, and
  those blocks cover nothing else.
- No shorter list of blocks holds exactly what's left behind.
- The ranges left behind have the same numbers as those blocks. Both are in order with no number
  twice, and no two of the ranges touch.
- Each holding's count is exactly how many of its numbers are transferred.

### Where the proofs stop
- What makes an entry good, and which numbers it means, is defined in `src/meaning.stet` and by the
  spec functions of the modules `syntax`, `patterns` and `plans`. The code is proved to agree with them.
  That they say what this page and NOTES.md do is only tested.
- The proofs are about what was written, and can't know what was meant. An extension with no mark or with just
  a slash, or a slip that still reads as a good range or ending, is transferred as it reads, unless it
  reaches a number that isn't held. "Limits" has examples. The holdings are taken as the registry
  gives them.
- Only a shorthand end has to line up. One with more digits than its start's pattern allows for
  shorthand is a whole number, even if it's a local one, and may be grouped in any way.
- They end at the values that the library returns, before those are handed to C.
- They assume the claims of Stet's standard library, some of which it doesn't prove itself.

## What's only tested
- Tests check which reason a refused entry or plan is given, apart from `not_held` and
  `ending_below_previous`, and the words for each.
- They check the readable text as a whole, and where the spaces go in a formatted number.
- They check the order of the overlaps, and that each entry that shares a number is named in one.
- They check that a request gets the same answer with no-break spaces, long dashes and capitals as
  without, and the same answer, lines and columns whichever line end it uses.
- Everything on the C side is only tested, including the caller's reading of a file of holdings.
  `test/hosts.sh` runs the caller, and then `hosts/c/tests.c`, which tries four threads, damaged
  requests, bad arguments, a million entries and a million endings.
- Those tests show that a daemon that follows the steps above carries on after a bad argument or a lack
  of memory. They also show that 100,000 entries against 100,000 holdings take seconds at most,
  whichever span the others.

Only the arguments from C, such as whether a text is UTF-8, are checked at run time. The `panic` lines
in the source are proved to be out of reach.

## Changing it
Run `stet prove --thorough` for the proofs, and `stet test --thorough --scripts` for the tests.

Start reading at `read_request` in `phonelist.stet`, whose claims are the promises about a request. In
`src/`, `places` finds the items, and `items` cuts each at its slashes into *parts*. Then `entries` reads
each part as an entry, with `syntax` for its text and `plans` for its numbers. The lemmas are in
`src/proofs/`. Tests of one module are beside it, and tests of whole requests are in `phonelist.tests`
and `tests/`.
