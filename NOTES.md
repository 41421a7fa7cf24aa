# Notes

## Open questions
None.

## Rules that must always hold
1. The prefix blocks cover every number that I asked for, and not one number more.
2. No shorter list of blocks would cover exactly those numbers.
3. A shorthand range that ends below its start is refused. It never rolls over.
4. My extension never becomes part of a number.
5. Every number that is transferred is in the plan, with the right length and an allowed service,
   even in the middle of a range.
6. Nothing that I listed is skipped. If one entry is bad, the whole request is refused.
7. If I list a number twice, I'm told, and it's transferred once.
8. Digits that I wrote apart in a shorthand end are never run together unless they line up with my
   start's groups or the plan's.
9. A range's end never changes a digit of my start that it doesn't write again.
10. When my holdings are given, no number that I don't hold is ever transferred.
11. Every number that I hold is in either the transferred blocks or the blocks left behind, never
    both, and those blocks cover nothing else.
12. No shorter list of blocks would cover exactly what's left behind.
13. An ending after a slash adds just the one number that it names, and none of those in between.
14. The rules on endings never affect a request with no slash.
15. An ending never changes more than the last four digits of the number before its slash.
16. My request gets the same answer, with the same lines and columns, whether its lines all end in
    line feeds, in carriage returns or in both.
17. My entries are never blamed when the registry's area code begins no number of the plan.

## Other rules
- A block has a length, so "the fewest prefixes" means the fewest blocks. Numbers of different lengths
  never share one, even where a bare prefix would match just them.
- A dash always marks a range, so `020-555-0100` is refused. Otherwise `020 555 01-49`, a range with
  two digits missing, would pass as somebody's number.
- An overlap is reported, and doesn't refuse the request.
- A number with an extension is transferred whole, and the extension is handed back beside it.
- The caller names the services that a transfer may include, and a range stays within one of them.
- A range's end is shorthand if it has no `+` and no more digits than follow the first group of its
  start's pattern, or than the pattern has x's if it has one group. A longer end is a whole number.
- A whole end may be a local number only if its start begins with the terms' area code too. Otherwise
  a good local number there is refused with `needs_area_code`, and isn't compared with the start.
- An unreadable entry, or one whose start is a bad number, is refused for that. An end that isn't
  grouped like its start (`misgrouped_end`) comes before every other reason.
- A slash list's parts are checked one at a time from the left, each in full, holdings included. So
  the rules here on an entry's reasons apply to each part, and `0900 123 456/` is refused for its
  service. A reason of `not_held` counts the numbers of just that part.
- An ending may have four digits, or fewer if a shorthand end couldn't have four after the number
  before its slash. That number's pattern decides, and not the pattern of the list's first number.
- An ending that's too long is unreadable. One that names a lower number is refused for that
  (`ending_below_previous`), before the number is checked against the plan.
- An ending's number may be in another series than the one before it, or of another allowed service.
  No trunk prefix is ever dropped from it.
- The blanks that may surround a dash, such as a tab or a no-break space, may surround a slash.
- A list of several parts has no extension. A slash after one, or one after an ending, is unreadable.
- Each reason and each refusal keeps its value for the caller when another is added.
- A range that ends at its start is one number. Only an entry of one number may have an extension.
- A comma or a semicolon always ends an entry, and what follows is never read as an extension. So
  `555 0100,12` and `555 0100;ext=12` are refused, since their second entry isn't a number.
- An en dash or an em dash is a dash, a no-break space is a space, letters may be in either case, and
  a byte order mark at the start is ignored.
- A tab inside a number, `..`, and a parenthesis after a number's last digit are refused, since the
  digits there may be an extension or a range's end.
- A trunk prefix after the country code is dropped, unless the digits begin a series as they stand.
- Digits that begin with the trunk or the international prefix are never a local number, so a
  subscriber number that begins that way has to be written with its area code.
- A local number is refused if the terms have no area code. A plan with no trunk prefix has no local
  numbers: bare digits are national there, and an area code in the terms is refused.
- A request with no entries is refused. If the terms allow no services, so is every entry.
- Ranges are sorted by value, so shorter numbers come first. Ranges that touch are joined even across
  services, and so are blocks. The text lists its ranges by service.
- Each entry that shares a number is named in some overlap, but not every pair of them is.
- A plan is refused if one series begins with another's digits, if a number would have over 15 digits
  with its country code, or if a national number could be taken for an international one.
- Holdings may come in any order, touch, overlap and span services, allowed or not. An empty list
  means that the customer holds nothing. With no list, nothing is checked or said about holdings.
- A holding that ends below its start, or includes a number that isn't in the plan, refuses the
  request. The first such holding is named. Only a bad area code comes before it.
- An entry that's otherwise good, but includes a number in no holding, is bad, and is never trimmed.
  Its reason has the lowest such number and their count. It may draw on several holdings, and its
  extension plays no part.
- With holdings, an accepted request gives the ranges and blocks left behind, and how many of each
  holding's numbers are transferred. A number counts once in each holding that has it, however often
  it's listed.
- The text ends with what's left behind, not divided by service, or with `Nothing is left behind.`
- A count in a heading has commas, as in `Left behind, 1,015 numbers:`. One in a reason has none, as
  in `and 9949 more`.
- In the caller's file of holdings, a line is two numbers with spaces or tabs between and around them,
  and may end in CR LF. A number is just digits, with no sign and no zeros in front. Any other line,
  even a blank one, gives exit code 2, as an unreadable file or a bad holding does. The file is read
  before the area code is checked.
