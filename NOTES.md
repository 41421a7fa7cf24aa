# Notes

## Rules that must always hold
1. The prefix blocks cover every number that I asked for, and not one number more.
2. A shorthand range that ends below its start is refused. It never rolls over.
3. My extension never becomes part of a number.
4. No shorter list of blocks would cover exactly what's transferred, or exactly what's left behind.
5. Every number that is transferred is in the plan, with the right length and an allowed service,
   even in the middle of a range.
6. Nothing that I listed is skipped or trimmed. If one entry is bad, the whole request is refused.
7. If I list a number twice, I'm told, and it's transferred once.
8. Digits that I wrote apart in a shorthand end are never run together unless they line up with my
   start's groups or the plan's.
9. A range's end never changes a digit of my start that it doesn't write again.
10. An ending after a slash adds just the one number that it names, and none of those in between. It
    never changes more than the last four digits of the number before its slash.
11. When my holdings are given, every number that I hold is in either the transferred blocks or the
    blocks left behind, never both, and no number that I don't hold is in either.
12. My request gets the same answer, with the same lines and columns, whether its lines all end in
    line feeds, in carriage returns or in both.
13. My entries are never blamed when the registry's area code begins no number of the plan.
14. Each reason and each refusal keeps its value for the caller when another is added.

## Other rules
These are the ones that neither SPEC.md nor README.md gives.

### Plans
- A plan is refused if one series begins with another's digits, if a number would have over 15 digits
  with its country code, or if a national number could be taken for an international one.
- A plan with no trunk prefix has no local numbers, so bare digits are national there.

### Numbers and ranges
- An en dash or an em dash is a dash, a no-break space is a space, and letters may be in either case.
  The blanks that may surround a dash, such as a tab, may surround a slash too.
- A tab inside a number, `..`, and a parenthesis after a number's last digit are refused, since the
  digits there may be an extension or a range's end.
- Digits that begin with the international prefix are never a local number, so a number that begins
  that way after its area code has to be written with that area code.
- A local number is refused if the terms have no area code.
- A range's end is shorthand if it has no `+` and no more digits than follow the first group of its
  start's pattern, or than the pattern has x's if it has one group. A longer end is a whole number.
- A whole end may be a local number only if its start begins with the terms' area code too. Otherwise
  a good local number there is refused with `needs_area_code`, and isn't compared with the start.
- A range that ends at its start is one number, so it may have an extension.

### Slash lists
- The pattern of the number before a slash decides how long the ending may be, and not the pattern of
  the list's first number.
- An ending's number may be in another series than the one before it, or of another allowed service.
  No trunk prefix is ever dropped from it.
- A slash list has no extension. A slash after one, or one after an ending, is unreadable.

### Which reason comes first
- An unreadable entry, or one whose start is a bad number, is refused for that. An end that isn't
  grouped like its start (`misgrouped_end`) comes before every other reason.
- A slash list's entries are checked one at a time from the left, each in full, holdings included. So
  `0900 123 456/` is refused for its service.
- An ending that names a lower number is refused for that (`ending_below_previous`), before the number
  is checked against the plan.

### Holdings
- A holding may be of a service that the terms don't allow.
- An entry may draw on several holdings, and its extension plays no part. A number counts once in each
  holding that has it, however often it's listed.
- In the caller's file of holdings, a line is two numbers with spaces or tabs between and around them,
  and may end in CR LF. A number is just digits, with no sign and no zeros in front. Any other line,
  even a blank one, is refused. The file is read before the area code is checked.

### The answer
- A block has a length, so "the fewest prefixes" means the fewest blocks. Numbers of different lengths
  never share one, even where a bare prefix would match just them.
- Ranges are sorted by value, so shorter numbers come first. Ranges that touch are joined even across
  services, and so are blocks. The text lists its ranges by service.
- Each entry that shares a number is named in some overlap, but not every pair of them is.
- With holdings, the text ends with what's left behind, not divided by service, or with
  `Nothing is left behind.`
- A count in a heading has commas, as in `Left behind, 1,015 numbers:`. One in a reason has none, as
  in `and 9949 more`.
