# Notes

## Open questions
- **Should a bare extension that happens to line up be caught?** `0800 000 100-149 123` is accepted
  as 149,024 numbers, since it reads just like a range that ends at `0800 149 123`. So rule 4 can only
  be sure of an extension that's marked, as by `x` or `ext`. Catching the rest would take a new rule,
  such as a limit on a shorthand range's size. That would also catch a slip in an end of one group,
  as in `020 555 0100-555014`, which is 4,915 numbers.
- **Should a local end have to line up, as a shorthand one does?** With the pattern `209xxxxxx` and
  the area code 20, `020 900 0100 to 90149 12` is accepted as 14,813 numbers. Its end is too long to
  be shorthand there, and a whole number may be grouped in any way.
- **Should digits straight after a comma be refused?** `0345 1200,1234` is one way to write an
  extension. In area 345, whose local numbers have four digits, it also transfers `0345 1234`.
  Refusing it would refuse the list `1200,1234` too.
- **Should digits that can be read as two numbers of the plan be refused?** One reading wins now.
  Take the trunk prefix 8 and the series `12 xxxx`. Beside `25 xxx xxxx`, `812 3456` in area 25 is
  `12 3456`, and not a local number. Beside `812 xxxx`, `+9 (8) 12 3456` is `812 3456`.
- **Should the plan say which area codes there are?** The terms' area code is just digits that go in
  front, and a start is in that area if it begins with them. So in area 20, with `208 xxx xxx` and
  `20 9xx xxxx`, `0208 999 100 to 999 1499` is accepted as 992,400 numbers.
- **Should parentheses have to be closed?** `555 01 (49)` is refused, but `555 01 (49` is `555 0149`.

## Rules that must always hold
1. The prefix blocks cover every number that I asked for, and not one number more.
2. No shorter list of prefixes would cover exactly those numbers.
3. A shorthand range that ends below its start is refused. It never rolls over.
4. My extension never becomes part of a number.
5. Every number that is transferred is in the plan, with the right length and an allowed service,
   even in the middle of a range.
6. Nothing that I listed is skipped. If one entry is bad, the whole request is refused.
7. If I list a number twice, I'm told, and it's transferred once.
8. Digits that I wrote apart in a shorthand end are never run together unless they line up with my
   start's groups or the plan's.
9. A range's end never changes a digit of my start that it doesn't write again.

## Other rules
- A dash always marks a range, so `020-555-0100` is refused. Otherwise `020 555 01-49`, a range with
  two digits missing, would pass as somebody's number.
- An overlap is reported, and doesn't refuse the request.
- A number with an extension is transferred whole, and the extension is handed back beside it.
- The caller names the services that a transfer may include, and a range stays within one of them.
- A range's end is shorthand if it has no `+` and no more digits than follow the first group of its
  start's pattern, or than the pattern has x's if it has one group. A longer end is a whole number.
- A whole end may be a local number only if its start begins with the terms' area code too. Otherwise
  a good local number there is refused with `needs_area_code`, and isn't compared with the start.
- An unreadable entry, or one whose start is a bad number, is refused for that. An end that isn't
  grouped like its start (`misgrouped_end`) comes before every other reason.
- Each reason keeps its value for the caller when another is added.
- A range that ends at its start is one number. Only an entry of one number may have an extension.
- A comma or a semicolon always ends an entry, and what follows is never read as an extension. So
  `555 0100,12` and `555 0100;ext=12` are refused, since their second entry isn't a number.
- An en dash or an em dash is a dash, a no-break space is a space, letters may be in either case, and
  a byte order mark at the start is ignored.
- A tab inside a number, `..`, and a parenthesis after a number's last digit are refused, since the
  digits there may be an extension or a range's end.
- A trunk prefix after the country code is dropped, unless the digits begin a series as they stand.
- Digits that begin with the trunk or the international prefix are never a local number, so a
  subscriber number that begins that way has to be written with its area code.
- A local number is refused if the terms have no area code. A plan with no trunk prefix has no local
  numbers: bare digits are national there, and an area code in the terms is refused.
- A request with no entries is refused. If the terms allow no services, so is every entry.
- Ranges are sorted by value, so shorter numbers come first. Ranges that touch are joined even across
  services, and so are blocks. The text lists its ranges by service.
- Each entry that shares a number is named in some overlap, but not every pair of them is.
- A plan is refused if one series begins with another's digits, if a number would have over 15 digits
  with its country code, or if a national number could be taken for an international one.
