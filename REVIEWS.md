# Reviews

## 2027-01-08, at 796aef8, after slash lists
No bug found.

### What was tried
All of it went through the released library, from C.
- About 114,000 random requests in 379 random plans, against a separate model of the rules. They mixed
  every form of number, ranges, endings, extensions, damaged bytes and holdings, in plans of up to 15
  digits, with odd or missing prefixes. Every place, reason, range, block, overlap, count and line of
  text agreed. Nearly a third were accepted.
- 31,800 requests with no slash, against the build from before slash lists. The answers were the same.
- Most of the ticket's cases, README.md's limits, and the edges of the rules on endings, by hand.
- A million endings, ties, extensions or entries in falling order, single entries of 30 MB, and 100,000
  entries against 100,000 nested holdings. None took over 3 seconds.
- Four threads that shared a plan, under 13,000 heap limits, with ASan and UBSan on the C side. Each
  call gave the same text or ran out of memory cleanly.
- The small caller with its own output as input, a full disk, an area code that isn't UTF-8, and
  holdings that were cut off in a number or reached through a link.

### For the owner to decide
These follow the rules as they're written, but could hurt a customer. They use the small caller's plan
and area code 20.
1. **A long ending can name a stranger's number.** `071 234 5678/5550100`, a mobile and then a local
   landline, transfers the mobile +999 71 555 0100, and not the landline. `555 0100/555014`, with a
   digit dropped, transfers +999 20 555 5014. Holdings catch both, unless that number is held too.
   Should an ending be limited to a few digits?
2. **A slash may have meant something else.** `555 0100/12` transfers 555 0112, even if 12 is an
   extension. `555 0100/99`, meant as a hundred numbers, transfers two. `555 0100 / 24/7`, with opening
   hours, adds 555 0124 and 555 0127. The text doesn't say which numbers came from endings. Should it,
   as it does for extensions?
3. **`555 0100 x12/13` is refused,** though the ticket allows a slash after any entry. That's the open
   question in NOTES.md. Refusing is the reading that keeps SPEC.md's rule on extensions.
4. **The words for an unreadable list suggest a range.** `555 0100 / 555 0200` gets `expected a number,
   or two with one dash between them for a range`. A customer who then puts in a dash asks for 101
   numbers, and not two. Should the words mention commas and endings?
5. **A carriage return or a form feed doesn't end a line.** `555 0100\r555 0101` is refused, and so is
   a good request with a page break on a line of its own. `555 0100-\r555 0199` is one range of 100.

The limits that you've already settled are as README.md gives them. The costliest is still that a range
may be of any size: with no holdings, `071 234 5678 - 555 0100`, a mobile and a landline with a dash
between them, transfers 3,204,423 numbers.
