# Reviews

The owner has answered questions 1 to 11 below. Those numbered 1, 4, 5, 9 and 11 were faults, and have
been mended. The others are settled as built.

## 2027-01-08, at 796aef8, after slash lists
No bug found.

### What was tried
All of it went through the released library, from C.
- About 114,000 random requests in 379 random plans, against a separate model of the rules. They mixed
  every form of number, ranges, endings, extensions, damaged bytes and holdings, in plans of up to 15
  digits, with odd or missing prefixes. Every place, reason, range, block, overlap, count and line of
  text agreed. Nearly a third were accepted.
- 31,800 requests with no slash, against the build from before slash lists. The answers were the same.
- Most of the ticket's cases, README.md's limits, and the edges of the rules on endings, by hand.
- A million endings, ties, extensions or entries in falling order, single entries of 30 MB, and 100,000
  entries against 100,000 nested holdings. None took over 3 seconds.
- Four threads that shared a plan, under 13,000 heap limits, with ASan and UBSan on the C side. Each
  call gave the same text or ran out of memory cleanly.
- The small caller with its own output as input, a full disk, an area code that isn't UTF-8, and
  holdings that were cut off in a number or reached through a link.

### For the owner to decide
These follow the rules as they're written, but could hurt a customer. They use the small caller's plan
and area code 20.
1. **A long ending can name a stranger's number.** `071 234 5678/5550100`, a mobile and then a local
   landline, transfers the mobile +999 71 555 0100, and not the landline. `555 0100/555014`, with a
   digit dropped, transfers +999 20 555 5014. Holdings catch both, unless that number is held too.
   Should an ending be limited to a few digits?
2. **A slash may have meant something else.** `555 0100/12` transfers 555 0112, even if 12 is an
   extension. `555 0100/99`, meant as a hundred numbers, transfers two. `555 0100 / 24/7`, with opening
   hours, adds 555 0124 and 555 0127. The text doesn't say which numbers came from endings. Should it,
   as it does for extensions?
3. **`555 0100 x12/13` is refused,** though the ticket allows a slash after any entry. That's the open
   question in NOTES.md. Refusing is the reading that keeps SPEC.md's rule on extensions.
4. **The words for an unreadable list suggest a range.** `555 0100 / 555 0200` gets `expected a number,
   or two with one dash between them for a range`. A customer who then puts in a dash asks for 101
   numbers, and not two. Should the words mention commas and endings?
5. **A carriage return or a form feed doesn't end a line.** `555 0100\r555 0101` is refused, and so is
   a good request with a page break on a line of its own. `555 0100-\r555 0199` is one range of 100.

The limits that you've already settled are as README.md gives them. The costliest is still that a range
may be of any size: with no holdings, `071 234 5678 - 555 0100`, a mobile and a landline with a dash
between them, transfers 3,204,423 numbers.

## 2027-01-08, at 179ee79, where the last review didn't look
No bug found.

### What was tried
All of it went through the released library's C interface.
- 200,000 random plans, two thirds of them bad, against a separate model. Each refusal named a real
  fault. In the good plans, 356,000 numbers and blocks, in the plan or not, were formatted as expected.
- 3,824 transfers with known answers, in five plans, with the trunk prefixes 0, 1, 8, 06 and none. What
  each left behind was the next one's holdings, until nothing was left. Each request was also given
  twice over, rebuilt from its own text, swapped with its remainder, and repeated after its transfer.
- A plan of a million series took 1.5 seconds to make, and a request against it was about as fast as
  against six. A million entries, in three orders that are hard on a sort, took under a second each.
- A daemon's life: 300,000 plans made, used and dropped before their results, on a stack of 96 KB, and
  500,000 requests on one heap. Nothing leaked. Plans made under 24,000 heap limits, null lists, and
  bad blocks and reasons all gave an answer or stopped cleanly, with ASan and UBSan on the C side too.
- Requests that were cut short or wrapped, dates, numbered lists, a spreadsheet's numbers, UTF-16, and
  two files joined with their byte order marks. The small caller refused a million bad entries, and
  for five million it reached its heap's limit and exited with 2.

### For the owner to decide
These follow the rules as they're written, and are numbered on from the last review's. They use the
small caller's plan and area code 20, unless they say otherwise. Holdings catch 6 to 8 only when they
reach a number that isn't held.

6. **A request that's cut short can transfer more than the whole one.** `020 555 0100 to 555 0149` is 50
   numbers, and cut at its last space it's 456. `0800 000 100 - 0800` is 701. A wrapped line can do the
   same where local numbers are short: in area 345, `020 555 1100 to 555\n1149` is 457 numbers, and not
   50. Should a shorthand end that just repeats an earlier group of its start be refused?
7. **Any digits of the right count are a local number.** The date `8.01.2027`, on a line of its own,
   transfers +999 20 801 2027. `345 1234`, which is 0345 1234 without its 0, transfers
   +999 20 345 1234. Should a local number have to be grouped like its pattern, or be pointed out?
8. **The spaces in a plan's pattern decide what a slip costs.** `020 555 0100-55500149`, with a doubled
   0, is refused under the pattern `2x xxx xxxx`. Under `2xxxxxxxx`, which has the same numbers, it
   transfers 49,950,050 of them, as far as area 25. Should README.md warn a plan's author?
9. **A bad area code is blamed on the customer.** For `2o` the small caller exits with 1, though a bad
   holding, which is also the registry's mistake, gives 2. `020`, with the trunk prefix left in, is
   taken as an area code, and a good `555 0100` then gets `no number in the plan begins this way`.
   Should both be bad area codes, with exit code 2?
10. **The fewest blocks aren't always the fewest bare prefixes,** since a block has a length. In a plan
    of `340 xxxx` to `348 xxxx` and `349 xxxxx`, all the numbers take 10 blocks, though the one prefix
    +999 34 matches just them. Is that what SPEC.md means by "the fewest digit prefixes"?
11. **A stopped call ends only that call if it has a heap of its own.** The sample makes one for each
    request, but README.md doesn't say that this is needed. On a reused heap, after an area code that
    wasn't UTF-8, the next good request got `phonelist_HEAP_LOST`. Should README.md say so?
