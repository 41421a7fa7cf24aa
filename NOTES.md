# Notes

## Open questions
SPEC.md is silent on these. Each says what the library does until the owner decides otherwise.

- **Can a dash group digits, as in `020-555-0100`?** No, it always marks a range, so that is refused.
  Otherwise `020 555 01-49`, a range with two digits missing, would pass as somebody's number.
- **Does an overlap refuse a request?** No. Its numbers are transferred once, and it's reported.
- **Does an extension refuse a request?** No. The whole number in front of it is transferred, and
  the extension is handed back beside it.
- **What is the check on service types?** The caller says which services a transfer may include.
  A range also has to stay within one service.

## Rules that must always hold
1. The prefix blocks cover every number that I asked for, and not one number more.
2. No shorter list of prefixes would cover exactly those numbers.
3. A shorthand range that ends below its start is refused. It never rolls over.
4. My extension never becomes part of a number.
5. Every number that is transferred is in the plan, with the right length and an allowed service,
   even in the middle of a range.
6. Nothing that I listed is skipped. If one entry is bad, the whole request is refused.
7. If I list a number twice, I'm told, and it's transferred once.
