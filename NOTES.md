# Notes

## Open questions
- **Does one leading zero rule out integer for the whole column?** SPEC.md says that such digit
  strings are "never proposed as integers". They could be mere exceptions, within the tolerance. But
  an importer doesn't reject `02134`: it silently stores 2134. So one such value rules out integer,
  decimal and float at any tolerance, and the report shows the value.
- **Which way round is the tolerance?** It's taken as the least share that has to fit, such as 0.99,
  and not as the share that may fail.

## What must always hold
1. A column is given a type only when the share of its nonblank values that fit meets my tolerance.
2. No narrower type would have done, unless leading zeros rule it out.
3. Digit strings with leading zeros are never proposed as integers.
4. Pattern counts plus blanks equal the row count exactly, even after generalizing and merging.
5. Every value is counted under a pattern that it matches.
6. The exceptions that I'm shown are the first rows that would fail the proposed type.
7. Merging the profiles of a table's parts gives the same types, blanks, lengths and exceptions as
   one pass over the whole table.
8. No text in a table can make the package panic or loop forever.

## Other rules
- Values aren't trimmed, so ` 42` is text, and its pattern shows the space. A leading zero is still
  noticed behind a sign or anything that would be blank by itself, such as a no-break space or a
  byte-order mark, and in a number such as `01.5`.
- A blank marker has to equal the whole value, in the same case.
- A number that's too large for a 64-bit float is text, and so are `NaN`, `inf` and `1,000`.
- `0` and `1` are integers, and not booleans.
- A timestamp needs its seconds, so `2027-01-06T09:30Z` is text. Its zone may also be `+01` or
  `+0100`, and its T and Z may be lowercase, as may a datetime's T. Only a timestamp can have a leap
  second, at the end of June or December in UTC.
- A near miss has to fit more than half of the nonblank values. It's the type that fits most, and a
  tie goes to the narrower one.
- If unrelated types both meet a low tolerance, the one that fits more values is proposed. A tie goes
  to the one that's first in README.md's table.
- Rows are numbered from 1. A skipped row takes a number, and is in no count but `skipped_rows`.
- Lengths are in Unicode code points, and leave out blanks. A combining mark counts as a letter.
- Equally rare patterns are generalized together, so a report may have fewer than `max_patterns`.
- Patterns are listed commonest first, and ties go by their examples' rows.
- The printed report cuts names, values and patterns at 40 characters, and escapes what's invisible
  or could control a terminal. The report's data has them whole.
