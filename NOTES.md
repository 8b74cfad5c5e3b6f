# Notes

## Open questions
- **Does one leading zero rule out integer for the whole column?** SPEC.md says that such digit
  strings are "never proposed as integers". They could be mere exceptions, within the tolerance. But
  an importer doesn't reject `02134`: it silently stores 2134. So one such value rules out integer,
  decimal and float at any tolerance, and the report shows the value.
- **Which way round is the tolerance?** It's taken as the least share that has to fit, such as 0.99,
  and not as the share that may fail.
- **Should a column of codes have integer as its near miss?** For `90210`, `02134` and `60601`, the
  proposal is text, but `near_miss()` gives integer. A caller who falls back on it, and doesn't look
  at `leading_zeros`, loses the zero. The alternative is to give no number as a near miss there.
- **Should other silent losses rule out a number, as a leading zero does?** The phone number
  `+447700900123` is an integer, and would lose its plus. `1e-999` is a float, and would become 0.
- **Is `2027-01-06T09:30Z` a timestamp?** It's text, since RFC 3339 needs the seconds. But ISO 8601
  doesn't, and some programs leave them out when they're zero, so a column of theirs can miss a
  tolerance of 0.99. The alternative is to accept it, as a datetime without seconds is.
- **Should ties between patterns be broken?** Equally rare ones are generalized together, so that the
  order of the rows doesn't matter. But eight patterns of 1,000 values each and one stray value can
  then come out as three vague lines. The alternative is to keep those that came first.

## What must always hold
1. A column is given a type only when the share of its nonblank values that fit meets my tolerance.
2. No narrower type would have done, unless leading zeros rule it out.
3. Digit strings with leading zeros are never proposed as integers.
4. Pattern counts plus blanks equal the row count exactly, even after generalizing and merging.
5. Every value is counted under a pattern that it matches.
6. The exceptions that I'm shown are the first rows that would fail the proposed type.
7. Merging the profiles of a table's parts gives the same types, blanks, lengths and exceptions as
   one pass over the whole table.
8. No text in a table can make the package panic or loop forever.

## Other rules
- Values aren't trimmed, so ` 42` is text, and its pattern shows the space. A leading zero is still
  noticed behind a sign or anything that would be blank by itself, such as a no-break space or a
  byte-order mark, and in a number such as `01.5`.
- A blank marker has to equal the whole value, in the same case. Profiles are merged only if they
  list their markers in the same order.
- A number that's too large for a 64-bit float is text, and so are `NaN`, `inf` and `1,000`.
- `0` and `1` are integers, and not booleans.
- A timestamp needs its seconds, so `2027-01-06T09:30Z` is text. Its zone may also be `+01` or
  `+0100`, and its T and Z may be lowercase, as may a datetime's T. Only a timestamp can have a leap
  second, at the end of June or December in UTC.
- A near miss has to fit more than half of the nonblank values. It's the type that fits most, and a
  tie goes to the narrower one.
- If unrelated types both meet a low tolerance, and nothing narrower than either does, the one that
  fits more values is proposed. A tie goes to the one that's first in README.md's table.
- Rows are numbered from 1. A skipped row takes a number, and is in no count but `skipped_rows`.
- Lengths are in Unicode code points, and leave out blanks.
- A combining mark counts as a letter, unless it encloses, as a keycap does. So does an emoji's
  variation selector, which makes the pattern of `❤️` into `❤A`.
- Equally rare patterns are generalized together, so a report may have fewer than `max_patterns`.
- Patterns are listed commonest first, and ties go by their examples' rows.
- The printed report cuts names and values at 40 characters, and patterns at a width of 40. It
  escapes what's invisible or could control a terminal. The report's data has them whole.
