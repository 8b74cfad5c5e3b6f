# Notes

## Open questions
There are none.

## What must always hold
1. A column is given a type only when the share of its nonblank values that fit meets my tolerance.
2. No narrower type would have done in the column's layouts, unless leading zeros rule it out.
3. If a column holds a number with a leading zero, I'm never offered a number type for it, as its
   proposal or as its near miss. So digit strings with leading zeros are never proposed as integers.
4. All of a column's values are judged in the layouts that its report gives. A type never meets my
   tolerance by mixing layouts, and the exceptions that I'm shown are the first rows that would fail
   it in those layouts.
5. Unless I named the layout, I'm always told when another meets my tolerance and would read an
   accepted value as a different number or day.
6. A number in parentheses fits exactly the types that it would with a minus instead, in every
   layout. The count of such numbers and the first of them are exact.
7. A `Y-M-D` datetime that has a time becomes a timestamp with any zone of up to 14:00, and with no
   larger one.
8. Pattern counts plus blanks equal the row count exactly, even after generalizing and merging.
9. Every value is counted under a pattern that it matches. So long as a column's patterns can all be
   tracked, their counts are exact.
10. If at least 16 patterns are tracked, `*` is shown only when every line is in use and none is
    minor.
11. Merging the profiles of a table's parts gives the same types, layouts, rivals, blanks, lengths,
    exceptions and numbers in parentheses as one pass over the whole table. So long as a column's
    patterns can all be tracked, it also shows the same patterns, counts and examples, ties
    included.
12. No text in a table can make the package panic or loop forever.

## Other rules
### Rows and blanks
- Rows are numbered from 1. A skipped row takes a number, and is in no count but `skipped_rows`.
- A blank marker has to equal the whole value, in the same case. Profiles are merged only if they
  list their markers in the same order.
- Values aren't trimmed, so ` 42` is text, and its pattern shows the space.
- Lengths are in Unicode code points, and leave out blanks.

### Numbers
- `NaN` and `inf` are text.
- A decimal comma can stand wherever a point can, so `,5` and `5,` are decimals in `1.234,5`.
- A leading zero is noticed behind anything that would be blank by itself, such as a no-break space
  or a byte-order mark.
- `(007)` isn't counted among the numbers in parentheses, since it has a leading zero. `( 007 )` and
  `(020) 7946 0958` aren't numbers, and have none.
- A zero counts among the three digits of a number's first group. So `0123,456,789` is badly
  grouped, has no leading zero, and is an ordinary exception to the number types.
- A phone number can have a leading zero too, so `+0123456789` rules out the number types.

### Times
- A value without seconds is a timestamp exactly when it would be one with `:00` after its minutes.
  A fraction needs its seconds, so `2027-01-06T09:30.5Z` is text.
- A timestamp's zone may also be `+01` or `+0100`, and its T and Z may be lowercase, as may a
  datetime's T.
- Only a timestamp can have a leap second, at the end of June or December in UTC. That includes
  `9999-12-31T23:59:60Z`, though it runs into the year 10000.

### Proposals and layouts
- If unrelated types both meet a low tolerance, and nothing narrower than either does, the one that
  fits more values is proposed. A tie goes to the one that's first in README.md's table.
- A tie for the near miss goes to the narrower type.
- Layouts and rivals are found whatever the proposal is, even if a leading zero rules numbers out.
  A column with no numbers gets `1234.5`, and one with no dates gets `Y-M-D`.
- A number in parentheses counts toward a column's layout, and can be a rival's example.
- Two layouts' numbers are compared exactly, and not as floats. So `1.500e-999` differs between
  them, though a float would hold 0 for both.
- Rivals are listed in the order of the layouts. Each has its value and row even if `max_examples`
  is 0.

### Patterns and printing
- A combining mark counts as a letter, unless it encloses, as a keycap does. So does an emoji's
  variation selector, which makes the pattern of `❤️` into `❤A`.
- When a report breaks a tie between patterns, one that rarer patterns have joined goes by the first
  of all its values. As rows go by, equally rare patterns are generalized together, so a column with
  more than `max_tracked_patterns` may show fewer than `max_patterns`.
- Minor lines whose counts are less than their `max_missed` join first, so the others give way only
  if the values under `*` still need lines.
- The printed report cuts names and values at 40 characters, and patterns at a width of 40. It
  escapes what's invisible or could control a terminal. The report's data has them whole.
