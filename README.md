# profiler
This Stet package finds out what's really in a table before you import it. You give it the rows as
text, and they pass through just once, so the table needn't fit in memory. For each column, it
proposes the narrowest type and shows the first rows that would fail that type. It also counts the
column's blanks, lengths and character patterns.

Real tables have stray values, so you choose a *tolerance*. That's the least share of a column's
nonblank values that have to fit a type for it to be proposed. It's above 0 and at most 1. A
tolerance of 1 allows no exceptions, and 0.99 allows one value in a hundred.

## Profiling a table
Add the package to your project with `stet add PATH/TO/THIS/FOLDER local/profiler`. That can take
several minutes. Then start a profile, add the rows and ask for a report:

```stet
import local/profiler { Profile }

fn main() {
  var profile = Profile.new(["code", "quantity"])
  profile.add(["AB1234", "3"])
  profile.add(["CD5678", "n/a"])
  profile.add(["", "12"])
  profile.add(["E-901", "7"])

  // At least 75% of a column's nonblank values have to fit its type.
  report = profile.report(0.75)
  Console.print("{report}")
}
```
That prints:
```text
4 rows, 2 columns

"code": text
  blanks      1
  lengths     5 to 6, most often 6
  patterns    2  AA9999  row 1: "AB1234"
              1  A-999   row 4: "E-901"

"quantity": integer
  blanks      0
  lengths     1 to 3, most often 1
  exceptions  1 of 4 would fail integer
              row 2: "n/a"
  patterns    2  9    row 1: "3"
              1  A/A  row 2: "n/a"
              1  99   row 3: "12"
```
A report is also plain data (src/report.stet), as in `report.columns[1].proposal?.kind == :integer`.

| Call | What it does |
|-|-|
| `Profile.new(names, options)` | Starts a profile. The options can be left out. |
| `add(cells)` | Counts the next row. It fails with `WrongWidth` if there are too few or too many cells. |
| `skip()` | Passes over a header or a refused row, so that later rows keep their numbers. |
| `merge(later)` | Adds a profile of the rows that come next, and renumbers them. It fails with `Mismatch` unless the names and options are the same. |
| `report(tolerance, max_patterns, number_layout, date_layout)` | Reports on the rows so far, with at most 8 patterns for a column by default. A layout that you leave out is chosen for each column. |

| Option | Default | What it sets |
|-|-|-|
| `max_examples` | 5 | How many failing rows are kept for each type. |
| `max_tracked_patterns` | 256 | How many patterns a column keeps count of as rows go by. |
| `blank_markers` | none | Values that count as blank, such as `"NULL"`. Empty values and mere whitespace always do. |

A profile keeps only those examples and patterns, and a count for each length.

## Profiling a CSV file
demo/main.stet profiles a CSV stream of any length. Build and run it from this folder:

    stet build demo/main.stet -o tmp/demo
    tmp/demo 0.9 < demo/orders.csv

Its one argument is the tolerance, which is 0.99 if you leave it out. It gets through 2 million rows
of 8 columns (277 MB) in about 4 seconds and 14 MB of memory.

The header is row 1. An empty line isn't a row, except in a table of one column, where it's a blank.
Empty lines before the header are dropped, even if one was meant as a lone column's empty name. The
demo stops with an error at input that isn't valid CSV or UTF-8.

## Types
| Type | What fits it |
|-|-|
| `boolean` | true, false, t, f, yes, no, y or n, in any case |
| `integer` | `42`, `-7` or `+3`, within 64 bits |
| `decimal` | Any integer, a longer string of digits, `19.99` or `.5` |
| `float` | Any decimal, or `1.5e-7` |
| `date` | `2027-01-06`, if the day exists |
| `datetime` | Any date, or `2027-01-06 09:30:00`, with a space or a T and no zone |
| `timestamp` | `2027-01-06T09:30:00Z`, `2027-01-06 09:30:00+01:00` or `2027-01-06T09:30Z` |
| `time` | `09:30`, `09:30:00` or `09:30:00.25` |
| `text` | Anything |

Numbers and dates may also be in the other layouts below, and a negative number in parentheses.

In every layout, the year as it's written is 0001 to 9999, whatever it would be in UTC. So
`9999-12-31T23:59:59-05:00` is a timestamp, and `0000-01-01` is text.

A zone is at most 14:00 either way, and a value with a larger one is text, as the shift
`2027-01-06 09:00-17:00` is. The rule goes by size alone, so `2027-01-07 10:30-12:00` is still taken
for a timestamp.

A single number with a leading zero, such as `02134`, rules out integer, decimal and float for its
column, whatever the tolerance. A column with only blanks gets no proposal. If a column is left as
text though most of its values fit another type that isn't ruled out, `near_miss()` gives that type
and its exceptions.

A plus and 10 to 15 digits, with nothing else, is taken for a phone number, as `+447700900123` is.
It fits only text, since an import would drop its plus. It's an ordinary exception to the number
types, which the tolerance can excuse. The rule goes by length alone, so a signed quantity of that
length is taken for a phone number, and a shorter phone number for an integer. A value with group
marks is never a phone number, so `+1,234,567,890` is an integer, and `+34.612.345.678` is taken for
one.

Codes, lists and versions that are spelled as numbers, such as `12E3`, `1,2` and `1.10`, are taken
for numbers.

A number that's too large for a 64-bit float is text. But fitting float doesn't promise that a value
is stored without rounding, even to zero, so `1e-999` fits.

## Layouts
| Layout | Case | Examples |
|-|-|-|
| `1234.5` | `NumberLayout.plain` | `1008.15` |
| `1,234.5` | `NumberLayout.comma_groups` | `1,008.15` or `1008.15` |
| `1.234,5` | `NumberLayout.decimal_comma` | `1.008,15`, `1008,15` or `1,5e-7` |
| `Y-M-D` | `DateLayout.iso` | `2027-01-06` |
| `M/D/Y` | `DateLayout.month_first` | `01/06/2027` or `1/6/2027 9:30` |
| `D/M/Y` | `DateLayout.day_first` | `06/01/2027` or `6/1/2027 9:30` |
| `D.M.Y` | `DateLayout.dotted` | `06.01.2027` or `6.1.2027 9:30` |

If a number's whole part is grouped, the first group has one to three digits and doesn't start with
0, and every other has three. The number has the type that it would with its group marks removed and
its decimal comma made a point, though that never makes it a phone number. Leading zeros are noticed
in all three layouts, whichever is used, as in `01,5` and `012,345`. `0.500` and `0,500` have none,
and neither is ever five hundred.

In the last three date layouts, the day and the month have one or two digits, and the year has four.
With a space and a time, whose hour may have one digit, it's a datetime. It can't have a T or a
zone.

Two-digit years, month names, AM and PM, currency signs and other groupings, such as `1,23,456` and
`1 234`, stay text. A code such as `192.168.100.200` is taken for a grouped number.

Each column is judged in one number layout and one date layout, which are its `layouts.number` and
`layouts.date`. They're the ones in which most of its values fit float and datetime, whatever the
tolerance, and a tie goes to the earlier in the table. A value that fits a type only in another
layout is an exception to it.

If the values don't settle the layout, `number_rivals` or `date_rivals` says so. A rival fits as
many values, or enough to meet the tolerance, and some value fits both layouts but means a different
number or day in each. The rival's `example` is the first such value, with its row. The printed
report shows the layout of the proposal or the near miss, if it has a rival or isn't `1234.5` or
`Y-M-D`. For a column of `01/01/2027`, `03/04/2027` and `05/06/2027`, it says:

```text
  layout      M/D/Y
              or D/M/Y, which differs at row 2: "03/04/2027"
```
At a tolerance of 1, one mistyped value can decide a layout, with no rival. So `1,500`, `2,250` and
`3,50` are decimals in `1.234,5`.

If you know the source, name either layout or both, as in
`profile.report(1, date_layout: :day_first)`. That takes no second pass. A named layout is used for
every column, however few values fit it, and has no rivals. To test one value as the report did,
call `kind.fits(value, column.layouts)`. Without the layouts, it goes by `1234.5` and `Y-M-D`.

## Negatives in parentheses
A number between `(` and `)` is negative, as in a ledger. In every number layout, it fits a type
exactly when it would with a minus in front instead. So `(42)` is an integer, `(1,008.15)` is a
decimal in `1,234.5`, and `(007)` has a leading zero. One column may have both `-5` and `(5)`.

There's just one pair, around the whole number, with no space inside and no sign. So `(-5)`, `-(5)`,
`( 5 )` and `(555) 123-4567` stay text, and so do `(yes)` and `(2027-01-06)`. The rule goes by
spelling alone, so a footnote mark such as `(1)` is taken for a negative number. Blanks, lengths,
patterns and examples go by the value as it's written.

Your import has to handle the parentheses, so every column's `in_parentheses` tells of them. Its
`count` is how many values in parentheses fit float in the column's number layout. Its `first` holds
the first of them with its row, even if `max_examples` is 0. If there are any, and the proposal or
the near miss is a number type, the printed report says so. For a column of `133.53`, `(12.50)`,
`-4.25` and `(7)`, it says:

```text
  negatives   2 in parentheses, first at row 2: "(12.50)"
```

## Patterns
`A` is a letter in any script, `9` is a digit from 0 to 9, `␣` is a space, and `9{12}` is 12 digits.
When there are too many patterns, the rare ones are generalized so that they share lines. Each line
shows the most detailed pattern that its values have in common:

| `AA-9999` | `A+-9+` | `[A9#]+` | `*` |
|-|-|-|-|
| Exactly these | Any number of letters, a dash and any number of digits | Letters, digits and symbols, in any order, with at least one of each | Anything |

When a report has to generalize and patterns are equally rare, the one whose first value came later
counts as the rarer. They're generalized only as far down that order as `max_patterns` requires. So
the order of the rows may decide a tie.

A line is *minor* if the next more general line that covers it, `*` aside, counts more values. Minor
lines give way to the values under `*`, which are often the ones that you're looking for. One at a
time, rarest first, each joins the line that covers it, until there's a line for each pattern under
`*` or no minor line is left. Those values share the lines that they get as above, and this repeats
if some are still under `*`.

Each value is counted under just one pattern, so `A+-9+` leaves out those that are listed under
`AA-9999`. If a column has more than `max_tracked_patterns` patterns, a value may be generalized
before its pattern turns out to be common. That pattern's `max_missed` says how short its count could
be. Which patterns are shown, and in how much detail, can then depend on the order of the rows. A
minor line whose count is less than its `max_missed` always joins the line that covers it, even if
that leaves lines unused. So a rare value can go unseen if a commoner line covers it.

If `max_tracked_patterns` is at least 16, a value is generalized no further than its classes as rows
go by, or in a merge. Then `*` is shown only when every line is in use and none is minor.

## What's proved
These promises hold for any text, in rows that are added, skipped and merged in any way:

- **A proposal meets your tolerance.** No narrower type meets it, unless a leading zero rules that
  type out.
- **A leading zero is never lost to a number type.** A column that holds a number such as `02134`
  never has integer, decimal or float as its proposal or its near miss.
- **The exceptions are the first rows that would fail,** and their count is exact.
- **Every row is counted.** Each column's pattern counts plus its blanks equal the row count.
- **No text can make profiling panic or loop forever,** so long as there's enough memory.

The rest of this section gives the details.

### Proposals and counts
- A column gets a proposal exactly when it has a nonblank value.
- For the proposal and every other candidate, `fitting` and `exceptions.count` are exact. The
  exceptions that are shown are the first `max_examples` that would fail, each with its own row's
  number. The same goes for `leading_zeros`.
- The promise on leading zeros also covers `-01`, `(01)`, `01.5`, `01e3`, `01,5` and `012,345`, with
  or without whitespace around them, Unicode's included. A value that you list in `blank_markers`
  doesn't count.
- A column that's left as text has a near miss exactly when another type fits more than half of its
  nonblank values, and no leading zero rules that type out. The near miss is the one of those types
  that fits most.
- The blanks and each length are counted exactly.
- `in_parentheses` counts exactly the values in parentheses that fit float in the column's number
  layout, and gives the first of them with its row, whatever `max_examples` is.
- A column shows at most `max_patterns` patterns, commonest first, and ties go by their examples'
  rows.

### Layouts and rivals
- A column's layouts are the ones that you named, or else the earliest of those that most of its
  values fit. Its proposal, candidates and exceptions are all judged in those layouts.
- A named layout has no rivals. Otherwise, no rival is left out. Each one fits as many values as the
  chosen layout, or meets the tolerance. No value before its example means a different number or day
  in the two layouts.

### Which values fit a type
- In every layout, a value in parentheses fits exactly the types that it would with a minus in front
  instead, and those are only number types and text. So below, read `(5)` as `-5`.
- A value fits boolean, integer, date, datetime or time exactly when it's spelled as one in the
  column's layouts (src/reading/spelling.stet). But a phone number fits only text.
- Only numbers fit float, and only those with no exponent fit decimal. In `1234.5`, every such
  number fits, unless it has a leading zero, is a phone number or is too large for a float.
- In the other two number layouts, a value fits a number type exactly when it's well grouped or not
  grouped, and would fit once it was rewritten in `1234.5`. But only a value that's a phone number
  as it's written is taken for one, so `+1,234,567,890` fits.
- A value fits timestamp exactly when it's a `Y-M-D` datetime that has a time, and then a zone of up
  to 14:00. Its seconds may also be 60, where Stet's RFC 3339 parser allows a leap second.

### Merges, refusals and limits
- A merge gives the same blanks, lengths, layouts, rivals and candidates as one pass.
- A row is refused exactly when its width is wrong, and a merge exactly when the names or options
  differ. Either then changes nothing.
- Every call ends. `new`, `add`, `skip`, `merge`, `report` and printing a report never panic, unless
  a profile would pass 2^56 rows, counting skipped ones. That limit is checked at run time. Running
  out of memory isn't covered, and memory grows with the size of the values that are kept.

`stet add` doesn't run the proofs, so it still counts a few guards and loops that they cover.
`stet prove deps` runs them. They assume the claims of Stet's own libraries.

## What's only tested
These have tests, but no proof:

- Which values are blank. The proofs above take that as given.
- That a number which is too large for a float is text.
- That `kind.fits(value, layouts)` judges a value as the report does.
- That a rival's example really means two different numbers or days, so that no warning is needless,
  and that rivals are listed once each, in order.
- Which of two unrelated types is proposed, when both meet a low tolerance, and which is the near
  miss when two fit equally many.
- That each value is counted under a pattern that it matches, which patterns are generalized and how
  far, their examples, and that `max_missed` is large enough.
- Which minor lines give way, and that with at least 16 patterns tracked, `*` is shown only when
  every line is in use and none is minor.
- That each pattern's count is exact, and that a merge shows the same patterns, counts and examples
  as one pass, ties included, so long as the column's patterns can all be tracked.
- That columns keep their names, the defaults, what the printed report says, and the demo.

tests/reference.tests says what each value fits and matches, and shares no code with the package.
tests/fitting.tests compares the two on values that are one typing mistake away from each type, and
tests/model.tests compares merged profiles with models of types and patterns that keep every row.

To check all of this yourself, run `stet prove --thorough` and `stet test --thorough --scripts` in
this folder.
