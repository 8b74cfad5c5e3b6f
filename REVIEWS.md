# Reviews

## 2027-01-07, at c45a877
No bug found.

### What was tried
- 40,000 random columns, each in one pass and as nested merges with skipped rows, against a separate
  model written from README.md and NOTES.md. They mixed near misses of every type, layout and use of
  parentheses, with many ties, small limits and named layouts. Types, exceptions, layouts, rivals,
  negatives, leading zeros, lengths, pattern counts and `max_missed` all agreed.
- The demo, on a byte-order mark, CRLF, lone CRs, empty lines, ragged rows, bad quotes, bad UTF-8 and
  terminal controls. Each was profiled as described, or refused with a message.
- Size: 300,000 realistic rows (2 s), 16,000 columns (6 s), three 20 MB cells (2 s, 1.3 GB), and
  2,000 merges with up to a million examples or tracked patterns (4 s at worst).
- README.md's example, from another project.

### For the owner to decide
Each of these was seen. They follow the rules as they're written, but could hurt a user.

1. **Past 256 patterns, the report can make ordinary values look rare.** In 300,000 random addresses
   such as `egaa.ddbdhdegf@fbhhaa.com`, seven of the eight lines had counts of 4 to 6, with examples
   from the last 1,500 rows. `AAAA.A{6}@A{7}.AAA` showed 6, at row 298545, though 303 values had it,
   from row 1189. A column of UUIDs likewise spent seven lines on its last few rows. The report does
   say that a count may be 1,169 short. Should a line be shown when its count is far below that?
2. **Past 256 patterns, a line can be vaguer than its values.** In 300,000 notes of 1 to 20 words,
   the 15,093 one-word notes had a line to themselves, shown as `*` and not `A+`.
3. **A common "never expires" timestamp is text.** `2027-01-06T09:30:00-05:00` with
   `9999-12-31T23:59:59-05:00` is a text column at a tolerance of 1, since the second is in the year
   10000 in UTC. It's valid RFC 3339, and the same with `Z` fits.
4. **A grouped amount can be taken for a phone number.** `+1,200,000`, `-3,400,000,000`,
   `+1,234,567,890` is text, with the last as integer's exception. That follows from removing group
   marks first, though README.md's phone number is a plus and digits "with nothing else".
5. **One typing mistake can change every number, with no rival.** At a tolerance of 1, `1,500`,
   `2,250`, `4,125`, `3,50` is decimal in `1.234,5`, so `1,500` is one and a half. The layout is
   printed, but nothing points to the one row that decided it.
6. **Some codes are proposed as numbers, with no exception.** An import would change them:
   - `(212)`, `(415)` is integer, and so is `120`, `(1)`, `340`. Both print a `negatives` line.
   - `+376712345`, a nine-digit phone number, is integer, with no warning.
   - `192.168.100.200`, `172.217.160.142` is integer in `1.234,5`.
   - `1234`, `12E3`, `5678` is float, with no warning.
7. **`1e-999` is float,** with no warning that it would be stored as 0.

## 2027-01-07, at 471274f
No bug found. This review looked where the one above didn't.

### What was tried
- 145,731 code points, taking in all that Unicode 14 assigns outside private use, each alone and
  inside a value. Blanks and letters were as described, and nothing that could break a line or
  control a terminal was printed raw.
- 20,000 random columns, shuffled or sorted, in up to 41 parts that were profiled by concurrent
  tasks in another project and then merged. Each printed pattern was checked against a separate
  matcher, as were `Pattern.matches`, the examples and `max_missed`. No two lines had the same
  pattern. When all patterns could be tracked, counts were exact and no line went unused.
- A pattern that first appears after 100,000 rows of noise, in one pass and in up to 3,000 merges.
  It was shown each time, with its exact count.
- 47 numbers at the edge of a float's range, or with up to 70,000 digits or a 30-digit exponent.
  Just those that overflow in Python were text.
- The demo, on odd tolerances, a title line, semicolons, a second header, NULs, a closed or
  unreadable input, a full disk and its own output.
- Size: README.md's 2 million rows (3.4 s, 13 MB), 2,000 columns of free text (4 s), a cell of 4
  million lines (0.4 s), and 200,000 empty lines under 5,000 columns (9 s). 250 different 1 MB cells
  took 16 s and 1.3 GB, where as much text in 10 KB cells took 3 s and 13 MB.

### For the owner to decide
Each of these was seen. They follow the rules as they're written, but could hurt a user.

1. **Past 256 patterns, ordinary values can hide the one real oddity.** Take addresses `x@y.com`,
   where x and y are 1 to 9 random letters, a third of them followed by a point or a comma, and put
   `N/A 123` in the middle row. With 50,000 rows, the last line is `1  *`, and shows that value. With
   200,000 it's `236  *  row 10: "dcbeaga@e.com"`, an address that matches the commonest line,
   `A+@A+.A+`. `N/A 123` is then nowhere in the report, which only warns that counts may be short.
2. **Oddities share one line while ordinary values get several.** In 200 addresses with `N/A`,
   `555-1234` and `unknown` among them, six lines went to exact patterns of good addresses, such as
   `AAA@A{6}.AAA`, beside `A+@A+.A+`. The three bad values shared `*`, so only `N/A` was shown. A
   text column has no exceptions, so its patterns are the only place to see them.
3. **A range of hours is taken for a timestamp.** `2027-01-06 09:00-17:00`, `2027-01-07 10:30-12:00`
   is timestamp, with no exception, so an import would read the end of a shift as its zone. No real
   zone is `-17:00`.
4. **Lists and versions are proposed as numbers,** with no exception or rival, as in case 6 above:
   - The lists of ids `1,2`, `3`, `4,7` are decimal in `1.234,5`, and `101,102,103`, `104`,
     `105,106` are integer in `1,234.5`. The layout is printed.
   - The versions `1.9`, `1.10`, `1.1` are decimal, which makes the last two equal.
   - `89014103211118510720`, `89014103211118510721` and one id that a spreadsheet has turned into
     `8.90141E+19` are float, which makes the first two equal. Nothing points to the damaged row.
5. **At a low tolerance, a few integers can hand a number column to another type.** At 0.1, 78 of
   `1.5`, 10 of `1` and 12 of `y` is boolean, with 88 exceptions, though decimal fits 88. Integer
   displaces decimal by being narrower, and then loses to boolean by count.
6. **The demo takes the first value for the header if a lone column's name is empty.** An empty line
   and then `1`, `2`, `3` gives 2 rows of a column named `1`. README.md says that an empty line in a
   table of one column is a blank, but before the header it's dropped.
