# Reviews

## 2027-01-07, at c45a877
No bug found.

### What was tried
- 40,000 random columns, each in one pass and as nested merges with skipped rows, against a separate
  model written from README.md and NOTES.md. They mixed near misses of every type, layout and use of
  parentheses, with many ties, small limits and named layouts. Types, exceptions, layouts, rivals,
  negatives, leading zeros, lengths, pattern counts and `max_missed` all agreed.
- The demo, on a byte-order mark, CRLF, lone CRs, empty lines, ragged rows, bad quotes, bad UTF-8 and
  terminal controls. Each was profiled as described, or refused with a message.
- Size: 300,000 realistic rows (2 s), 16,000 columns (6 s), three 20 MB cells (2 s, 1.3 GB), and
  2,000 merges with up to a million examples or tracked patterns (4 s at worst).
- README.md's example, from another project.

### For the owner to decide
Each of these was seen. They follow the rules as they're written, but could hurt a user.

1. **Past 256 patterns, the report can make ordinary values look rare.** In 300,000 random addresses
   such as `egaa.ddbdhdegf@fbhhaa.com`, seven of the eight lines had counts of 4 to 6, with examples
   from the last 1,500 rows. `AAAA.A{6}@A{7}.AAA` showed 6, at row 298545, though 303 values had it,
   from row 1189. A column of UUIDs likewise spent seven lines on its last few rows. The report does
   say that a count may be 1,169 short. Should a line be shown when its count is far below that?
2. **Past 256 patterns, a line can be vaguer than its values.** In 300,000 notes of 1 to 20 words,
   the 15,093 one-word notes had a line to themselves, shown as `*` and not `A+`.
3. **A common "never expires" timestamp is text.** `2027-01-06T09:30:00-05:00` with
   `9999-12-31T23:59:59-05:00` is a text column at a tolerance of 1, since the second is in the year
   10000 in UTC. It's valid RFC 3339, and the same with `Z` fits.
4. **A grouped amount can be taken for a phone number.** `+1,200,000`, `-3,400,000,000`,
   `+1,234,567,890` is text, with the last as integer's exception. That follows from removing group
   marks first, though README.md's phone number is a plus and digits "with nothing else".
5. **One typing mistake can change every number, with no rival.** At a tolerance of 1, `1,500`,
   `2,250`, `4,125`, `3,50` is decimal in `1.234,5`, so `1,500` is one and a half. The layout is
   printed, but nothing points to the one row that decided it.
6. **Some codes are proposed as numbers, with no exception.** An import would change them:
   - `(212)`, `(415)` is integer, and so is `120`, `(1)`, `340`. Both print a `negatives` line.
   - `+376712345`, a nine-digit phone number, is integer, with no warning.
   - `192.168.100.200`, `172.217.160.142` is integer in `1.234,5`.
   - `1234`, `12E3`, `5678` is float, with no warning.
7. **`1e-999` is float,** with no warning that it would be stored as 0.
