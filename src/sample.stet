// A count of some kind of value, with the first few as examples.

part sample_lemmas

// A value, and the row that it was in. Rows are numbered from 1.
pub data Example { row: Size, value: Text }

// A row's number is a Size. Only merging a profile with itself again and again could get this far.
pub const max_rows = 1 << 56

// The same example, in a table that has this many more rows before it.
internal fn Example.after(self, earlier_rows: Size) -> Example {
  proved require earlier_rows + @row <= max_rows
  claim result == @moved(earlier_rows)

  Example { row: earlier_rows + @row, value: @value }
}

// A spec has to answer for any row. No real one is moved past `max_rows`.
spec fn Example.moved(self, earlier_rows: Size) -> Example {
  Example { row: min(earlier_rows + @row, max_rows), value: @value }
}

// In proofs, a column's entries are all its nonblank values, each with its row.
pub spec fn renumbered(entries: [Example], earlier_rows: Size) -> [Example] {
  entries.map(entry => entry.moved(earlier_rows))
}

pub spec fn is_in_row_order(entries: [Example]) -> Bool {
  every j in 0..entries.size {
    every i in 0..j { entries[i].row < entries[j].row }
  }
}

pub spec fn ends_by(entries: [Example], last_row: Int) -> Bool {
  every entry in entries { entry.row <= last_row }
}

pub data Sample {
  count: Size = 0,
  first: List<Example> = [],  // In the order of their rows.
}

// Whether this counts just these entries, and shows the first of them.
pub spec fn Sample.is_of(self, entries: [Example], max_examples: Size) -> Bool {
  @count == entries.size and @first == entries.first_items(max_examples)
}

// Values have to be added in the order of their rows.
internal fn Sample.add(edit self, row: Size, value: Str, max_examples: Size) {
  proved require @count < max_rows

  @count += 1
  if @first.size < max_examples { @first.push(Example { row, value }) }
}

// Adds a sample of rows that come after the first `earlier_rows`.
internal fn Sample.merge(edit self, later: Sample, earlier_rows: Size, max_examples: Size) {
  proved require @count + later.count <= max_rows, ends_by(later.first, max_rows - earlier_rows)
  claim @is_merged(old self, later, earlier_rows, max_examples)

  @count += later.count
  @first.append(later.first.map(example => example.after(earlier_rows)))
  @first.truncate(max_examples)
}

internal spec fn Sample.is_merged(
  self,
  earlier: Sample,
  later: Sample,
  earlier_rows: Size,
  max_examples: Size,
) -> Bool {
  @count == earlier.count + later.count
    and @first == (earlier.first + renumbered(later.first, earlier_rows)).first_items(max_examples)
}

// Adds another sample's values, whose rows may lie anywhere among this one's.
internal fn Sample.interleave(
  edit self,
  other: Sample,
  max_examples: Size,
  both: ProofOnly<List<Example>>,
) {
  proved require is_in_row_order(both)
    and @count + other.count == both.size
    and both.size <= max_rows
  proved require @first.size <= max_examples
  proved require has_first_of(@first + other.first.first_items(max_examples), both, max_examples)
  claim @is_of(both, max_examples)

  @count += other.count
  if max_examples == 0 { return }  // A report often wants just the count.

  @first.extend(other.first.first_items(max_examples))
  spec unsorted = @first
  @first.sort_by(example => example.row)
  proof sorting_finds_first(unsorted, @first, both, max_examples)
  @first.truncate(max_examples)
}
