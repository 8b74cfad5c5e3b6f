// A count of some kind of value, with the first few as examples.

// A value, and the row that it was in. Rows are numbered from 1.
pub data Example { row: Size, value: Text }

// The same example, in a table that has this many more rows before it.
pub fn Example.after(self, earlier_rows: Size) -> Example {
  Example { row: earlier_rows + @row, value: @value }
}

pub data Sample {
  count: Size = 0,
  first: List<Example> = [],  // In the order of their rows.
}

// Values have to be added in the order of their rows.
pub fn Sample.add(edit self, row: Size, value: Str, max_examples: Size) {
  @count += 1
  if @first.size < max_examples { @first.push(Example { row, value }) }
}

pub fn Sample.after(self, earlier_rows: Size) -> Sample {
  Sample { count: @count, first: @first.map(example => example.after(earlier_rows)) }
}

// Adds another sample's values, whose rows may lie anywhere among this one's.
pub fn Sample.merge(edit self, other: Sample, max_examples: Size) {
  @count += other.count
  @first.extend(other.first)
  @first.sort_by(example => example.row)
  @first.truncate(max_examples)
}
