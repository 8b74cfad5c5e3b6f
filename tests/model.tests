// Compares profiles, merged in any arrangement, with a model that keeps every row. What each value
// fits and matches is written out by hand, so the model shares no code with the package.

import profiler { ColumnReport, Example, Options, Profile, Tolerance, Type }

table Cell   | value: Str             | types: Str                   | patterns: Str {
  empty      | ""                     | ""                           | ""
  spaces     | "  "                   | ""                           | ""
  marker     | "NULL"                 | ""                           | ""
  one        | "1"                    | "integer decimal float text" | "9 9+ [9]+ *"
  dozen      | "12"                   | "integer decimal float text" | "99 9+ [9]+ *"
  thousand   | "1000"                 | "integer decimal float text" | "9999 9+ [9]+ *"
  negative   | "-5"                   | "integer decimal float text" | "-9 -9+ [9#]+ *"
  padded     | "007"                  | "text"                       | "999 9+ [9]+ *"
  price      | "9.99"                 | "decimal float text"         | "9.99 9+.9+ [9#]+ *"
  half       | "0.5"                  | "decimal float text"         | "9.9 9+.9+ [9#]+ *"
  million    | "1e6"                  | "float text"                 | "9A9 9+A+9+ [A9]+ *"
  yes        | "yes"                  | "boolean text"               | "AAA A+ [A]+ *"
  day        | "2027-01-06"           | "date datetime text"         | "9999-99-99 9+-9+-9+ [9#]+ *"
  morning    | "2027-01-06 09:00"     | "datetime text"              | "9999-99-99␣99:99 9+-9+-9+␣9+:9+ [9␣#]+ *"
  instant    | "2027-01-06T09:00:00Z" | "timestamp text"             | "9999-99-99A99:99:99A 9+-9+-9+A+9+:9+:9+A+ [A9#]+ *"
  noon       | "12:00"                | "time text"                  | "99:99 9+:9+ [9#]+ *"
  code       | "AB1234"               | "text"                       | "AA9999 A+9+ [A9]+ *"
  short_code | "X1"                   | "text"                       | "A9 A+9+ [A9]+ *"
  name       | "Zoë"                  | "text"                       | "AAA A+ [A]+ *"
  dash       | "-"                    | "text"                       | "- [#]+ *"
}

// The types that hold only some of what another does.
const narrower_pairs: [(Type, Type); 4] = [
  (:integer, :decimal),
  (:integer, :float),
  (:decimal, :float),
  (:date, :datetime),
]

fn Cell.fits(self, kind: Type) -> Bool { @types.words().has(kind.name) }

data Entry { row: Size, cell: Cell }

fn Entry.example(self) -> Example { Example { row: @row, value: @cell.value } }

type Repeats = Int where 1 <= it <= 6

// `split` starts a new profile, and `join` merges the newest into the one before it.
type Step = rows(Cell, Cell, Repeats) | skip | split | join

type Few = Int where 0 <= it <= 3
type Limit = Int where 1 <= it <= 24
type Percent = Int where 1 <= it <= 100

test "a profile agrees with a list of all its rows" (
  steps: List<Step>,
  max_examples: Few,
  tracked: Limit,
  shown: Limit,
  percent: Percent,
) {
  options = Options { max_examples, max_tracked_patterns: tracked, blank_markers: ["NULL"] }
  var parts: List<Profile> = [Profile.new(["left", "right"], options)]
  var left = List<Entry>(), right = List<Entry>(), row = 0
  for step in steps {
    match step {
      :rows(first, second, repeats) => for _ in 0..repeats {
        parts[parts.size - 1].add([first.value, second.value])
        row += 1
        left.push(Entry { row, cell: first })
        right.push(Entry { row, cell: second })
      }
      :skip => {
        parts[parts.size - 1].skip()
        row += 1
      }
      :split => parts.push(Profile.new(["left", "right"], options))
      :join => if parts.size > 1 { join_last(edit parts) }
    }
  }

  while parts.size > 1 { join_last(edit parts) }

  report = parts[0].report(Tolerance.units(percent * 10_000_000), shown)
  expect report.rows == left.size and report.skipped_rows == row - left.size
  for index, entries in [left, right] {
    column = report.columns[index]
    values = entries.filter(entry => entry.cell is not :empty | :spaces | :marker)
    expect column.nonblanks == values.size and column.blanks == entries.size - values.size
    expect column.patterns.sum(line => line.count) + column.blanks == report.rows
    check_lengths(column, values)
    check_candidates(column, values, max_examples)
    check_proposal(column, values, percent)
    check_patterns(column, values, tracked, shown)
  }
}

fn join_last(edit parts: List<Profile>) {
  later = parts.remove(parts.size - 1)
  parts[parts.size - 1].merge(later)
}

fn check_lengths(column: ColumnReport, values: [Entry]) {
  lengths = column.lengths.flat_map(each => List.filled(each.count, each.length))
  expect lengths == values.map(entry => entry.cell.value.char_count()).sorted()
}

fn check_candidates(column: ColumnReport, values: [Entry], max_examples: Size) {
  expect column.candidates.map(each => each.kind) == Type.all
  for candidate in column.candidates {
    failing =
      values.filter(entry => not entry.cell.fits(candidate.kind)).map(each => each.example())
    expect candidate.fitting == values.size - failing.size
    expect candidate.exceptions.count == failing.size
    expect candidate.exceptions.first == failing.first_items(max_examples)
  }

  padded = values.filter(entry => entry.cell == :padded).map(each => each.example())
  expect column.leading_zeros.count == padded.size
  expect column.leading_zeros.first == padded.first_items(max_examples)
}

fn would_do(kind: Type, values: [Entry], percent: Int) -> Bool {
  if kind is :integer | :decimal | :float and values.any(entry => entry.cell == :padded) {
    return false
  }

  100 * values.count(entry => entry.cell.fits(kind)) >= percent * values.size
}

fn check_proposal(column: ColumnReport, values: [Entry], percent: Int) {
  expect (column.proposal is none) == values.is_empty()
  proposal = column.proposal else return
  expect column.candidates.has(proposal)
  expect would_do(proposal.kind, values, percent)
  for kind in Type.all {
    is_narrower =
      narrower_pairs.has((kind, proposal.kind)) or (proposal.kind == :text and kind != :text)
    if is_narrower { expect not would_do(kind, values, percent) }
  }
}

fn check_patterns(column: ColumnReport, values: [Entry], tracked: Int, shown: Int) {
  lines = column.patterns
  expect lines.size <= min(tracked, shown)
  expect Set.of(lines.map(line => "{line.pattern}")).size == lines.size
  expect lines.map(line => (-line.count, line.example.row)).is_sorted()

  distinct = Set.of(values.map(entry => entry.cell.patterns)).size
  if distinct <= tracked { expect lines.all(line => line.max_missed == 0) }
  if distinct <= min(tracked, shown) { expect lines.all(line => line.pattern.detail == :exact) }

  for line in lines {
    pattern = "{line.pattern}"
    matching = values.filter(entry => entry.cell.patterns.words().has(pattern))
    expect line.count > 0 and matching.any(entry => entry.example() == line.example)

    // Patterns form a tree. So the values can be shared out among lines that they match if no line,
    // with the more detailed ones under it, counts more values than match it.
    counted = lines.sum(other => {
      is_under = Int(other.pattern.detail) <= Int(line.pattern.detail)
        and matching.any(entry => entry.example() == other.example)
      if is_under { other.count } else { 0 }
    })

    expect matching.size - line.max_missed <= counted <= matching.size
  }
}
