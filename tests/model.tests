// Compares profiles, merged in any arrangement, with models of types and of patterns that keep
// every row. What each value fits and matches comes from tests/reference.tests, so the models share
// no code with the package.

import profiler {
  ColumnReport, DateLayout, Example, Layouts, NumberLayout, Options, Profile, Tolerance, Type,
}
import random
import ./columns { in_parts, one_column, split_at }
import ./generators {
  Cell, Few, FewLines, Limit, Local, Percent, Repeats, Step, drawn_column, drawn_mixture, is_blank,
}
import ./pattern_model { check_patterns }
import ./reference { Entry }
import ./type_model { check_types }

test "the reference agrees with what's written out by hand" {
  cell = each(Cell.all)
  expect is_blank(cell.value) == cell.types.is_empty()
  if is_blank(cell.value) { return }
  for kind in Type.all {
    expect reference.fits(kind, cell.value) == cell.types.words().has(kind.name)
  }

  expect reference.has_leading_zero(cell.value) == (cell == :zero_first)

  var patterns = reference.patterns(cell.value)
  patterns.dedup()
  expect patterns.join(" ") == cell.patterns
}

// The nonblank values of a column that has no skipped rows.
fn entries_of(values: [Text], layouts: Layouts = Layouts {}) -> List<Entry> {
  List
    .filled_by(values.size, index => Example { row: index + 1, value: values[index] })
    .filter(example => not is_blank(example.value))
    .map(example => Entry.of(example, layouts))
}

fn join_last(edit parts: List<Profile>) {
  later = parts.remove(parts.size - 1)
  parts[parts.size - 1].merge(later)
}

fn check_lengths(column: ColumnReport, values: [Entry]) {
  lengths = column.lengths.flat_map(each => List.filled(each.count, each.length))
  expect lengths == values.map(entry => entry.example.value.char_count()).sorted()
}

test "a profile agrees with a list of all its rows" (
  steps: List<Step>,
  max_examples: Few,
  tracked: Limit,
  shown: Limit,
  percent: Percent,
  number_layout: NumberLayout?,
  date_layout: DateLayout?,
) {
  options = Options { max_examples, max_tracked_patterns: tracked, blank_markers: ["NULL"] }
  var parts: List<Profile> = [Profile.new(["left", "right"], options)]
  var left = List<Example>(), right = List<Example>(), row = 0
  for step in steps {
    match step {
      :rows(first, second, repeats) => for _ in 0..repeats {
        parts[parts.size - 1].add([first.written(), second.value])
        row += 1
        left.push(Example { row, value: first.written() })
        right.push(Example { row, value: second.value })
      }
      :skip => {
        parts[parts.size - 1].skip()
        row += 1
      }
      :split => parts.push(Profile.new(["left", "right"], options))
      :join => if parts.size > 1 { join_last(edit parts) }
    }
  }

  while parts.size > 1 { join_last(edit parts) }

  report = parts[0].report(Tolerance.units(percent * 10_000_000), shown, number_layout, date_layout)
  expect report.rows == left.size and report.skipped_rows == row - left.size
  for index, entries in [left, right] {
    column = report.columns[index]
    values =
      entries.filter(each => not is_blank(each.value)).map(each => Entry.of(each, column.layouts))
    expect column.nonblanks == values.size and column.blanks == entries.size - values.size
    expect column.patterns.sum(line => line.count) + column.blanks == report.rows
    check_lengths(column, values)
    check_types(column, values, percent, max_examples, number_layout, date_layout)
    check_patterns(column, values, tracked, shown)
  }
}

test "merging any text's profiles gives what one pass does" (
  earlier: List<Text>,
  later: List<Text>,
  max_examples: Few,
  tracked: Limit,
  tolerance: Tolerance,
) {
  options = Options { max_examples, max_tracked_patterns: tracked }
  merged = split_at(earlier.size, earlier + later, options)
  whole = one_column(earlier + later, options)

  (found, expected) = (merged.report(tolerance), whole.report(tolerance))
  expect ColumnReport { ..found.columns[0], patterns: [] }
    == ColumnReport { ..expected.columns[0], patterns: [] }
  if whole.rows <= tracked { expect found == expected }
}

test "a short column in mixed layouts agrees with the model, however it's split" (
  parts: [[Local?; 2]; 3],
  max_examples: Few,
  percent: Percent,
) {
  options = Options { max_examples }
  written = parts.map(part => part.filter_map(local => some(Text((try local).value))))
  values = written.flat_map(part => part)
  tolerance = Tolerance.units(percent * 10_000_000)
  column = in_parts(written, options).report(tolerance).columns[0]
  expect column == one_column(values, options).report(tolerance).columns[0]
  check_types(column, entries_of(values, column.layouts), percent, max_examples)
}

test "patterns that don't all fit in a report keep as much detail as their values share" (
  runs: List<(Cell, Repeats)>,
  shown: FewLines,
) {
  values = runs.flat_map(((cell, repeats)) => List.filled(repeats, Text(cell.value)))
  column = one_column(values, Options { blank_markers: ["NULL"] }).report(1, shown).columns[0]
  check_patterns(column, entries_of(values), Cell.all.size, shown)
}

test "merging shows the same patterns as one pass, ties included" (
  parts: List<List<Cell>>,
  shown: FewLines,
) {
  // There's only just room to track every pattern.
  cells = parts.flat_map(part => part).filter(cell => not is_blank(cell.value))
  tracked = max(1, Set.of(cells.map(cell => cell.patterns)).size)
  options = Options { max_tracked_patterns: tracked, blank_markers: ["NULL"] }
  written = parts.map(part => part.map(cell => Text(cell.value)))
  expect in_parts(written, options).report(1, shown)
    == one_column(written.flat_map(part => part), options).report(1, shown)
}

// Profiles a drawn column in parts, and merges them.
fn check_drawn_column(seed: u64, tracked: Int) {
  var rng = random.new(seed)
  values = drawn_column(edit rng)
  parts = values.chunks(1 + rng.below(120)).map(part => copy part)
  profile = in_parts(parts, Options { max_tracked_patterns: tracked })
  entries = entries_of(values)
  for shown in [1, 2, 3, 4, 5, 6, 7, 8, 9, 10, tracked + 1] {
    check_patterns(profile.report(1, shown).columns[0], entries, tracked, shown)
  }
}

test "families of patterns share their lines as in the model" {
  for seed in 0..150 { check_drawn_column(u64(seed), 256) }
}

test "families of patterns that can't all be tracked don't mislead" {
  for seed in 0..150 {
    check_drawn_column(u64(seed), [4, 15, 16, 16, 17, 24][seed % 6])
  }
}

test "with 16 patterns tracked, there's room for every line of classes" (seed: u64) {
  options = Options { max_tracked_patterns: 16 }
  var rng = random.new(seed), profile = one_column([], options)
  for _ in 0..4 {
    later = List.filled_by(rng.below(100), _ => drawn_mixture(edit rng))
    profile.merge(one_column(later, options))
    expect profile.report(1, 16).columns[0].patterns.all(line => line.pattern.detail != :anything)
  }
}
