// Checks a column's layouts, rivals, candidates, proposal and near miss against a list of all its
// values.

import profiler { ColumnReport, DateLayout, DateRival, Layouts, NumberLayout, NumberRival, Type }
import ./reference { Entry }

pub fn check_types(
  column: ColumnReport,
  values: [Entry],
  percent: Int,
  max_examples: Size,
  number_layout: NumberLayout? = none,
  date_layout: DateLayout? = none,
) {
  check_layouts(column, values, number_layout, date_layout)
  expect column.number_rivals
    == if number_layout is none { number_rivals(column, values, percent) } else { [] }
  expect column.date_rivals
    == if date_layout is none { date_rivals(column, values, percent) } else { [] }
  check_candidates(column, values, max_examples)
  check_proposal(column, values, percent)
  check_near_miss(column, values)
}

fn count_fitting(values: [Entry], kind: Type, layouts: Layouts) -> Int {
  values.count(entry => reference.fits(kind, entry.example.value, layouts))
}

fn check_layouts(
  column: ColumnReport,
  values: [Entry],
  number_layout: NumberLayout?,
  date_layout: DateLayout?,
) {
  numbers = NumberLayout.all.sorted_by(number => -count_fitting(values, :float, Layouts { number }))
  dates = DateLayout.all.sorted_by(date => -count_fitting(values, :datetime, Layouts { date }))
  expect column.layouts
    == Layouts { number: number_layout else numbers[0], date: date_layout else dates[0] }
}

expect NumberLayout.all.map(layout => "{layout}") == ["1234.5", "1,234.5", "1.234,5"]
expect DateLayout.all.map(layout => "{layout}") == ["Y-M-D", "M/D/Y", "D/M/Y", "D.M.Y"]

fn fits_enough(
  column: ColumnReport,
  values: [Entry],
  kind: Type,
  other: Layouts,
  percent: Int,
) -> Bool {
  count = count_fitting(values, kind, other)
  count == count_fitting(values, kind, column.layouts) or 100 * count >= percent * values.size
}

fn number_rivals(column: ColumnReport, values: [Entry], percent: Int) -> List<NumberRival> {
  NumberLayout.all
    .filter(number => fits_enough(column, values, :float, Layouts { number }, percent))
    .filter_map(layout => {
      first = try values.first_where(entry => {
        reference.magnitude(entry.example.value, column.layouts.number) is some(chosen)
          and reference.magnitude(entry.example.value, layout) is some(other)
          and chosen != other
      })

      some(NumberRival { layout, example: first.example })
    })
}

fn date_rivals(column: ColumnReport, values: [Entry], percent: Int) -> List<DateRival> {
  DateLayout.all
    .filter(date => fits_enough(column, values, :datetime, Layouts { date }, percent))
    .filter_map(layout => {
      first = try values.first_where(entry => {
        reference.day(entry.example.value, column.layouts.date) is some(chosen)
          and reference.day(entry.example.value, layout) is some(other)
          and chosen != other
      })

      some(DateRival { layout, example: first.example })
    })
}

fn check_candidates(column: ColumnReport, values: [Entry], max_examples: Size) {
  expect column.candidates.map(each => each.kind) == Type.all
  for candidate in column.candidates {
    failing = values.filter(entry => not entry.types.has(candidate.kind)).map(each => each.example)
    expect candidate.fitting == values.size - failing.size
    expect candidate.exceptions.count == failing.size
    expect candidate.exceptions.first == failing.first_items(max_examples)
  }

  with_zero = values.filter(entry => entry.has_leading_zero).map(each => each.example)
  expect column.leading_zeros.count == with_zero.size
  expect column.leading_zeros.first == with_zero.first_items(max_examples)

  negatives = values
    .map(each => each.example)
    .filter(each => reference.is_number_in_parentheses(each.value, column.layouts))
  expect column.in_parentheses.count == negatives.size
  expect column.in_parentheses.first == negatives.first_items(1)
}

fn is_ruled_out(kind: Type, values: [Entry]) -> Bool {
  kind is :integer | :decimal | :float and values.any(entry => entry.has_leading_zero)
}

fn would_do(kind: Type, values: [Entry], percent: Int) -> Bool {
  if is_ruled_out(kind, values) { return false }

  100 * values.count(entry => entry.types.has(kind)) >= percent * values.size
}

fn check_proposal(column: ColumnReport, values: [Entry], percent: Int) {
  expect (column.proposal is none) == values.is_empty()
  proposal = column.proposal else return
  expect column.candidates.has(proposal)
  expect would_do(proposal.kind, values, percent)
  for kind in Type.all {
    if is_narrower(kind, proposal.kind) { expect not would_do(kind, values, percent) }
  }

  // Of unrelated types, it's the one that fits most, and then the first in README.md's table.
  allowed = Type.all.filter(kind => would_do(kind, values, percent))
  ranked = allowed
    .filter(kind => not allowed.any(other => is_narrower(other, kind)))
    .sorted_by(kind => -values.count(entry => entry.types.has(kind)))
  expect proposal.kind == ranked[0]
}

fn check_near_miss(column: ColumnReport, values: [Entry]) {
  ranked = Type.all
    .filter(kind => kind != :text and not is_ruled_out(kind, values))
    .filter(kind => 2 * values.count(entry => entry.types.has(kind)) > values.size)
    .sorted_by(kind => -values.count(entry => entry.types.has(kind)))
  expect column.near_miss()?.kind
    == if column.proposal?.kind == :text { ranked.first() } else { none }
}

expect Type.all.map(kind => kind.name).join(" ")
  == "boolean integer decimal float date datetime timestamp time text"

// The types that hold only some of what another does.
const narrower_pairs: [(Type, Type); 4] = [
  (:integer, :decimal),
  (:integer, :float),
  (:decimal, :float),
  (:date, :datetime),
]

fn is_narrower(kind: Type, other: Type) -> Bool {
  narrower_pairs.has((kind, other)) or (other == :text and kind != :text)
}
