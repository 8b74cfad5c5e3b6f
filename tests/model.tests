// Compares profiles, merged in any arrangement, with a model that keeps every row. What each value
// fits and matches comes from tests/reference.tests, so the model shares no code with the package.

import profiler {
  ColumnReport, DateLayout, DateRival, Example, Layouts, NumberLayout, NumberRival, Options,
  PatternCount, Profile, Tolerance, Type,
}
import random
import ./reference

// Generated values are made from these.
table Cell   | value: Str             | types: Str                   | patterns: Str {
  empty      | ""                     | ""                           | ""
  spaces     | "  "                   | ""                           | ""
  marker     | "NULL"                 | ""                           | ""
  one        | "1"                    | "integer decimal float text" | "9 9+ [9]+ *"
  dozen      | "12"                   | "integer decimal float text" | "99 9+ [9]+ *"
  thousand   | "1000"                 | "integer decimal float text" | "9999 9+ [9]+ *"
  negative   | "-5"                   | "integer decimal float text" | "-9 -9+ [9#]+ *"
  debit      | "(5)"                  | "integer decimal float text" | "(9) (9+) [9#]+ *"
  padded     | "007"                  | "text"                       | "999 9+ [9]+ *"
  phone      | "+4512345678"          | "text"                       | `\+9{10} \+9+ [9#]+ *`
  price      | "9.99"                 | "decimal float text"         | "9.99 9+.9+ [9#]+ *"
  half       | "0.5"                  | "decimal float text"         | "9.9 9+.9+ [9#]+ *"
  million    | "1e6"                  | "float text"                 | "9A9 9+A+9+ [A9]+ *"
  yes        | "yes"                  | "boolean text"               | "AAA A+ [A]+ *"
  day        | "2027-01-06"           | "date datetime text"         | "9999-99-99 9+-9+-9+ [9#]+ *"
  morning    | "2027-01-06 09:00"     | "datetime text"              | "9999-99-99␣99:99 9+-9+-9+␣9+:9+ [9␣#]+ *"
  instant    | "2027-01-06T09:00:00Z" | "timestamp text"             | "9999-99-99A99:99:99A 9+-9+-9+A+9+:9+:9+A+ [A9#]+ *"
  noon       | "12:00"                | "time text"                  | "99:99 9+:9+ [9#]+ *"
  code       | "AB1234"               | "text"                       | "AA9999 A+9+ [A9]+ *"
  short_code | "X1"                   | "text"                       | "A9 A+9+ [A9]+ *"
  name       | "Zoë"                  | "text"                       | "AAA A+ [A]+ *"
  dash       | "-"                    | "text"                       | "- [#]+ *"
}

// The types that hold only some of what another does.
const narrower_pairs: [(Type, Type); 4] = [
  (:integer, :decimal),
  (:integer, :float),
  (:decimal, :float),
  (:date, :datetime),
]

test "the reference agrees with what's written out by hand" {
  cell = each(Cell.all)
  expect is_blank(cell.value) == cell.types.is_empty()
  if is_blank(cell.value) { return }
  for kind in Type.all {
    expect reference.fits(kind, cell.value) == cell.types.words().has(kind.name)
  }

  expect reference.is_padded(cell.value) == (cell == :padded)

  var patterns = reference.patterns(cell.value)
  patterns.dedup()
  expect patterns.join(" ") == cell.patterns
}

fn is_blank(value: Str) -> Bool { value == "NULL" or value.bytes.all(byte => byte == ' ') }

// Values that fit only a local layout, or that the layouts read differently.
table Local            | value: Str {
  point_or_group       | "1.500"
  comma_or_group       | "-12,000"
  either_float         | "2.250e3"
  too_large_if_grouped | "1,500e306"
  too_small_for_float  | "1.500e-999"
  never_grouped        | "0.500"
  comma_groups         | "1,008.15"
  point_groups         | "1.234.567"
  decimal_comma        | "0,5"
  either_debit         | "(1.500)"
  grouped_debit        | "(1,008.15)"
  comma_debit          | "(12,5)"
  whole_debit          | "(7)"
  padded               | "012,345"
  either_day           | "03/04/2027"
  either_morning       | "1/6/2027 9:30"
  same_day             | "1/01/2027"
  month_first          | "12/25/2019"
  day_first            | "25/06/2027"
  dotted               | "6.1.2027"
}

type Printable = u8 where ' ' <= it <= '~'

type Value =
  | known(Cell)
  | local(Local)
  | joined(Cell, Cell)
  | mistyped(Cell, u8, Printable)
  | number(Int)

fn Value.written(self) -> Text {
  match self {
    :known(cell) => cell.value
    :local(local) => local.value
    :joined(first, second) => "{first.value}{second.value}"
    :mistyped(cell, place, typed) => {
      var chars = cell.value.char_list()
      at = Int(place) % (chars.size + 1)
      if at < chars.size { chars[at] = Char(typed) } else { chars.push(Char(typed)) }
      chars.map(char => "{char}").join("")
    }
    :number(number) => "{number}"
  }
}

// A nonblank value, and what the reference says of it.
data Entry { example: Example, types: List<Type>, is_padded: Bool, patterns: List<Text> }

fn Entry.of(example: Example, layouts: Layouts = Layouts {}) -> Entry {
  Entry {
    example,
    types: Type.all.filter(kind => reference.fits(kind, example.value, layouts)),
    is_padded: reference.is_padded(example.value),
    patterns: reference.patterns(example.value),
  }
}

type Repeats = Int where 1 <= it <= 6

// The right column has only the known values, so that they often repeat and tie.
// `split` starts a new profile, and `join` merges the newest into the one before it.
type Step = rows(Value, Cell, Repeats) | skip | split | join

type Few = Int where 0 <= it <= 3
type Limit = Int where 1 <= it <= 24
type Percent = Int where 1 <= it <= 100

test "a profile agrees with a list of all its rows" (
  steps: List<Step>,
  max_examples: Few,
  tracked: Limit,
  shown: Limit,
  percent: Percent,
  number_layout: NumberLayout?,
  date_layout: DateLayout?,
) {
  options = Options { max_examples, max_tracked_patterns: tracked, blank_markers: ["NULL"] }
  var parts: List<Profile> = [Profile.new(["left", "right"], options)]
  var left = List<Example>(), right = List<Example>(), row = 0
  for step in steps {
    match step {
      :rows(first, second, repeats) => for _ in 0..repeats {
        parts[parts.size - 1].add([first.written(), second.value])
        row += 1
        left.push(Example { row, value: first.written() })
        right.push(Example { row, value: second.value })
      }
      :skip => {
        parts[parts.size - 1].skip()
        row += 1
      }
      :split => parts.push(Profile.new(["left", "right"], options))
      :join => if parts.size > 1 { join_last(edit parts) }
    }
  }

  while parts.size > 1 { join_last(edit parts) }

  report = parts[0].report(Tolerance.units(percent * 10_000_000), shown, number_layout, date_layout)
  expect report.rows == left.size and report.skipped_rows == row - left.size
  for index, entries in [left, right] {
    column = report.columns[index]
    values =
      entries.filter(each => not is_blank(each.value)).map(each => Entry.of(each, column.layouts))
    expect column.nonblanks == values.size and column.blanks == entries.size - values.size
    expect column.patterns.sum(line => line.count) + column.blanks == report.rows
    check_lengths(column, values)
    check_layouts(column, values, number_layout, date_layout)
    expect column.number_rivals
      == if number_layout is none { number_rivals(column, values, percent) } else { [] }
    expect column.date_rivals
      == if date_layout is none { date_rivals(column, values, percent) } else { [] }
    check_candidates(column, values, max_examples)
    check_proposal(column, values, percent)
    check_near_miss(column, values)
    check_patterns(column, values, tracked, shown)
  }
}

test "merging any text's profiles gives what one pass does" (
  earlier: List<Text>,
  later: List<Text>,
  max_examples: Few,
  tracked: Limit,
  tolerance: Tolerance,
) {
  empty = Profile.new(["only"], Options { max_examples, max_tracked_patterns: tracked })
  var merged = copy empty, rest = copy empty, whole = copy empty
  for value in earlier { merged.add([value]) }
  for value in later { rest.add([value]) }
  for value in earlier + later { whole.add([value]) }
  merged.merge(rest)

  (found, expected) = (merged.report(tolerance), whole.report(tolerance))
  expect ColumnReport { ..found.columns[0], patterns: [] }
    == ColumnReport { ..expected.columns[0], patterns: [] }
  if whole.rows <= tracked { expect found == expected }
}

test "a short column in mixed layouts agrees with the model, however it's split" (
  parts: [[Local?; 2]; 3],
  max_examples: Few,
  percent: Percent,
) {
  empty = Profile.new(["only"], Options { max_examples })
  var merged = copy empty, whole = copy empty, examples = List<Example>()
  for part in parts {
    var later = copy empty
    for local in part.filter_map(each => each) {
      later.add([local.value])
      whole.add([local.value])
      examples.push(Example { row: whole.rows, value: local.value })
    }

    merged.merge(later)
  }

  tolerance = Tolerance.units(percent * 10_000_000)
  column = merged.report(tolerance).columns[0]
  expect column == whole.report(tolerance).columns[0]
  values = examples.map(example => Entry.of(example, column.layouts))
  check_layouts(column, values, none, none)
  expect column.number_rivals == number_rivals(column, values, percent)
  expect column.date_rivals == date_rivals(column, values, percent)
  check_candidates(column, values, max_examples)
  check_proposal(column, values, percent)
  check_near_miss(column, values)
}

type FewLines = Int where 1 <= it <= 8

test "patterns that don't all fit in a report keep as much detail as their values share" (
  runs: List<(Cell, Repeats)>,
  shown: FewLines,
) {
  var profile = Profile.new(["only"], Options { blank_markers: ["NULL"] }), values = List<Entry>()
  for (cell, repeats) in runs {
    for _ in 0..repeats {
      profile.add([cell.value])
      if is_blank(cell.value) { continue }
      values.push(Entry.of(Example { row: profile.rows, value: cell.value }))
    }
  }

  check_patterns(profile.report(1, shown).columns[0], values, Cell.all.size, shown)
}

test "merging shows the same patterns as one pass, ties included" (
  parts: List<List<Cell>>,
  shown: FewLines,
) {
  // There's only just room to track every pattern.
  cells = parts.flat_map(part => part).filter(cell => not is_blank(cell.value))
  tracked = max(1, Set.of(cells.map(cell => cell.patterns)).size)
  empty = Profile.new(["only"], Options { max_tracked_patterns: tracked, blank_markers: ["NULL"] })
  var merged = copy empty, whole = copy empty
  for part in parts {
    var later = copy empty
    for cell in part {
      later.add([cell.value])
      whole.add([cell.value])
    }

    merged.merge(later)
  }

  expect merged.report(1, shown) == whole.report(1, shown)
}

// A column whose values come in families, so that its lines often cover one another.
fn drawn_column(edit rng: random.Rng) -> List<Text> {
  forms = "a@a a.a a/a a 1 1-1 1.1 a1 1a a-1 a_a a_1 1_1 a_a. -".words().list()
  var values = List<Text>()
  for _ in 0..1 + rng.below(10) {
    form = forms[rng.below(forms.size)].replace("_", " ")
    most_repeats = 1 + rng.below(5)
    for _ in 0..1 + rng.below(6) {
      value = form.chars.map(char => "{char}".repeat(1 + rng.below(3))).join("")
      values.grow_by(1 + rng.below(most_repeats), value)
    }
  }

  if rng.below(2) == 0 { rng.shuffle(edit values) }
  values
}

// Profiles a drawn column in parts, and merges them.
fn check_drawn_column(seed: u64, tracked: Int) {
  var rng = random.new(seed)
  empty = Profile.new(["only"], Options { max_tracked_patterns: tracked })
  var profile = copy empty, values = List<Entry>()
  for part in drawn_column(edit rng).chunks(1 + rng.below(120)) {
    var later = copy empty
    for value in part {
      later.add([value])
      values.push(Entry.of(Example { row: values.size + 1, value }))
    }

    profile.merge(later)
  }

  for shown in [1, 2, 3, 4, 5, 6, 7, 8, 9, 10, tracked + 1] {
    check_patterns(profile.report(1, shown).columns[0], values, tracked, shown)
  }
}

test "families of patterns share their lines as in the model" {
  for seed in 0..150 { check_drawn_column(u64(seed), 256) }
}

test "families of patterns that can't all be tracked don't mislead" {
  for seed in 0..150 {
    check_drawn_column(u64(seed), [4, 15, 16, 16, 17, 24][seed % 6])
  }
}

test "with 16 patterns tracked, there's room for every line of classes" (seed: u64) {
  var rng = random.new(seed), profile = Profile.new(["only"], Options { max_tracked_patterns: 16 })
  for _ in 0..4 {
    var later = Profile.new(["only"], Options { max_tracked_patterns: 16 })
    for _ in 0..rng.below(100) {
      later.add([
        List.filled_by(1 + rng.below(5), _ => ["a", "1", " ", "-"][rng.below(4)]).join(""),
      ])
    }

    profile.merge(later)
    expect profile.report(1, 16).columns[0].patterns.all(line => line.pattern.detail != :anything)
  }
}

fn join_last(edit parts: List<Profile>) {
  later = parts.remove(parts.size - 1)
  parts[parts.size - 1].merge(later)
}

fn check_lengths(column: ColumnReport, values: [Entry]) {
  lengths = column.lengths.flat_map(each => List.filled(each.count, each.length))
  expect lengths == values.map(entry => entry.example.value.char_count()).sorted()
}

fn count_fitting(values: [Entry], kind: Type, layouts: Layouts) -> Int {
  values.count(entry => reference.fits(kind, entry.example.value, layouts))
}

fn check_layouts(
  column: ColumnReport,
  values: [Entry],
  number_layout: NumberLayout?,
  date_layout: DateLayout?,
) {
  numbers = NumberLayout.all.sorted_by(number => -count_fitting(values, :float, Layouts { number }))
  dates = DateLayout.all.sorted_by(date => -count_fitting(values, :datetime, Layouts { date }))
  expect column.layouts
    == Layouts { number: number_layout else numbers[0], date: date_layout else dates[0] }
}

expect NumberLayout.all.map(layout => "{layout}") == ["1234.5", "1,234.5", "1.234,5"]
expect DateLayout.all.map(layout => "{layout}") == ["Y-M-D", "M/D/Y", "D/M/Y", "D.M.Y"]

fn fits_enough(
  column: ColumnReport,
  values: [Entry],
  kind: Type,
  other: Layouts,
  percent: Int,
) -> Bool {
  count = count_fitting(values, kind, other)
  count == count_fitting(values, kind, column.layouts) or 100 * count >= percent * values.size
}

fn number_rivals(column: ColumnReport, values: [Entry], percent: Int) -> List<NumberRival> {
  NumberLayout.all
    .filter(number => fits_enough(column, values, :float, Layouts { number }, percent))
    .filter_map(layout => {
      first = try values.first_where(entry => {
        reference.magnitude(entry.example.value, column.layouts.number) is some(chosen)
          and reference.magnitude(entry.example.value, layout) is some(other)
          and chosen != other
      })

      some(NumberRival { layout, example: first.example })
    })
}

fn date_rivals(column: ColumnReport, values: [Entry], percent: Int) -> List<DateRival> {
  DateLayout.all
    .filter(date => fits_enough(column, values, :datetime, Layouts { date }, percent))
    .filter_map(layout => {
      first = try values.first_where(entry => {
        reference.day(entry.example.value, column.layouts.date) is some(chosen)
          and reference.day(entry.example.value, layout) is some(other)
          and chosen != other
      })

      some(DateRival { layout, example: first.example })
    })
}

fn check_candidates(column: ColumnReport, values: [Entry], max_examples: Size) {
  expect column.candidates.map(each => each.kind) == Type.all
  for candidate in column.candidates {
    failing = values.filter(entry => not entry.types.has(candidate.kind)).map(each => each.example)
    expect candidate.fitting == values.size - failing.size
    expect candidate.exceptions.count == failing.size
    expect candidate.exceptions.first == failing.first_items(max_examples)
  }

  padded = values.filter(entry => entry.is_padded).map(each => each.example)
  expect column.leading_zeros.count == padded.size
  expect column.leading_zeros.first == padded.first_items(max_examples)

  negatives = values
    .map(each => each.example)
    .filter(each => reference.is_number_in_parentheses(each.value, column.layouts))
  expect column.in_parentheses.count == negatives.size
  expect column.in_parentheses.first == negatives.first_items(1)
}

fn would_lose_zeros(kind: Type, values: [Entry]) -> Bool {
  kind is :integer | :decimal | :float and values.any(entry => entry.is_padded)
}

fn would_do(kind: Type, values: [Entry], percent: Int) -> Bool {
  if would_lose_zeros(kind, values) { return false }

  100 * values.count(entry => entry.types.has(kind)) >= percent * values.size
}

fn check_proposal(column: ColumnReport, values: [Entry], percent: Int) {
  expect (column.proposal is none) == values.is_empty()
  proposal = column.proposal else return
  expect column.candidates.has(proposal)
  expect would_do(proposal.kind, values, percent)
  for kind in Type.all {
    if is_narrower(kind, proposal.kind) { expect not would_do(kind, values, percent) }
  }

  // Of unrelated types, it's the one that fits most, and then the first in README.md's table.
  allowed = Type.all.filter(kind => would_do(kind, values, percent))
  ranked = allowed
    .filter(kind => not allowed.any(other => is_narrower(other, kind)))
    .sorted_by(kind => -values.count(entry => entry.types.has(kind)))
  expect proposal.kind == ranked[0]
}

fn check_near_miss(column: ColumnReport, values: [Entry]) {
  ranked = Type.all
    .filter(kind => kind != :text and not would_lose_zeros(kind, values))
    .filter(kind => 2 * values.count(entry => entry.types.has(kind)) > values.size)
    .sorted_by(kind => -values.count(entry => entry.types.has(kind)))
  expect column.near_miss()?.kind
    == if column.proposal?.kind == :text { ranked.first() } else { none }
}

expect Type.all.map(kind => kind.name).join(" ")
  == "boolean integer decimal float date datetime timestamp time text"

fn is_narrower(kind: Type, other: Type) -> Bool {
  narrower_pairs.has((kind, other)) or (other == :text and kind != :text)
}

fn check_patterns(column: ColumnReport, values: [Entry], tracked: Int, shown: Int) {
  lines = column.patterns
  expect lines.size <= min(tracked, shown)
  expect Set.of(lines.map(line => "{line.pattern}")).size == lines.size
  expect lines.map(line => (-line.count, line.example.row)).is_sorted()

  distinct = Set.of(values.map(entry => entry.patterns[0])).size
  if distinct <= tracked {
    check_exact_patterns(lines, values)
    expect lines.map(line => (-line.count, Int(line.example.row)))
      == expected_groups(values, shown).map(group => group.rank()).sorted()

    // Whatever the rule for ties, no line is given up that the report had room for.
    expect lines.size == min(distinct, shown)
  }

  // No line makes an ordinary pattern look rare.
  minor = minor_lines(lines)
  expect minor.all(line => line.count >= line.max_missed)

  // Odd values don't go unseen for the sake of a detail, or while there's a line to spare.
  if (distinct <= tracked or tracked >= 16) and lines.any(line => "{line.pattern}" == "*") {
    expect minor.is_empty() and lines.size == shown
  }

  if distinct <= min(tracked, shown) { expect lines.all(line => line.pattern.detail == :exact) }

  for line in lines {
    pattern = "{line.pattern}"
    matching = values.filter(entry => entry.patterns.has(pattern))
    expect line.count > 0 and matching.any(entry => entry.example == line.example)

    // Patterns form a tree. So the values can be shared out among lines that they match if no line,
    // with the more detailed ones under it, counts more values than match it.
    counted = lines.sum(other => {
      is_under = Int(other.pattern.detail) <= Int(line.pattern.detail)
        and matching.any(entry => entry.example == other.example)
      if is_under { other.count } else { 0 }
    })

    expect line.max_missed <= values.size
    expect matching.size - line.max_missed <= counted <= matching.size
  }
}

// Returns the next more general of the listed patterns, other than `*`, given all that a value has.
fn covering(pattern: Str, own: [Text], listed: [Text]) -> Int? {
  at = try own.find_last_where(each => each == pattern)
  own[at + 1..].filter(each => each != "*").filter_map(each => listed.find(each)).first()
}

fn minor_lines(lines: [PatternCount]) -> List<PatternCount> {
  listed = lines.map(line => "{line.pattern}")
  lines.filter(line => {
    covering("{line.pattern}", reference.patterns(line.example.value), listed) is some(at)
      and lines[at].count > line.count
  })
}

// If every pattern could be tracked, each value is counted under the most detailed line that it
// matches, and each line has the most detailed pattern that its values share.
fn check_exact_patterns(lines: [PatternCount], values: [Entry]) {
  listed = lines.map(line => "{line.pattern}")
  for index, line in lines {
    counted = values.filter(entry => {
      entry.patterns.first_where(pattern => listed.has(pattern)) == listed[index]
    })

    expect line.count == counted.size and line.max_missed == 0
    expect line.example == counted[0].example
    expect listed[index]
      == counted[0].patterns.first_where(pattern => counted.all(each => each.patterns.has(pattern)))
  }
}

// The values that share a line, as their places in the column, in order.
data Group { places: List<Int>, first_row: Int, pattern: Text }

fn Group.of(values: [Entry], places: [Int]) -> Group {
  first = values[places.min() else panic("a group has values")]
  pattern = first.patterns.first_where(each => places.all(at => values[at].patterns.has(each)))
  Group {
    places: places.sorted(),
    first_row: first.example.row,
    pattern: pattern else panic("every value matches *"),
  }
}

// A group's count, negated, and its first row. So the rarer of two groups has the greater rank.
type Rank = (Int, Int)

fn Group.rank(self) -> Rank { (-@places.size, @first_row) }

// Minor lines give way, rarest first, until each pattern under `*` could have a line.
fn expected_groups(values: [Entry], shown: Int) -> List<Group> {
  var groups = shared_groups(values, List.filled_by(values.size, at => at), shown)
  while groups.find_where(group => group.pattern == "*") is some(at) {
    odd = groups.remove(at)
    wanted = Set.of(odd.places.map(place => values[place].patterns[0])).size
    while shown - groups.size < wanted and rarest_minor(values, groups) is some((minor, cover)) {
      groups[cover] = Group.of(values, groups[cover].places + groups[minor].places)
      _ = groups.remove(minor)
    }

    room = shown - groups.size
    groups.append(shared_groups(values, odd.places, room))
    if room == 1 { break }
  }

  groups
}

// Returns the positions of the rarest minor group and of the one that covers it.
fn rarest_minor(values: [Entry], groups: [Group]) -> (Int, Int)? {
  listed = groups.map(group => group.pattern)
  for at in List.filled_by(groups.size, at => at).sorted_by(at => groups[at].rank()).reversed() {
    group = groups[at]
    cover = covering(group.pattern, values[group.places[0]].patterns, listed) else continue
    if groups[cover].places.size > group.places.size { return (at, cover) }
  }

  none
}

// Gives up the rarest line, and then the next rarest, until the lines fit.
fn shared_groups(values: [Entry], places: [Int], shown: Int) -> List<Group> {
  var given_up: Rank = (0, 0)
  loop {
    groups = groups_kept(values, places, given_up)
    if groups.size <= shown { return groups }
    given_up = groups.map(group => group.rank()).filter(rank => rank < given_up).max()
      else panic("only one line can be *")
  }
}

// Groups the values by their most detailed patterns. A group gets a line if it's commoner than
// `given_up`, and the values that are left are grouped again with less detail.
fn groups_kept(values: [Entry], places: [Int], given_up: Rank) -> List<Group> {
  var kept = List<Group>(), left = copy places
  for detail in 0..4 {
    alike = left.group_by(at => values[at].patterns[detail])
    left.clear()
    for pattern, members in alike {
      group = Group.of(values, members)
      if group.rank() < given_up or pattern == "*" {
        kept.push(group)
      } else {
        left.extend(members)
      }
    }
  }

  kept
}
