// Counts a column's nonblank values by type, and proposes a type for the column.

import ./layouts { Layouts }
import ./reading {
  Reading, has_leading_zero, is_in_parentheses, reading_of, type_of, holds_leading_zero,
}
import ./sample { Example, Sample, ends_by, is_in_row_order, max_rows, renumbered }
import ./types { Type }

// The least share of a column's nonblank values that have to fit its type. 1 allows no exceptions.
pub type Tolerance = Share where 0 < it <= 1

pub type Share = Decimal(9)

const whole = Share(1).units

// Each value is counted once, under its reading, of which there are only a few dozen. Every
// reading keeps examples, since which values are exceptions isn't known until a report is asked
// for.
pub type TypeCounts {
  by_reading: Map<Reading, Sample> = Map(),
  pub readonly leading_zeros: Sample = Sample {},
  pub readonly total: Size = 0,
  pub readonly max_examples: Size,
  pub readonly entries: ProofOnly<List<Example>> = proof_only([]),  // All that have gone by.
}
  claim @total == @entries.size and is_in_row_order(@entries)
  claim every entry in @entries { entry.row >= 1 }
  claim @leading_zeros.is_of(with_leading_zeros(@entries), @max_examples)
  claim every entry in @entries { @by_reading.has(reading_of(entry.value)) }
  claim every reading: Reading {
    sample_of(@by_reading, reading).is_of(read_as(@entries, reading), kept(@max_examples))
  }

// A rival layout and the numbers in parentheses need an example, even if no exceptions are shown.
fn kept(max_examples: Size) -> Size { max(max_examples, 1) }

pub spec fn TypeCounts.values(self) -> [Text] { @entries.map(entry => entry.value) }

spec fn sample_of(by_reading: Map<Reading, Sample>, reading: Reading) -> Sample {
  by_reading.get(reading) else Sample {}
}

spec fn read_as(entries: [Example], reading: Reading) -> [Example] {
  entries.filter(entry => reading_of(entry.value) == reading)
}

pub spec fn failing(entries: [Example], candidate: Type, layouts: Layouts) -> [Example] {
  entries.filter(entry => not candidate.includes(type_of(entry.value, layouts)))
}

pub spec fn differing(entries: [Example], a: Layouts, b: Layouts) -> [Example] {
  entries.filter(entry => reading_of(entry.value).differs_between(a, b))
}

pub spec fn numbers_in_parentheses(entries: [Example], layouts: Layouts) -> [Example] {
  entries.filter(
    entry => is_in_parentheses(entry.value) and Type.float.includes(type_of(entry.value, layouts))
  )
}

pub spec fn with_leading_zeros(entries: [Example]) -> [Example] {
  entries.filter(entry => holds_leading_zero(entry.value))
}

pub fn TypeCounts.new(max_examples: Size) -> TypeCounts {
  claim result.entries == [] and result.max_examples == max_examples

  TypeCounts { max_examples }
}

pub fn TypeCounts.add(edit self, row: Size, value: Str) {
  proved require @total < max_rows, row >= 1 and ends_by(@entries, row - 1)
  claim @entries == old @entries + [Example { row, value }]
  claim @max_examples == old @max_examples

  @by_reading.get_or_insert(Reading.of(value), Sample {}).add(row, value, kept(@max_examples))
  if has_leading_zero(value) { @leading_zeros.add(row, value, @max_examples) }
  @total += 1
  @entries = proof_only(@entries + [Example { row, value }])
}

// Adds the counts of rows that come after the first `earlier_rows`.
pub fn TypeCounts.merge(edit self, later: TypeCounts, earlier_rows: Size) {
  proved require @max_examples == later.max_examples, @total + later.total <= max_rows
  proved require ends_by(@entries, earlier_rows), ends_by(later.entries, max_rows - earlier_rows)
  claim @entries == old @entries + renumbered(later.entries, earlier_rows)
  claim @max_examples == old @max_examples

  for reading, other in later.by_reading {
    invariant every each: Reading {
      if later.by_reading.has(each) and not _rest.has(each) {
        @by_reading.has(each)
          and sample_of(@by_reading, each).is_merged(
            sample_of(old @by_reading, each),
            sample_of(later.by_reading, each),
            earlier_rows,
            kept(@max_examples),
          )
      } else {
        identical(@by_reading.get(each), (old @by_reading).get(each))
      }
    }

    prove other.is_of(read_as(later.entries, reading), kept(@max_examples))
    @by_reading.get_or_insert(reading, Sample {}).merge(other, earlier_rows, kept(@max_examples))
  }

  @leading_zeros.merge(later.leading_zeros, earlier_rows, @max_examples)
  @total += later.total
  @entries = proof_only(@entries + renumbered(later.entries, earlier_rows))

  proof sample.merging_keeps_first(
    @leading_zeros,
    old @leading_zeros,
    later.leading_zeros,
    old @entries,
    later.entries,
    value => holds_leading_zero(value),
    earlier_rows,
    @max_examples,
  )
  prove every reading: Reading {
    sample_of(@by_reading, reading).is_of(read_as(@entries, reading), kept(@max_examples))
  } by {
    sample.merging_keeps_first(
      sample_of(@by_reading, reading),
      sample_of(old @by_reading, reading),
      sample_of(later.by_reading, reading),
      old @entries,
      later.entries,
      value => reading_of(value) == reading,
      earlier_rows,
      kept(@max_examples),
    )
  }
}

// How many of the values fit a type.
pub fn TypeCounts.fitting(self, candidate: Type, layouts: Layouts) -> Int {
  claim result == @values().count(value => candidate.includes(type_of(value, layouts)))

  @sample_where(0, reading => candidate.includes(reading.type_in(layouts))).count
}

// The values that don't fit a type.
pub fn TypeCounts.exceptions(self, candidate: Type, layouts: Layouts) -> Sample {
  claim result.is_of(failing(@entries, candidate, layouts), @max_examples)

  @sample_where(@max_examples, reading => not candidate.includes(reading.type_in(layouts)))
}

// The first value that fits both, but means a different number or day in each.
pub fn TypeCounts.first_difference(self, a: Layouts, b: Layouts) -> Example? {
  claim result == differing(@entries, a, b).first()

  found = @sample_where(1, reading => reading.differs_between(a, b))
  found.first.first()
}

// The values in parentheses that are numbers in these layouts. Just the first is kept.
pub fn TypeCounts.in_parentheses(self, layouts: Layouts) -> Sample {
  claim result.is_of(numbers_in_parentheses(@entries, layouts), 1)

  @sample_where(1, reading => reading.in_parentheses and reading.type_in(layouts).is_number())
}

// Counts the values whose readings pass a test, and copies only the first few.
fn TypeCounts.sample_where(self, max_examples: Size, keep: pure fn(Reading) -> Bool) -> Sample {
  proved require max_examples <= kept(@max_examples)
  claim result.is_of(@entries.filter(entry => keep(reading_of(entry.value))), max_examples)

  var found = Sample {}
  spec var taken: [Reading] = []
  for reading, each in @by_reading {
    invariant every other: Reading {
      taken.has(other) == (keep(other) and @by_reading.has(other) and not _rest.has(other))
    }

    invariant found.is_of(read_among(@entries, taken), max_examples)

    if keep(reading) {
      proof one_more_reading(@entries, taken, reading)
      spec taken = taken + [reading]
      spec both = read_among(@entries, taken)
      proof sample.parts_have_first(
        found,
        each,
        both,
        entry => reading_of(entry.value) == reading,
        max_examples,
      )
      found.interleave(each, max_examples, proof_only(both))
    }
  }

  prove read_among(@entries, taken) == @entries.filter(entry => keep(reading_of(entry.value)))
  found
}

// The entries that have any of these readings.
spec fn read_among(entries: [Example], readings: [Reading]) -> [Example] {
  claim if is_in_row_order(entries) { is_in_row_order(result) }

  entries.filter(entry => readings.has(reading_of(entry.value)))
}

proof fn one_more_reading(entries: [Example], taken: [Reading], reading: Reading) {
  require not taken.has(reading)

  spec before = read_among(entries, taken)
  spec after = read_among(entries, taken + [reading])

  claim after.filter(entry => reading_of(entry.value) != reading) == before
  claim read_as(after, reading) == read_as(entries, reading)
  claim after.size == before.size + read_as(entries, reading).size
}

// Returns the narrowest type that's allowed, or none if there are no values to go by.
pub fn TypeCounts.propose(self, tolerance: Tolerance, layouts: Layouts) -> Type? {
  claim is_right_proposal(result, @values(), tolerance, layouts)

  if @total == 0 { return none }
  allowed = Type.all.filter(each => @allows(each, tolerance, layouts))
  narrowest = allowed.filter(each => not allowed.any(other => other.is_narrower_than(each)))

  // Text is always allowed, so some type is left. These steps spare the prover a long search.
  prove allowed.has(:text)
  prove narrowest.size > 0

  // At a tolerance of a half or less, unrelated types such as integer and date can both be left.
  narrowest.max_by(each => @fitting(each, layouts))
}

fn TypeCounts.allows(self, candidate: Type, tolerance: Tolerance, layouts: Layouts) -> Bool {
  claim result == would_do(candidate, @values(), tolerance, layouts)

  if is_ruled_out(candidate, @leading_zeros) { return false }
  meets(tolerance, @fitting(candidate, layouts), @total)
}

// No tolerance excuses a leading zero. An import would silently drop it, and not fail.
pub fn is_ruled_out(candidate: Type, leading_zeros: Sample) -> Bool {
  candidate.is_number() and leading_zeros.count > 0
}

// This compares whole numbers, so that a share that's exactly at the tolerance meets it.
pub fn meets(tolerance: Tolerance, fitting: Int, total: Int) -> Bool {
  i128(fitting) * whole >= i128(total) * tolerance.units
}

// The rules for a proposal, in terms of all the nonblank values that have gone by.
pub spec fn is_right_proposal(
  proposal: Type?,
  values: [Text],
  tolerance: Tolerance,
  layouts: Layouts,
) -> Bool {
  kind = proposal else return values.size == 0
  values.size > 0 and would_do(kind, values, tolerance, layouts) and every other: Type {
    not (other.is_narrower_than(kind) and would_do(other, values, tolerance, layouts))
  }
}

pub spec fn would_do(kind: Type, values: [Text], tolerance: Tolerance, layouts: Layouts) -> Bool {
  values.count(value => kind.includes(type_of(value, layouts))) * 1_000_000_000
      >= values.size * tolerance.units
    and not (kind.is_number() and any value in values { holds_leading_zero(value) })
}

// If every value fits a number type, so does every value in parentheses.
pub proof fn all_parentheses_are_numbers(entries: [Example], kind: Type, layouts: Layouts) {
  spec values = entries.map(entry => entry.value)

  claim if kind.is_number() and would_do(kind, values, 1, layouts) {
    numbers_in_parentheses(entries, layouts).size == values.count(value => is_in_parentheses(value))
  }
}
