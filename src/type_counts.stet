// Counts a column's nonblank values by type, and proposes a type for the column.

import ./sample { Example, Sample, ends_by, is_in_row_order, max_rows, renumbered }
import ./types { Type, has_leading_zero, narrowest_type, type_of, would_lose_zero }

// The least share of a column's nonblank values that have to fit its type. 1 allows no exceptions.
pub type Tolerance = Share where 0 < it <= 1

pub type Share = Decimal(9)

const whole = Share(1).units

// Each value is counted once, under its narrowest type. Every type keeps examples, since which
// values are exceptions isn't known until the last row has gone by.
pub type TypeCounts {
  by_type: [Sample; Type.all.size] = [Sample {}; Type.all.size],
  pub readonly leading_zeros: Sample = Sample {},
  pub readonly total: Size = 0,
  pub readonly max_examples: Size,
  pub readonly entries: ProofOnly<List<Example>> = proof_only([]),  // All that have gone by.
}
  claim @total == @entries.size and is_in_row_order(@entries)
  claim every entry in @entries { entry.row >= 1 }
  claim @leading_zeros.is_of(zero_padded(@entries), @max_examples)
  claim every kind: Type {
    @by_type[Int(kind)].is_of(of_type(@entries, kind), @max_examples)
  }

pub spec fn TypeCounts.values(self) -> [Text] { @entries.map(entry => entry.value) }

spec fn of_type(entries: [Example], kind: Type) -> [Example] {
  entries.filter(entry => type_of(entry.value) == kind)
}

pub spec fn failing(entries: [Example], candidate: Type) -> [Example] {
  entries.filter(entry => not candidate.includes(type_of(entry.value)))
}

pub spec fn zero_padded(entries: [Example]) -> [Example] {
  entries.filter(entry => would_lose_zero(entry.value))
}

pub fn TypeCounts.new(max_examples: Size) -> TypeCounts {
  claim result.entries == [] and result.max_examples == max_examples

  TypeCounts { max_examples }
}

pub fn TypeCounts.add(edit self, row: Size, value: Str) {
  proved require @total < max_rows, row >= 1 and ends_by(@entries, row - 1)
  claim @entries == old @entries + [Example { row, value }]
  claim @max_examples == old @max_examples

  @by_type[Int(narrowest_type(value))].add(row, value, @max_examples)
  if has_leading_zero(value) { @leading_zeros.add(row, value, @max_examples) }
  @total += 1
  @entries = proof_only(@entries + [Example { row, value }])
}

// Adds the counts of rows that come after the first `earlier_rows`.
pub fn TypeCounts.merge(edit self, later: TypeCounts, earlier_rows: Size) {
  proved require @max_examples == later.max_examples, @total + later.total <= max_rows
  proved require ends_by(@entries, earlier_rows), ends_by(later.entries, max_rows - earlier_rows)
  claim @entries == old @entries + renumbered(later.entries, earlier_rows)
  claim @max_examples == old @max_examples

  for index, other in later.by_type {
    invariant every at in 0..index {
      @by_type[at].is_joined((old @by_type)[at], later.by_type[at], earlier_rows, @max_examples)
    }

    invariant every at in index..Type.all.size { identical(@by_type[at], (old @by_type)[at]) }

    prove other.is_of(of_type(later.entries, Type.all[index]), @max_examples)
    @by_type[index].append(other, earlier_rows, @max_examples)
  }

  @leading_zeros.append(later.leading_zeros, earlier_rows, @max_examples)
  @total += later.total
  @entries = proof_only(@entries + renumbered(later.entries, earlier_rows))

  proof sample.joining_keeps_first(
    @leading_zeros,
    old @leading_zeros,
    later.leading_zeros,
    old @entries,
    later.entries,
    value => would_lose_zero(value),
    earlier_rows,
    @max_examples,
  )
  prove every kind: Type {
    @by_type[Int(kind)].is_of(of_type(@entries, kind), @max_examples)
  } by {
    sample.joining_keeps_first(
      @by_type[Int(kind)],
      (old @by_type)[Int(kind)],
      later.by_type[Int(kind)],
      old @entries,
      later.entries,
      value => type_of(value) == kind,
      earlier_rows,
      @max_examples,
    )
  }
}

// How many of the values fit a type.
pub fn TypeCounts.fitting(self, candidate: Type) -> Int {
  claim result == @values().count(value => candidate.includes(type_of(value)))

  prove every kind: Type {
    @by_type[Int(kind)].count == @values().count(value => type_of(value) == kind)
  }

  Type.all.sum(each => if candidate.includes(each) { @by_type[Int(each)].count } else { 0 })
}

// The values that don't fit a type.
pub fn TypeCounts.exceptions(self, candidate: Type) -> Sample {
  claim result.is_of(failing(@entries, candidate), @max_examples)

  var exceptions = Sample {}
  for done, each in Type.all {
    invariant exceptions.is_of(failing_among(@entries, candidate, done), @max_examples)

    spec both = failing_among(@entries, candidate, done + 1)
    prove Int(each) == done
    proof one_more_type(@entries, candidate, each)
    if not candidate.includes(each) {
      proof sample.parts_have_first(
        exceptions,
        @by_type[Int(each)],
        both,
        entry => type_of(entry.value) == each,
        @max_examples,
      )
      exceptions.merge(@by_type[Int(each)], @max_examples, proof_only(both))
    }
  }

  prove failing_among(@entries, candidate, Type.all.size) == failing(@entries, candidate)
  exceptions
}

// The failing entries whose own types are among the first `kinds` of `Type.all`.
spec fn failing_among(entries: [Example], candidate: Type, kinds: Int) -> [Example] {
  claim if is_in_row_order(entries) { is_in_row_order(result) }

  entries.filter(
    entry => not candidate.includes(type_of(entry.value)) and Int(type_of(entry.value)) < kinds
  )
}

proof fn one_more_type(entries: [Example], candidate: Type, kind: Type) {
  spec before = failing_among(entries, candidate, Int(kind))
  spec after = failing_among(entries, candidate, Int(kind) + 1)

  claim if candidate.includes(kind) { after == before }
  claim after.filter(entry => type_of(entry.value) != kind) == before
  claim if not candidate.includes(kind) { of_type(after, kind) == of_type(entries, kind) }
}

// Returns the narrowest type that's allowed, or none if there are no values to go by.
pub fn TypeCounts.propose(self, tolerance: Tolerance) -> Type? {
  claim is_right_proposal(result, @values(), tolerance)

  if @total == 0 { return none }
  allowed = Type.all.filter(each => @allows(each, tolerance))
  narrowest = allowed.filter(each => not allowed.any(other => other.is_narrower_than(each)))

  // At a tolerance of a half or less, unrelated types such as integer and date can both be left.
  narrowest.max_by(each => @fitting(each))
}

fn TypeCounts.allows(self, candidate: Type, tolerance: Tolerance) -> Bool {
  claim result == would_do(candidate, @values(), tolerance)

  if is_ruled_out(candidate, @leading_zeros) { return false }
  meets(tolerance, @fitting(candidate), @total)
}

// No tolerance excuses a leading zero. An import would silently drop it, and not fail.
pub fn is_ruled_out(candidate: Type, leading_zeros: Sample) -> Bool {
  candidate.is_number() and leading_zeros.count > 0
}

// This compares whole numbers, so that a share that's exactly at the tolerance meets it.
fn meets(tolerance: Tolerance, fitting: Int, total: Int) -> Bool {
  i128(fitting) * whole >= i128(total) * tolerance.units
}

// The rules for a proposal, in terms of all the nonblank values that have gone by.
pub spec fn is_right_proposal(proposal: Type?, values: [Text], tolerance: Tolerance) -> Bool {
  kind = proposal else return values.size == 0
  values.size > 0 and would_do(kind, values, tolerance) and every other: Type {
    not (other.is_narrower_than(kind) and would_do(other, values, tolerance))
  }
}

pub spec fn would_do(kind: Type, values: [Text], tolerance: Tolerance) -> Bool {
  values.count(value => kind.includes(type_of(value))) * 1_000_000_000
      >= values.size * tolerance.units
    and not (kind.is_number() and any value in values { would_lose_zero(value) })
}
