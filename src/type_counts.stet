// Counts a column's nonblank values by type, and proposes a type for the column.

import ./sample { Sample }
import ./types { Type, has_leading_zero, narrowest_type, type_of, would_lose_zero }

// The least share of a column's nonblank values that have to fit its type. 1 allows no exceptions.
pub type Tolerance = Share where 0 < it <= 1

pub type Share = Decimal(9)

const whole = Share(1).units

// Each value is counted once, under its narrowest type. Every type keeps examples, since which
// values are exceptions isn't known until the last row has gone by.
pub type TypeCounts {
  by_type: [Sample; Type.all.size] = [Sample {}; Type.all.size],
  pub readonly leading_zeros: Sample = Sample {},
  pub readonly total: Size = 0,
  pub readonly values: ProofOnly<List<Text>> = proof_only([]),  // All that have gone by.
}
  claim @total == @values.size
  claim @leading_zeros.count == @values.count(value => would_lose_zero(value))
  claim every kind: Type {
    @by_type[Int(kind)].count == @values.count(value => type_of(value) == kind)
  }

pub fn TypeCounts.new() -> TypeCounts {
  claim result.values == []

  TypeCounts {}
}

pub fn TypeCounts.add(edit self, row: Size, value: Str, max_examples: Size) {
  claim @values == old @values + [value]

  @by_type[Int(narrowest_type(value))].add(row, value, max_examples)
  if has_leading_zero(value) { @leading_zeros.add(row, value, max_examples) }
  @total += 1
  @values = proof_only(@values + [value])
}

// Adds the counts of rows that come after the first `earlier_rows`.
pub fn TypeCounts.merge(edit self, later: TypeCounts, earlier_rows: Size, max_examples: Size) {
  claim @values == old @values + later.values

  for index, sample in later.by_type {
    @by_type[index].merge(sample.after(earlier_rows), max_examples)
  }

  @leading_zeros.merge(later.leading_zeros.after(earlier_rows), max_examples)
  @total += later.total
  @values = proof_only(@values + later.values)
}

// How many of the values fit a type.
pub fn TypeCounts.fitting(self, candidate: Type) -> Int {
  claim result == @values.count(value => candidate.includes(type_of(value)))

  Type.all.sum(each => if candidate.includes(each) { @by_type[Int(each)].count } else { 0 })
}

// The values that don't fit a type.
pub fn TypeCounts.exceptions(self, candidate: Type, max_examples: Size) -> Sample {
  var exceptions = Sample {}
  for each in Type.all {
    if not candidate.includes(each) { exceptions.merge(@by_type[Int(each)], max_examples) }
  }

  exceptions
}

// Returns the narrowest type that's allowed, or none if there are no values to go by.
pub fn TypeCounts.propose(self, tolerance: Tolerance) -> Type? {
  claim is_right_proposal(result, @values, tolerance)

  if @total == 0 { return none }
  allowed = Type.all.filter(each => @allows(each, tolerance))
  narrowest = allowed.filter(each => not allowed.any(other => other.is_narrower_than(each)))

  // At a tolerance of a half or less, unrelated types such as integer and date can both be left.
  narrowest.max_by(each => @fitting(each))
}

fn TypeCounts.allows(self, candidate: Type, tolerance: Tolerance) -> Bool {
  claim result == would_do(candidate, @values, tolerance)

  // No tolerance excuses a leading zero. An import would silently drop it, and not fail.
  if candidate.is_number() and @leading_zeros.count > 0 { return false }
  meets(tolerance, @fitting(candidate), @total)
}

// This compares whole numbers, so that a share that's exactly at the tolerance meets it.
fn meets(tolerance: Tolerance, fitting: Int, total: Int) -> Bool {
  i128(fitting) * whole >= i128(total) * tolerance.units
}

// The rules for a proposal, in terms of all the nonblank values that have gone by.
pub spec fn is_right_proposal(proposal: Type?, values: [Text], tolerance: Tolerance) -> Bool {
  kind = proposal else return values.size == 0
  values.size > 0 and would_do(kind, values, tolerance) and every other: Type {
    not (other.is_narrower_than(kind) and would_do(other, values, tolerance))
  }
}

pub spec fn would_do(kind: Type, values: [Text], tolerance: Tolerance) -> Bool {
  values.count(value => kind.includes(type_of(value))) * 1_000_000_000
      >= values.size * tolerance.units
    and not (kind.is_number() and any value in values { would_lose_zero(value) })
}
