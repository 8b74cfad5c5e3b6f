// Values that are counted by pattern, and how the rare patterns are generalized.
//
// Each value is counted under exactly one pattern. A rare pattern hands its count on to a more
// general one, so the total is always exact.

import ./pattern { Detail, Pattern }
import ./sample { Example, max_rows }

// The values under one pattern. The fields mean what they do in a report's `PatternCount`.
pub data Tally { count: Size, max_missed: Size, example: Example }

// How rare a report takes a pattern to be: its count, negated, and then the row of its first value.
// The rarer of two patterns has the greater rank.
pub type Rank = (Int, Int)

pub fn Tally.rank(self) -> Rank { (-@count, @example.row) }

pub type Tallies = Map<Pattern, Tally>

pub spec fn total_of(tallies: Tallies) -> Int {
  claim result >= 0

  tallies.values().sum(tally => tally.count)
}

pub fn count_values(tallies: Tallies) -> Size {
  proved require total_of(tallies) <= max_rows
  claim result == total_of(tallies)

  var total = 0
  for _, tally in tallies { total += tally.count }
  total
}

// Takes in the values of a more detailed pattern.
pub fn Tally.absorb(edit self, other: Tally) {
  proved require @count + other.count <= max_rows

  @count += other.count
  if other.example.row < @example.row { @example = other.example }
}

// What a pattern may have missed before it had a tally. Nothing is more general than `*`, so that
// can't have missed a value.
pub fn max_missed_untracked(pattern: Pattern, bound: Size) -> Size {
  if pattern.detail == :anything { 0 } else { bound }
}

// Whether these could be the tallies of a column's nonblank values, up to this row.
pub spec fn are_within(tallies: Tallies, last_row: Int, max_missed: Int) -> Bool {
  every pattern, tally in tallies {
    not pattern.is_of_empty_value()
      and tally.example.row <= last_row
      and tally.max_missed <= max_missed
  }
}

// How many more times a pattern could be generalized, over all the patterns.
pub spec fn steps_left(tallies: Tallies) -> Int {
  claim result >= 0

  tallies.entry_list().sum(entry => Int(Detail.anything) - Int(entry.key.detail))
}

// Whether a pattern has a tally, or can be generalized to one that has.
pub spec fn accounts_for(tallies: Tallies, pattern: Pattern) -> Bool {
  decreases Int(Detail.anything) - Int(pattern.detail)

  tallies.has(pattern)
    or (pattern.detail != :anything
      and if pattern.generalized() returns next { accounts_for(tallies, next) })
}

// Hands on the rare patterns, as far as `coarsest`. The most detailed go first, since several rare
// ones may add up to a common one. `max_missed` is for the patterns that had no tally until now.
pub fn generalize(
  edit tallies: Tallies,
  coarsest: Detail,
  is_rare: fn(Tally) -> Bool,
  max_missed: Size = 0,
) {
  proved require total_of(tallies) <= max_rows
  claim total_of(tallies) == total_of(old tallies) and tallies.size <= old tallies.size
  claim every pattern, tally in tallies {
    Int(pattern.detail) >= Int(coarsest) or not is_rare(tally)
  }

  claim every pattern, _ in old tallies { accounts_for(tallies, pattern) }
  claim stay_within(old tallies, tallies, max_missed)
  claim steps_left(tallies) <= steps_left(old tallies)
  claim if any pattern, tally in old tallies {
    Int(pattern.detail) < Int(coarsest) and is_rare(tally)
  } {
    steps_left(tallies) < steps_left(old tallies)
  }

  for done in 0..Int(coarsest) {
    invariant total_of(tallies) == total_of(old tallies)
    invariant every pattern, tally in tallies { Int(pattern.detail) >= done or not is_rare(tally) }
    invariant every pattern, _ in old tallies { accounts_for(tallies, pattern) }
    invariant identical(tallies, old tallies) or steps_left(tallies) < steps_left(old tallies)

    rare = tallies.filter_map((pattern, tally) => {
      if Int(pattern.detail) == done and is_rare(tally) { pattern } else { none }
    })

    prove every pattern in rare { tallies.has(pattern) and Int(pattern.detail) == done }

    prove every j in 0..rare.size {
      every i in 0..j { rare[i] != rare[j] }
    }

    spec before = tallies
    for at, pattern in rare {
      invariant total_of(tallies) == total_of(old tallies)
      invariant every other, tally in tallies {
        if Int(other.detail) <= done { before.get(other) == tally and not rare[..at].has(other) }
      }

      invariant every later in at..rare.size { tallies.has(rare[later]) }
      invariant if at == 0 {
        identical(tallies, before)
      } else {
        steps_left(tallies) < steps_left(before)
      }

      hand_on(edit tallies, pattern, max_missed)
    }
  }
}

// Whether the tallies keep within any limits that they and `max_missed` were within before.
pub spec fn stay_within(before: Tallies, after: Tallies, max_missed: Size) -> Bool {
  every last_row: Size {
    every most: Size {
      if max_missed <= most and are_within(before, last_row, most) {
        are_within(after, last_row, most)
      }
    }
  }
}

// Counts a pattern's values under the next more general one.
fn hand_on(edit tallies: Tallies, pattern: Pattern, max_missed: Size) {
  proved require tallies.has(pattern) and pattern.detail != :anything
  proved require total_of(tallies) <= max_rows
  claim total_of(tallies) == total_of(old tallies) and tallies.size <= old tallies.size
  claim stay_within(old tallies, tallies, max_missed)
  claim steps_left(tallies) < steps_left(old tallies)
  claim every other, tally in tallies {
    if Int(other.detail) <= Int(pattern.detail) {
      other != pattern and (old tallies).get(other) == tally
    }
  }

  claim every other, _ in old tallies { other == pattern or tallies.has(other) }
  claim every other: Pattern {
    if accounts_for(old tallies, other) { accounts_for(tallies, other) }
  } by {
    stays_accounted_for(old tallies, tallies, other)
  }

  claim never panics

  detailed = tallies.swap_remove(pattern) else never
  general = pattern.generalized()
  if edit tallies.get(general) is some(tally) {
    tally.absorb(detailed)
    return
  }

  tallies.put(general, Tally { ..detailed, max_missed: max_missed_untracked(general, max_missed) })
}

// If each pattern keeps its tally or is handed on, all that were accounted for still are.
proof fn stays_accounted_for(before: Tallies, after: Tallies, pattern: Pattern) {
  require every each, _ in before { accounts_for(after, each) }
  decreases Int(Detail.anything) - Int(pattern.detail)
  claim if accounts_for(before, pattern) { accounts_for(after, pattern) }

  if pattern.detail != :anything and pattern.generalized() returns next {
    stays_accounted_for(before, after, next)
  }
}

// Returns the pattern that this one's values have been handed on to, which may be itself.
pub fn counted_under(tallies: Tallies, pattern: Pattern) -> Pattern {
  proved require accounts_for(tallies, pattern)
  claim tallies.has(result)

  var general = pattern
  while not tallies.has(general) {
    invariant accounts_for(tallies, general)
    decreases Int(Detail.anything) - Int(general.detail)

    general = general.generalized()
  }

  general
}
