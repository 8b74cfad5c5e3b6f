// Counts a column's nonblank values by pattern as rows go by, in bounded memory.

import ./pattern { Detail, Pattern, PatternLimit, class_patterns, few_are_vague }
import ./sample { Example, max_rows }
import ./tallies {
  Tallies, Tally, are_within, generalize, max_missed_untracked, steps_left, total_of,
}

pub type PatternCounts {
  pub readonly tallies: Tallies,
  max_missed: Size,  // How many values a pattern may have missed, if it has no tally.
  pub readonly total: Size,  // How many values have been counted.
  pub readonly last_row: ProofOnly<Size> = proof_only(0),  // No later row has been counted.
}
  claim @total == total_of(@tallies)
  claim @max_missed <= @total and are_within(@tallies, @last_row, @total)

pub fn PatternCounts.new() -> PatternCounts {
  claim result.total == 0 and result.last_row == 0

  PatternCounts { tallies: Map(), max_missed: 0, total: 0 }
}

pub fn PatternCounts.add(edit self, row: Size, value: Str, limit: PatternLimit) {
  proved require row > @last_row, @total < max_rows, value.size > 0
  claim @total == old @total + 1 and @last_row == row

  @total += 1
  @last_row = proof_only(row)
  pattern = Pattern.of(value)
  if edit @tallies.get(pattern) is some(tally) {
    tally.count += 1
    return
  }

  @tallies.put(pattern, Tally {
    count: 1,
    max_missed: @max_missed,
    example: Example { row, value },
  })

  @shrink_to(limit)
}

// Adds the counts of rows that come after the first `earlier_rows`.
pub fn PatternCounts.merge(
  edit self,
  later: PatternCounts,
  earlier_rows: Size,
  limit: PatternLimit,
) {
  proved require @total + later.total <= max_rows
  proved require @last_row <= earlier_rows and earlier_rows + later.last_row <= max_rows
  claim @total == old @total + later.total and @last_row == earlier_rows + later.last_row

  // A side that has no tally for a pattern may still have seen it, and generalized it.
  for pattern, edit tally in @tallies { tally.max_missed += later.max_missed_of(pattern) }

  for pattern, other in later.tallies {
    invariant total_of(@tallies) + _rest.entry_list().sum(entry => entry.value.count)
      == @total + later.total
    invariant every _, tally in @tallies { tally.max_missed <= @total + later.total }

    if edit @tallies.get(pattern) is some(tally) {
      tally.count += other.count
    } else {
      max_missed = max_missed_untracked(pattern, @max_missed) + other.max_missed
      example = other.example.after(earlier_rows)
      @tallies.put(pattern, Tally { count: other.count, max_missed, example })
    }
  }

  @max_missed += later.max_missed
  @total += later.total
  @last_row = proof_only(earlier_rows + later.last_row)
  @shrink_to(limit)
}

pub fn PatternCounts.max_missed_of(self, pattern: Pattern) -> Size {
  @tallies.get(pattern)?.max_missed else max_missed_untracked(pattern, @max_missed)
}

// Generalizes the rarer half of the patterns at a time, so that this is seldom needed.
fn PatternCounts.shrink_to(edit self, limit: PatternLimit) {
  claim @total == old @total and @last_row == old @last_row
  claim @tallies.size <= limit
  claim never panics
  claim terminates

  // If there's room for every pattern of classes, no value has to be lost under `*`.
  coarsest = if limit > class_patterns { Detail.classes } else { :anything }
  while @tallies.size > limit {
    decreases steps_left(@tallies)

    proof few_are_vague(@tallies.keys())
    counts = @tallies
      .filter_map((pattern, tally) => {
        if Int(pattern.detail) < Int(coarsest) { max_count(tally) } else { none }
      })
      .sorted()

    median = counts[(counts.size - 1) / 2]
    generalize(edit @tallies, coarsest, tally => max_count(tally) <= median, @max_missed)

    // A tally's count and its bound may stand for the same values, so their sum can pass the total.
    @max_missed = max(@max_missed, min(median, @total))
  }
}

// Rarity is judged by this and not by the count, as in the Lossy Counting algorithm. Otherwise a
// pattern that first turns up late would always be the rarest, however common it then became.
fn max_count(tally: Tally) -> Int { tally.count + tally.max_missed }
