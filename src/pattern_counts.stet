// Counts a column's nonblank values by pattern, in bounded memory.
//
// Each value is counted under exactly one pattern. When there are too many patterns, the rare ones
// hand their counts on to more general ones, so the total is always exact.

import ./pattern { Detail, Pattern, class_patterns, few_are_vague, star }
import ./pattern_lines { Lines, PatternCount, is_commonest_first }
import ./sample { Example, max_rows }

// The most general pattern matches everything, so any column can be described by one.
pub type PatternLimit = Size where it >= 1

data Tally { count: Size, max_missed: Size, example: Example }

// Rarity is judged by this and not by the count, as in the Lossy Counting algorithm. Otherwise a
// pattern that first turns up late would always be the rarest, however common it then became.
fn Tally.max_count(self) -> Int { @count + @max_missed }

pub type PatternCounts {
  tallies: Map<Pattern, Tally>,
  max_missed: Size,  // The same bound, for every pattern that has no tally.
  pub readonly total: Size,  // How many values have been counted.
  pub readonly last_row: ProofOnly<Size> = proof_only(0),  // No later row has been counted.
}
  claim every _, tally in @tallies { tally.example.row <= @last_row }
  claim every pattern, _ in @tallies { not pattern.is_of_empty_value() }
  claim @total == @tallies.values().sum(tally => tally.count)
  claim @max_missed <= @total and every _, tally in @tallies { tally.max_missed <= @total }

pub fn PatternCounts.new() -> PatternCounts {
  claim result.total == 0 and result.last_row == 0

  PatternCounts { tallies: Map(), max_missed: 0, total: 0 }
}

pub fn PatternCounts.add(edit self, row: Size, value: Str, limit: PatternLimit) {
  proved require row > @last_row, @total < max_rows, value.size > 0
  claim @total == old @total + 1 and @last_row == row

  @total += 1
  @last_row = proof_only(row)
  pattern = Pattern.of(value)
  if edit @tallies.get(pattern) is some(tally) {
    tally.count += 1
    return
  }

  @tallies.put(pattern, Tally {
    count: 1,
    max_missed: @max_missed,
    example: Example { row, value },
  })

  @shrink_to(limit)
}

// Adds the counts of rows that come after the first `earlier_rows`.
pub fn PatternCounts.merge(
  edit self,
  later: PatternCounts,
  earlier_rows: Size,
  limit: PatternLimit,
) {
  proved require @total + later.total <= max_rows
  proved require @last_row <= earlier_rows and earlier_rows + later.last_row <= max_rows
  claim @total == old @total + later.total and @last_row == earlier_rows + later.last_row

  // A side that has no tally for a pattern may still have seen it, and generalized it.
  for pattern, edit tally in @tallies { tally.max_missed += later.max_missed_of(pattern) }

  for pattern, other in later.tallies {
    invariant @tallies.values().sum(tally => tally.count)
        + _rest.entry_list().sum(entry => entry.value.count)
      == @total + later.total
    invariant every _, tally in @tallies { tally.max_missed <= @total + later.total }

    if edit @tallies.get(pattern) is some(tally) {
      tally.count += other.count
    } else {
      max_missed = max_missed_untracked(pattern, @max_missed) + other.max_missed
      example = other.example.after(earlier_rows)
      @tallies.put(pattern, Tally { count: other.count, max_missed, example })
    }
  }

  @max_missed += later.max_missed
  @total += later.total
  @last_row = proof_only(earlier_rows + later.last_row)
  @shrink_to(limit)
}

fn PatternCounts.max_missed_of(self, pattern: Pattern) -> Size {
  @tallies.get(pattern)?.max_missed else max_missed_untracked(pattern, @max_missed)
}

// Nothing is more general than `*`, so it can't have missed a value.
fn max_missed_untracked(pattern: Pattern, bound: Size) -> Size {
  if pattern.detail == :anything { 0 } else { bound }
}

// How many more times a pattern could be generalized, over all the patterns.
spec fn PatternCounts.steps_left(self) -> Int {
  claim result >= 0

  @tallies.entry_list().sum(entry => Int(Detail.anything) - Int(entry.key.detail))
}

// Generalizes the rarer half of the patterns at a time, so that this is seldom needed.
fn PatternCounts.shrink_to(edit self, limit: PatternLimit) {
  claim @total == old @total and @last_row == old @last_row
  claim @tallies.size <= limit
  claim never panics
  claim terminates

  // If there's room for every pattern of classes, no value has to be lost under `*`.
  coarsest = if limit > class_patterns { Detail.classes } else { :anything }
  while @tallies.size > limit {
    decreases @steps_left()

    proof few_are_vague(@tallies.keys())
    counts = @tallies
      .filter_map((pattern, tally) => {
        if Int(pattern.detail) < Int(coarsest) { tally.max_count() } else { none }
      })
      .sorted()

    median = counts[(counts.size - 1) / 2]
    @generalize(coarsest, tally => tally.max_count() <= median)

    // A tally's count and its bound may stand for the same values, so their sum can pass the total.
    @max_missed = max(@max_missed, min(median, @total))
  }
}

// Hands on the rare patterns, as far as `coarsest`. The most detailed go first, since several rare
// ones may add up to a common one.
fn PatternCounts.generalize(edit self, coarsest: Detail, is_rare: fn(Tally) -> Bool) {
  claim @total == old @total and @last_row == old @last_row
  claim @tallies.size <= old @tallies.size
  claim every pattern, tally in @tallies {
    Int(pattern.detail) >= Int(coarsest) or not is_rare(tally)
  }

  claim every pattern, _ in old @tallies { accounts_for(@tallies, pattern) }
  claim @steps_left() <= (old self).steps_left()
  claim if any pattern, tally in old @tallies {
    Int(pattern.detail) < Int(coarsest) and is_rare(tally)
  } {
    @steps_left() < (old self).steps_left()
  }

  for done in 0..Int(coarsest) {
    invariant every pattern, tally in @tallies { Int(pattern.detail) >= done or not is_rare(tally) }
    invariant every pattern, _ in old @tallies { accounts_for(@tallies, pattern) }
    invariant identical(self, old self) or @steps_left() < (old self).steps_left()

    rare = @tallies.filter_map((pattern, tally) => {
      if Int(pattern.detail) == done and is_rare(tally) { pattern } else { none }
    })

    prove every pattern in rare { @tallies.has(pattern) and Int(pattern.detail) == done }
    prove every pattern, tally in @tallies {
      if Int(pattern.detail) == done and is_rare(tally) { rare.size > 0 }
    }

    prove every j in 0..rare.size {
      every i in 0..j { rare[i] != rare[j] }
    }

    spec before = self
    for at, pattern in rare {
      invariant every other, tally in @tallies {
        if Int(other.detail) <= done {
          before.tallies.get(other) == tally and not rare[..at].has(other)
        }
      }

      invariant every other, _ in old @tallies { accounts_for(@tallies, other) }
      invariant every later in at..rare.size { @tallies.has(rare[later]) }
      invariant if at == 0 { identical(self, before) } else { @steps_left() < before.steps_left() }

      @hand_on(pattern)
    }
  }
}

// Counts a pattern's values under the next more general one.
fn PatternCounts.hand_on(edit self, pattern: Pattern) {
  proved require @tallies.has(pattern) and pattern.detail != :anything
  claim @total == old @total and @last_row == old @last_row
  claim @steps_left() < (old self).steps_left()
  claim @tallies.size <= old @tallies.size
  claim every other, tally in @tallies {
    if Int(other.detail) <= Int(pattern.detail) {
      other != pattern and (old @tallies).get(other) == tally
    }
  }

  claim every other, _ in old @tallies { other == pattern or @tallies.has(other) }
  claim every other: Pattern {
    if accounts_for(old @tallies, other) { accounts_for(@tallies, other) }
  }

  claim never panics

  detailed = @tallies.swap_remove(pattern) else never
  general = pattern.generalized()
  if edit @tallies.get(general) is some(tally) {
    tally.count += detailed.count
    if detailed.example.row < tally.example.row { tally.example = detailed.example }
    return
  }

  max_missed = max_missed_untracked(general, @max_missed)
  @tallies.put(general, Tally { ..detailed, max_missed })
}

// Returns at most `limit` patterns that account for every value, with the commonest first.
pub fn PatternCounts.summary(self, limit: PatternLimit) -> List<PatternCount> {
  claim result.sum(line => line.count) == @total
  claim result.size <= limit
  claim is_commonest_first(result)

  var lines = Lines.new()
  var odd = @add_lines(edit lines, @grouped(limit))
  loop {
    invariant lines.total + odd.total == @total
    invariant lines.size() + min(odd.tallies.size, 1) <= limit
    decreases odd.tallies.size

    lines.give_way(limit - odd.tallies.size)
    if odd.tallies.is_empty() { return lines.commonest_first() }
    odd = @add_lines(edit lines, odd.grouped(limit - lines.size()))
  }
}

// Adds a line for each group. But one that would show as `*` is returned instead, since it may yet
// get more lines. If it's the only group, it has already been offered all that there are.
fn PatternCounts.add_lines(self, edit lines: Lines, take groups: Groups) -> PatternCounts {
  proved require every _, group in groups { group.tallies.size > 0 }
  proved require lines.total + total_of(groups) <= max_rows
  claim lines.total + result.total == old lines.total + total_of(old groups)
  claim lines.size() + min(result.tallies.size, 1) <= (old lines).size() + old groups.size
  claim result.tallies.size == 0
    or (old groups.size > 1 and identical((old groups).get(star), some(result)))

  var odd = PatternCounts.new()
  if groups.size > 1 and groups.get(star) is some(group) and @line_for(group).pattern == star {
    odd = groups.swap_remove(star) else never
  }

  spec before = lines
  for _, group in groups {
    invariant lines.total + _rest.entry_list().sum(entry => entry.value.total)
      == before.total + total_of(groups)
    invariant lines.size() + _rest.size() <= before.size() + groups.size

    lines.add(@line_for(group))
  }

  odd
}

// A line has the most detailed pattern that its values share. A rare pattern that found nothing to
// join has gone all the way to `*`, and saved no line by that.
fn PatternCounts.line_for(self, group: PatternCounts) -> PatternCount {
  proved require group.tallies.size > 0
  claim result.count == group.total

  var pattern = copy group.tallies.key_at(0), example = group.tallies.value_at(0).example
  for other, tally in group.tallies {
    pattern = pattern.shared_with(other)
    if tally.example.row < example.row { example = tally.example }
  }

  PatternCount { pattern, count: group.total, max_missed: @max_missed_of(pattern), example }
}

// The tallies that share each line, by the pattern that they were generalized to.
type Groups = Map<Pattern, PatternCounts>

spec fn total_of(groups: Groups) -> Int { groups.values().sum(group => group.total) }

// Splits the tallies into at most `limit` groups, by generalizing the rarest.
fn PatternCounts.grouped(self, limit: PatternLimit) -> Groups {
  claim result.size <= limit and total_of(result) == @total
  claim every _, group in result { 0 < group.tallies.size <= @tallies.size - result.size + 1 }

  left = @generalized_at(@cutoff(limit))
  var groups = Map<Pattern, PatternCounts>()
  for pattern, tally in @tallies {
    invariant total_of(groups) + _rest.entry_list().sum(entry => entry.value.count) == @total
    invariant every general, group in groups {
      left.tallies.has(general)
        and 0 < group.tallies.size <= @tallies.size - _rest.size() - groups.size + 1
        and every member, _ in group.tallies { not _rest.has(member) }
    }

    edit group = groups.get_or_insert(left.counted_under(pattern), PatternCounts.new())
    group.include(pattern, tally)
  }

  proof pigeonhole(groups.keys(), general => general, left.tallies.keys())
  groups
}

// Adds a tally to a group. It needs no `max_missed` there, since a line's comes from the column.
fn PatternCounts.include(edit self, pattern: Pattern, tally: Tally) {
  proved require not @tallies.has(pattern), not pattern.is_of_empty_value()
  proved require @total + tally.count <= max_rows
  claim @total == old @total + tally.count and @tallies.size == old @tallies.size + 1
  claim every other, _ in @tallies { other == pattern or (old @tallies).has(other) }

  @tallies.put(pattern, Tally { ..tally, max_missed: 0 })
  @total += tally.count
  @last_row = proof_only(max(@last_row, tally.example.row))
}

// Returns the pattern that this one's values have been handed on to, which may be itself.
fn PatternCounts.counted_under(self, pattern: Pattern) -> Pattern {
  proved require accounts_for(@tallies, pattern)
  claim @tallies.has(result)

  var general = pattern
  while not @tallies.has(general) {
    invariant accounts_for(@tallies, general)
    decreases Int(Detail.anything) - Int(general.detail)

    general = general.generalized()
  }

  general
}

// Whether a pattern has a tally, or can be generalized to one that has.
spec fn accounts_for(tallies: Map<Pattern, Tally>, pattern: Pattern) -> Bool {
  tallies.has(star)
    or tallies.has(pattern)
    or (if pattern.generalized() returns next {
      tallies.has(next) or (if next.generalized() returns last { tallies.has(last) })
    })
}

// Where a report starts to generalize. A pattern is rare if it has a lower count than this, or the
// same count and no value before this row.
data Cutoff { count: Size, row: Size = 0 }

fn Cutoff.covers(self, tally: Tally) -> Bool {
  tally.count < @count or (tally.count == @count and tally.example.row >= @row)
}

// Finds the cutoff that generalizes least and leaves few enough patterns: first its count, and then
// its row. Each try starts afresh. Generalizing one pattern at a time would send each all the way
// to `*` before the others like it had joined it.
fn PatternCounts.cutoff(self, limit: PatternLimit) -> Cutoff {
  claim if @generalized_at(result) returns left { left.tallies.size <= limit }

  if @tallies.size <= limit { return Cutoff { count: 0 } }

  // A try can take as long as a pass over a table of one-off patterns, so low counts go first. The
  // total is always enough, because only `*` is left once every count is generalized.
  var most: Size = min(1, @total)
  while most < @total and not @is_enough(Cutoff { count: most }, limit) {
    most = min(2 * most + 1, @total)
  }

  count = least_enough(most, tried => @is_enough(Cutoff { count: tried }, limit))

  // The latest go first, and row 0 takes in every tie.
  rows = @tallies.map((_, tally) => tally.example.row).sorted().reversed() + [0]
  at = least_enough(rows.size - 1, tried => @is_enough(Cutoff { count, row: rows[tried] }, limit))
  Cutoff { count, row: rows[at] }
}

fn PatternCounts.is_enough(self, cutoff: Cutoff, limit: PatternLimit) -> Bool {
  @generalized_at(cutoff).tallies.size <= limit
}

// A binary search from 0 to `most`, which has to be enough itself.
fn least_enough(most: Size, is_enough: fn(Size) -> Bool) -> Size {
  var too_low = -1, enough = most
  while enough - too_low > 1 {
    invariant enough == most or is_enough(enough)

    middle = (too_low + enough) / 2
    if is_enough(middle) { enough = middle } else { too_low = middle }
  }

  enough
}

fn PatternCounts.generalized_at(self, cutoff: Cutoff) -> PatternCounts {
  claim result.total == @total and result.tallies.size <= @tallies.size
  claim every pattern, _ in @tallies { accounts_for(result.tallies, pattern) }
  claim if cutoff == Cutoff { count: @total } { result.tallies.size <= 1 }

  var counts = copy self
  counts.generalize(:anything, tally => cutoff.covers(tally))
  counts
}
