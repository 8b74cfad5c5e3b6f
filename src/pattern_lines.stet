// Chooses the lines of a column's patterns in a report, and which of them give way.
//
// A line is covered by the next more general line that matches its values, other than `*`. It's
// minor if that one counts more values.

import ./pattern { Detail, Pattern, PatternLimit, star }
import ./pattern_counts { PatternCounts }
import ./pattern_groups { Groups, grouped, total_in }
import ./sample { Example, max_rows }
import ./tallies { Tallies, Tally, count_values, total_of }

pub data PatternCount {
  pattern: Pattern,
  count: Size,

  // Up to this many more values that belong here were counted under a more general pattern, because
  // this one was rare when they went by. It's 0 if the column never had too many patterns to track.
  max_missed: Size,

  example: Example,  // The first of the values that are counted here.
}

// Ties go by their examples' rows.
pub spec fn is_commonest_first(lines: [PatternCount]) -> Bool {
  every at in 1..lines.size {
    lines[at - 1].count > lines[at].count
      or (lines[at - 1].count == lines[at].count
        and lines[at - 1].example.row <= lines[at].example.row)
  }
}

// Returns at most `limit` lines that account for every value, with the commonest first.
pub fn choose_lines(counts: PatternCounts, limit: PatternLimit) -> List<PatternCount> {
  claim result.sum(line => line.count) == counts.total
  claim result.size <= limit
  claim is_commonest_first(result)

  var lines = Lines.new()
  var under_star = lines.add_groups(grouped(counts.tallies, limit), counts)
  loop {
    invariant lines.total + total_of(under_star) == counts.total
    invariant lines.size() + min(under_star.size, 1) <= limit
    decreases under_star.size

    lines.give_way(limit - under_star.size)
    if under_star.is_empty() { return lines.commonest_first() }
    under_star = lines.add_groups(grouped(under_star, limit - lines.size()), counts)
  }
}

// It may have missed more values than it counts, so its pattern may not be rare at all.
fn is_doubtful(line: Tally) -> Bool { line.count < line.max_missed }

type Lines {
  by_pattern: Tallies,
  total: Size,  // How many values they count.
}
  claim @total == total_of(@by_pattern)

fn Lines.new() -> Lines { Lines { by_pattern: Map(), total: 0 } }

fn Lines.size(self) -> Size { @by_pattern.size }

// Adds a line for each group. But one that would show as `*` is returned instead, since it may yet
// get more lines. If it's the only group, it has already been offered all that there are.
fn Lines.add_groups(edit self, take groups: Groups, counts: PatternCounts) -> Tallies {
  proved require every _, group in groups { group.size > 0 }
  proved require @total + total_in(groups) <= max_rows
  claim @total + total_of(result) == old @total + total_in(old groups)
  claim @size() + min(result.size, 1) <= (old self).size() + old groups.size
  claim result.size == 0
    or (old groups.size > 1 and identical((old groups).get(star), some(result)))

  var under_star = Tallies()
  if groups.size > 1 and groups.get(star) is some(group) and shared_pattern(group) == star {
    under_star = groups.swap_remove(star) else never
  }

  for _, group in groups {
    invariant @total + _rest.entry_list().sum(entry => total_of(entry.value))
      == old @total + total_in(groups)
    invariant @size() + _rest.size() <= (old self).size() + groups.size

    @add_group(group, counts)
  }

  under_star
}

fn Lines.add_group(edit self, group: Tallies, counts: PatternCounts) {
  proved require group.size > 0, @total + total_of(group) <= max_rows
  claim @total == old @total + total_of(group) and @size() <= (old self).size() + 1

  var example = group.value_at(0).example
  for _, tally in group {
    if tally.example.row < example.row { example = tally.example }
  }

  pattern = shared_pattern(group)
  max_missed = counts.max_missed_of(pattern)
  @add(pattern, Tally { count: count_values(group), max_missed, example })
}

// A line has the most detailed pattern that its values share. A rare pattern that found nothing to
// join has gone all the way to `*`, and saved no line by that.
fn shared_pattern(group: Tallies) -> Pattern {
  proved require group.size > 0

  var shared = copy group.key_at(0)
  for pattern, _ in group { shared = shared.shared_with(pattern) }
  shared
}

// Adds a line, or joins it to the one that has its pattern.
fn Lines.add(edit self, take pattern: Pattern, take line: Tally) {
  proved require @total + line.count <= max_rows
  claim @total == old @total + (old line).count
  claim @size() == (old self).size() + Int(not (old @by_pattern).has(old pattern))

  @total += line.count
  if edit @by_pattern.get(pattern) is some(same) {
    same.absorb(line)
    return
  }

  @by_pattern.put(pattern, line)
}

// Minor lines join the ones that cover them. The doubtful ones always do, and the others go rarest
// first, until at most `room` lines are left.
fn Lines.give_way(edit self, room: Int) {
  claim @total == old @total and @size() <= (old self).size()

  @join_doubtful()
  while @size() > room {
    decreases @size()

    rarest = @rarest_first((pattern, line) => @is_minor(pattern, line)).first() else return
    @join_cover(rarest)
    @join_doubtful()
  }
}

// A line that has been joined counts more, which can make others minor. So this may take a few
// rounds.
fn Lines.join_doubtful(edit self) {
  claim @total == old @total and @size() <= (old self).size()

  loop {
    decreases @size()

    size = @size()
    for pattern in @rarest_first((_, line) => is_doubtful(line)) {
      if @by_pattern.get(pattern) is some(line) and is_doubtful(line) and @is_minor(pattern, line) {
        @join_cover(pattern)
      }
    }

    if @size() == size { return }
  }
}

fn Lines.rarest_first(self, is_wanted: fn(Pattern, Tally) -> Bool) -> List<Pattern> {
  claim every pattern in result {
    @by_pattern.get(pattern) is some(line) and is_wanted(pattern, line)
  }

  @by_pattern
    .filter_map((pattern, line) => if is_wanted(pattern, line) {
      (line.rank(), pattern)
    } else {
      none
    })
    .sorted_by(((rank, _)) => rank)
    .reversed()
    .map(((_, pattern)) => pattern)
}

fn Lines.is_minor(self, pattern: Pattern, line: Tally) -> Bool {
  @cover_of(pattern) is some(cover)
    and @by_pattern.get(cover) is some(other)
    and other.count > line.count
}

fn Lines.cover_of(self, pattern: Pattern) -> Pattern? {
  claim if result is some(cover) { cover != pattern and @by_pattern.has(cover) }

  var general = pattern.generalized()
  while general.detail != :anything {
    decreases Int(Detail.anything) - Int(general.detail)

    if @by_pattern.has(general) { return general }
    general = general.generalized()
  }

  none
}

fn Lines.join_cover(edit self, pattern: Pattern) {
  proved require @by_pattern.get(pattern) is some(line) and @is_minor(pattern, line)
  claim @total == old @total and @size() < (old self).size()

  cover = @cover_of(pattern) else never
  line = @by_pattern.swap_remove(pattern) else never
  @total -= line.count
  @add(cover, line)
}

fn Lines.commonest_first(take self) -> List<PatternCount> {
  claim result.sum(line => line.count) == old @total and result.size == (old self).size()
  claim is_commonest_first(result)

  var lines = @by_pattern.into_list()
  lines.sort_by(((_, line)) => line.rank())
  lines.map(((pattern, line)) => {
    PatternCount { pattern, count: line.count, max_missed: line.max_missed, example: line.example }
  })
}
