// Checks a column's patterns against a list of all its values.

import profiler { ColumnReport, PatternCount }
import ./reference { Entry }

pub fn check_patterns(column: ColumnReport, values: [Entry], tracked: Int, shown: Int) {
  lines = column.patterns
  expect lines.size <= min(tracked, shown)
  expect Set.of(lines.map(line => "{line.pattern}")).size == lines.size
  expect lines.map(line => (-line.count, line.example.row)).is_sorted()

  distinct = Set.of(values.map(entry => entry.patterns[0])).size
  if distinct <= tracked {
    check_exact_patterns(lines, values)
    expect lines.map(line => (-line.count, Int(line.example.row)))
      == expected_groups(values, shown).map(group => group.rank()).sorted()

    // Whatever the rule for ties, no line is given up that the report had room for.
    expect lines.size == min(distinct, shown)
  }

  // No line makes an ordinary pattern look rare.
  minor = minor_lines(lines)
  expect minor.all(line => line.count >= line.max_missed)

  // Odd values don't go unseen for the sake of a detail, or while there's a line to spare.
  if (distinct <= tracked or tracked >= 16) and lines.any(line => "{line.pattern}" == "*") {
    expect minor.is_empty() and lines.size == shown
  }

  if distinct <= min(tracked, shown) { expect lines.all(line => line.pattern.detail == :exact) }

  for line in lines {
    pattern = "{line.pattern}"
    matching = values.filter(entry => entry.patterns.has(pattern))
    expect line.count > 0 and matching.any(entry => entry.example == line.example)

    // Patterns form a tree. So the values can be shared out among lines that they match if no line,
    // with the more detailed ones under it, counts more values than match it.
    counted = lines.sum(other => {
      is_under = Int(other.pattern.detail) <= Int(line.pattern.detail)
        and matching.any(entry => entry.example == other.example)
      if is_under { other.count } else { 0 }
    })

    expect line.max_missed <= values.size
    expect matching.size - line.max_missed <= counted <= matching.size
  }
}

// Returns the next more general of the listed patterns, other than `*`, given all that a value has.
fn covering(pattern: Str, own: [Text], listed: [Text]) -> Int? {
  at = try own.find_last_where(each => each == pattern)
  own[at + 1..].filter(each => each != "*").filter_map(each => listed.find(each)).first()
}

fn minor_lines(lines: [PatternCount]) -> List<PatternCount> {
  listed = lines.map(line => "{line.pattern}")
  lines.filter(line => {
    covering("{line.pattern}", reference.patterns(line.example.value), listed) is some(at)
      and lines[at].count > line.count
  })
}

// If every pattern could be tracked, each value is counted under the most detailed line that it
// matches, and each line has the most detailed pattern that its values share.
fn check_exact_patterns(lines: [PatternCount], values: [Entry]) {
  listed = lines.map(line => "{line.pattern}")
  for index, line in lines {
    counted = values.filter(entry => {
      entry.patterns.first_where(pattern => listed.has(pattern)) == listed[index]
    })

    expect line.count == counted.size and line.max_missed == 0
    expect line.example == counted[0].example
    expect listed[index]
      == counted[0].patterns.first_where(pattern => counted.all(each => each.patterns.has(pattern)))
  }
}

// The values that share a line, as their places in the column, in order.
data Group { places: List<Int>, first_row: Int, pattern: Text }

fn Group.of(values: [Entry], places: [Int]) -> Group {
  first = values[places.min() else panic("a group has values")]
  pattern = first.patterns.first_where(each => places.all(at => values[at].patterns.has(each)))
  Group {
    places: places.sorted(),
    first_row: first.example.row,
    pattern: pattern else panic("every value matches *"),
  }
}

// A group's count, negated, and its first row. So the rarer of two groups has the greater rank.
type Rank = (Int, Int)

fn Group.rank(self) -> Rank { (-@places.size, @first_row) }

// Minor lines give way, rarest first, until each pattern under `*` could have a line.
fn expected_groups(values: [Entry], shown: Int) -> List<Group> {
  var groups = shared_groups(values, List.filled_by(values.size, at => at), shown)
  while groups.find_where(group => group.pattern == "*") is some(at) {
    odd = groups.remove(at)
    wanted = Set.of(odd.places.map(place => values[place].patterns[0])).size
    while shown - groups.size < wanted and rarest_minor(values, groups) is some((minor, cover)) {
      groups[cover] = Group.of(values, groups[cover].places + groups[minor].places)
      _ = groups.remove(minor)
    }

    room = shown - groups.size
    groups.append(shared_groups(values, odd.places, room))
    if room == 1 { break }
  }

  groups
}

// Returns the positions of the rarest minor group and of the one that covers it.
fn rarest_minor(values: [Entry], groups: [Group]) -> (Int, Int)? {
  listed = groups.map(group => group.pattern)
  for at in List.filled_by(groups.size, at => at).sorted_by(at => groups[at].rank()).reversed() {
    group = groups[at]
    cover = covering(group.pattern, values[group.places[0]].patterns, listed) else continue
    if groups[cover].places.size > group.places.size { return (at, cover) }
  }

  none
}

// Gives up the rarest line, and then the next rarest, until the lines fit.
fn shared_groups(values: [Entry], places: [Int], shown: Int) -> List<Group> {
  var given_up: Rank = (0, 0)
  loop {
    groups = groups_kept(values, places, given_up)
    if groups.size <= shown { return groups }
    given_up = groups.map(group => group.rank()).filter(rank => rank < given_up).max()
      else panic("only one line can be *")
  }
}

// Groups the values by their most detailed patterns. A group gets a line if it's commoner than
// `given_up`, and the values that are left are grouped again with less detail.
fn groups_kept(values: [Entry], places: [Int], given_up: Rank) -> List<Group> {
  var kept = List<Group>(), left = copy places
  for detail in 0..4 {
    alike = left.group_by(at => values[at].patterns[detail])
    left.clear()
    for pattern, members in alike {
      group = Group.of(values, members)
      if group.rank() < given_up or pattern == "*" {
        kept.push(group)
      } else {
        left.extend(members)
      }
    }
  }

  kept
}
