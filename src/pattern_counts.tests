import random
import ./pattern_lines { PatternCount, choose_lines }

fn counts_of(values: [Text], tracked: PatternLimit) -> PatternCounts {
  var counts = PatternCounts.new()
  for index, value in values { counts.add(index + 1, value, tracked) }
  counts
}

// A different pattern of runs for each number.
fn noise(number: Int) -> Text {
  number.to_radix(2, 1).replace("0", "-").replace("1", ".") + "x"
}

test "a pattern that's common from the start is counted exactly" {
  values = List.filled_by(600, index => if index % 3 == 0 { Text("AB1234") } else { noise(index) })
  counts = counts_of(values, 16)
  line =
    choose_lines(counts, 16).first_where(each => each.pattern.detail == :exact and each.count > 9)
  expect line == PatternCount {
    pattern: Pattern.of("AB1234"),
    count: 200,
    max_missed: 0,
    example: Example { row: 1, value: "AB1234" },
  }
}

test "a pattern that becomes common late still shows" {
  // The table is full of patterns that have each been seen 20 times when the new one turns up.
  early = List.filled_by(320, index => noise(index % 16))
  late = List.filled_by(2000, index => if index % 2 == 0 { Text("AB1234") } else { noise(index) })
  line = choose_lines(counts_of(early + late, 16), 3)
      .first_where(each => "{each.pattern}" == "AA9999")
    else panic("the late pattern is missing")
  expect 900 <= line.count <= 1000 and line.count + line.max_missed >= 1000
}

test "no more patterns are kept than the limit" {
  limit = each(1, 2, 7)
  var counts = PatternCounts.new()
  for row in 1..=200 {
    counts.add(row, noise(row % 50), limit)
    expect counts.tallies.size <= limit
    expect choose_lines(counts, limit).sum(line => line.count) == row
  }
}

fn is_within(pattern: Pattern, general: Pattern) -> Bool {
  pattern == general or (pattern.detail != :anything and is_within(pattern.generalized(), general))
}

// Checks every pattern that a value matches, whether or not it has a tally.
fn check_missed(counts: PatternCounts, values: [Text]) {
  var matching = Map<Pattern, Int>()
  for value in values {
    var pattern = Pattern.of(value)
    while pattern.detail != :anything {
      matching.increment(pattern)
      pattern = pattern.generalized()
    }
  }

  for pattern, count in matching {
    counted = counts.tallies
      .map((other, tally) => if is_within(other, pattern) { tally.count } else { 0 })
      .sum()
    expect 0 <= count - counted <= counts.max_missed_of(pattern)
  }
}

test "max_missed covers what was missed, when crowded counts are merged" {
  for seed in 0..200 { check_crowded_merges(u64(seed)) }

  // Here a tally's bound has to be the sum of both sides', and not just the larger one.
  check_crowded_merges(u64.max_value())
}

test "max_missed covers what was missed, for any seed" (seed: u64) { check_crowded_merges(seed) }

fn check_crowded_merges(seed: u64) {
  words = "a ab abc 1 12 a1 ab12 1a - a-1 1-a".words().list()
  var rng = random.new(seed)
  limit = 2 + rng.below(6)
  var counts = PatternCounts.new(), values = List<Text>()
  for _ in 0..4 {
    var later = List<Text>()
    for _ in 0..rng.below(12) {
      later.grow_by(1 + rng.below(8), words[rng.below(words.size)])
    }

    counts.merge(counts_of(later, limit), values.size, limit)
    values.append(later)
    expect counts.tallies.size <= limit
    check_missed(counts, values)
  }
}
