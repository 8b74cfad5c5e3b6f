// Profiles a long table in two halves and merges them. One column has a new pattern in nearly every
// row, and one row has a very long value.

import profiler { Profile }
import random

const rows = 200_000

fn check(is_true: Bool, rule: Str) {
  if not is_true { panic("expected that {rule}") }
}

fn profile_of(first_row: Int, last_row: Int) -> Profile {
  var profile = Profile.new(["id", "code", "noise"]), rng = random.new(u64(first_row))
  for row in first_row..=last_row {
    id = if row % 50_000 == 0 { Text("missing") } else { "{row}" }
    code = if row % 10 == 0 { Text("") } else { "AB{(row % 10_000).zero_pad(4)}" }
    var noise = ""
    for _ in 0..if row == 7 { 1_000_000 } else { 12 } { noise.push("a1 -./:_"[rng.below(8)]) }
    profile.add([id, code, noise])
  }

  profile
}

fn main() {
  var profile = profile_of(1, rows / 2)
  profile.merge(profile_of(rows / 2 + 1, rows))
  report = profile.report(0.999)
  Console.print("{report}")

  for column in report.columns {
    check(column.patterns.sum(line => line.count) + column.blanks == rows, "every row is counted")
    check(column.patterns.size <= 8, "few patterns are shown")
  }

  id = report.columns[0].proposal else panic("id has values")
  check(id.kind == :integer, "id is an integer")
  failing = id.exceptions.first.map(example => example.row)
  check(failing == [50_000, 100_000, 150_000, 200_000], "the failing rows are found")

  codes = report.columns[1].patterns.map(line => "{line.count} {line.pattern}")
  check(codes == ["180000 AA9999"], "every code has the same pattern")
}
