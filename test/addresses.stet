// Looks for the one bad value in a long column of addresses, which has too many patterns to track.

import profiler { Profile }
import random

const rows = 200_000

// One to nine letters, which a third of the time have a point or a comma after them.
fn word(edit rng: random.Rng) -> Text {
  "a".repeat(1 + rng.below(9)) + [".", ",", "", "", "", ""][rng.below(6)]
}

fn main() {
  var profile = Profile.new(["address"]), rng = random.new(1)
  for row in 1..=rows {
    profile.add([if row == rows / 2 { "N/A 123" } else { "{word(edit rng)}@{word(edit rng)}.com" }])
  }

  lines = profile.report(1).columns[0].patterns
  if lines.any(line => line.pattern.detail == :anything) { panic("an address is under *") }
  if not lines.any(line => line.example.value == "N/A 123") { panic("the bad address isn't shown") }
}
