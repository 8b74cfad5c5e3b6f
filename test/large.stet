// Profiles a long table in two halves and merges them. One column has a new pattern in nearly every
// row, and one row has very long values. Only the last row settles the order of the days.

import profiler { Profile }
import random

const rows = 200_000

fn check(is_true: Bool, rule: Str) {
  if not is_true { panic("expected that {rule}") }
}

fn profile_of(first_row: Int, last_row: Int) -> Profile {
  var profile = Profile.new(["id", "code", "noise", "amount", "day", "balance"])
  var rng = random.new(u64(first_row))
  for row in first_row..=last_row {
    id = if row % 50_000 == 0 { Text("missing") } else { "{row}" }
    code = if row % 10 == 0 { Text("") } else { "AB{(row % 10_000).zero_pad(4)}" }
    var noise = ""
    for _ in 0..if row == 7 { 1_000_000 } else { 12 } { noise.push("a1 -./:_"[rng.below(8)]) }
    amount = if row == 7 { "1{",000".repeat(250_000)}" } else { row.with_commas() }
    day = "{if row == rows { 13 } else { 1 + row % 12 }}/1/2027"
    balance = if row % 7 == 0 { "({amount})" } else { "{amount}.50" }
    profile.add([id, code, noise, amount, day, balance])
  }

  profile
}

fn main() {
  var profile = profile_of(1, rows / 2)
  profile.merge(profile_of(rows / 2 + 1, rows))
  report = profile.report(0.999)
  Console.print("{report}")

  for column in report.columns {
    check(column.patterns.sum(line => line.count) + column.blanks == rows, "every row is counted")
    check(column.patterns.size <= 8, "few patterns are shown")
  }

  id = report.columns[0].proposal else panic("id has values")
  check(id.kind == :integer, "id is an integer")
  failing = id.exceptions.first.map(example => example.row)
  check(failing == [50_000, 100_000, 150_000, 200_000], "the failing rows are found")

  codes = report.columns[1].patterns.map(line => "{line.count} {line.pattern}")
  check(codes == ["180000 AA9999"], "every code has the same pattern")

  amounts = report.columns[3]
  check(amounts.layouts.number == :comma_groups, "the amounts are grouped")
  check(amounts.proposal?.fitting == rows - 1, "only the huge amount is an exception")
  check(amounts.number_rivals.map(rival => rival.example.row) == [1000], "1,000 may be one")

  days = report.columns[4]
  check(days.layouts.date == :day_first, "the last row puts the day first")
  check(days.date_rivals.map(rival => rival.layout) == [:month_first], "the other order is a rival")

  balances = report.columns[5]
  check(balances.proposal?.kind == :decimal, "debits and credits are decimals")
  check(balances.in_parentheses.count == rows / 7 - 1, "every debit but the huge one is counted")
  check(balances.in_parentheses.first.map(each => each.row) == [14], "the first debit is found")
}
