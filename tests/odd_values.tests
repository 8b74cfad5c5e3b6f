// A text column has no exceptions, so its patterns have to show its odd values.

import profiler { Options }
import ./columns { one_column, pattern_lines, split_at, words }

// Ten rounds of an address for each pair of lengths, with the user's changing fastest.
fn addresses(users: (Size, Size), hosts: (Size, Size)) -> List<Text> {
  var values = List<Text>()
  for _ in 0..10 {
    for host in hosts.0..=hosts.1 {
      for user in users.0..=users.1 { values.push("{"a".repeat(user)}@{"b".repeat(host)}.com") }
    }
  }

  values
}

const oddities: List<Text> = ["N/A", "555-1234", "unknown"]

test "good addresses give up lines to bad ones, wherever the table is split" {
  values = addresses((3, 7), (4, 7)) + oddities
  profile = split_at(each(0, 7, 201, 203), values)
  expect pattern_lines(profile) == [
    "160 A+@A+.A+ @5",
    "10 AAA@AAAA.AAA @1",
    "10 AAAA@AAAA.AAA @2",
    "10 AAAAA@AAAA.AAA @3",
    `10 A{6}@AAAA.AAA @4`,
    "1 A/A @201",
    "1 999-9999 @202",
    `1 A{7} @203`,
  ]
}

fn codes_and_strays(codes: Size) -> Text {
  values = List.filled(codes, Text("AB1234")) + ["x1", "x22", "x333", "N/A", "555-1234"]
  pattern_lines(one_column(values), 3).join(", ")
}

test codes_and_strays {
  2  => "5 A+9+ @1, 1 A/A @6, 1 999-9999 @7"
  3  => "3 AA9999 @1, 3 A+9+ @4, 2 * @7"
  10 => "10 AA9999 @1, 3 A+9+ @11, 2 * @14"
}

test "a line that came out from under * can give way in its turn" {
  codes = "AB12 ABC12 ".repeat(10) + "x1 x22 x333 ".repeat(4)
  values = words("{codes}12 12 12 1 123 1234 12345 - a")
  expect pattern_lines(one_column(values), 4) == ["32 A+9+ @1", "7 9+ @33", "1 - @40", "1 A @41"]
}

test "a minor line whose count isn't less than its max_missed keeps its line" {
  profile = one_column(["11", "111", "1", "1"], Options { max_tracked_patterns: 2 })
  expect pattern_lines(profile) == ["3 9+ @1", "1 9 @4"]
  expect profile.report(1).columns[0].patterns[1].max_missed == 1
}

test "past 256 patterns, ordinary ones aren't shown as rare" {
  expect pattern_lines(one_column(addresses((1, 20), (1, 20)))) == ["4000 A+@A+.A+ @1"]
}

test "past 256 patterns, bad values still get a line each, wherever the table is split" {
  good = addresses((1, 20), (1, 20))
  values = good[..2000] + oddities + good[2000..]
  profile = split_at(each(0, 200, 2000, 2002, 2003, 3900), values)
  lines = profile.report(1).columns[0].patterns
  expect lines.map(line => "{line.count} @{line.example.row}")
    == ["4000 @1", "1 @2001", "1 @2002", "1 @2003"]
  expect "{lines[0].pattern}" == "A+@A+.A+"
  expect lines.all(line => line.pattern.detail != :anything)
}
