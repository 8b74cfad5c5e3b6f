// Which patterns a report shows. A text column has no exceptions, so they have to show its odd
// values.

import profiler { LengthCount, Options, PatternLimit }
import ./columns { one_column, pattern_lines, split_at, words }

test "rare patterns are generalized, and blanks have none" {
  profile = one_column(["AB1234", "", "CD5678", "x-1", "EF9012", "yy-22"])
  expect pattern_lines(profile) == ["3 AA9999 @1", "1 A-9 @4", "1 AA-99 @6"]
  expect pattern_lines(profile, 2) == ["3 AA9999 @1", "2 A+-9+ @4"]
}

test "a mark adds to the length, and is a letter unless it encloses" {
  profile = one_column(["\u{2764}\u{fe0f}", "e\u{301}", "1\u{20e3}"])
  expect profile.report(1).columns[0].lengths == [LengthCount { length: 2, count: 3 }]
  expect pattern_lines(profile) == ["1 \u{2764}A @1", "1 AA @2", "1 9\u{20e3} @3"]
}

test "a rare pattern isn't generalized if there's nothing for it to join" {
  amounts = List.filled_by(8, index => "7".repeat(index + 1))
  profile = one_column(amounts + ["n/a"])
  expect pattern_lines(profile, 2) == ["8 9+ @1", "1 A/A @9"]

  // With only one line to save, the last two patterns join each other, and that's enough.
  expect pattern_lines(profile).join(", ")
    == `2 * @8, 1 9 @1, 1 99 @2, 1 999 @3, 1 9999 @4, 1 99999 @5, 1 9{6} @6, 1 9{7} @7`
}

fn summarized(values: Str, max_patterns: PatternLimit) -> Text {
  pattern_lines(one_column(words(values)), max_patterns).join(", ")
}

test summarized {
  "", 1                                  => ""
  "x1 AB1234 CD5678", 2                  => "2 AA9999 @2, 1 A9 @1"
  "x1 AB1234 CD5678", 1                  => "3 A+9+ @1"
  "AB12 AB12 AB12 x1 x22 x333", 2        => "3 AA99 @1, 3 A+9+ @4"
  "AB12 AB12 AB12 1x x1x 1x1", 2         => "3 AA99 @1, 3 [A9]+ @4"
  "AB12 AB12 AB12 - 1 x", 2              => "3 AA99 @1, 3 * @4"
  "x1 x22 x333 AB12 AB12 AB12", 2        => "3 A+9+ @1, 3 AA99 @4"
  "- 1 a 22 - a", 3                      => "2 - @1, 2 9+ @2, 2 A @3"
  "a a a a a a a 1 22 22 333 333 333", 2 => "7 A @1, 6 9+ @8"
}

test "of equally rare patterns, the latest is generalized, wherever the table is split" {
  values: List<Text> = ["AB12", "AB-12", "12.5", "AB12", "AB-12", "12.5", "?"]
  merged = split_at(each(0..=7), values)
  expect pattern_lines(merged, 3) == ["3 * @3", "2 AA99 @1", "2 AA-99 @2"]
  expect merged.report(1, 3) == one_column(values).report(1, 3)
}

test "a stray value costs only the last of eight tied patterns" {
  tied: List<Text> = ["AB1234", "AB-1234", "1234", "12.50", "AB 12", "A/1", "ab_cd", "(12)"]
  expect pattern_lines(one_column(List.filled_by(8000, index => tied[index % 8]) + ["?"])) == [
    "1001 * @8",
    "1000 AA9999 @1",
    "1000 AA-9999 @2",
    "1000 9999 @3",
    "1000 99.99 @4",
    "1000 AA␣99 @5",
    "1000 A/9 @6",
    "1000 AA_AA @7",
  ]
}

// Each of these has a pattern of its own.
fn words_of_each_length(count: Size) -> List<Text> {
  List.filled_by(count, index => "x".repeat(index + 1))
}

test "a report has up to 8 patterns by default" {
  expect one_column(words_of_each_length(8)).report(1).columns[0].patterns.size == 8
  expect one_column(words_of_each_length(9)).report(1).columns[0].patterns.size == 8
}

test "a column tracks up to 256 patterns by default" {
  expect one_column(words_of_each_length(256)).report(1, 999).columns[0].patterns.size == 256
  expect one_column(words_of_each_length(257)).report(1, 999).columns[0].patterns.size == 1
}

// Ten rounds of an address for each pair of lengths, with the user's changing fastest.
fn addresses(users: (Size, Size), hosts: (Size, Size)) -> List<Text> {
  var values = List<Text>()
  for _ in 0..10 {
    for host in hosts.0..=hosts.1 {
      for user in users.0..=users.1 { values.push("{"a".repeat(user)}@{"b".repeat(host)}.com") }
    }
  }

  values
}

const oddities: List<Text> = ["N/A", "555-1234", "unknown"]

test "good addresses give up lines to bad ones, wherever the table is split" {
  values = addresses((3, 7), (4, 7)) + oddities
  profile = split_at(each(0, 7, 201, 203), values)
  expect pattern_lines(profile) == [
    "160 A+@A+.A+ @5",
    "10 AAA@AAAA.AAA @1",
    "10 AAAA@AAAA.AAA @2",
    "10 AAAAA@AAAA.AAA @3",
    `10 A{6}@AAAA.AAA @4`,
    "1 A/A @201",
    "1 999-9999 @202",
    `1 A{7} @203`,
  ]
}

fn codes_and_strays(codes: Size) -> Text {
  values = List.filled(codes, Text("AB1234")) + ["x1", "x22", "x333", "N/A", "555-1234"]
  pattern_lines(one_column(values), 3).join(", ")
}

test codes_and_strays {
  2  => "5 A+9+ @1, 1 A/A @6, 1 999-9999 @7"
  3  => "3 AA9999 @1, 3 A+9+ @4, 2 * @7"
  10 => "10 AA9999 @1, 3 A+9+ @11, 2 * @14"
}

test "a line that came out from under * can give way in its turn" {
  codes = "AB12 ABC12 ".repeat(10) + "x1 x22 x333 ".repeat(4)
  values = words("{codes}12 12 12 1 123 1234 12345 - a")
  expect pattern_lines(one_column(values), 4) == ["32 A+9+ @1", "7 9+ @33", "1 - @40", "1 A @41"]
}

test "a minor line whose count isn't less than its max_missed keeps its line" {
  profile = one_column(["11", "111", "1", "1"], Options { max_tracked_patterns: 2 })
  expect pattern_lines(profile) == ["3 9+ @1", "1 9 @4"]
  expect profile.report(1).columns[0].patterns[1].max_missed == 1
}

test "past 256 patterns, ordinary ones aren't shown as rare" {
  expect pattern_lines(one_column(addresses((1, 20), (1, 20)))) == ["4000 A+@A+.A+ @1"]
}

test "past 256 patterns, bad values still get a line each, wherever the table is split" {
  good = addresses((1, 20), (1, 20))
  values = good[..2000] + oddities + good[2000..]
  profile = split_at(each(0, 200, 2000, 2002, 2003, 3900), values)
  lines = profile.report(1).columns[0].patterns
  expect lines.map(line => "{line.count} @{line.example.row}")
    == ["4000 @1", "1 @2001", "1 @2002", "1 @2003"]
  expect "{lines[0].pattern}" == "A+@A+.A+"
  expect lines.all(line => line.pattern.detail != :anything)
}
