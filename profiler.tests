// A profile's rows, blanks, near misses, options and merges. Other subjects have files in tests/.

import ./tests/columns { one_column, pattern_lines, report_on, words }

test "each column gets its own type, and the rows that would fail it" {
  var profile = Profile.new(["count", "zip", "note"])
  for row in [["3", "90210", ""], ["n/a", "02134", " "], ["", "10001", ""], ["12", "60601", ""]] {
    profile.add([row[0], row[1], row[2]])
  }

  report = profile.report(0.6)
  expect report.rows == 4
  expect report.columns.map(each => each.proposal?.kind) == [some(Type.integer), some(:text), none]
  expect report.columns.map(each => each.blanks) == [1, 0, 4]
  expect report.columns[0].proposal?.exceptions
    == Sample { count: 1, first: [Example { row: 2, value: "n/a" }] }
  expect report.columns[1].leading_zeros.first == [Example { row: 2, value: "02134" }]
  expect profile.report(0.7).columns[0].proposal?.kind == :text
}

test "whitespace and the user's markers are blank" {
  values: List<Text> = ["", " \t", "\u{a0}", "NULL", "null", "1"]
  expect report_on(values).blanks == 3
  expect one_column(values, Options { blank_markers: ["NULL"] }).report(1).columns[0].blanks == 4
}

test "any of the markers is blank, but only as a whole value" {
  options = Options { blank_markers: ["NULL", "n/a", "-"] }
  expect one_column(["NULL", "n/a", "-"], options).report(1).columns[0].blanks == 3
  expect one_column([" NULL", "NULL ", "NUL", "N/A", "-1", "1-"], options)
      .report(1).columns[0].blanks
    == 0
}

test "lengths count the characters of nonblank values" {
  expect report_on(["héllo", "", "ab", "  ", "world"]).lengths
    == [LengthCount { length: 2, count: 1 }, LengthCount { length: 5, count: 2 }]
}

fn near_miss_of(values: Str, tolerance: Tolerance) -> Type? {
  report_on(words(values), tolerance).near_miss()?.kind
}

test near_miss_of {
  "", 1                              => none
  "1 x y", 1                         => none
  "1 2 x y", 1                       => none
  "1 2 3 x y", 1                     => :integer
  "1 2 3 x y", 0.6                   => none
  "1 2 3 4.5 x", 1                   => :decimal
  "1 2 3 4 5.5 6e7 x", 1             => :float
  "1 2 03", 0.5                      => none
  "1.5 2.5 3.5 -01.5 x", 1           => none
  "1e3 2e3 01e3", 1                  => none
  "yes no 007", 1                    => :boolean
  "2027-01-06 2027-01-07 x", 1       => :date
  "2027-01-06 2027-01-07T09:00 x", 1 => :datetime
}

test "a profile keeps 5 examples and 256 patterns by default, and has no blank markers" {
  expect Profile.new([]).options
    == Options { max_examples: 5, max_tracked_patterns: 256, blank_markers: [] }
}

test "a row of the wrong width changes nothing, and can be skipped" {
  var profile = one_column(["1", "2"])
  before = profile.report(1)
  expect profile.add(["3", "4"]) fails WrongWidth { row: 3, cells: 2, columns: 1 }
  expect profile.add([]) fails WrongWidth { row: 3, cells: 0, columns: 1 }
  expect profile.report(1) == before

  profile.skip()
  profile.add(["oops"])
  report = profile.report(0.5)
  expect report.rows == 3 and report.skipped_rows == 1
  expect report.columns[0].proposal?.exceptions.first == [Example { row: 4, value: "oops" }]
}

test "merged rows are numbered after the earlier ones" {
  var profile = one_column(["1", "", "oops"])
  profile.skip()
  profile.merge(one_column(["2", "3", "later"]))
  profile.add(["last"])

  report = profile.report(0.5)
  expect report.rows == 7 and report.skipped_rows == 1
  expect report.columns[0].proposal?.exceptions.first.map(each => each.row) == [3, 7, 8]
  expect pattern_lines(profile) == ["3 9 @1", "2 AAAA @3", "1 AAAAA @7"]
}

test "a profile can be merged with itself" {
  var profile = one_column(["1", "", "x"])
  profile.merge(profile)
  expect profile.report(0.5) == one_column(["1", "", "x", "1", "", "x"]).report(0.5)
}

test "a profile can grow to nearly 2^56 rows, however often its patterns were generalized" {
  var profile =
    one_column(List.filled(100, Text("a")) + ["aa"], Options { max_tracked_patterns: 1 })
  for _ in 0..49 { profile.merge(profile) }
  expect profile.report(1).columns[0].patterns.map(line => Int(line.count)) == [101 << 49]
}

test "the 2^56th row can be added, skipped or merged" {
  var profile = one_column([])
  for _ in 0..56 {
    profile.merge(profile)
    profile.add(["1"])
  }

  var added = copy profile, merged = copy profile
  added.add(["last"])
  merged.merge(one_column(["last"]))
  profile.skip()
  expect added.report(0.5).columns[0].proposal?.exceptions.first
    == [Example { row: 1 << 56, value: "last" }]
  expect merged.report(0.5) == added.report(0.5)
  expect profile.rows + profile.skipped_rows == 1 << 56
}

test "profiles of different tables or options aren't merged" {
  var profile = one_column(["1"])
  before = profile.report(1)
  expect profile.merge(Profile.new(["other"])) fails :different_columns
  expect profile.merge(Profile.new(["only", "only"])) fails :different_columns
  expect profile.merge(one_column(["2"], Options { max_examples: 1 })) fails :different_options
  expect profile.report(1) == before
}

test "profiles whose blank markers are in different orders aren't merged" {
  var profile = one_column(["1", "NULL"], Options { blank_markers: ["NULL", "n/a"] })
  before = profile.report(1)
  later = one_column(["2"], Options { blank_markers: ["n/a", "NULL"] })
  expect profile.merge(later) fails :different_options
  expect profile.report(1) == before
}

expect "{Mismatch.different_options}" == "the profiles were made with different options"

expect "{Mismatch.different_columns}"
  == "the profiles don't have the same columns in the same order"

test "columns keep their order, and aren't merged in another" {
  var profile = Profile.new(["b", "a", "a"])
  expect profile.names() == ["b", "a", "a"]
  expect profile.report(1).columns.map(each => each.name) == ["b", "a", "a"]
  expect profile.merge(Profile.new(["a", "a", "b"])) fails :different_columns
}

test "a table can have no rows, or no columns" {
  expect report_on([]).proposal is none

  var profile = Profile.new([])
  profile.add([])
  expect profile.report(1) == Report { rows: 1, skipped_rows: 0, columns: [] }
}

expect "{WrongWidth { row: 7, cells: 1, columns: 3 }}" == "row 7 has 1 cell, and should have 3"
