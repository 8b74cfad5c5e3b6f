import ./tests/columns { fitting, one_column, pattern_lines, report_on, split_at, words }

test "each column gets its own type, and the rows that would fail it" {
  var profile = Profile.new(["count", "zip", "note"])
  for row in [["3", "90210", ""], ["n/a", "02134", " "], ["", "10001", ""], ["12", "60601", ""]] {
    profile.add([row[0], row[1], row[2]])
  }

  report = profile.report(0.6)
  expect report.rows == 4
  expect report.columns.map(each => each.proposal?.kind) == [some(Type.integer), some(:text), none]
  expect report.columns.map(each => each.blanks) == [1, 0, 4]
  expect report.columns[0].proposal?.exceptions
    == Sample { count: 1, first: [Example { row: 2, value: "n/a" }] }
  expect report.columns[1].leading_zeros.first == [Example { row: 2, value: "02134" }]
  expect profile.report(0.7).columns[0].proposal?.kind == :text
}

test "whitespace and the user's markers are blank" {
  values: List<Text> = ["", " \t", "\u{a0}", "NULL", "null", "1"]
  expect report_on(values).blanks == 3
  expect one_column(values, Options { blank_markers: ["NULL"] }).report(1).columns[0].blanks == 4
}

test "any of the markers is blank, but only as a whole value" {
  options = Options { blank_markers: ["NULL", "n/a", "-"] }
  expect one_column(["NULL", "n/a", "-"], options).report(1).columns[0].blanks == 3
  expect one_column([" NULL", "NULL ", "NUL", "N/A", "-1", "1-"], options)
      .report(1).columns[0].blanks
    == 0
}

test "lengths count the characters of nonblank values" {
  expect report_on(["héllo", "", "ab", "  ", "world"]).lengths
    == [LengthCount { length: 2, count: 1 }, LengthCount { length: 5, count: 2 }]
}

test "a mark adds to the length, and is a letter unless it encloses" {
  profile = one_column(["\u{2764}\u{fe0f}", "e\u{301}", "1\u{20e3}"])
  expect profile.report(1).columns[0].lengths == [LengthCount { length: 2, count: 3 }]
  expect pattern_lines(profile) == ["1 \u{2764}A @1", "1 AA @2", "1 9\u{20e3} @3"]
}

test "rare patterns are generalized, and blanks have none" {
  profile = one_column(["AB1234", "", "CD5678", "x-1", "EF9012", "yy-22"])
  expect pattern_lines(profile) == ["3 AA9999 @1", "1 A-9 @4", "1 AA-99 @6"]
  expect pattern_lines(profile, 2) == ["3 AA9999 @1", "2 A+-9+ @4"]
}

test "a rare pattern isn't generalized if there's nothing for it to join" {
  amounts = List.filled_by(8, index => "7".repeat(index + 1))
  profile = one_column(amounts + ["n/a"])
  expect pattern_lines(profile, 2) == ["8 9+ @1", "1 A/A @9"]

  // With only one line to save, the last two patterns join each other, and that's enough.
  expect pattern_lines(profile).join(", ")
    == `2 * @8, 1 9 @1, 1 99 @2, 1 999 @3, 1 9999 @4, 1 99999 @5, 1 9{6} @6, 1 9{7} @7`
}

test "of equally rare patterns, the latest is generalized, wherever the table is split" {
  values: List<Text> = ["AB12", "AB-12", "12.5", "AB12", "AB-12", "12.5", "?"]
  merged = split_at(each(0..=7), values)
  expect pattern_lines(merged, 3) == ["3 * @3", "2 AA99 @1", "2 AA-99 @2"]
  expect merged.report(1, 3) == one_column(values).report(1, 3)
}

test "a stray value costs only the last of eight tied patterns" {
  tied: List<Text> = ["AB1234", "AB-1234", "1234", "12.50", "AB 12", "A/1", "ab_cd", "(12)"]
  expect pattern_lines(one_column(List.filled_by(8000, index => tied[index % 8]) + ["?"])) == [
    "1001 * @8",
    "1000 AA9999 @1",
    "1000 AA-9999 @2",
    "1000 9999 @3",
    "1000 99.99 @4",
    "1000 AA␣99 @5",
    "1000 A/9 @6",
    "1000 AA_AA @7",
  ]
}

fn near_miss_of(values: Str, tolerance: Tolerance) -> Type? {
  report_on(words(values), tolerance).near_miss()?.kind
}

test near_miss_of {
  "", 1                              => none
  "1 x y", 1                         => none
  "1 2 x y", 1                       => none
  "1 2 3 x y", 1                     => :integer
  "1 2 3 x y", 0.6                   => none
  "1 2 3 4.5 x", 1                   => :decimal
  "1 2 3 4 5.5 6e7 x", 1             => :float
  "1 2 03", 0.5                      => none
  "1.5 2.5 3.5 -01.5 x", 1           => none
  "1e3 2e3 01e3", 1                  => none
  "yes no 007", 1                    => :boolean
  "2027-01-06 2027-01-07 x", 1       => :date
  "2027-01-06 2027-01-07T09:00 x", 1 => :datetime
}

test "a column of codes has no number as its near miss, but keeps its candidates" {
  found = report_on(["90210", "02134", "60601"])
  padded = Sample { count: 1, first: [Example { row: 2, value: "02134" }] }
  expect found.proposal?.kind == :text and found.near_miss() is none
  expect found.leading_zeros == padded
  expect found.candidates.has(Candidate { kind: :integer, fitting: 2, exceptions: padded })
}

test "a leading zero is an ordinary exception to any other near miss" {
  found = report_on(["2027-01-06", "007", "2027-01-08"])
  padded = Sample { count: 1, first: [Example { row: 2, value: "007" }] }
  expect found.proposal?.kind == :text and found.leading_zeros == padded
  expect found.near_miss() == Candidate { kind: :date, fitting: 2, exceptions: padded }
}

test "a leading zero rules out a near miss after a merge, and with no example of it" {
  profile = split_at(2, ["90210", "60601", "02134"], Options { max_examples: 0 })
  expect profile.report(1).columns[0].near_miss() is none
}

// Each of these has a pattern of its own.
fn words_of_each_length(count: Size) -> List<Text> {
  List.filled_by(count, index => "x".repeat(index + 1))
}

test "a report has up to 8 patterns by default" {
  expect one_column(words_of_each_length(8)).report(1).columns[0].patterns.size == 8
  expect one_column(words_of_each_length(9)).report(1).columns[0].patterns.size == 8
}

test "a profile keeps 5 examples and 256 patterns by default, and has no blank markers" {
  expect Profile.new([]).options
    == Options { max_examples: 5, max_tracked_patterns: 256, blank_markers: [] }
  expect one_column(words_of_each_length(256)).report(1, 999).columns[0].patterns.size == 256
  expect one_column(words_of_each_length(257)).report(1, 999).columns[0].patterns.size == 1
}

test "a row of the wrong width changes nothing, and can be skipped" {
  var profile = one_column(["1", "2"])
  before = profile.report(1)
  expect profile.add(["3", "4"]) fails WrongWidth { row: 3, cells: 2, columns: 1 }
  expect profile.add([]) fails WrongWidth { row: 3, cells: 0, columns: 1 }
  expect profile.report(1) == before

  profile.skip()
  profile.add(["oops"])
  report = profile.report(0.5)
  expect report.rows == 3 and report.skipped_rows == 1
  expect report.columns[0].proposal?.exceptions.first == [Example { row: 4, value: "oops" }]
}

test "merged rows are numbered after the earlier ones" {
  var profile = one_column(["1", "", "oops"])
  profile.skip()
  profile.merge(one_column(["2", "3", "later"]))
  profile.add(["last"])

  report = profile.report(0.5)
  expect report.rows == 7 and report.skipped_rows == 1
  expect report.columns[0].proposal?.exceptions.first.map(each => each.row) == [3, 7, 8]
  expect pattern_lines(profile) == ["3 9 @1", "2 AAAA @3", "1 AAAAA @7"]
}

test "a leading zero in either profile rules out integer" {
  plain = one_column(["10001", "90210", "60601"])
  padded = one_column(["02134"])
  var merged = copy each(plain, padded)
  merged.merge(if merged.rows == 1 { plain } else { padded })
  expect merged.report(0.5).columns[0].proposal?.kind == :text
}

test "a leading zero rules out numbers, however it's written" (tolerance: Tolerance) {
  padded = each("02134", "-01", "+01", " 02134", "02134\r\n", "01.5", "00.", "01e3", "\t-00.5E+1 ")
  found = one_column(["1", "2", padded, "3"]).report(tolerance)
  expect found.columns[0].proposal?.kind == :text
  expect found.columns[0].leading_zeros.first == [Example { row: 3, value: padded }]
}

test "a leading zero is noticed behind a no-break space or a byte-order mark" {
  padded = each("\u{a0}02134", "02134\u{a0}", "\u{feff}02134", "\u{b}02134")
  found = one_column([padded, "90210", "10001", "60601"]).report(0.75)
  expect found.columns[0].proposal?.kind == :text
  expect found.columns[0].leading_zeros.first == [Example { row: 1, value: padded }]
}

test "a column of phone numbers is text" {
  found = report_on(["+447700900123", "+4512345678", "+123456789012345"])
  expect found.proposal?.kind == :text and found.near_miss() is none
  expect found.leading_zeros == Sample {}
  expect found.candidates.filter(each => each.fitting > 0).map(each => each.kind) == [:text]
}

test "a phone number is an ordinary exception, which the tolerance can excuse" {
  profile = one_column(["+3", "+123456789", "+14155550123", "-14155550123", "+1234567890123456"])
  exceptions = Sample { count: 1, first: [Example { row: 3, value: "+14155550123" }] }
  integer = Candidate { kind: :integer, fitting: 4, exceptions }
  expect profile.report(0.8).columns[0].proposal == integer
  expect profile.report(1).columns[0].proposal?.kind == :text
  expect profile.report(1).columns[0].near_miss() == integer
}

test "a phone number with a leading zero rules out numbers, which no tolerance excuses" {
  with_zero = report_on(["12", "34", "56", "+0123456789"], 0.75)
  expect with_zero.proposal?.kind == :text and with_zero.near_miss() is none
  expect with_zero.leading_zeros
    == Sample { count: 1, first: [Example { row: 4, value: "+0123456789" }] }

  without = report_on(["12", "34", "56", "+1234567890"], 0.75)
  expect without.proposal?.kind == :integer and without.leading_zeros == Sample {}
  expect without.proposal?.exceptions
    == Sample { count: 1, first: [Example { row: 4, value: "+1234567890" }] }
}

test "a timestamp may leave out its seconds" {
  found = report_on([
    "2027-01-06T09:30Z",
    "2027-01-06T09:30:15Z",
    "2027-01-06 09:30+01:00",
    "2027-01-06t09:30z",
    "2027-01-06T09:30-08",
    "2027-01-06T09:30+0100",
  ])
  expect found.proposal?.kind == :timestamp
  expect fitting(found, :timestamp) == 6 and fitting(found, :datetime) == 0
}

test "without seconds, a timestamp needs a real day and minute, a zone and no fraction" {
  found = report_on([
    "2027-01-06T09Z",
    "2027-01-06T09:30.5Z",
    "2027-02-30T09:30Z",
    "2027-01-06T09:60Z",
    "2027-01-06T09:30",
  ])
  expect found.proposal?.kind == :text and fitting(found, :timestamp) == 0
  expect found.candidates[Int(Type.datetime)].exceptions.first.map(each => each.row) == [1, 2, 3, 4]
}

test "a profile can be merged with itself" {
  var profile = one_column(["1", "", "x"])
  profile.merge(profile)
  expect profile.report(0.5) == one_column(["1", "", "x", "1", "", "x"]).report(0.5)
}

test "a profile can grow to nearly 2^56 rows, however often its patterns were generalized" {
  var profile =
    one_column(List.filled(100, Text("a")) + ["aa"], Options { max_tracked_patterns: 1 })
  for _ in 0..49 { profile.merge(profile) }
  expect profile.report(1).columns[0].patterns.map(line => Int(line.count)) == [101 << 49]
}

test "the 2^56th row can be added, skipped or merged" {
  var profile = one_column([])
  for _ in 0..56 {
    profile.merge(profile)
    profile.add(["1"])
  }

  var added = copy profile, merged = copy profile
  added.add(["last"])
  merged.merge(one_column(["last"]))
  profile.skip()
  expect added.report(0.5).columns[0].proposal?.exceptions.first
    == [Example { row: 1 << 56, value: "last" }]
  expect merged.report(0.5) == added.report(0.5)
  expect profile.rows + profile.skipped_rows == 1 << 56
}

test "profiles of different tables or options aren't merged" {
  var profile = one_column(["1"])
  before = profile.report(1)
  expect profile.merge(Profile.new(["other"])) fails :different_columns
  expect profile.merge(Profile.new(["only", "only"])) fails :different_columns
  expect profile.merge(one_column(["2"], Options { max_examples: 1 })) fails :different_options
  expect profile.report(1) == before
}

test "profiles whose blank markers are in different orders aren't merged" {
  var profile = one_column(["1", "NULL"], Options { blank_markers: ["NULL", "n/a"] })
  before = profile.report(1)
  later = one_column(["2"], Options { blank_markers: ["n/a", "NULL"] })
  expect profile.merge(later) fails :different_options
  expect profile.report(1) == before
}

expect "{Mismatch.different_options}" == "the profiles were made with different options"

expect "{Mismatch.different_columns}"
  == "the profiles don't have the same columns in the same order"

test "columns keep their order, and aren't merged in another" {
  var profile = Profile.new(["b", "a", "a"])
  expect profile.names() == ["b", "a", "a"]
  expect profile.report(1).columns.map(each => each.name) == ["b", "a", "a"]
  expect profile.merge(Profile.new(["a", "a", "b"])) fails :different_columns
}

test "a table can have no rows, or no columns" {
  expect report_on([]).proposal is none

  var profile = Profile.new([])
  profile.add([])
  expect profile.report(1) == Report { rows: 1, skipped_rows: 0, columns: [] }
}

expect "{WrongWidth { row: 7, cells: 1, columns: 3 }}" == "row 7 has 1 cell, and should have 3"
