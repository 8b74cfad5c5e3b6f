// A leading zero, which rules out the number types.

import profiler { Candidate, Example, Options, Sample, Tolerance }
import ./columns { one_column, report_on, rows, split_at }

test "a leading zero rules out numbers, however it's written" (tolerance: Tolerance) {
  code = each("02134", "-01", "+01", " 02134", "02134\r\n", "01.5", "00.", "01e3", "\t-00.5E+1 ")
  found = report_on(["1", "2", code, "3"], tolerance)
  expect found.proposal?.kind == :text
  expect found.leading_zeros.first == [Example { row: 3, value: code }]
}

test "a leading zero is noticed behind a no-break space or a byte-order mark" {
  code = each("\u{a0}02134", "02134\u{a0}", "\u{feff}02134", "\u{b}02134")
  found = report_on([code, "90210", "10001", "60601"], 0.75)
  expect found.proposal?.kind == :text
  expect found.leading_zeros.first == [Example { row: 1, value: code }]
}

test "a leading zero in a grouped number rules out numbers" {
  found = report_on(["12", "1,500", "012,345"], each(0.5, 1))
  expect found.proposal?.kind == :text and found.near_miss() is none
  expect found.leading_zeros.count == 1 and rows(found.leading_zeros) == [3]
}

test "a leading zero in either profile rules out integer" {
  plain = one_column(["10001", "90210", "60601"])
  code = one_column(["02134"])
  var merged = copy each(plain, code)
  merged.merge(if merged.rows == 1 { plain } else { code })
  expect merged.report(0.5).columns[0].proposal?.kind == :text
}

test "a column of codes has no number as its near miss, but keeps its candidates" {
  found = report_on(["90210", "02134", "60601"])
  with_zero = Sample { count: 1, first: [Example { row: 2, value: "02134" }] }
  expect found.proposal?.kind == :text and found.near_miss() is none
  expect found.leading_zeros == with_zero
  expect found.candidates.has(Candidate { kind: :integer, fitting: 2, exceptions: with_zero })
}

test "a leading zero is an ordinary exception to any other near miss" {
  found = report_on(["2027-01-06", "007", "2027-01-08"])
  with_zero = Sample { count: 1, first: [Example { row: 2, value: "007" }] }
  expect found.proposal?.kind == :text and found.leading_zeros == with_zero
  expect found.near_miss() == Candidate { kind: :date, fitting: 2, exceptions: with_zero }
}

test "a leading zero rules out a near miss after a merge, and with no example of it" {
  profile = split_at(2, ["90210", "60601", "02134"], Options { max_examples: 0 })
  expect profile.report(1).columns[0].near_miss() is none
}
