// Helpers for the tests that report on a single column.

import profiler { ColumnReport, Options, Profile, Sample, Tolerance, Type }

pub fn one_column(values: [Text], options: Options = Options {}) -> Profile {
  var profile = Profile.new(["only"], options)
  for value in values { profile.add([value]) }
  profile
}

pub fn fitting(found: ColumnReport, kind: Type) -> Int { found.candidates[Int(kind)].fitting }

pub fn report_on(values: [Text], tolerance: Tolerance = 1) -> ColumnReport {
  one_column(values).report(tolerance).columns[0]
}

// The proposal and both layouts, and then each rival with its row.
pub fn verdict(found: ColumnReport) -> Text {
  var text = "{found.proposal?.kind.name else "none"} {found.layouts.number} {found.layouts.date}"
  for rival in found.number_rivals { text.add(" or {rival.layout} @{rival.example.row}") }
  for rival in found.date_rivals { text.add(" or {rival.layout} @{rival.example.row}") }
  text
}

pub fn rows(sample: Sample?) -> List<Int>? { (try sample).first.map(example => Int(example.row)) }
