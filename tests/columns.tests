// Helpers for the tests that report on a single column.

import profiler { ColumnReport, Options, PatternLimit, Profile, Sample, Tolerance, Type }

pub fn words(values: Str) -> List<Text> { values.words().map(word => Text(word)) }

pub fn one_column(values: [Text], options: Options = Options {}) -> Profile {
  var profile = Profile.new(["only"], options)
  for value in values { profile.add([value]) }
  profile
}

// Profiles each part of a column by itself, and merges them in order.
pub fn in_parts(parts: [List<Text>], options: Options = Options {}) -> Profile {
  var profile = one_column([], options)
  for part in parts { profile.merge(one_column(part, options)) }
  profile
}

pub fn split_at(at: Size, values: [Text], options: Options = Options {}) -> Profile {
  in_parts([values[..at], values[at..]], options)
}

pub fn report_on(values: [Text], tolerance: Tolerance = 1) -> ColumnReport {
  one_column(values).report(tolerance).columns[0]
}

pub fn fitting(found: ColumnReport, kind: Type) -> Int { found.candidates[Int(kind)].fitting }

pub fn rows(sample: Sample?) -> List<Int>? { (try sample).first.map(example => Int(example.row)) }

// The proposal, each layout that isn't 1234.5 or Y-M-D, each rival with its row, and how many
// numbers are in parentheses, if any are.
pub fn verdict(found: ColumnReport) -> Text {
  var text = "{found.proposal?.kind.name else "none"}"
  if found.layouts.number != :plain { text.add(" {found.layouts.number}") }
  if found.layouts.date != :iso { text.add(" {found.layouts.date}") }
  for rival in found.number_rivals { text.add(" or {rival.layout} @{rival.example.row}") }
  for rival in found.date_rivals { text.add(" or {rival.layout} @{rival.example.row}") }
  if found.in_parentheses.count > 0 { text.add(", {found.in_parentheses.count} in parentheses") }
  text
}

pub fn verdict_alone(value: Str) -> Text { verdict(report_on([value])) }

// Each line's count and pattern, and its example's row.
pub fn pattern_lines(profile: Profile, max_patterns: PatternLimit = 8) -> List<Text> {
  profile.report(1, max_patterns).columns[0].patterns
    .map(line => "{line.count} {line.pattern} @{line.example.row}")
}
