// Which layouts a column is judged in, and which others the report warns of.

import profiler { ColumnReport, Layouts, Options, Profile, Type }

fn one_column(values: [Text], options: Options = Options {}) -> Profile {
  var profile = Profile.new(["only"], options)
  for value in values { profile.add([value]) }
  profile
}

fn fitting(found: ColumnReport, kind: Type) -> Int { found.candidates[Int(kind)].fitting }

test "a named layout is used for every column, however few values fit it" {
  var profile = Profile.new(["local price", "price", "local day", "day"])
  profile.add(["1.008,15", "19.99", "6.1.2027", "2027-01-06"])
  found = profile.report(1, number_layout: :decimal_comma, date_layout: :dotted).columns
  expect found.all(each => each.layouts == Layouts { number: :decimal_comma, date: :dotted })
  expect found.filter_map(each => each.proposal?.kind) == [:decimal, :text, :date, :text]
  expect fitting(found[1], :float) == 0 and fitting(found[3], :datetime) == 0
}
