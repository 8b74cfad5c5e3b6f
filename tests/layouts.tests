// Which layouts a column is judged in, and which others the report warns of.

import profiler { Example, Layouts, NumberRival, Options, Profile }
import ./columns { fitting, one_column, report_on, rows, verdict, verdict_alone }

test "a named layout is used for every column, however few values fit it" {
  var profile = Profile.new(["local price", "price", "local day", "day"])
  profile.add(["1.008,15", "19.99", "6.1.2027", "2027-01-06"])
  found = profile.report(1, number_layout: :decimal_comma, date_layout: :dotted).columns
  expect found.all(each => each.layouts == Layouts { number: :decimal_comma, date: :dotted })
  expect found.filter_map(each => each.proposal?.kind) == [:decimal, :text, :date, :text]
  expect fitting(found[1], :float) == 0 and fitting(found[3], :datetime) == 0
}

const american_days: List<Text> = ["09/08/2007", "12/25/2019", "1/6/2027"]

test "one day past the twelfth settles the order" {
  expect verdict(report_on(american_days)) == "date M/D/Y"
  expect verdict(report_on(american_days + ["1/6/2027 9:30"])) == "datetime M/D/Y"
}

test "a layout that fits fewer values is a rival if it meets the tolerance" {
  expect verdict(report_on(american_days, each(0.6, 0.666666666))) == "date M/D/Y or D/M/Y @1"
  expect verdict(report_on(american_days, 0.666666667)) == "date M/D/Y"
}

test "a layout that fits as many values is a rival, even short of the tolerance" {
  expect verdict(report_on(["n/a", "1/6/2027"])) == "text M/D/Y or D/M/Y @2"
}

test "a layout is no rival unless it reads some value differently" {
  expect verdict(report_on(["1/01/2027", "13/1/2027", "1/13/2027"], 0.5)) == "date M/D/Y"
  expect verdict(report_on(["12", "1,5", "1.5"], 0.5)) == "decimal"
}

const unsettled_days: List<Text> = ["01/01/2027", "03/04/2027", "05/06/2027"]

test "a name or a later profile settles the order" {
  var profile = one_column(unsettled_days)
  expect verdict(profile.report(1).columns[0]) == "date M/D/Y or D/M/Y @2"
  expect verdict(profile.report(1, date_layout: :day_first).columns[0]) == "date D/M/Y"

  profile.merge(one_column(["25/06/2027"]))
  merged = profile.report(1).columns[0]
  expect verdict(merged) == "date D/M/Y" and fitting(merged, :date) == 4
}

const mixed_days: List<Text> = [
  "13/01/2027", "01/14/2027", "15/01/2027", "2027-01-16", "17/01/2027",
]

test "a date in another layout is an exception" {
  found = report_on(mixed_days)
  expect verdict(found) == "text D/M/Y"
  expect found.near_miss()?.kind == :date and found.near_miss()?.fitting == 3
  expect rows(found.near_miss()?.exceptions) == [2, 4]

  named = one_column(mixed_days).report(1, date_layout: :iso).columns[0]
  expect fitting(named, :date) == 1 and named.near_miss() is none
}

test "a dotted date needs a real day and a year of four digits" {
  found = report_on(["29.02.2024", "6.1.2027", "29.02.2027", "06.01.27"], 0.5)
  expect verdict(found) == "date D.M.Y"
  expect rows(found.proposal?.exceptions) == [3, 4] and found.leading_zeros.count == 0
}

test "numbers may be grouped or not, but a decimal comma is another layout" {
  found = report_on(["775.44", "1,008.15", "-12,345,678", "12,34"], 0.75)
  expect verdict(found) == "decimal 1,234.5"
  expect rows(found.proposal?.exceptions) == [4] and fitting(found, :integer) == 1
}

const unsettled_numbers: List<Text> = ["1.500", "2.250", "12"]

test "a name or one more value settles what a point means" {
  expect verdict(report_on(unsettled_numbers)) == "decimal or 1.234,5 @1"
  named = one_column(unsettled_numbers).report(1, number_layout: :decimal_comma).columns[0]
  expect verdict(named) == "integer 1.234,5"
  expect verdict(report_on(unsettled_numbers + ["1.008,15"])) == "decimal 1.234,5"

  with_half = report_on(unsettled_numbers + ["0.500"])
  expect verdict(with_half) == "decimal" and with_half.leading_zeros.count == 0
}

test "one mistyped value can decide a layout, with no rival at a tolerance of 1" {
  amounts: List<Text> = ["1,500", "2,250", "3,50"]
  expect verdict(report_on(amounts)) == "decimal 1.234,5"
  expect verdict(report_on(amounts, 0.6)) == "decimal 1.234,5 or 1,234.5 @1"
}

test "codes, lists and versions that are spelled as numbers are taken for numbers" {
  codes = report_on(["1234", "12E3", "5678"])
  lists = report_on(["1,2", "3", "4,7"])
  versions = report_on(["1.9", "1.10", "1.1"])
  expect verdict(codes) == "float"
  expect verdict(lists) == "decimal 1.234,5"
  expect verdict(versions) == "decimal"
  expect [codes, lists, versions].all(found => found.proposal?.exceptions.count == 0)
}

test "a rival has its value and row, even if no examples are kept" {
  found = one_column(["12", "1,500"], Options { max_examples: each(0, 5) }).report(1).columns[0]
  expect verdict(found) == "integer 1,234.5 or 1.234,5 @2"
  expect found.number_rivals
    == [NumberRival { layout: :decimal_comma, example: Example { row: 2, value: "1,500" } }]
}

test "a layout can have two rivals, each with its own row" {
  expect verdict(report_on(["1,500", "2.250", "3", "0,5"], 0.5))
    == "integer 1.234,5 or 1234.5 @2 or 1,234.5 @1"
}

test "naming one layout leaves the other's rivals" {
  profile = one_column(["1.500", "1/6/2027"])
  expect verdict(profile.report(1, number_layout: :plain).columns[0]) == "text M/D/Y or D/M/Y @2"
  expect verdict(profile.report(1, date_layout: :month_first).columns[0])
    == "text M/D/Y or 1.234,5 @1"
}

test verdict_alone {
  ""                          => "none"
  "9,223,372,036,854,775,807" => "integer 1,234.5"
  "9,223,372,036,854,775,808" => "decimal 1,234.5"
  "0,500"                     => "decimal 1.234,5"
  "1,5e-7"                    => "float 1.234,5"
  "1,23,456"                  => "text"
  "1234,567.8"                => "text"
  "+1.234.567.890"            => "integer 1.234,5"
  "+34.612.345.678"           => "integer 1.234,5"
  "1/6/2027T09:30"            => "text"
  "1/6/2027 09:30Z"           => "text"
  "9:30"                      => "text"
}
