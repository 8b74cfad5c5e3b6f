// Amounts in parentheses, which are negative numbers.

import profiler { Example, Layouts, NumberLayout, Options, Sample, Type }
import ./columns { fitting, one_column, report_on, rows, verdict }

fn starting_at(row: Size, value: Str, count: Size) -> Sample {
  Sample { count, first: [Example { row, value }] }
}

test "debits and credits make a number column, whose lengths and patterns are as written" {
  found = report_on(["133.53", "(12.50)", "-4.25", "(7)"])
  expect verdict(found) == "decimal 1234.5 Y-M-D"
  expect found.proposal?.fitting == 4 and fitting(found, :integer) == 1
  expect found.lengths.map(each => each.length) == [3, 5, 6, 7]
  expect found.patterns.any(line => "{line.pattern}" == "(99.99)")
  expect found.in_parentheses == starting_at(2, "(12.50)", count: 2)
}

test "a number in parentheses can settle the layout, and is an exception in another" {
  profile = one_column(["775.44", "(1,008.15)", "20"])
  found = profile.report(1).columns[0]
  expect verdict(found) == "decimal 1,234.5 Y-M-D"
  expect found.in_parentheses == starting_at(2, "(1,008.15)", count: 1)

  named = profile.report(1, number_layout: :plain).columns[0]
  expect verdict(named) == "text 1234.5 Y-M-D" and named.in_parentheses == Sample {}
  expect named.near_miss()?.kind == :decimal and rows(named.near_miss()?.exceptions) == [2]
}

test "a number in parentheses may have a decimal comma" {
  found = report_on(["(1.008,15)", "(12,5)", "3"])
  expect verdict(found) == "decimal 1.234,5 Y-M-D"
  expect found.in_parentheses == starting_at(1, "(1.008,15)", count: 2)
}

test "an exception is shown with its parentheses" {
  found = report_on(["10", "(2.5)", "(3)", "40"], 0.75)
  expect verdict(found) == "integer 1234.5 Y-M-D"
  expect found.proposal?.exceptions.first == [Example { row: 2, value: "(2.5)" }]
  expect found.in_parentheses == starting_at(2, "(2.5)", count: 2)
}

test "the first number in parentheses outlasts a merge, even if no examples are kept" {
  options = Options { max_examples: 0 }
  var profile = one_column(["5", "6"], options)
  profile.merge(one_column(["7", "(8)", "(9)"], options))
  found = profile.report(1).columns[0]
  expect found.proposal?.kind == :integer
  expect found.in_parentheses == starting_at(4, "(8)", count: 2)
}

test "numbers in parentheses are counted in a text column too" {
  found = report_on(["see note", "(1)", "none"])
  expect found.proposal?.kind == :text and found.near_miss() is none
  expect found.in_parentheses == starting_at(2, "(1)", count: 1)
}

test "a number in parentheses makes a rival only if the layouts read it differently" {
  found = report_on(["(12)", "(1,500)"])
  expect verdict(found) == "integer 1,234.5 Y-M-D or 1.234,5 @2"
  expect found.number_rivals[0].example.value == "(1,500)"
}

test "a leading zero in parentheses rules out numbers" {
  found = report_on(["12", "(5)", "(007)"], each(0.5, 1))
  expect found.proposal?.kind == :text and found.near_miss() is none
  expect found.leading_zeros.first == [Example { row: 3, value: "(007)" }]
  expect found.in_parentheses == starting_at(2, "(5)", count: 1)
}

// The proposal, and how many numbers are in parentheses.
fn alone(value: Str) -> (Type?, Int) {
  found = report_on([value])
  (found.proposal?.kind, found.in_parentheses.count)
}

test alone {
  "(9223372036854775808)" => (:integer, 1)
  "(4477009001)"          => (:integer, 1)
  "(9223372036854775809)" => (:decimal, 1)
  "(.5)"                  => (:decimal, 1)
  "(1.5e-7)"              => (:float, 1)
  "()"                    => (:text, 0)
  "(5"                    => (:text, 0)
  "5)"                    => (:text, 0)
  "((5))"                 => (:text, 0)
  "(-5)"                  => (:text, 0)
  "(+5)"                  => (:text, 0)
  "-(5)"                  => (:text, 0)
  "( 5 )"                 => (:text, 0)
  "(5)e3"                 => (:text, 0)
  "(1e999)"               => (:text, 0)
  "(555) 123-4567"        => (:text, 0)
  "(yes)"                 => (:text, 0)
  "(2027-01-06)"          => (:text, 0)
}

test "parentheses fit what a minus does" (text: Text, whole: u64, number: NumberLayout) {
  inside = each(text, "{whole}", "{whole}.5", "{whole % 1000},000")
  for kind in Type.all {
    expect kind.fits("({inside})", Layouts { number }) == kind.fits("-{inside}", Layouts { number })
  }
}
