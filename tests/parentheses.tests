// Amounts in parentheses, which are negative numbers.

import profiler { Example, Layouts, NumberLayout, Options, Sample, Type }
import ./columns { fitting, one_column, report_on, rows, split_at, verdict, verdict_alone }

fn starting_at(row: Size, value: Str, count: Size) -> Sample {
  Sample { count, first: [Example { row, value }] }
}

test "debits and credits make a number column, whose lengths and patterns are as written" {
  found = report_on(["133.53", "(12.50)", "-4.25", "(7)"])
  expect verdict(found) == "decimal, 2 in parentheses"
  expect found.proposal?.fitting == 4 and fitting(found, :integer) == 1
  expect found.lengths.map(each => each.length) == [3, 5, 6, 7]
  expect found.patterns.any(line => "{line.pattern}" == "(99.99)")
  expect found.in_parentheses == starting_at(2, "(12.50)", count: 2)
}

test "a number in parentheses can settle the layout, and is an exception in another" {
  profile = one_column(["775.44", "(1,008.15)", "20"])
  found = profile.report(1).columns[0]
  expect verdict(found) == "decimal 1,234.5, 1 in parentheses"
  expect found.in_parentheses == starting_at(2, "(1,008.15)", count: 1)

  named = profile.report(1, number_layout: :plain).columns[0]
  expect verdict(named) == "text" and named.in_parentheses == Sample {}
  expect named.near_miss()?.kind == :decimal and rows(named.near_miss()?.exceptions) == [2]
}

test "a number in parentheses may have a decimal comma" {
  found = report_on(["(1.008,15)", "(12,5)", "3"])
  expect verdict(found) == "decimal 1.234,5, 2 in parentheses"
  expect found.in_parentheses == starting_at(1, "(1.008,15)", count: 2)
}

test "an exception is shown with its parentheses" {
  found = report_on(["10", "(2.5)", "(3)", "40"], 0.75)
  expect verdict(found) == "integer, 2 in parentheses"
  expect found.proposal?.exceptions.first == [Example { row: 2, value: "(2.5)" }]
  expect found.in_parentheses == starting_at(2, "(2.5)", count: 2)
}

test "the first number in parentheses outlasts a merge, even if no examples are kept" {
  profile = split_at(2, ["5", "6", "7", "(8)", "(9)"], Options { max_examples: 0 })
  found = profile.report(1).columns[0]
  expect found.proposal?.kind == :integer
  expect found.in_parentheses == starting_at(4, "(8)", count: 2)
}

test "numbers in parentheses are counted in a text column too" {
  found = report_on(["see note", "(1)", "none"])
  expect found.proposal?.kind == :text and found.near_miss() is none
  expect found.in_parentheses == starting_at(2, "(1)", count: 1)
}

test "a number in parentheses makes a rival only if the layouts read it differently" {
  found = report_on(["(12)", "(1,500)"])
  expect verdict(found) == "integer 1,234.5 or 1.234,5 @2, 2 in parentheses"
  expect found.number_rivals[0].example.value == "(1,500)"
}

test "a leading zero in parentheses rules out numbers" {
  found = report_on(["12", "(5)", "(007)"], each(0.5, 1))
  expect found.proposal?.kind == :text and found.near_miss() is none
  expect found.leading_zeros.first == [Example { row: 3, value: "(007)" }]
  expect found.in_parentheses == starting_at(2, "(5)", count: 1)
}

test verdict_alone {
  "(9223372036854775808)" => "integer, 1 in parentheses"
  "(4477009001)"          => "integer, 1 in parentheses"
  "(9223372036854775809)" => "decimal, 1 in parentheses"
  "(.5)"                  => "decimal, 1 in parentheses"
  "(1.5e-7)"              => "float, 1 in parentheses"
  "()"                    => "text"
  "(5"                    => "text"
  "5)"                    => "text"
  "((5))"                 => "text"
  "(-5)"                  => "text"
  "(+5)"                  => "text"
  "-(5)"                  => "text"
  "( 5 )"                 => "text"
  "(5)e3"                 => "text"
  "(1e999)"               => "text"
  "(555) 123-4567"        => "text"
  "(yes)"                 => "text"
  "(2027-01-06)"          => "text"
}

test "parentheses fit what a minus does" (text: Text, whole: u64, number: NumberLayout) {
  inside = each(text, "{whole}", "{whole}.5", "{whole % 1000},000")
  for kind in Type.all {
    expect kind.fits("({inside})", Layouts { number }) == kind.fits("-{inside}", Layouts { number })
  }
}
