// Amounts in parentheses, which are negative numbers.

import profiler { Example, Layouts, NumberLayout, Type }
import ./columns { fitting, one_column, report_on, rows, verdict }

test "debits and credits make a number column, whose lengths and patterns are as written" {
  found = report_on(["133.53", "(12.50)", "-4.25", "(7)"])
  expect verdict(found) == "decimal 1234.5 Y-M-D"
  expect found.proposal?.fitting == 4 and fitting(found, :integer) == 1
  expect found.lengths.map(each => each.length) == [3, 5, 6, 7]
  expect found.patterns.any(line => "{line.pattern}" == "(99.99)")
}

test "a number in parentheses can settle the layout, and is an exception in another" {
  profile = one_column(["775.44", "(1,008.15)", "20"])
  found = profile.report(1).columns[0]
  expect verdict(found) == "decimal 1,234.5 Y-M-D"

  named = profile.report(1, number_layout: :plain).columns[0]
  expect verdict(named) == "text 1234.5 Y-M-D"
  expect named.near_miss()?.kind == :decimal and rows(named.near_miss()?.exceptions) == [2]
}

test "a number in parentheses may have a decimal comma" {
  found = report_on(["(1.008,15)", "(12,5)", "3"])
  expect verdict(found) == "decimal 1.234,5 Y-M-D"
}

test "an exception is shown with its parentheses" {
  found = report_on(["10", "(2.5)", "(3)", "40"], 0.75)
  expect verdict(found) == "integer 1234.5 Y-M-D"
  expect found.proposal?.exceptions.first == [Example { row: 2, value: "(2.5)" }]
}

test "a number in parentheses makes a rival only if the layouts read it differently" {
  found = report_on(["(12)", "(1,500)"])
  expect verdict(found) == "integer 1,234.5 Y-M-D or 1.234,5 @2"
  expect found.number_rivals[0].example.value == "(1,500)"
}

test "a leading zero in parentheses rules out numbers" {
  found = report_on(["12", "(5)", "(007)"], each(0.5, 1))
  expect found.proposal?.kind == :text and found.near_miss() is none
  expect found.leading_zeros.first == [Example { row: 3, value: "(007)" }]
}

fn type_alone(value: Str) -> Type? { report_on([value]).proposal?.kind }

test type_alone {
  "(9223372036854775808)" => :integer
  "(4477009001)"          => :integer
  "(9223372036854775809)" => :decimal
  "(.5)"                  => :decimal
  "(1.5e-7)"              => :float
  "()"                    => :text
  "(5"                    => :text
  "5)"                    => :text
  "((5))"                 => :text
  "(-5)"                  => :text
  "(+5)"                  => :text
  "-(5)"                  => :text
  "( 5 )"                 => :text
  "(5)e3"                 => :text
  "(1e999)"               => :text
  "(555) 123-4567"        => :text
  "(yes)"                 => :text
  "(2027-01-06)"          => :text
}

test "parentheses fit what a minus does" (text: Text, whole: u64, number: NumberLayout) {
  inside = each(text, "{whole}", "{whole}.5", "{whole % 1000},000")
  for kind in Type.all {
    expect kind.fits("({inside})", Layouts { number }) == kind.fits("-{inside}", Layouts { number })
  }
}
