// Compares which types a value fits, as a user sees it in a report, with tests/reference.tests.

import profiler { DateLayout, Layouts, NumberLayout, Type }
import ./columns { report_on }
import ./reference

// Between them, these have every layout but the defaults.
const other_layouts = [
  Layouts { number: :comma_groups, date: :month_first },
  Layouts { number: :plain, date: :day_first },
  Layouts { number: :decimal_comma, date: :dotted },
]

fn check_value(value: Str) {
  column = report_on([value])
  if column.blanks == 1 {
    expect value.is_blank()
    return
  }

  first = Layouts {
    number: NumberLayout.all.first_where(number => reference.fits(:float, value, Layouts {
      number,
    })) else :plain,
    date: DateLayout.all.first_where(date => reference.fits(:datetime, value, Layouts { date }))
      else :iso,
  }

  // The value is on both sides so that a failure shows it.
  expect (value, column.layouts) == (value, first)
  fitting = column.candidates.filter(each => each.fitting == 1).map(each => each.kind)
  expect (value, fitting) == (value, Type.all.filter(kind => reference.fits(kind, value, first)))
  expect (value, column.leading_zeros.count == 1) == (value, reference.has_leading_zero(value))
  for layouts in other_layouts {
    expect (value, layouts, Type.all.filter(kind => kind.fits(value, layouts)))
      == (value, layouts, Type.all.filter(kind => reference.fits(kind, value, layouts)))
  }
}

// Checks a value, each way to cut it short, and each value that's one typing mistake away.
fn check_neighbors(value: Str) {
  for at in 0..=value.size {
    (before, after) = (value[..at], value[at..])
    rest = after[min(1, after.size)..]
    check_value(before)
    check_value(after)
    check_value("{before}{rest}")
    for char in "0123469+-().,:/_ \teETtZzxé".chars {
      check_value("{before}{char}{after}")
      check_value("{before}{char}{rest}")
    }
  }
}

test "values that are nearly numbers" {
  check_neighbors(
    each("0", "-17", "+3", "19.99", "-.5", "5.", "1.5e-7", " -01.5 ", "0x1F", "1_000")
  )
}

test "values that are nearly local numbers" {
  check_neighbors(
    each("1,008.15", "-12.345.678,9", "+100,000", "0.500", "1.500e3", "1,5e-7", ",5", "1,23,456")
  )
}

test "values that nearly have a leading zero in a local layout" {
  check_neighbors(each("01,5", " -012,345.6 ", "01.234.567,8e1", "0,123,456"))
}

test "local numbers at the ends of their ranges" {
  check_neighbors(each("-9,223,372,036,854,775,808", "+1.234.567.890", "1.797,6e305"))
}

test "values that are nearly numbers in parentheses" {
  check_neighbors(each("(5)", "(0)", "(12.50)", "(.5)", "(1.5e-7)", "(1,008.15)", "(1.008,15)"))
}

test "values that nearly have a leading zero in parentheses" {
  check_neighbors(each("(007)", " (01.5) ", "(012,345.6)", "(01,5e3)"))
}

test "numbers in parentheses at the ends of their ranges" {
  check_neighbors(each("(9223372036854775808)", "(9.223.372.036.854.775.808)", "(1.797,6e305)"))
}

test "other kinds of value in parentheses" {
  check_value(
    each("(y)", "(09:30)", "(1/6/2027)", "(6.1.2027)", "(2027-01-06 09:30)", "(2027-01-06T09:30Z)")
  )
}

test "values that are nearly phone numbers" {
  check_neighbors(each("+4512345678", "+123456789012345"))
}

test "a leading zero has any character beside it" (char: Char) {
  other =
    each(char, '\u{b}', '\u{85}', '\u{a0}', '\u{200b}', '\u{200e}', '\u{3000}', '\u{feff}', 'é')
  check_value(
    each("{other}02134", "-01.5{other}", " {other}01e3{other} ", "0{other}1", "{other}10")
  )
}

test "numbers at the ends of their ranges" {
  check_neighbors(
    each(
      "9223372036854775807",
      "-9223372036854775808",
      "1.7976931348623158e308",
      "-0.01E+310",
      "0e999",
      "1e-999",
    )
  )
}

test "values that are nearly dates or times" {
  check_neighbors(
    each("2024-02-29", "09:30", "23:59:59.25", "2027-01-06 09:30", "2027-11-30T20:00:00.5")
  )
}

test "values that are nearly local dates" {
  check_neighbors(each("09/08/2007", "1/6/2027", "12/31/0000", "29.02.2024", "6.1.2027"))
}

test "values that are nearly local dates with times" {
  check_neighbors(each("1/6/2027 9:30", "13/1/2027 23:59:59", "6.1.2027 0:00:00.25"))
}

test "values that are nearly timestamps" {
  check_neighbors(
    each(
      "2027-01-06T09:30:00Z",
      "2027-01-06 09:30:00.25+01:00",
      "2027-01-06t09:30:00-2359",
      "2027-01-06t09:30:00-1359",
      "2015-07-01T13:59:60.5+14:00",
      "2016-12-31T23:59:60Z",
      "2015-07-01T00:59:60+01",
      "0000-01-01T01:00:00+01",
      "0001-01-01T01:00:00+01",
      "9999-12-31T22:59:59-01",
    )
  )
}

test "values that are nearly timestamps without seconds" {
  check_neighbors(
    each(
      "2027-01-06T09:30Z",
      "2027-01-06 09:30+01:00",
      "2027-01-06t09:30-2359",
      "2027-01-06t09:30-1400",
      "2027-01-06T09:30.5Z",
      "2016-12-31T23:60Z",
      "0000-01-01T01:00+01",
      "9999-12-31T22:59-01",
    )
  )
}

test "only the days that exist are dates" {
  year = each("1900", "2000", "2024", "2027")
  for month in 0..=13 {
    for day in 0..=32 { check_value("{year}-{month.zero_pad(2)}-{day.zero_pad(2)}") }
  }
}

test "only the days that exist are local dates" {
  (year, separator) = (each("1900", "2000", "2024", "2027"), each("/", "."))
  for month in 0..=13 {
    for day in [0, 1, 12, 13, 28, 29, 30, 31, 32] {
      check_value("{day}{separator}{month}{separator}{year}")
      check_value("{month.zero_pad(2)}{separator}{day.zero_pad(2)}{separator}{year}")
    }
  }
}

test "only the listed words are booleans" {
  letters = "abcdefghijklmnopqrstuvwxyz"
  for first in letters.chars {
    check_value("{first}")
    for second in letters.chars { check_value("{first}{second}") }
  }

  for word in "T F Y N NO off ON oui non nil null none enabled disabled yeſ".words() {
    check_value(word)
  }

  for word in ["true", "FALSE", "Yes"] { check_neighbors(word) }
}

test "any text fits the same types as in the reference" (value: Text) { check_value(value) }
