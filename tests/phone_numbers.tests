// Phone numbers, which fit only text though they look like integers.

import profiler { Candidate, Example, Layouts, Sample, Type }
import ./columns { fitting, one_column, report_on, rows, verdict }

test "a column of phone numbers is text" {
  found = report_on(["+447700900123", "+4512345678", "+123456789012345"])
  expect found.proposal?.kind == :text and found.near_miss() is none
  expect found.leading_zeros == Sample {}
  expect found.candidates.filter(each => each.fitting > 0).map(each => each.kind) == [:text]
}

test "a phone number is an ordinary exception, which the tolerance can excuse" {
  profile = one_column(["+3", "+123456789", "+14155550123", "-14155550123", "+1234567890123456"])
  exceptions = Sample { count: 1, first: [Example { row: 3, value: "+14155550123" }] }
  integer = Candidate { kind: :integer, fitting: 4, exceptions }
  expect profile.report(0.8).columns[0].proposal == integer
  expect profile.report(1).columns[0].proposal?.kind == :text
  expect profile.report(1).columns[0].near_miss() == integer
}

test "a phone number with a leading zero rules out numbers, which no tolerance excuses" {
  with_zero = report_on(["12", "34", "56", "+0123456789"], 0.75)
  expect with_zero.proposal?.kind == :text and with_zero.near_miss() is none
  expect with_zero.leading_zeros
    == Sample { count: 1, first: [Example { row: 4, value: "+0123456789" }] }

  without = report_on(["12", "34", "56", "+1234567890"], 0.75)
  expect without.proposal?.kind == :integer and without.leading_zeros == Sample {}
  expect without.proposal?.exceptions
    == Sample { count: 1, first: [Example { row: 4, value: "+1234567890" }] }
}

test "a grouped amount with a plus isn't a phone number" {
  amounts: List<Text> = ["+1,200,000", "-3,400,000,000", "+1,234,567,890"]
  found = report_on(amounts)
  expect verdict(found) == "integer 1,234.5" and fitting(found, :integer) == 3

  with_phone = report_on(amounts + ["+1234567890"])
  expect with_phone.proposal?.kind == :text and with_phone.near_miss()?.kind == :integer
  expect rows(with_phone.near_miss()?.exceptions) == [4]
}

test "a grouped whole number is an integer, whatever its sign and its length" (number: Int) {
  digits = "{number}".trim_prefix("-") + "123456789012345678"
  sign = each("", "+", "-")
  for size in 4..=18 {
    grouped = sign + (digits[..size].to_int() else panic("they're digits")).with_commas()
    expect Type.integer.fits(grouped, Layouts { number: :comma_groups })
    expect Type.integer.fits(grouped.replace(",", "."), Layouts { number: :decimal_comma })
  }
}
