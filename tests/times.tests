// How a timestamp is written, and the years and zones that a date or a time may have.

import profiler { DateLayout, Layouts, Type }
import ./columns { fitting, report_on, rows, verdict_alone }

test "a timestamp may leave out its seconds" {
  found = report_on([
    "2027-01-06T09:30Z",
    "2027-01-06T09:30:15Z",
    "2027-01-06 09:30+01:00",
    "2027-01-06t09:30z",
    "2027-01-06T09:30-08",
    "2027-01-06T09:30+0100",
  ])
  expect found.proposal?.kind == :timestamp
  expect fitting(found, :timestamp) == 6 and fitting(found, :datetime) == 0
}

test "without seconds, a timestamp needs a real day and minute, a zone and no fraction" {
  found = report_on([
    "2027-01-06T09Z",
    "2027-01-06T09:30.5Z",
    "2027-02-30T09:30Z",
    "2027-01-06T09:60Z",
    "2027-01-06T09:30",
  ])
  expect found.proposal?.kind == :text and fitting(found, :timestamp) == 0
  expect found.candidates[Int(Type.datetime)].exceptions.first.map(each => each.row) == [1, 2, 3, 4]
}

test "a date and a separator don't make a timestamp of what follows" {
  rest =
    each("and then some words", "09:30:00 UTC", "09:30:00 +01:00", "09:30 +01:00", "09:30:00 AM")
  expect verdict_alone("2027-01-06{each(" ", "T")}{rest}") == "text"
}

test "a timestamp's year goes by how it's written, and not by UTC" {
  found = report_on([
    "2027-01-06T09:30:00-05:00",
    "9999-12-31T23:59:59-05:00",
    "9999-12-31 23:59-14",
    "9999-12-31T23:59:59.999999-0800",
    "0001-01-01T00:00:00+14:00",
    "2016-12-31T18:59:60-05:00",
  ])
  expect found.proposal?.kind == :timestamp and fitting(found, :timestamp) == 6
}

test "a placeholder in the year 0 is an exception to date" {
  found = report_on(["2027-01-06", "0000-01-01", "0001-01-01"])
  expect found.proposal?.kind == :text and found.near_miss()?.kind == :date
  expect rows(found.near_miss()?.exceptions) == [2]
}

test "there's no year 0 in any layout" {
  value = each(
    "01/01/0000",
    "1.1.0000 9:30",
    "0000-01-01 00:00",
    "0000-06-01T00:00:00Z",
    "0000-12-31T23:30:00-01:00",
  )
  expect verdict_alone(value) == "text"
}

test "the first and last years have leap seconds just where any other does" {
  expect verdict_alone(each("9999-12-31T23:59:60Z", "0001-01-01T00:59:60+01:00")) == "timestamp"
  expect verdict_alone(each("9999-12-31T23:59:60-05:00", "0000-12-31T23:59:60Z")) == "text"
}

type Year = Int where 1 <= it <= 9999

fn types_in_year(form: Str, year: Int) -> List<Type> {
  value = form.replace("YYYY", year.zero_pad(4))
  Type.all.filter(kind => DateLayout.all.any(date => kind.fits(value, Layouts { date })))
}

test "a value fits the same types in every year from 1 to 9999, and none in 0" (year: Year) {
  var forms = List<Text>()
  for day in ["1/1/YYYY", "12/31/YYYY", "31/12/YYYY", "31.12.YYYY"] {
    forms.append([day, "{day} 0:00"])
  }

  for day in ["YYYY-01-01", "YYYY-06-30", "YYYY-12-31"] {
    forms.push(day)
    for clock in ["00:00", "00:59:60", "18:59:60.5", "23:59:59.999", "23:59:60"] {
      for zone in ["", "Z", "+01", "-0500", "+14:00", "-14"] { forms.push("{day}T{clock}{zone}") }
    }
  }

  for form in forms {
    expect (form, types_in_year(form, 0)) == (form, [:text])
    for other in [1, year, 9999] {
      expect (form, types_in_year(form, other)) == (form, types_in_year(form, 2027))
    }
  }
}

test "a shift isn't a timestamp, unless its end could be a zone" {
  found = report_on(["2027-01-06 09:00-17:00", "2027-01-07 10:30-12:00"])
  expect found.proposal?.kind == :text and fitting(found, :timestamp) == 1
  expect rows(found.candidates[Int(Type.timestamp)].exceptions) == [1]
}

fn verdict_with_zone(zone: Str) -> Text { verdict_alone("2027-01-06T09:30:00{zone}") }

test verdict_with_zone {
  "+14:00" => "timestamp"
  "-14:00" => "timestamp"
  "+14"    => "timestamp"
  "+1400"  => "timestamp"
  "+05:45" => "timestamp"
  "+14:01" => "text"
  "-1401"  => "text"
  "+15"    => "text"
  "-23:59" => "text"
}

test "a datetime is a timestamp with every zone of up to 14:00, and with no other" {
  datetime = each("2027-01-06 09:00", "0001-01-01T00:00:00", "9999-12-31t23:59:59.999")
  sign = each("+", "-")
  for hours in 0..100 {
    start = "{datetime}{sign}{hours.zero_pad(2)}"
    expect (start, Type.timestamp.fits(start)) == (start, hours <= 14)
    for minutes in 0..100 {
      is_zone = (hours < 14 and minutes < 60) or (hours == 14 and minutes == 0)
      for value in ["{start}:{minutes.zero_pad(2)}", "{start}{minutes.zero_pad(2)}"] {
        expect (value, Type.timestamp.fits(value)) == (value, is_zone)
      }
    }
  }
}
