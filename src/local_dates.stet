// Dates that end with their year, such as 1/6/2027 and 06.01.2027 9:30.

part of types

// A date's parts as they're written. Only a layout can say which is the day, and whether it exists.
data LocalDate { first: Int, second: Int, year: Int, separator: u8, has_time: Bool }

fn read_local_date(value: [u8]) -> LocalDate? {
  first_end = value.skip(0, digits)
  separator = try value.get(first_end)
  if first_end > 2 or separator is not '/' | '.' { return none }

  second_end = value.skip(first_end + 1, digits)
  if second_end - (first_end + 1) > 2 or value.get(second_end) != separator { return none }

  year_end = second_end + "/YYYY".size
  if year_end > value.size { return none }
  has_time = year_end < value.size
  if has_time and not (value[year_end] == ' ' and is_local_time(value[year_end + 1..])) {
    return none
  }

  LocalDate {
    first: try value[..first_end].parse_digits(10),
    second: try value[first_end + 1..second_end].parse_digits(10),
    year: try value[second_end + 1..year_end].parse_digits(10),
    separator,
    has_time,
  }
}

// The hour may have one digit, but std's parser needs two.
fn is_local_time(value: [u8]) -> Bool {
  if value.get(1) != ':' { return time.TimeOfDay.parse(value) is not none }
  time.TimeOfDay.parse(concat(["0", value])) is not none
}

fn LocalDate.type_in(self, layout: DateLayout) -> Type? {
  if @separator != layout.separator { return none }
  (month, day) = if layout == :month_first { (@first, @second) } else { (@second, @first) }
  _ = try time.Date.of(@year, month, day)
  if @has_time { :datetime } else { :date }
}
