// Reads dates: first those in Y-M-D, with any time and zone, and then those that end with their
// year, such as 1/6/2027 and 06.01.2027 9:30.

part of reading

// std's dates start a year earlier, but there was no year 0.
const first_year = 1

const date_size = "YYYY-MM-DD".size
const time_start = date_size + 1

// Returns the type of a value that starts with a date, or none if it has no such type.
fn calendar_type(value: [u8]) -> Type? {
  claim (result == :datetime) == spells_date_and_time(value)

  date = try time.Date.parse(try value.slice(0, date_size))
  if date.year < first_year { return none }
  separator = value.get(date_size) else return :date
  if separator is not 'T' | 't' | ' ' { return none }
  if time.TimeOfDay.parse(value[time_start..]) is not none { return :datetime }
  prove not spells_time(value[time_start..])  // This spares the prover a long search.
  if is_timestamp(value) { :timestamp } else { none }
}

const minutes_end = "YYYY-MM-DDTHH:MM".size

fn is_timestamp(value: [u8]) -> Bool {
  proved require value.size > date_size and spells_date(value[..date_size])
  proved require value[date_size] is 'T' | 't' | ' '
  claim result == spells_timestamp(value)

  zone_start = value.find_last_where(byte => byte is 'Z' | 'z' | '+' | '-') else return false
  if zone_start < minutes_end or not is_zone(value[zone_start..]) { return false }
  time.TimeOfDay.parse(value[time_start..zone_start]) is not none or is_leap_second(value)
}

// No real zone is further from UTC, so the end of `09:00-17:00` isn't one.
const max_zone_minutes = 14 * 60

fn is_zone(zone: [u8]) -> Bool {
  claim result == spells_zone(zone)

  if zone is ['Z' | 'z'] { return true }
  minutes = match zone {
    ['+' | '-', _, _] => 0
    ['+' | '-', _, _, _, _] | ['+' | '-', _, _, ':', _, _] =>
      zone[zone.size - 2..].parse_digits(10) else return false
    else => return false
  }

  hours = zone[1..3].parse_digits(10) else return false
  minutes < 60 and 60 * hours + minutes <= max_zone_minutes
}

// std knows when there can be one. It's too large for std only if it's past the year 9999 in UTC,
// which doesn't matter here.
fn is_leap_second(value: [u8]) -> Bool {
  proved require value.size > minutes_end and spells_date(value[..date_size])
  claim result == spells_leap_second(value)

  if not value[minutes_end..].starts_with(":60") { return false }
  _ = time.Timestamp.parse(value.utf8() else return false) catch e { return e is :too_large }
  true
}

// A date's parts as they're written. Only a layout can say which is the day, and whether it exists.
data LocalDate { first: Int, second: Int, year: Int, separator: u8, has_time: Bool }

fn read_local_date(value: [u8]) -> LocalDate? {
  claim if result is some(date) {
    date.separator is '/' | '.'
      and date.has_time == (value.size > 10)
      and date_fields(value, date.separator) is some((first, second, year))
      and first == date.first
      and second == date.second
      and year == date.year
  }

  claim if date_fields(value, '/') is not none { result?.separator == '/' }
  claim if date_fields(value, '.') is not none { result?.separator == '.' }

  first_end = field_end(value, 0)
  separator = try value.get(first_end)
  if separator is not '/' | '.' { return none }

  second_end = field_end(value, first_end + 1)
  if value.get(second_end) != separator { return none }

  year_end = second_end + "/YYYY".size
  if year_end > value.size { return none }
  has_time = year_end < value.size
  if has_time and not (value[year_end] == ' ' and is_local_time(value[year_end + 1..])) {
    return none
  }

  LocalDate {
    first: try value[..first_end].parse_digits(10),
    second: try value[first_end + 1..second_end].parse_digits(10),
    year: try value[second_end + 1..year_end].parse_digits(10),
    separator,
    has_time,
  }
}

// Returns where a day or a month would end, since it has one or two digits.
fn field_end(value: [u8], start: Size) -> Int {
  if value.get(start + 1) is some('0'..='9') { start + 2 } else { start + 1 }
}

// The hour may have one digit, but std's parser needs two.
fn is_local_time(value: [u8]) -> Bool {
  proved require value.size < Size.max_items()  // The proofs of the counts need it to return.
  claim result == spells_local_time(value)

  if value.get(1) != ':' { return time.TimeOfDay.parse(value) is not none }
  time.TimeOfDay.parse(concat(["0", value])) is not none
}

fn LocalDate.type_in(self, layout: DateLayout) -> Type {
  if @separator != layout.separator { return :text }
  (month, day) = if layout == :month_first { (@first, @second) } else { (@second, @first) }
  if @year < first_year or time.Date.of(@year, month, day) is none { return :text }
  if @has_time { :datetime } else { :date }
}
