// Dates that end with their year, such as 1/6/2027 and 06.01.2027 9:30.

part of types

// A date's parts as they're written. Only a layout can say which is the day, and whether it exists.
data LocalDate { first: Int, second: Int, year: Int, separator: u8, has_time: Bool }

fn read_local_date(value: [u8]) -> LocalDate? {
  claim if result is some(date) {
    date.separator is '/' | '.'
      and date.has_time == (value.size > 10)
      and date_fields(value, date.separator) is some((first, second, year))
      and first == date.first
      and second == date.second
      and year == date.year
  }

  claim if date_fields(value, '/') is not none { result?.separator == '/' }
  claim if date_fields(value, '.') is not none { result?.separator == '.' }

  first_end = field_end(value, 0)
  separator = try value.get(first_end)
  if separator is not '/' | '.' { return none }

  second_end = field_end(value, first_end + 1)
  if value.get(second_end) != separator { return none }

  year_end = second_end + "/YYYY".size
  if year_end > value.size { return none }
  has_time = year_end < value.size
  if has_time and not (value[year_end] == ' ' and is_local_time(value[year_end + 1..])) {
    return none
  }

  LocalDate {
    first: try value[..first_end].parse_digits(10),
    second: try value[first_end + 1..second_end].parse_digits(10),
    year: try value[second_end + 1..year_end].parse_digits(10),
    separator,
    has_time,
  }
}

// Returns where a day or a month would end, since it has one or two digits.
fn field_end(value: [u8], start: Size) -> Int {
  if value.get(start + 1) is some('0'..='9') { start + 2 } else { start + 1 }
}

// The hour may have one digit, but std's parser needs two.
fn is_local_time(value: [u8]) -> Bool {
  proved require value.size < Size.max_items()  // The proofs of the counts need it to return.
  claim result == spells_local_time(value)

  if value.get(1) != ':' { return time.TimeOfDay.parse(value) is not none }
  time.TimeOfDay.parse(concat(["0", value])) is not none
}

fn LocalDate.type_in(self, layout: DateLayout) -> Type {
  if @separator != layout.separator { return :text }
  (month, day) = if layout == :month_first { (@first, @second) } else { (@second, @first) }
  if @year < first_year or time.Date.of(@year, month, day) is none { return :text }
  if @has_time { :datetime } else { :date }
}
