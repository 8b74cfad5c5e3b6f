// How each type's values are spelled, for the claims of this module. No code uses these.

part of reading

// SPEC.md's "digit strings with leading zeros".
pub spec fn is_digits_with_leading_zero(value: [u8]) -> Bool {
  value.size >= 2 and value[0] == '0' and every byte in value { '0' <= byte <= '9' }
}

// NOTES.md's wider rule, which takes in -01, 01.5 and 01e3.
spec fn spells_leading_zero(value: [u8]) -> Bool {
  number = unsigned(value)
  number.size >= 2 and number[0] == '0' and '0' <= number[1] <= '9' and spells_number(value)
}

// The same in any layout, which takes in 01,5 and 012,345.
spec fn spells_leading_zero_in_any_layout(value: [u8]) -> Bool {
  spells_leading_zero(value)
    or spells_leading_zero_in(value, :comma_groups)
    or spells_leading_zero_in(value, :decimal_comma)
}

spec fn spells_leading_zero_in(value: [u8], layout: NumberLayout) -> Bool {
  number = unsigned(value)
  number.size >= 2
    and number[0] == '0'
    and '0' <= number[1] <= '9'
    and has_marks_in_place(value, layout)
    and spells_number(respelled(value, layout))
}

// The same, perhaps in parentheses, and with anything around it that would be blank by itself,
// since an importer may trim that.
pub spec fn holds_leading_zero(value: [u8]) -> Bool {
  any start in 0..=value.size {
    any end in start..=value.size { holds_leading_zero_between(value, start, end) }
  }
}

spec fn holds_leading_zero_between(value: [u8], start: Int, end: Int) -> Bool {
  0 <= start <= end <= value.size
    and is_whitespace(value[..start])
    and spells_leading_zero_in_any_layout(signed(value[start..end]))
    and is_whitespace(value[end..])
}

spec fn is_whitespace(value: [u8]) -> Bool {
  is_utf8(value) and every code in utf8_chars(value) { is_blank_char(code) }
}

pub spec fn is_in_parentheses(value: [u8]) -> Bool {
  value.size >= 2 and value[0] == '(' and value[value.size - 1] == ')'
}

// A value with a minus in place of one pair of parentheses around the whole of it.
spec fn signed(value: [u8]) -> [u8] {
  if is_in_parentheses(value) { [u8('-')] + value[1..value.size - 1] } else { value }
}

// A sign, a mantissa and an exponent, of which only the mantissa is needed.
spec fn spells_number(value: [u8]) -> Bool {
  number = unsigned(value)
  at = number.find_where(byte => byte is 'e' | 'E') else return spells_mantissa(number)
  exponent = unsigned(number[at + 1..])
  spells_mantissa(number[..at]) and exponent.size > 0 and is_all_digits(exponent)
}

// At least one digit, and at most one point.
spec fn spells_mantissa(value: [u8]) -> Bool {
  point = value.find_where(byte => byte == '.') else return value.size > 0 and is_all_digits(value)
  value.size > 1 and is_all_digits(value[..point]) and is_all_digits(value[point + 1..])
}

// A value with its group marks removed, and its decimal mark made a point.
spec fn respelled(value: [u8], layout: NumberLayout) -> [u8] {
  value
    .filter(byte => byte != layout.group_mark)
    .map(byte => if byte == layout.decimal_mark { u8('.') } else { byte })
}

spec fn has_group_mark(value: [u8], layout: NumberLayout) -> Bool {
  any byte in value { byte == layout.group_mark }
}

// Only the whole part may be grouped, and it needn't be.
spec fn has_marks_in_place(value: [u8], layout: NumberLayout) -> Bool {
  number = unsigned(value)
  end = number.find_where(byte => byte is not '0'..='9' and byte != layout.group_mark)
    else number.size
  not has_group_mark(value, layout)
    or (spells_groups(number[..end], layout) and not has_group_mark(number[end..], layout))
}

// The type that a value has as a number in a layout, or text. A phone number goes by how it's
// written, so it has no group marks.
spec fn type_as_number(value: [u8], layout: NumberLayout) -> Type {
  if spells_phone_number(value) { return :text }
  starts_with_zero = has_group_mark(value, layout) and unsigned(value).first() == '0'
  if starts_with_zero or not has_marks_in_place(value, layout) { return :text }
  type_as_numeral(respelled(value, layout))
}

// The same in 1234.5, which has no group marks to look at.
spec fn type_as_plain_number(value: [u8]) -> Type {
  if spells_phone_number(value) { :text } else { type_as_numeral(value) }
}

// The type that a value has as a number in 1234.5, or text, whether or not it could be a phone
// number. It's also for respelled values, as +1,234,567,890 is an integer without its commas too.
spec fn type_as_numeral(value: [u8]) -> Type {
  if value.size > Size.max_items() or not spells_number(value) { return :text }
  if spells_leading_zero(value) { return :text }
  if spells_integer(value) { return :integer }

  is_decimal = spells_mantissa(unsigned(value))
  if is_decimal and value.size <= 308 { return :decimal }
  if is_too_large(value) { :text } else if is_decimal { :decimal } else { :float }
}

// One to three digits, and then any number of times a mark and three digits.
spec fn spells_groups(whole: [u8], layout: NumberLayout) -> Bool {
  first = whole.size % 4
  first >= 1 and every at in 0..whole.size {
    if at % 4 == first { whole[at] == layout.group_mark } else { '0' <= whole[at] <= '9' }
  }
}

spec fn spells_integer(value: [u8]) -> Bool {
  parsed_int(value) is some(number)
    and -(1 << 63) <= number < 1 << 63
    and not (unsigned(value).size > 1 and unsigned(value)[0] == '0')
}

// A plus and 10 to 15 digits, and nothing else.
spec fn spells_phone_number(value: [u8]) -> Bool {
  10 <= value.size - 1 <= 15 and value[0] == '+' and is_all_digits(value[1..])
}

spec fn spells_boolean(value: [u8]) -> Bool {
  value.equals_no_case_ascii("true")
    or value.equals_no_case_ascii("false")
    or value.equals_no_case_ascii("t")
    or value.equals_no_case_ascii("f")
    or value.equals_no_case_ascii("yes")
    or value.equals_no_case_ascii("no")
    or value.equals_no_case_ascii("y")
    or value.equals_no_case_ascii("n")
}

// The year is 0001 to 9999.
spec fn spells_date(value: [u8]) -> Bool { time.parsed_date(value) is some(day) and day.year >= 1 }

spec fn spells_date_and_time(value: [u8]) -> Bool {
  value.size > 10
    and spells_date(value[..10])
    and value[10] is 'T' | 't' | ' '
    and spells_time(value[11..])
}

// The day that a value means in a layout other than Y-M-D, with or without a time after it.
spec fn local_day(value: [u8], layout: DateLayout) -> time.Date? {
  if layout == :iso { return none }
  (first, second, year) = try date_fields(value, layout.separator)
  if year == 0 { return none }
  if layout == :month_first {
    time.Date.of(year, first, second)
  } else {
    time.Date.of(year, second, first)
  }
}

// Two numbers of one or two digits and one of four, and then perhaps a space and a time.
spec fn date_fields(value: [u8], separator: u8) -> (u16, u16, u16)? {
  first_end = try value.find(separator)
  rest = value[first_end + 1..]
  second_end = try rest.find(separator)
  last = rest[second_end + 1..]
  if first_end > 2 or second_end > 2 or last.size < 4 { return none }
  if last.size > 4 and not (last[4] == ' ' and spells_local_time(last[5..])) { return none }
  (
    try field_value(value[..first_end]),
    try field_value(rest[..second_end]),
    try field_value(last[..4]),
  )
}

spec fn field_value(field: [u8]) -> u16? { u16.of(try field.parse_digits(10)) }

spec fn spells_local_time(value: [u8]) -> Bool {
  spells_time(value) or spells_time([u8('0')] + value)
}

// The type that a value has as a date in a layout, or text.
spec fn type_as_date(value: [u8], layout: DateLayout) -> Type {
  if layout == :iso and spells_date(value) { return :date }
  if layout == :iso and spells_date_and_time(value) { return :datetime }
  if local_day(value, layout) is none { return :text }
  if value.size > "DD/MM/YYYY".size { :datetime } else { :date }
}

// A date and a time, and then a zone.
spec fn spells_timestamp(value: [u8]) -> Bool {
  any at in 16..value.size {
    spells_zone(value[at..]) and (spells_date_and_time(value[..at]) or spells_leap_second(value))
  }
}

// Z, or a sign and HH, HHMM or HH:MM, of at most 14:00.
spec fn spells_zone(zone: [u8]) -> Bool {
  if zone is ['Z' | 'z'] { return true }
  if zone is not ['+' | '-', ..] or not has_two_digits(zone, 1, 14) { return false }
  if zone.size == 3 { return true }
  (zone.size == 5 or (zone.size == 6 and zone[3] == ':'))
    and has_two_digits(zone, zone.size - 2, if has_two_digits(zone, 1, 13) { 59 } else { 0 })
}

// A timestamp whose seconds are 60, where RFC 3339 allows that.
spec fn spells_leap_second(value: [u8]) -> Bool {
  is_utf8(value)
    and value.size > 19
    and spells_date(value[..10])
    and value[16..19] == ":60"
    and time.parsed_timestamp(value) is not none
}

// HH:MM, then perhaps :SS, and then perhaps a fraction.
spec fn spells_time(value: [u8]) -> Bool {
  if not (has_two_digits(value, 0, 23) and has_two_digits(value, 3, 59) and value[2] == ':') {
    return false
  }

  if value.size == 5 { return true }
  if not (has_two_digits(value, 6, 59) and value[5] == ':') { return false }
  value.size == 8 or (value.size > 9 and value[8] == '.' and is_all_digits(value[9..]))
}

spec fn has_two_digits(value: [u8], at: Size, most: Int) -> Bool {
  at + 2 <= value.size
    and '0' <= value[at] <= '9'
    and '0' <= value[at + 1] <= '9'
    and 10 * (Int(value[at]) - '0') + (Int(value[at + 1]) - '0') <= most
}

spec fn unsigned(value: [u8]) -> [u8] {
  if value.size > 0 and value[0] is '+' | '-' { value[1..] } else { value }
}

spec fn is_all_digits(value: [u8]) -> Bool {
  every byte in value { '0' <= byte <= '9' }
}
