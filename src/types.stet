// The types that a column can be given, and which values fit them.

part local_dates, local_numbers, reading, reading_lemmas, spelling, types_lemmas

import time
import ./layouts { DateLayout, Layouts, NumberLayout }

pub type Type = boolean | integer | decimal | float | date | datetime | timestamp | time | text

// Whether every value that fits `other` fits this type too.
pub fn Type.includes(self, other: Type) -> Bool {
  claim if other == self { result }  // The claim on `is_narrower_than` lists the other pairs.

  match self {
    :text => true
    :float => other is :integer | :decimal | :float
    :decimal => other is :integer | :decimal
    :datetime => other is :date | :datetime
    :boolean | :integer | :date | :timestamp | :time => other == self
  }
}

pub fn Type.is_narrower_than(self, other: Type) -> Bool {
  claim result
    == ((self != :text and other == :text)
      or (self, other) is (:integer, :decimal)
        | (:integer, :float)
        | (:decimal, :float)
        | (:date, :datetime))

  self != other and other.includes(self)
}

pub fn Type.is_number(self) -> Bool {
  claim result == (self is :integer | :decimal | :float)

  Type.float.includes(self)
}

// Whether a value could be imported as this type. Spaces around the value count as part of it.
pub fn Type.fits(self, value: Str, layouts: Layouts = Layouts {}) -> Bool {
  @includes(Reading.of(value).type_in(layouts))
}

// A value's narrowest type in the default layouts, 1234.5 and Y-M-D. A negative number needs its
// minus here, which `Reading.of` puts in place of parentheses.
pub fn narrowest_type(value: [u8]) -> Type {
  claim (result == :boolean) == spells_boolean(value)
  claim (result == :integer) == (spells_integer(value) and not spells_phone_number(value))
  claim if result.is_number() { spells_number(value) }
  claim if result == :decimal { spells_mantissa(unsigned(value)) }
  claim if result == :float { not spells_mantissa(unsigned(value)) }
  claim if spells_number(value) and not is_zero_padded_number(value) {
    result.is_number() or value.to_float() is none or spells_phone_number(value)
  }

  claim plain_type(value) == if result.is_number() { result } else { :text }
  claim if spells_phone_number(value) { result == :text }
  claim (result == :date) == spells_date(value)
  claim (result == :datetime) == spells_date_and_time(value)
  claim (result == :timestamp) == spells_timestamp(value)
  claim (result == :time) == spells_time(value)
  claim if is_zero_padded_digits(value) { not result.is_number() }
  claim if is_zero_padded_number(value) { not result.is_number() }
  claim never panics
  claim terminates

  if is_phone_number(value) { return :text }
  if read_numeral(value) is some(numeral) { return number_type(value, numeral) }
  if is_boolean(value) { return :boolean }
  if time.TimeOfDay.parse(value) is not none { return :time }
  calendar_type(value) else :text
}

// Whether a value looks like a number, but would lose a zero from its front if it were read as one.
// Whitespace around it is ignored here, since many importers trim that.
pub fn has_leading_zero(value: Str) -> Bool {
  claim if is_zero_padded_digits(value) { result }
  claim result == holds_zero_padded_number(value)
  claim never panics
  claim terminates

  // A number is all visible ASCII, and whitespace has none.
  proof number_lies_between_whitespace(value)
  start = value.bytes.find_where(is_visible_ascii) else return false
  end = (value.bytes.find_last_where(is_visible_ascii) else never) + 1
  if not is_padded_number(value.bytes[start..end]) { return false }
  proof utf8_part(value, 0, start)
  prove (value[..start].is_blank() and value[end..].is_blank())
    == is_zero_padded_between(value, start, end)
  value[..start].is_blank() and value[end..].is_blank()
}

fn is_padded_number(value: [u8]) -> Bool {
  claim result == is_zero_padded_in_any_layout(signed(value))

  if may_be_parenthesized_number(value) { return is_padded_in_any_layout(with_minus(value)) }
  is_padded_in_any_layout(value)
}

fn is_visible_ascii(byte: u8) -> Bool { byte is '!'..='~' }

// The texts in a proof have no size limit, and real ones do. These answer for any size.
pub spec fn reading_of(value: Text) -> Reading {
  if value.size <= Size.max_items() {
    Reading.of(value)
  } else {
    Reading { meaning: :fixed(:text) }
  }
}

pub spec fn type_of(value: Text, layouts: Layouts) -> Type { reading_of(value).type_in(layouts) }

pub spec fn would_lose_zero(value: Text) -> Bool {
  value.size > Size.max_items() or has_leading_zero(value)
}

// How a number is written.
data Numeral { has_leading_zero: Bool, has_exponent: Bool }

const digits = ascii_set("0123456789")

// Reads an optional sign, digits with an optional point, and an optional exponent.
fn read_numeral(value: [u8]) -> Numeral? {
  claim (result is not none) == spells_number(value)
  claim (result is some(numeral) and numeral.has_leading_zero) == is_zero_padded_number(value)

  start = skip_sign(value, 0)
  whole_end = value.skip(start, digits)
  has_point = value.get(whole_end) == '.'
  end = if has_point { value.skip(whole_end + 1, digits) } else { whole_end }
  if end - start == Int(has_point) { return none }

  has_exponent = end < value.size
  if has_exponent and not is_exponent(value[end..]) { return none }
  Numeral { has_leading_zero: whole_end - start > 1 and value[start] == '0', has_exponent }
}

fn is_exponent(rest: [u8]) -> Bool {
  if rest.first() is not some('e' | 'E') { return false }
  start = skip_sign(rest, 1)
  start < rest.size and rest.skip(start, digits) == rest.size
}

fn skip_sign(value: [u8], at: Size) -> Int {
  if value.get(at) is some('+' | '-') { at + 1 } else { at }
}

// A number with no exponent needs more digits than this to be too large for an F64.
const safe_float_digits = 308

fn number_type(value: [u8], numeral: Numeral) -> Type {
  if numeral.has_leading_zero { return :text }
  if value.to_int() is not none { return :integer }

  may_overflow = numeral.has_exponent or value.size > safe_float_digits
  if may_overflow and is_too_large(value) { return :text }
  if numeral.has_exponent { :float } else { :decimal }
}

fn is_too_large(number: [u8]) -> Bool { number.to_float() is none }

// An import would silently drop its plus. Only its length tells it from a signed integer.
fn is_phone_number(value: [u8]) -> Bool {
  number = value.strip_prefix("+") else return false
  10 <= number.size <= 15 and number.skip(0, digits) == number.size
}

const boolean_words: [Str; 8] = ["true", "false", "t", "f", "yes", "no", "y", "n"]

fn is_boolean(value: [u8]) -> Bool { boolean_words.any(word => value.equals_no_case_ascii(word)) }

// std's dates start a year earlier, but there was no year 0.
const first_year = 1

const date_size = "YYYY-MM-DD".size
const time_start = date_size + 1

// Returns the type of a value that starts with a date, or none if it has no such type.
fn calendar_type(value: [u8]) -> Type? {
  claim (result == :datetime) == spells_date_and_time(value)

  date = try time.Date.parse(try value.slice(0, date_size))
  if date.year < first_year { return none }
  separator = value.get(date_size) else return :date
  if separator is not 'T' | 't' | ' ' { return none }
  if time.TimeOfDay.parse(value[time_start..]) is not none { return :datetime }
  prove not spells_time(value[time_start..])  // This spares the prover a long search.
  if is_timestamp(value) { :timestamp } else { none }
}

const minutes_end = "YYYY-MM-DDTHH:MM".size

fn is_timestamp(value: [u8]) -> Bool {
  proved require value.size > date_size and spells_date(value[..date_size])
  proved require value[date_size] is 'T' | 't' | ' '
  claim result == spells_timestamp(value)

  zone_start = value.find_last_where(byte => byte is 'Z' | 'z' | '+' | '-') else return false
  if zone_start < minutes_end or not is_zone(value[zone_start..]) { return false }
  time.TimeOfDay.parse(value[time_start..zone_start]) is not none or is_leap_second(value)
}

// No real zone is further from UTC, so the end of `09:00-17:00` isn't one.
const max_zone_minutes = 14 * 60

fn is_zone(zone: [u8]) -> Bool {
  claim result == spells_zone(zone)

  if zone is ['Z' | 'z'] { return true }
  minutes = match zone {
    ['+' | '-', _, _] => 0
    ['+' | '-', _, _, _, _] | ['+' | '-', _, _, ':', _, _] =>
      zone[zone.size - 2..].parse_digits(10) else return false
    else => return false
  }

  hours = zone[1..3].parse_digits(10) else return false
  minutes < 60 and 60 * hours + minutes <= max_zone_minutes
}

// std knows when there can be one. It's too large for std only if it's past the year 9999 in UTC,
// which doesn't matter here.
fn is_leap_second(value: [u8]) -> Bool {
  proved require value.size > minutes_end and spells_date(value[..date_size])
  claim result == spells_leap_second(value)

  if not value[minutes_end..].starts_with(":60") { return false }
  _ = time.Timestamp.parse(value.utf8() else return false) catch e { return e is :too_large }
  true
}
