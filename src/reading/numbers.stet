// Reads numbers: first those in 1234.5, then those with group marks or a decimal comma, such as
// 1,008.15 and 1.008,15, and last the negatives in parentheses.

part of reading

// How a number is written.
data Numeral { has_leading_zero: Bool, has_exponent: Bool }

const digits = ascii_set("0123456789")

// Reads an optional sign, digits with an optional point, and an optional exponent.
fn read_numeral(value: [u8]) -> Numeral? {
  claim (result is not none) == spells_number(value)
  claim (result is some(numeral) and numeral.has_leading_zero) == spells_leading_zero(value)

  start = skip_sign(value, 0)
  whole_end = value.skip(start, digits)
  has_point = value.get(whole_end) == '.'
  end = if has_point { value.skip(whole_end + 1, digits) } else { whole_end }
  if end - start == Int(has_point) { return none }

  has_exponent = end < value.size
  if has_exponent and not is_exponent(value[end..]) { return none }
  Numeral { has_leading_zero: whole_end - start > 1 and value[start] == '0', has_exponent }
}

fn is_exponent(rest: [u8]) -> Bool {
  if rest.first() is not some('e' | 'E') { return false }
  start = skip_sign(rest, 1)
  start < rest.size and rest.skip(start, digits) == rest.size
}

fn skip_sign(value: [u8], at: Size) -> Int {
  if value.get(at) is some('+' | '-') { at + 1 } else { at }
}

// A number with no exponent needs more digits than this to be too large for an F64.
const safe_float_digits = 308

fn Numeral.type_of(self, value: [u8]) -> Type {
  if @has_leading_zero { return :text }
  if value.to_int() is not none { return :integer }

  may_overflow = @has_exponent or value.size > safe_float_digits
  if may_overflow and is_too_large(value) { return :text }
  if @has_exponent { :float } else { :decimal }
}

fn is_too_large(number: [u8]) -> Bool { number.to_float() is none }

// An import would silently drop its plus. Only its length tells it from a signed integer.
fn is_phone_number(value: [u8]) -> Bool {
  number = value.strip_prefix("+") else return false
  10 <= number.size <= 15 and number.skip(0, digits) == number.size
}

const number_bytes = ascii_set("0123456789+-.,eE")

// Whether a value could be a number, and has a point or a comma. The layouts agree on any other.
fn may_be_marked_number(value: [u8]) -> Bool {
  value.all(byte => number_bytes.has(byte)) and value.any(byte => byte is '.' | ',')
}

// The type of a value that has a point or a comma, as a number in a layout, or text.
fn number_type_in(value: [u8], layout: NumberLayout) -> Type {
  proved require value.has('.') or value.has(',')  // So it isn't a phone number.
  claim result == type_as_number(value, layout)

  // 0,500 is never five hundred.
  if value.get(skip_sign(value, 0)) == '0' and is_grouped(value, layout) { return :text }

  plain = in_plain_layout(value, layout) else return :text
  numeral_type(plain)
}

// A value's type as a number in 1234.5, or text. It doesn't look for a phone number.
fn numeral_type(value: [u8]) -> Type {
  claim result == type_as_numeral(value)

  numeral = read_numeral(value) else return :text
  numeral.type_of(value)
}

// The types of a number that has a point, and is of this kind in the default layout.
fn types_with_point(value: [u8], kind: Type) -> NumberTypes {
  proved require kind is :decimal | :float, kind == type_as_plain_number(value), value.has('.')
  claim result.plain == kind and result.comma_groups == kind
  claim result.decimal_comma == type_as_number(value, :decimal_comma)

  proof decimal_as_grouped(value)

  // Decimals are too common to copy and read again. They're grouped only from 1.000 to 999.999.
  number = value[skip_sign(value, 0)..]
  decimal_comma = if kind != :decimal {
    number_type_in(value, :decimal_comma)
  } else if 5 <= number.size <= 7 and number[number.size - 4] == '.' and number[0] != '0' {
    :integer
  } else {
    :text
  }

  NumberTypes { plain: kind, comma_groups: kind, decimal_comma }
}

fn is_grouped(value: [u8], layout: NumberLayout) -> Bool {
  value.any(byte => byte == layout.group_mark)
}

// Removes a value's group marks, and makes its decimal mark a point. Returns none if a group mark
// is out of place. The first group may start with 0, so that a leading zero can be noticed.
fn in_plain_layout(value: [u8], layout: NumberLayout) -> List<u8>? {
  claim (result is not none) == has_marks_in_place(value, layout)
  claim if result is some(plain) { plain == respelled(value, layout) }

  if is_grouped(value, layout) and not has_groups_of_three(value[skip_sign(value, 0)..], layout) {
    return none
  }

  value
    .filter(byte => byte != layout.group_mark)
    .map(byte => if byte == layout.decimal_mark { u8('.') } else { byte })
}

// Counting back from the end of the whole part, every fourth byte has to be a mark, and no other.
fn has_groups_of_three(number: [u8], layout: NumberLayout) -> Bool {
  end = number.find_where(byte => not byte.is_digit() and byte != layout.group_mark)
    else number.size
  for at, byte in number {
    if (byte == layout.group_mark) != (at < end and (end - at) % 4 == 0) { return false }
  }

  end % 4 != 0  // The first group can't be empty.
}

// The test of the second byte spares text such as (none) from being copied.
fn may_be_parenthesized_number(value: [u8]) -> Bool {
  value is ['(', '0'..='9' | '.' | ',', .., ')']
}

// Gives a value to `reader`, with a minus in place of any parentheses that may hold a number. Only
// such a value is copied.
fn read_with_minus<Answer: Plain>(value: [u8], reader: pure fn([u8]) -> Answer) -> Answer {
  if may_be_parenthesized_number(value) { reader(with_minus(value)) } else { reader(value) }
}

// Rewrites (12.50) as -12.50.
fn with_minus(value: [u8]) -> List<u8> {
  proved require may_be_parenthesized_number(value)
  claim result == signed(value)

  concat(["-", value[1..value.size - 1]])
}
