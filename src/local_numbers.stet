// Numbers with group marks or a decimal comma, such as 1,008.15 and 1.008,15.

part of types

const number_bytes = ascii_set("0123456789+-.,eE")

// Whether a value could be a number, and has a point or a comma. The layouts agree on any other.
fn may_be_marked_number(value: [u8]) -> Bool {
  value.all(byte => number_bytes.has(byte)) and value.any(byte => byte is '.' | ',')
}

fn number_type_in(value: [u8], layout: NumberLayout) -> Type {
  proved require value.has('.') or value.has(',')  // So it isn't a phone number.
  claim result == type_as_number(value, layout)

  // 0,500 is never five hundred.
  if value.get(skip_sign(value, 0)) == '0' and is_grouped(value, layout) { return :text }

  plain = in_plain_layout(value, layout) else return :text
  plain_number_type(plain)
}

fn plain_number_type(value: [u8]) -> Type {
  claim result == numeral_type(value)

  numeral = read_numeral(value) else return :text
  number_type(value, numeral)
}

// The types of a number that has a point, and is of this kind in the default layout.
fn types_with_point(value: [u8], kind: Type) -> NumberTypes {
  proved require kind is :decimal | :float, kind == plain_type(value), value.has('.')
  claim result.plain == kind and result.comma_groups == kind
  claim result.decimal_comma == type_as_number(value, :decimal_comma)

  proof decimal_as_grouped(value)

  // Decimals are too common to copy and read again. They're grouped only from 1.000 to 999.999.
  number = value[skip_sign(value, 0)..]
  decimal_comma = if kind != :decimal {
    number_type_in(value, :decimal_comma)
  } else if 5 <= number.size <= 7 and number[number.size - 4] == '.' and number[0] != '0' {
    :integer
  } else {
    :text
  }

  NumberTypes { plain: kind, comma_groups: kind, decimal_comma }
}

fn is_padded_in_any_layout(value: [u8]) -> Bool {
  claim result == is_zero_padded_in_any_layout(value)

  proof local_number_has_number_bytes(value, :comma_groups)
  proof local_number_has_number_bytes(value, :decimal_comma)
  if value[skip_sign(value, 0)..] is not ['0', '0'..='9', ..] { return false }
  if read_numeral(value) is not none { return true }
  may_be_marked_number(value)
    and (is_numeral_in(value, :comma_groups) or is_numeral_in(value, :decimal_comma))
}

fn is_numeral_in(value: [u8], layout: NumberLayout) -> Bool {
  claim result == (has_marks_in_place(value, layout) and spells_number(respelled(value, layout)))

  in_plain_layout(value, layout) is some(plain) and read_numeral(plain) is not none
}

fn is_grouped(value: [u8], layout: NumberLayout) -> Bool {
  value.any(byte => byte == layout.group_mark)
}

// Removes a value's group marks, and makes its decimal mark a point. Returns none if a group mark
// is out of place. The first group may start with 0, so that a leading zero can be noticed.
fn in_plain_layout(value: [u8], layout: NumberLayout) -> List<u8>? {
  claim (result is not none) == has_marks_in_place(value, layout)
  claim if result is some(plain) { plain == respelled(value, layout) }

  if is_grouped(value, layout) and not has_groups_of_three(value[skip_sign(value, 0)..], layout) {
    return none
  }

  value
    .filter(byte => byte != layout.group_mark)
    .map(byte => if byte == layout.decimal_mark { u8('.') } else { byte })
}

// Counting back from the end of the whole part, every fourth byte has to be a mark, and no other.
fn has_groups_of_three(number: [u8], layout: NumberLayout) -> Bool {
  end = number.find_where(byte => not byte.is_digit() and byte != layout.group_mark)
    else number.size
  for at, byte in number {
    if (byte == layout.group_mark) != (at < end and (end - at) % 4 == 0) { return false }
  }

  end % 4 != 0  // The first group can't be empty.
}
