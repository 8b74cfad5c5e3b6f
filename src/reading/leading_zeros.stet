// Notices a number that has a leading zero, such as 02134, in any layout.

part of reading

// Whether a value looks like a number, but has a leading zero, which an import would drop.
// Whitespace around it is ignored here, since many importers trim that.
pub fn has_leading_zero(value: Str) -> Bool {
  claim result == holds_leading_zero(value)
  claim never panics
  claim terminates

  // A number is all visible ASCII, and whitespace has none.
  proof number_lies_between_whitespace(value)
  start = value.bytes.find_where(is_visible_ascii) else return false
  end = (value.bytes.find_last_where(is_visible_ascii) else never) + 1
  if not read_with_minus(value.bytes[start..end], has_leading_zero_in_any_layout) { return false }
  proof utf8_part(value, 0, start)
  prove (value[..start].is_blank() and value[end..].is_blank())
    == holds_leading_zero_between(value, start, end)
  value[..start].is_blank() and value[end..].is_blank()
}

fn has_leading_zero_in_any_layout(value: [u8]) -> Bool {
  claim result == spells_leading_zero_in_any_layout(value)

  proof local_number_has_number_bytes(value, :comma_groups)
  proof local_number_has_number_bytes(value, :decimal_comma)
  if value[skip_sign(value, 0)..] is not ['0', '0'..='9', ..] { return false }
  if read_numeral(value) is not none { return true }
  may_be_marked_number(value)
    and (is_numeral_in(value, :comma_groups) or is_numeral_in(value, :decimal_comma))
}

fn is_numeral_in(value: [u8], layout: NumberLayout) -> Bool {
  claim result == (has_marks_in_place(value, layout) and spells_number(respelled(value, layout)))

  in_plain_layout(value, layout) is some(plain) and read_numeral(plain) is not none
}

fn is_visible_ascii(byte: u8) -> Bool { byte is '!'..='~' }
