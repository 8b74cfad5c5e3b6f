// Why a number that has only whitespace around it runs from the first visible ASCII byte to the
// last, and which layouts a value could be a number in.

part of types

proof fn whitespace_is_invisible(value: [u8]) {
  require is_whitespace(value)
  decreases value.size
  claim every byte in value { not is_visible_ascii(byte) }

  if value.size > 0 {
    rest = value[utf8_width(value[0])..]
    whitespace_is_invisible(rest)
  }
}

proof fn number_ends_are_visible(value: [u8]) {
  require is_zero_padded_in_any_layout(signed(value))
  claim value.size > 0 and is_visible_ascii(value[0]) and is_visible_ascii(value[value.size - 1])

  local_number_has_number_bytes(value, :comma_groups)
}

proof fn number_lies_between_whitespace(value: [u8]) {
  claim every start in 0..=value.size {
    every end in start..=value.size {
      if is_zero_padded_between(value, start, end) {
        value.find_where(is_visible_ascii) == start
          and value.find_last_where(is_visible_ascii) == end - 1
      }
    }
  } by {
    if is_zero_padded_between(value, start, end) {
      whitespace_is_invisible(value[..start])
      whitespace_is_invisible(value[end..])
      number_ends_are_visible(value[start..end])
    }
  }
}

proof fn number_has_number_bytes(value: [u8]) {
  claim if spells_number(value) {
    every byte in value { byte is '0'..='9' | '+' | '-' | '.' | 'e' | 'E' }
  }
}

proof fn local_number_has_number_bytes(value: [u8], layout: NumberLayout) {
  claim if spells_number(respelled(value, layout)) {
    every byte in value { byte is '0'..='9' | '+' | '-' | '.' | ',' | 'e' | 'E' }
  }

  // Respelling touches only the marks.
  prove every byte in value { byte is '.' | ',' or respelled(value, layout).has(byte) }
}

proof fn unmarked_is_unchanged(value: [u8], layout: NumberLayout) {
  claim if not value.has(',') and not has_group_mark(value, layout) {
    respelled(value, layout) == value
  }
}
