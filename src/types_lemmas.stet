// Why a number that has only whitespace around it runs from the first visible ASCII byte to the
// last.

part of types

proof fn whitespace_is_invisible(value: [u8]) {
  require is_whitespace(value)
  decreases value.size
  claim every byte in value { not is_visible_ascii(byte) }

  if value.size > 0 {
    rest = value[utf8_width(value[0])..]
    whitespace_is_invisible(rest)
  }
}

proof fn number_ends_are_visible(value: [u8]) {
  require is_zero_padded_number(value)
  claim value.size > 0 and is_visible_ascii(value[0]) and is_visible_ascii(value[value.size - 1])
}

proof fn number_lies_between_whitespace(value: [u8]) {
  claim every start in 0..=value.size {
    every end in start..=value.size {
      if is_zero_padded_between(value, start, end) {
        value.find_where(is_visible_ascii) == start
          and value.find_last_where(is_visible_ascii) == end - 1
      }
    }
  } by {
    if is_zero_padded_between(value, start, end) {
      whitespace_is_invisible(value[..start])
      whitespace_is_invisible(value[end..])
      number_ends_are_visible(value[start..end])
    }
  }
}
