// Every lemma of this module. Most say why a value that has one type can't have some other, which
// spares the work of reading it again in each layout.

part of reading

// Which values are numbers, and in which layouts.

spec fn is_no_number(value: [u8]) -> Bool {
  type_as_number(value, :plain) == :text
    and type_as_number(value, :comma_groups) == :text
    and type_as_number(value, :decimal_comma) == :text
}

proof fn number_has_number_bytes(value: [u8]) {
  claim if spells_number(value) {
    every byte in value { byte is '0'..='9' | '+' | '-' | '.' | 'e' | 'E' }
  }
}

proof fn local_number_has_number_bytes(value: [u8], layout: NumberLayout) {
  claim if spells_number(respelled(value, layout)) {
    every byte in value { byte is '0'..='9' | '+' | '-' | '.' | ',' | 'e' | 'E' }
  }

  // Respelling touches only the marks.
  prove every byte in value { byte is '.' | ',' or respelled(value, layout).has(byte) }
}

proof fn unmarked_is_unchanged(value: [u8], layout: NumberLayout) {
  claim if not value.has(',') and not has_group_mark(value, layout) {
    respelled(value, layout) == value
  }
}

proof fn unmarked_reads_as_plain(value: [u8]) {
  claim type_as_number(value, :plain) == type_as_plain_number(value)
    and respelled(value, :plain) == value
  claim if not value.has(',') {
    type_as_number(value, :comma_groups) == type_as_plain_number(value)
      and respelled(value, :comma_groups) == value
  }

  claim if not value.has(',') and not value.has('.') {
    type_as_number(value, :decimal_comma) == type_as_plain_number(value)
      and respelled(value, :decimal_comma) == value
  }

  unmarked_is_unchanged(value, :comma_groups)
  unmarked_is_unchanged(value, :decimal_comma)
}

proof fn other_bytes_make_no_number(value: [u8]) {
  claim if any byte in value { byte is not '0'..='9' | '+' | '-' | '.' | ',' | 'e' | 'E' } {
    is_no_number(value)
  }

  local_number_has_number_bytes(value, :plain)
}

proof fn number_has_one_point(value: [u8]) {
  claim if spells_number(value) {
    every j in 0..value.size {
      every i in 0..j { not (value[i] == '.' and value[j] == '.') }
    }
  }
}

// What a decimal in 1234.5 is in 1.234,5.

spec fn is_thousands(number: [u8]) -> Bool {
  5 <= number.size <= 7 and number[number.size - 4] == '.'
}

proof fn decimal_as_grouped(value: [u8]) {
  claim if type_as_plain_number(value) == :decimal and value.has('.') {
    type_as_number(value, :decimal_comma)
      == if is_thousands(unsigned(value)) and unsigned(value)[0] != '0' { :integer } else { :text }
  }

  if type_as_plain_number(value) == :decimal and value.has('.') {
    one_point_groups_only_thousands(value)
    if is_thousands(unsigned(value)) and unsigned(value)[0] != '0' {
      thousands_are_an_integer(value)
    }
  }
}

proof fn one_point_groups_only_thousands(value: [u8]) {
  require spells_mantissa(unsigned(value)), value.has('.')
  claim has_marks_in_place(value, :decimal_comma) == is_thousands(unsigned(value))
}

proof fn thousands_are_an_integer(value: [u8]) {
  require spells_mantissa(unsigned(value)), is_thousands(unsigned(value)), unsigned(value)[0] != '0'
  claim type_as_numeral(respelled(value, :decimal_comma)) == :integer

  (before, after) = (value[..value.size - 4], value[value.size - 3..])
  prove value == before + [u8('.')] + after
  unmarked_is_unchanged(before, :decimal_comma)
  unmarked_is_unchanged(after, :decimal_comma)
  prove respelled(value, :decimal_comma) == before + after  // Just the point is removed.
  few_digits_are_an_integer(before + after)
}

proof fn few_digits_are_an_integer(value: [u8]) {
  require 1 <= unsigned(value).size <= 6, is_all_digits(unsigned(value)), unsigned(value)[0] != '0'
  claim type_as_numeral(value) == :integer
}

// Why a word, a date or a time is nothing else.

spec fn is_no_local_date(value: [u8]) -> Bool {
  date_fields(value, '/') is none and date_fields(value, '.') is none
}

proof fn local_date_has_two_separators(value: [u8], separator: u8) {
  claim if date_fields(value, separator) is not none {
    value.size >= 8
      and '0' <= value[0] <= '9'
      and ((value[1] == separator and (value[3] == separator or value[4] == separator))
        or (value[2] == separator and (value[4] == separator or value[5] == separator)))
  }
}

proof fn local_date_has_no_comma(value: [u8]) {
  claim if date_fields(value, '.') is not none { not value.has(',') }
}

proof fn local_date_is_no_number(value: [u8]) {
  claim is_no_local_date(value) or is_no_number(value)

  local_date_has_two_separators(value, '.')
  other_bytes_make_no_number(value)
  if date_fields(value, '.') is not none {
    local_date_has_no_comma(value)
    unmarked_reads_as_plain(value)
    number_has_one_point(value)  // A date has two.

    // A year has four digits, and a group has three.
    prove not has_marks_in_place(value, :decimal_comma)
  }
}

proof fn iso_date_is_nothing_else(value: [u8]) {
  require spells_date(value)
  claim is_no_number(value) and is_no_local_date(value)

  prove not value.has(',') and not value.has('.') and not value.has('/')
  prove not spells_number(value)

  unmarked_reads_as_plain(value)
}

proof fn word_or_time_is_nothing_else(value: [u8]) {
  require spells_boolean(value)
    or spells_time(value)
    or spells_date_and_time(value)
    or spells_timestamp(value)
  claim is_no_number(value) and is_no_local_date(value)

  prove if spells_date_and_time(value) or spells_timestamp(value) {
    value.size > 13 and value[13] == ':' and '0' <= value[1] and '0' <= value[2]
  }

  other_bytes_make_no_number(value)
}

// Why only a number can be in parentheses.

spec fn is_no_word_date_or_time(value: [u8]) -> Bool {
  not spells_boolean(value)
    and not spells_time(value)
    and not spells_date(value)
    and not spells_date_and_time(value)
    and not spells_timestamp(value)
    and is_no_local_date(value)
}

proof fn only_a_number_is_negative(value: [u8]) {
  claim if value.size > 0 and value[0] == '-' { is_no_word_date_or_time(value) }
}

proof fn parentheses_are_nothing_as_written(value: [u8]) {
  claim if is_in_parentheses(value) { is_no_number(value) and is_no_word_date_or_time(value) }

  other_bytes_make_no_number(value)
  local_date_has_two_separators(value, '/')
  local_date_has_two_separators(value, '.')
}

proof fn other_parentheses_hold_no_number(value: [u8]) {
  claim if is_in_parentheses(value) and not may_be_parenthesized_number(value) {
    is_no_number(signed(value))
  }

  negative_starts_with_digit_or_mark(signed(value))
}

proof fn negative_starts_with_digit_or_mark(value: [u8]) {
  claim if value.size > 0 and value[0] == '-' and value is not [_, '0'..='9' | '.' | ',', ..] {
    is_no_number(value)
  }
}

// Where a leading zero can be. It's looked for only from the first visible ASCII byte to the last.

pub proof fn digit_strings_hold_leading_zeros(values: [Text]) {
  claim every value in values {
    if is_digits_with_leading_zero(value) { holds_leading_zero(value) }
  }
}

proof fn whitespace_is_invisible(value: [u8]) {
  require is_whitespace(value)
  decreases value.size
  claim every byte in value { not is_visible_ascii(byte) }

  if value.size > 0 {
    rest = value[utf8_width(value[0])..]
    whitespace_is_invisible(rest)
  }
}

proof fn number_ends_are_visible(value: [u8]) {
  require spells_leading_zero_in_any_layout(signed(value))
  claim value.size > 0 and is_visible_ascii(value[0]) and is_visible_ascii(value[value.size - 1])

  local_number_has_number_bytes(value, :comma_groups)
}

proof fn number_lies_between_whitespace(value: [u8]) {
  claim every start in 0..=value.size {
    every end in start..=value.size {
      if holds_leading_zero_between(value, start, end) {
        value.find_where(is_visible_ascii) == start
          and value.find_last_where(is_visible_ascii) == end - 1
      }
    }
  } by {
    if holds_leading_zero_between(value, start, end) {
      whitespace_is_invisible(value[..start])
      whitespace_is_invisible(value[end..])
      number_ends_are_visible(value[start..end])
    }
  }
}
