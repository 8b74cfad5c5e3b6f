// Reads a value, to find what it would be in each layout. This file tells the kinds of value apart,
// and its parts read each kind.

part reading/dates, reading/leading_zeros, reading/lemmas, reading/numbers, reading/spelling

import time
import ./layouts { DateLayout, Layouts, NumberLayout }
import ./types { Type }

pub data Reading { meaning: Meaning, in_parentheses: Bool = false }

pub type Meaning =
  | fixed(Type)                 // It means the same in every layout.
  | marked_number(NumberTypes)  // It has a point or a comma.
  | day(DateTypes)

// A value's narrowest type in each layout.
pub data NumberTypes { plain: Type = :text, comma_groups: Type, decimal_comma: Type }

pub data DateTypes {
  iso: Type = :text,
  month_first: Type = :text,
  day_first: Type = :text,
  dotted: Type = :text,
  day_equals_month: Bool = false,
}

// Only a number can start with a minus, so no other kind of value gains by its parentheses.
pub fn Reading.of(value: Str) -> Reading {
  claim if not is_in_parentheses(value) {
    result.type_in(Layouts {}) == type_in_default_spelling(value)
  }

  claim every layouts: Layouts {
    is_right_type(result.type_in(layouts), signed(value), layouts)
  }

  claim every layouts: Layouts {
    every kind in [Type.boolean, Type.timestamp, Type.time] {
      (result.type_in(layouts) == kind) == (type_in_default_spelling(value) == kind)
    }
  }

  claim every layouts: Layouts {
    if is_in_parentheses(value) {
      result.type_in(layouts) is :integer | :decimal | :float | :text
    }
  }

  claim misses_no_difference(result.meaning, signed(value))
  claim every layouts: Layouts {
    if result.type_in(layouts).is_number() { result.in_parentheses == is_in_parentheses(value) }
  }

  proof parentheses_are_nothing_as_written(value)
  proof only_a_number_is_negative(signed(value))
  proof other_parentheses_hold_no_number(value)
  Reading {
    meaning: read_with_minus(value, signed_value => Meaning.of(signed_value)),
    in_parentheses: may_be_parenthesized_number(value),
  }
}

// The first half of NOTES.md's rule 6, in terms of the call that users make.
pub proof fn parentheses_fit_what_a_minus_does(bracketed: Str, negative: Str) {
  require negative.size >= 1 and negative[0] == '-'
  require bracketed.bytes == [u8('(')] + negative.bytes[1..] + [u8(')')]
  claim every kind: Type {
    every layouts: Layouts {
      kind.fits(bracketed, layouts) == kind.fits(negative, layouts)
    }
  }

  only_a_number_is_negative(negative)
}

// Most values have a type in the default spelling, which leaves little or nothing more to read.
fn Meaning.of(value: [u8]) -> Meaning {
  claim result.type_in(Layouts {}) == type_in_default_spelling(value)
  claim every layouts: Layouts { is_right_type(result.type_in(layouts), value, layouts) }
  claim every layouts: Layouts {
    every kind in [Type.boolean, Type.timestamp, Type.time] {
      (result.type_in(layouts) == kind) == (type_in_default_spelling(value) == kind)
    }
  }

  claim misses_no_difference(result, value)

  kind = type_in_default_spelling(value)
  proof unmarked_reads_as_plain(value)
  proof number_has_number_bytes(value)
  proof local_date_is_no_number(value)
  prove if kind == :date { is_no_number(value) and is_no_local_date(value) } by {
    iso_date_is_nothing_else(value)
  }

  prove if kind is :boolean | :datetime | :timestamp | :time {
    is_no_number(value) and is_no_local_date(value)
  } by {
    word_or_time_is_nothing_else(value)
  }

  match kind {
    :decimal | :float if value.has('.') => :marked_number(types_with_point(value, kind))
    :boolean | :integer | :decimal | :float | :timestamp | :time => :fixed(kind)
    :date | :datetime => :day(DateTypes { iso: kind })
    :text => local_meaning(value)
  }
}

// The type that a value has if it's spelled the default way: in 1234.5 or Y-M-D, and with a minus
// if it's negative. So 1,008.15 and (5) are text here. `Reading.of` gives the whole answer.
fn type_in_default_spelling(value: [u8]) -> Type {
  claim (result == :boolean) == spells_boolean(value)
  claim (result == :integer) == (spells_integer(value) and not spells_phone_number(value))
  claim if result.is_number() { spells_number(value) }
  claim if result == :decimal { spells_mantissa(unsigned(value)) }
  claim if result == :float { not spells_mantissa(unsigned(value)) }
  claim if spells_number(value) and not spells_leading_zero(value) {
    result.is_number() or value.to_float() is none or spells_phone_number(value)
  }

  claim type_as_plain_number(value) == if result.is_number() { result } else { :text }
  claim if spells_phone_number(value) { result == :text }
  claim (result == :date) == spells_date(value)
  claim (result == :datetime) == spells_date_and_time(value)
  claim (result == :timestamp) == spells_timestamp(value)  // NOTES.md's rule 7.
  claim (result == :time) == spells_time(value)
  claim if spells_leading_zero(value) { not result.is_number() }
  claim never panics
  claim terminates

  if is_phone_number(value) { return :text }
  if read_numeral(value) is some(numeral) { return numeral.type_of(value) }
  if is_boolean(value) { return :boolean }
  if time.TimeOfDay.parse(value) is not none { return :time }
  calendar_type(value) else :text
}

const boolean_words: [Str; 8] = ["true", "false", "t", "f", "yes", "no", "y", "n"]

fn is_boolean(value: [u8]) -> Bool { boolean_words.any(word => value.equals_no_case_ascii(word)) }

// Reads a value that's text in the default spelling.
fn local_meaning(value: [u8]) -> Meaning {
  proved require type_as_plain_number(value) == :text, type_as_date(value, :iso) == :text
  claim every layouts: Layouts { is_right_type(result.type_in(layouts), value, layouts) }
  claim every layouts: Layouts { result.type_in(layouts) is not :boolean | :timestamp | :time }
  claim misses_no_difference(result, value)

  proof unmarked_reads_as_plain(value)
  proof other_bytes_make_no_number(value)
  proof local_date_is_no_number(value)
  if read_local_date(value) is some(date) {
    return :day(DateTypes {
      month_first: date.type_in(:month_first),
      day_first: date.type_in(:day_first),
      dotted: date.type_in(:dotted),
      day_equals_month: date.first == date.second,
    })
  }

  if not may_be_marked_number(value) { return :fixed(:text) }
  :marked_number(NumberTypes {
    comma_groups: number_type_in(value, :comma_groups),
    decimal_comma: number_type_in(value, :decimal_comma),
  })
}

// The value's narrowest type in these layouts.
pub fn Reading.type_in(self, layouts: Layouts) -> Type { @meaning.type_in(layouts) }

fn Meaning.type_in(self, layouts: Layouts) -> Type {
  match self {
    :fixed(kind) => kind
    :marked_number(types) => match layouts.number {
      :plain => types.plain
      :comma_groups => types.comma_groups
      :decimal_comma => types.decimal_comma
    }
    :day(types) => match layouts.date {
      :iso => types.iso
      :month_first => types.month_first
      :day_first => types.day_first
      :dotted => types.dotted
    }
  }
}

// Whether the value fits both, but means a different number or day in each.
pub fn Reading.differs_between(self, a: Layouts, b: Layouts) -> Bool {
  @meaning.differs_between(a, b)
}

fn Meaning.differs_between(self, a: Layouts, b: Layouts) -> Bool {
  if @type_in(a) == :text or @type_in(b) == :text { return false }
  match self {
    :fixed(_) => false
    // One's decimal mark is the other's group mark, and no grouped number is 0.
    :marked_number(_) => a.number.decimal_mark != b.number.decimal_mark
    // Only M/D/Y and D/M/Y share any values.
    :day(types) => a.date != b.date and not types.day_equals_month
  }
}

// The texts in a proof have no size limit, and real ones do. These answer for any size.
pub spec fn reading_of(value: Text) -> Reading {
  if value.size <= Size.max_items() {
    Reading.of(value)
  } else {
    Reading { meaning: :fixed(:text) }
  }
}

pub spec fn type_of(value: Text, layouts: Layouts) -> Type { reading_of(value).type_in(layouts) }

spec fn is_right_type(kind: Type, value: [u8], layouts: Layouts) -> Bool {
  type_as_number(value, layouts.number) == (if kind.is_number() { kind } else { :text })
    and type_as_date(value, layouts.date) == (if kind is :date | :datetime { kind } else { :text })
}

// Two layouts that both take a value, and aren't said to differ, read the same number or day.
spec fn misses_no_difference(meaning: Meaning, value: [u8]) -> Bool {
  every a: Layouts {
    every b: Layouts {
      if meaning.type_in(a) != :text
          and meaning.type_in(b) != :text
          and not meaning.differs_between(a, b) {
        if meaning.type_in(a).is_number() {
          respelled(value, a.number) == respelled(value, b.number)
        } else {
          local_day(value, a.date) == local_day(value, b.date)
        }
      }
    }
  }
}
