// The values, columns and limits that tests/model.tests draws from.

import random

// Generated values are made from these.
pub table Cell | value: Str             | types: Str                   | patterns: Str {
  empty        | ""                     | ""                           | ""
  spaces       | "  "                   | ""                           | ""
  marker       | "NULL"                 | ""                           | ""
  one          | "1"                    | "integer decimal float text" | "9 9+ [9]+ *"
  dozen        | "12"                   | "integer decimal float text" | "99 9+ [9]+ *"
  thousand     | "1000"                 | "integer decimal float text" | "9999 9+ [9]+ *"
  negative     | "-5"                   | "integer decimal float text" | "-9 -9+ [9#]+ *"
  debit        | "(5)"                  | "integer decimal float text" | "(9) (9+) [9#]+ *"
  zero_first   | "007"                  | "text"                       | "999 9+ [9]+ *"
  phone        | "+4512345678"          | "text"                       | `\+9{10} \+9+ [9#]+ *`
  price        | "9.99"                 | "decimal float text"         | "9.99 9+.9+ [9#]+ *"
  half         | "0.5"                  | "decimal float text"         | "9.9 9+.9+ [9#]+ *"
  million      | "1e6"                  | "float text"                 | "9A9 9+A+9+ [A9]+ *"
  yes          | "yes"                  | "boolean text"               | "AAA A+ [A]+ *"
  day          | "2027-01-06"           | "date datetime text"         | "9999-99-99 9+-9+-9+ [9#]+ *"
  morning      | "2027-01-06 09:00"     | "datetime text"              | "9999-99-99␣99:99 9+-9+-9+␣9+:9+ [9␣#]+ *"
  instant      | "2027-01-06T09:00:00Z" | "timestamp text"             | "9999-99-99A99:99:99A 9+-9+-9+A+9+:9+:9+A+ [A9#]+ *"
  noon         | "12:00"                | "time text"                  | "99:99 9+:9+ [9#]+ *"
  code         | "AB1234"               | "text"                       | "AA9999 A+9+ [A9]+ *"
  short_code   | "X1"                   | "text"                       | "A9 A+9+ [A9]+ *"
  name         | "Zoë"                  | "text"                       | "AAA A+ [A]+ *"
  dash         | "-"                    | "text"                       | "- [#]+ *"
}

pub fn is_blank(value: Str) -> Bool { value == "NULL" or value.bytes.all(byte => byte == ' ') }

// Values that fit only a local layout, or that the layouts read differently.
pub table Local        | value: Str {
  point_or_group       | "1.500"
  comma_or_group       | "-12,000"
  either_float         | "2.250e3"
  too_large_if_grouped | "1,500e306"
  too_small_for_float  | "1.500e-999"
  never_grouped        | "0.500"
  comma_groups         | "1,008.15"
  point_groups         | "1.234.567"
  decimal_comma        | "0,5"
  either_debit         | "(1.500)"
  grouped_debit        | "(1,008.15)"
  comma_debit          | "(12,5)"
  whole_debit          | "(7)"
  zero_first           | "012,345"
  either_day           | "03/04/2027"
  either_morning       | "1/6/2027 9:30"
  same_day             | "1/01/2027"
  month_first          | "12/25/2019"
  day_first            | "25/06/2027"
  dotted               | "6.1.2027"
}

pub type Printable = u8 where ' ' <= it <= '~'

pub type Value =
  | known(Cell)
  | local(Local)
  | joined(Cell, Cell)
  | mistyped(Cell, u8, Printable)
  | number(Int)

pub fn Value.written(self) -> Text {
  match self {
    :known(cell) => cell.value
    :local(local) => local.value
    :joined(first, second) => "{first.value}{second.value}"
    :mistyped(cell, place, typed) => {
      var chars = cell.value.char_list()
      at = Int(place) % (chars.size + 1)
      if at < chars.size { chars[at] = Char(typed) } else { chars.push(Char(typed)) }
      chars.map(char => "{char}").join("")
    }
    :number(number) => "{number}"
  }
}

pub type Repeats = Int where 1 <= it <= 6

// The right column has only the known values, so that they often repeat and tie.
// `split` starts a new profile, and `join` merges the newest into the one before it.
pub type Step = rows(Value, Cell, Repeats) | skip | split | join

pub type Few = Int where 0 <= it <= 3
pub type FewLines = Int where 1 <= it <= 8
pub type Limit = Int where 1 <= it <= 24
pub type Percent = Int where 1 <= it <= 100

// A column whose values come in families, so that its lines often cover one another.
pub fn drawn_column(edit rng: random.Rng) -> List<Text> {
  forms = "a@a a.a a/a a 1 1-1 1.1 a1 1a a-1 a_a a_1 1_1 a_a. -".words().list()
  var values = List<Text>()
  for _ in 0..1 + rng.below(10) {
    form = forms[rng.below(forms.size)].replace("_", " ")
    most_repeats = 1 + rng.below(5)
    for _ in 0..1 + rng.below(6) {
      value = form.chars.map(char => "{char}".repeat(1 + rng.below(3))).join("")
      values.grow_by(1 + rng.below(most_repeats), value)
    }
  }

  if rng.below(2) == 0 { rng.shuffle(edit values) }
  values
}

// A short value with any mixture of letters, digits, spaces and symbols.
pub fn drawn_mixture(edit rng: random.Rng) -> Text {
  List.filled_by(1 + rng.below(5), _ => ["a", "1", " ", "-"][rng.below(4)]).join("")
}
