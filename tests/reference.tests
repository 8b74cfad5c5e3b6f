// A value's types and patterns, written from README.md and NOTES.md. It's slow and plain, and uses
// neither the package's code nor the parsers of numbers and times that the package calls.

import profiler { DateLayout, Example, Layouts, NumberLayout, Type }
import unicode

// A nonblank value, and what the reference says of it.
pub data Entry { example: Example, types: List<Type>, has_leading_zero: Bool, patterns: List<Text> }

pub fn Entry.of(example: Example, layouts: Layouts = Layouts {}) -> Entry {
  Entry {
    example,
    types: Type.all.filter(kind => fits(kind, example.value, layouts)),
    has_leading_zero: has_leading_zero(example.value),
    patterns: patterns(example.value),
  }
}

pub fn fits(kind: Type, value: Str, layouts: Layouts = Layouts {}) -> Bool {
  match kind {
    :boolean => value.lower_ascii() is "true" | "false" | "t" | "f" | "yes" | "no" | "y" | "n"
    :integer | :decimal | :float => not is_phone(value)
      and as_plain(value, layouts.number) is some(plain)
      and fits_plain(kind, plain)
    :date => day(value, layouts.date) is not none and not value.has(':')
    :datetime => day(value, layouts.date) is not none
    :timestamp => is_timestamp(value)
    :time => is_time(value)
    :text => true
  }
}

fn fits_plain(kind: Type, value: Str) -> Bool {
  is_float = is_numeral(value) and not has_leading_zero(value) and is_within_float(value)
  match kind {
    :integer => is_float and is_digits(unsigned(value)) and is_within_64_bits(value)
    :decimal => is_float and not value.lower_ascii().has('e')
    else => is_float
  }
}

pub fn is_number_in_parentheses(value: Str, layouts: Layouts) -> Bool {
  value.has('(') and fits(:float, value, layouts)
}

// One pair of parentheses around the whole value stands for a minus.
fn signed(value: Str) -> Text {
  inside = value.strip_prefix("(")?.strip_suffix(")") else return value
  "-{inside}"
}

// Rewrites a value as in 1234.5, going by a layout's name. Returns none if it's badly grouped.
fn as_plain(written: Str, layout: NumberLayout) -> Text? {
  value = signed(written)
  name = "{layout}"
  if name == "1234.5" { return value }
  (group_mark, decimal_mark) = (name[1..2], name[5..6])
  lower = unsigned(value).lower_ascii()
  (whole, _) = lower.cut('e').0.cut_text(decimal_mark)
  groups = whole.split_text(group_mark).list()
  is_well_grouped = groups.size == value.count(group_mark) + 1
    and ["9", "99", "999"].any(shape => has_shape(groups[0], shape))
    and not groups[0].starts_with("0")
    and groups[1..].all(group => has_shape(group, "999"))
  if value.contains(group_mark) and not is_well_grouped { return none }
  value.replace(group_mark, "").replace(decimal_mark, ".")
}

// Returns exactly what a number means in a layout, but for its sign. That's its significant digits,
// and how many places they start before the point.
pub fn magnitude(value: Str, layout: NumberLayout) -> (Text, Int)? {
  plain = try as_plain(value, layout)
  if fits(:float, value, Layouts { number: layout }) { plain_magnitude(plain) } else { none }
}

// Whether a value is a number with a leading zero in any layout, perhaps with whitespace around it.
pub fn has_leading_zero(value: Str) -> Bool {
  trimmed = signed(unicode.trim_where(value, char => "{char}".is_blank()))
  if unsigned(trimmed).bytes is not ['0', '0'..='9', ..] { return false }
  without_zero = "1{unsigned(trimmed)[1..]}"
  NumberLayout.all.any(
    layout => as_plain(without_zero, layout) is some(plain) and is_numeral(plain)
  )
}

fn unsigned(value: Str) -> Str { value.strip_prefix("-") else value.trim_prefix("+") }

fn is_digits(value: [u8]) -> Bool { value.size > 0 and value.all(byte => byte is '0'..='9') }

// In a shape, 9 stands for any digit.
fn has_shape(value: [u8], shape: [u8]) -> Bool {
  value.map(byte => if byte is '0'..='9' { u8('9') } else { byte }) == shape
}

// Any number past a million is as good as a million here, even as an exponent.
fn number(digits: [u8]) -> Int {
  var total = 0
  for digit in digits { total = min(10 * total + Int(digit - '0'), 1_000_000) }
  total
}

fn is_numeral(value: Str) -> Bool {
  lower = unsigned(value).lower_ascii()
  (mantissa, exponent) = lower.cut('e')
  (whole, fraction) = mantissa.cut('.')
  is_digits("{whole}{fraction else ""}") and is_digits(unsigned(exponent else "0"))
}

fn is_phone(value: Str) -> Bool {
  [10, 11, 12, 13, 14, 15].any(digits => has_shape(value, "+" + "9".repeat(digits)))
}

fn is_within_64_bits(value: Str) -> Bool {
  limit = if value.starts_with("-") { "9223372036854775808" } else { "9223372036854775807" }
  digits = unsigned(value)
  digits.size < limit.size or (digits.size == limit.size and digits <= limit)
}

// The first of the 309 digits of 2^1024 - 2^970, the least number that rounds to infinity.
const overflow_digits = "1797693134862315807937289714053034150799"

fn is_within_float(value: Str) -> Bool {
  (digits, whole_digits) = plain_magnitude(value)
  whole_digits < 309 or (whole_digits == 309 and digits <= overflow_digits)
}

fn plain_magnitude(value: Str) -> (Text, Int) {
  lower = unsigned(value).lower_ascii()
  (mantissa, written_exponent) = lower.cut('e')
  exponent = written_exponent else "0"
  digits = mantissa.replace(".", "")
  zeros = digits.skip(0, "0")
  shift = number(unsigned(exponent)) * if exponent.starts_with("-") { -1 } else { 1 }
  if zeros == digits.size { return ("", 0) }
  (digits.trim_chars("0"), mantissa.find_or_end('.') - zeros + shift)
}

fn is_date(value: [u8]) -> Bool {
  if not has_shape(value, "9999-99-99") { return false }
  year = number(value[..4])
  days = match number(value[5..7]) {
    1 | 3 | 5 | 7 | 8 | 10 | 12 => 31
    4 | 6 | 9 | 11 => 30
    2 => if year % 400 == 0 or (year % 4 == 0 and year % 100 != 0) { 29 } else { 28 }
    else => 0
  }

  year >= 1 and 1 <= number(value[8..]) <= days
}

// Returns the day that a date or a datetime means in a layout, as YYYY-MM-DD.
pub fn day(value: Str, layout: DateLayout) -> Text? {
  iso = if layout == :iso { Text(value) } else { try as_iso(value, "{layout}") }
  if not is_date(iso) and not (after_date(iso) is some(rest) and is_time(rest)) { return none }
  iso[..10]
}

// Rewrites a date and any time after it, going by a layout's name, such as D/M/Y.
fn as_iso(value: Str, name: Str) -> Text? {
  (date, clock) = value.cut(' ')
  [first, second, year] = date.split_text(name[1..2]).list() else return none
  (month, day_of_month) = if name.starts_with("M") { (first, second) } else { (second, first) }
  iso = "{year}-{month.pad_start(2, '0')}-{day_of_month.pad_start(2, '0')}"
  written = clock else return iso
  "{iso} {if written.find(':') == 1 { "0" } else { "" }}{written}"
}

// Returns what follows a date and its separator.
fn after_date(value: [u8]) -> [u8]? {
  if value.size > 10 and is_date(value[..10]) and "Tt ".has(value[10]) { value[11..] } else { none }
}

fn is_time(value: [u8]) -> Bool {
  (clock, fraction) = value.cut('.')
  if fraction is some(digits) and not (clock.size == 8 and is_digits(digits)) { return false }
  if not has_shape(clock, "99:99") and not has_shape(clock, "99:99:99") { return false }
  number(clock[..2]) < 24 and clock.split(':').all(field => number(field) < 60)
}

// Returns a zone's minutes east of UTC.
fn zone_minutes(zone: [u8]) -> Int? {
  if zone is ['Z' | 'z'] { return 0 }
  if zone is not ['+' | '-', ..] { return none }
  if not ["99", "9999", "99:99"].any(shape => has_shape(zone[1..], shape)) { return none }
  (hours, minutes) = (number(zone[1..3]), number(zone[3..].last_items(2)))
  if minutes > 59 or 60 * hours + minutes > 14 * 60 { return none }
  (60 * hours + minutes) * if zone[0] == '-' { -1 } else { 1 }
}

fn is_timestamp(value: Str) -> Bool {
  rest = after_date(value) else return false
  zone_start = rest.find_where(byte => byte is 'Z' | 'z' | '+' | '-') else return false
  offset = zone_minutes(rest[zone_start..]) else return false
  var clock = copy rest[..zone_start]
  if has_shape(clock, "99:99") { clock.extend(":00") }
  if clock.size < 8 { return false }

  is_leap_second = clock[6..].starts_with("60")
  if is_leap_second { clock[6] = '5' }
  if not is_time(clock) { return false }

  // A leap second has to end June or December in UTC.
  utc_minute = 60 * number(clock[..2]) + number(clock[3..5]) - offset + Int(is_leap_second)
  not is_leap_second
    or (utc_minute == 1440 and value[5..10] is "06-30" | "12-31")
    or (utc_minute == 0 and value[5..10] is "07-01" | "01-01")
}

// Returns each pattern that a value matches, as it's printed, with the exact one first. It only
// knows visible ASCII, the space and the letter ë.
pub fn patterns(value: Str) -> List<Text> {
  symbols = value.char_list().map(char => symbol(char))
  var exact = "", runs = ""
  for run in symbols.chunks_by(each => each) {
    exact.add(if run.size > 5 { "{run[0]}\{{run.size}}" } else { run.join("") })
    runs.add(if run[0] is "A" | "9" { "{run[0]}+" } else { run.join("") })
  }

  var classes = ["A", "9", "␣"].filter(class => symbols.has(class)).join("")
  if symbols.any(each => each is not "A" | "9" | "␣") { classes.add("#") }
  [exact, runs, "[{classes}]+", "*"]
}

fn symbol(char: Char) -> Text {
  match char {
    '0'..='9' => "9"
    'a'..='z' | 'A'..='Z' | 'ë' => "A"
    ' ' => "␣"
    '+' | '*' | '[' | '{' | '\\' => "\\{char}"
    else => "{char}"
  }
}
