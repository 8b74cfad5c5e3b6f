// What a value would be in each layout.

part of types

pub type Reading {
  as_number: [Type?; NumberLayout.all.size],
  as_date: [Type?; DateLayout.all.size],
  otherwise: Type,  // Its type wherever it's neither a number nor a date.
  has_mark: Bool,   // Whether it may be a number, and has a point or a comma.
  day_equals_month: Bool,
}

pub fn Reading.of(value: Str) -> Reading {
  kind = narrowest_type(value)
  plain: Type? = if kind.is_number() { kind } else { none }
  has_mark = may_be_marked_number(value)
  is_iso_date = Type.datetime.includes(kind)
  local = read_local_date(value)
  Reading {
    as_number: [
      plain,
      if has_mark and value.has(',') { number_type_in(value, :comma_groups) } else { plain },
      if has_mark { number_type_in(value, :decimal_comma) } else { plain },
    ],
    as_date: [
      if is_iso_date { kind } else { none },
      local?.type_in(:month_first),
      local?.type_in(:day_first),
      local?.type_in(:dotted),
    ],
    otherwise: if kind.is_number() or is_iso_date { :text } else { kind },
    has_mark,
    day_equals_month: local is some(date) and date.first == date.second,
  }
}

// The value's narrowest type in these layouts.
pub fn Reading.type_in(self, layouts: Layouts) -> Type {
  @as_number[Int(layouts.number)] else @as_date[Int(layouts.date)] else @otherwise
}

// Whether the value fits both, but means a different number or day in each.
pub fn Reading.differs_between(self, a: Layouts, b: Layouts) -> Bool {
  @is_two_numbers(a.number, b.number) or @is_two_days(a.date, b.date)
}

// What one takes for a decimal mark, the other takes for a group mark, and no grouped number is 0.
fn Reading.is_two_numbers(self, a: NumberLayout, b: NumberLayout) -> Bool {
  fits_both = @as_number[Int(a)] is not none and @as_number[Int(b)] is not none
  fits_both and @has_mark and a.decimal_mark != b.decimal_mark
}

// Only M/D/Y and D/M/Y share any values.
fn Reading.is_two_days(self, a: DateLayout, b: DateLayout) -> Bool {
  fits_both = @as_date[Int(a)] is not none and @as_date[Int(b)] is not none
  fits_both and a != b and not @day_equals_month
}
