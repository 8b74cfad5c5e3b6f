// What a value would be in each layout.

part of types

pub type Reading {
  as_number: [Type?; NumberLayout.all.size],
  as_date: [Type?; DateLayout.all.size],
  otherwise: Type,  // Its type wherever it's neither a number nor a date.
}

pub fn Reading.of(value: Str) -> Reading {
  kind = narrowest_type(value)
  plain: Type? = if kind.is_number() { kind } else { none }
  has_mark = may_be_marked_number(value)
  is_iso_date = Type.datetime.includes(kind)
  local = read_local_date(value)
  Reading {
    as_number: [
      plain,
      if has_mark and value.has(',') { number_type_in(value, :comma_groups) } else { plain },
      if has_mark { number_type_in(value, :decimal_comma) } else { plain },
    ],
    as_date: [
      if is_iso_date { kind } else { none },
      local?.type_in(:month_first),
      local?.type_in(:day_first),
      local?.type_in(:dotted),
    ],
    otherwise: if kind.is_number() or is_iso_date { :text } else { kind },
  }
}

// The value's narrowest type in these layouts.
pub fn Reading.type_in(self, layouts: Layouts) -> Type {
  @as_number[Int(layouts.number)] else @as_date[Int(layouts.date)] else @otherwise
}
