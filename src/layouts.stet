// The ways that a table may write its numbers and dates. A tie goes to the one that's listed first.

pub table DateLayout | label: Str | separator: u8 {
  iso                | "Y-M-D"    | '-'
  month_first        | "M/D/Y"    | '/'
  day_first          | "D/M/Y"    | '/'
  dotted             | "D.M.Y"    | '.'
}

pub DateLayout is Shown {
  fn text(self) -> Text { @label }
}

// The layouts that all of a column's values are judged in.
pub data Layouts { date: DateLayout = :iso }
