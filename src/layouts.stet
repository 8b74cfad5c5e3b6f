// The ways that a table may write its numbers and dates. A tie goes to the one that's listed first.

import ./sample { Example }

pub table NumberLayout | label: Str | group_mark: u8? | decimal_mark: u8 {
  plain                | "1234.5"   | none            | '.'
  comma_groups         | "1,234.5"  | ','             | '.'
  decimal_comma        | "1.234,5"  | '.'             | ','
}

pub NumberLayout is Shown {
  fn text(self) -> Text { @label }
}

pub table DateLayout | label: Str | separator: u8 {
  iso                | "Y-M-D"    | '-'
  month_first        | "M/D/Y"    | '/'
  day_first          | "D/M/Y"    | '/'
  dotted             | "D.M.Y"    | '.'
}

pub DateLayout is Shown {
  fn text(self) -> Text { @label }
}

// The layouts that all of a column's values are judged in.
pub data Layouts { number: NumberLayout = :plain, date: DateLayout = :iso }

// Another layout that a column may be in. The example is the first value that fits both it and the
// chosen one, but means a different number or day in each.
pub data Rival<Layout: Plain> { layout: Layout, example: Example }
