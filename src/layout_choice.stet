// Chooses a column's layouts from its counts.

import ./layouts { DateLayout, Layouts, NumberLayout }
import ./type_counts { TypeCounts }

// Unless it's named, each layout is the one in which most values fit. A tie goes to the earlier.
pub fn choose_layouts(
  counts: TypeCounts,
  number_layout: NumberLayout?,
  date_layout: DateLayout?,
) -> Layouts {
  Layouts {
    number: number_layout else best_number_layout(counts),
    date: date_layout else best_date_layout(counts),
  }
}

fn best_number_layout(counts: TypeCounts) -> NumberLayout {
  NumberLayout.all.max_by(number => counts.fitting(:float, Layouts { number })) else never
}

fn best_date_layout(counts: TypeCounts) -> DateLayout {
  DateLayout.all.max_by(date => counts.fitting(:datetime, Layouts { date })) else never
}
