// Chooses a column's layouts from its counts, and finds their rivals.

import ./layouts { DateLayout, Layouts, NumberLayout, Rival }
import ./sample { Example }
import ./type_counts { Tolerance, TypeCounts, meets }
import ./types { Type }

// Unless it's named, each layout is the one in which most values fit. A tie goes to the earlier.
pub fn choose_layouts(
  counts: TypeCounts,
  number_layout: NumberLayout?,
  date_layout: DateLayout?,
) -> Layouts {
  Layouts {
    number: number_layout else best_number_layout(counts),
    date: date_layout else best_date_layout(counts),
  }
}

fn best_number_layout(counts: TypeCounts) -> NumberLayout {
  NumberLayout.all.max_by(number => counts.fitting(:float, Layouts { number })) else never
}

fn best_date_layout(counts: TypeCounts) -> DateLayout {
  DateLayout.all.max_by(date => counts.fitting(:datetime, Layouts { date })) else never
}

pub fn number_rivals(
  counts: TypeCounts,
  chosen: NumberLayout,
  tolerance: Tolerance,
) -> List<Rival<NumberLayout>> {
  NumberLayout.all.filter_map(layout => {
    example =
      try dispute(counts, :float, Layouts { number: chosen }, Layouts { number: layout }, tolerance)
    some(Rival { layout, example })
  })
}

pub fn date_rivals(
  counts: TypeCounts,
  chosen: DateLayout,
  tolerance: Tolerance,
) -> List<Rival<DateLayout>> {
  DateLayout.all.filter_map(layout => {
    example =
      try dispute(counts, :datetime, Layouts { date: chosen }, Layouts { date: layout }, tolerance)
    some(Rival { layout, example })
  })
}

// If `other` is a rival of `chosen` for this type, returns the first value that they disagree on.
fn dispute(
  counts: TypeCounts,
  kind: Type,
  chosen: Layouts,
  other: Layouts,
  tolerance: Tolerance,
) -> Example? {
  fitting = counts.fitting(kind, other)
  if fitting < counts.fitting(kind, chosen) and not meets(tolerance, fitting, counts.total) {
    return none
  }

  counts.first_difference(chosen, other)
}
