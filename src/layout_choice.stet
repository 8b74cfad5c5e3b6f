// Chooses a column's layouts from its counts, and finds their rivals.

import ./layouts { DateLayout, Layouts, NumberLayout, Rival }
import ./reading { type_of }
import ./sample { Example }
import ./type_counts { Tolerance, TypeCounts, differing, meets }
import ./types { Type }

// Unless it's named, each layout is the one in which most values fit. A tie goes to the earlier.
pub fn choose_layouts(
  counts: TypeCounts,
  number_layout: NumberLayout?,
  date_layout: DateLayout?,
) -> Layouts {
  claim are_right_layouts(result, counts.values(), number_layout, date_layout)

  Layouts {
    number: number_layout else best_number_layout(counts),
    date: date_layout else best_date_layout(counts),
  }
}

fn best_number_layout(counts: TypeCounts) -> NumberLayout {
  NumberLayout.all.max_by(number => counts.fitting(:float, Layouts { number })) else never
}

fn best_date_layout(counts: TypeCounts) -> DateLayout {
  DateLayout.all.max_by(date => counts.fitting(:datetime, Layouts { date })) else never
}

pub fn number_rivals(
  counts: TypeCounts,
  chosen: NumberLayout,
  tolerance: Tolerance,
) -> List<Rival<NumberLayout>> {
  claim are_number_rivals(result, counts.entries, chosen, tolerance)

  NumberLayout.all.filter_map(layout => {
    example =
      try dispute(counts, :float, Layouts { number: chosen }, Layouts { number: layout }, tolerance)
    some(Rival { layout, example })
  })
}

pub fn date_rivals(
  counts: TypeCounts,
  chosen: DateLayout,
  tolerance: Tolerance,
) -> List<Rival<DateLayout>> {
  claim are_date_rivals(result, counts.entries, chosen, tolerance)

  DateLayout.all.filter_map(layout => {
    example =
      try dispute(counts, :datetime, Layouts { date: chosen }, Layouts { date: layout }, tolerance)
    some(Rival { layout, example })
  })
}

// If `other` is a rival of `chosen` for this type, returns the first value that they disagree on.
fn dispute(
  counts: TypeCounts,
  kind: Type,
  chosen: Layouts,
  other: Layouts,
  tolerance: Tolerance,
) -> Example? {
  claim result == rival_example(counts.entries, kind, chosen, other, tolerance)

  fitting = counts.fitting(kind, other)
  if fitting < counts.fitting(kind, chosen) and not meets(tolerance, fitting, counts.total) {
    return none
  }

  counts.first_difference(chosen, other)
}

// The rules for layouts and rivals, in terms of all the nonblank values that have gone by.
pub spec fn are_right_layouts(
  found: Layouts,
  values: [Text],
  number_layout: NumberLayout?,
  date_layout: DateLayout?,
) -> Bool {
  (if number_layout is some(named) {
    found.number == named
  } else {
    is_best_number_layout(found.number, values)
  })
    and (if date_layout is some(named) {
      found.date == named
    } else {
      is_best_date_layout(found.date, values)
    })
}

spec fn is_best_number_layout(chosen: NumberLayout, values: [Text]) -> Bool {
  most = count_fitting(values, :float, Layouts { number: chosen })
  every number: NumberLayout {
    count_fitting(values, :float, Layouts { number })
      <= if Int(number) < Int(chosen) { most - 1 } else { most }
  }
}

spec fn is_best_date_layout(chosen: DateLayout, values: [Text]) -> Bool {
  most = count_fitting(values, :datetime, Layouts { date: chosen })
  every date: DateLayout {
    count_fitting(values, :datetime, Layouts { date })
      <= if Int(date) < Int(chosen) { most - 1 } else { most }
  }
}

spec fn count_fitting(values: [Text], kind: Type, layouts: Layouts) -> Int {
  values.count(value => kind.includes(type_of(value, layouts)))
}

pub spec fn are_number_rivals(
  rivals: [Rival<NumberLayout>],
  entries: [Example],
  chosen: NumberLayout,
  tolerance: Tolerance,
) -> Bool {
  every rival in rivals {
    rival.example == rival_example(
      entries,
      :float,
      Layouts { number: chosen },
      Layouts { number: rival.layout },
      tolerance,
    )
  }
    and every number: NumberLayout {
      rivals.any(rival => rival.layout == number)
        or rival_example(entries, :float, Layouts { number: chosen }, Layouts { number }, tolerance)
          is none
    }
}

pub spec fn are_date_rivals(
  rivals: [Rival<DateLayout>],
  entries: [Example],
  chosen: DateLayout,
  tolerance: Tolerance,
) -> Bool {
  every rival in rivals {
    rival.example == rival_example(
      entries,
      :datetime,
      Layouts { date: chosen },
      Layouts { date: rival.layout },
      tolerance,
    )
  }
    and every date: DateLayout {
      rivals.any(rival => rival.layout == date)
        or rival_example(entries, :datetime, Layouts { date: chosen }, Layouts { date }, tolerance)
          is none
    }
}

spec fn rival_example(
  entries: [Example],
  kind: Type,
  chosen: Layouts,
  other: Layouts,
  tolerance: Tolerance,
) -> Example? {
  values = entries.map(entry => entry.value)
  count = count_fitting(values, kind, other)
  fits_enough = count >= count_fitting(values, kind, chosen)
    or count * 1_000_000_000 >= values.size * tolerance.units
  if fits_enough { differing(entries, chosen, other).first() } else { none }
}
