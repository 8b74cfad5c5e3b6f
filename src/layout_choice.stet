// Chooses a column's layouts from its counts, and finds their rivals. Numbers and dates go by the
// same rules, so each function is told which layouts there are, the type that they're judged by,
// and how to make a whole `Layouts` of one.

import ./layouts { DateLayout, Layouts, NumberLayout, Rival }
import ./reading { type_of }
import ./sample { Example }
import ./type_counts { Tolerance, TypeCounts, differing, meets }
import ./types { Type }

pub data Choice<Layout: Plain> { layout: Layout, rivals: List<Rival<Layout>> }

pub fn choose_number_layout(
  counts: TypeCounts,
  tolerance: Tolerance,
  named: NumberLayout?,
) -> Choice<NumberLayout> {
  claim is_right_number_choice(result.layout, result.rivals, counts.entries, tolerance, named)

  choose(counts, tolerance, named, NumberLayout.all, :float, number => Layouts { number })
}

pub fn choose_date_layout(
  counts: TypeCounts,
  tolerance: Tolerance,
  named: DateLayout?,
) -> Choice<DateLayout> {
  claim is_right_date_choice(result.layout, result.rivals, counts.entries, tolerance, named)

  choose(counts, tolerance, named, DateLayout.all, :datetime, date => Layouts { date })
}

// A named layout has no rivals. Otherwise it's the one in which most values fit, and a tie goes to
// the earlier.
fn choose<Layout: Plain + Equal>(
  counts: TypeCounts,
  tolerance: Tolerance,
  named: Layout?,
  all: [Layout],
  kind: Type,
  as_layouts: pure fn(Layout) -> Layouts,
) -> Choice<Layout> {
  proved require all.size > 0
  claim is_right_choice(
    result.layout, result.rivals, counts.entries, tolerance, named, all, kind, as_layouts,
  )

  if named is some(layout) { return Choice { layout, rivals: [] } }

  chosen = all.max_by(layout => counts.fitting(kind, as_layouts(layout))) else never
  rivals = all.filter_map(layout => {
    example = try dispute(counts, kind, as_layouts(chosen), as_layouts(layout), tolerance)
    some(Rival { layout, example })
  })

  Choice { layout: chosen, rivals }
}

// If `other` is a rival of `chosen` for this type, returns the first value that they disagree on.
fn dispute(
  counts: TypeCounts,
  kind: Type,
  chosen: Layouts,
  other: Layouts,
  tolerance: Tolerance,
) -> Example? {
  claim result == rival_example(counts.entries, kind, chosen, other, tolerance)

  if other == chosen { return none }

  fitting = counts.fitting(kind, other)
  if fitting < counts.fitting(kind, chosen) and not meets(tolerance, fitting, counts.total) {
    return none
  }

  counts.first_difference(chosen, other)
}

// The rules for layouts and rivals, in terms of all the nonblank values that have gone by. They say
// again what each choice is judged by, so that a slip in the code can't change them too.
pub spec fn is_right_number_choice(
  chosen: NumberLayout,
  rivals: [Rival<NumberLayout>],
  entries: [Example],
  tolerance: Tolerance,
  named: NumberLayout?,
) -> Bool {
  is_right_choice(
    chosen,
    rivals,
    entries,
    tolerance,
    named,
    NumberLayout.all,
    :float,
    number => Layouts { number },
  )
}

pub spec fn is_right_date_choice(
  chosen: DateLayout,
  rivals: [Rival<DateLayout>],
  entries: [Example],
  tolerance: Tolerance,
  named: DateLayout?,
) -> Bool {
  is_right_choice(
    chosen,
    rivals,
    entries,
    tolerance,
    named,
    DateLayout.all,
    :datetime,
    date => Layouts { date },
  )
}

spec fn is_right_choice<Layout: Plain + Equal>(
  chosen: Layout,
  rivals: [Rival<Layout>],
  entries: [Example],
  tolerance: Tolerance,
  named: Layout?,
  all: [Layout],
  kind: Type,
  as_layouts: pure fn(Layout) -> Layouts,
) -> Bool {
  if named is some(layout) { return chosen == layout and rivals.size == 0 }

  place = all.find(chosen) else return false
  most = count_fitting(entries, kind, as_layouts(chosen))
  is_earliest_best = every at, other in all {
    count_fitting(entries, kind, as_layouts(other)) <= if at < place { most - 1 } else { most }
  }

  are_rivals = every rival in rivals {
    rival.example
      == rival_example(entries, kind, as_layouts(chosen), as_layouts(rival.layout), tolerance)
  }

  misses_no_rival = every other in all {
    rivals.any(rival => rival.layout == other)
      or rival_example(entries, kind, as_layouts(chosen), as_layouts(other), tolerance) is none
  }

  is_earliest_best and are_rivals and misses_no_rival
}

spec fn count_fitting(entries: [Example], kind: Type, layouts: Layouts) -> Int {
  entries.map(entry => entry.value).count(value => kind.includes(type_of(value, layouts)))
}

spec fn rival_example(
  entries: [Example],
  kind: Type,
  chosen: Layouts,
  other: Layouts,
  tolerance: Tolerance,
) -> Example? {
  count = count_fitting(entries, kind, other)
  fits_enough = count >= count_fitting(entries, kind, chosen)
    or count * 1_000_000_000 >= entries.size * tolerance.units
  if fits_enough { differing(entries, chosen, other).first() } else { none }
}
