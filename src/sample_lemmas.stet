// Why the first few of each kind of value are enough to find the first few of any mix of kinds.

part of sample

// Whether these are some of the entries, with none twice, and include the first `count`.
internal spec fn has_first_of(kept: [Example], entries: [Example], count: Size) -> Bool {
  kept.all_distinct(example => example.row)
    and every example in kept { entries.has(example) }
    and every entry in entries.first_items(count) { kept.has(entry) }
}

proof fn sorting_finds_first(kept: [Example], sorted: [Example], entries: [Example], count: Size) {
  require is_in_row_order(entries), has_first_of(kept, entries, count)
  require is_permutation(sorted, kept), sorted.sorted((a, b) => a.row < b.row)
  claim sorted.first_items(count) == entries.first_items(count)

  starts_alike(sorted, entries, count)
}

proof fn starts_alike(kept: [Example], entries: [Example], count: Size) {
  require is_in_row_order(kept), is_in_row_order(entries), has_first_of(kept, entries, count)
  decreases count
  claim kept.first_items(count) == entries.first_items(count)

  if count > 0 { starts_alike(kept, entries, count - 1) }
}

internal proof fn filter_keeps_order(entries: [Example], keep: fn(Example) -> Bool) {
  require is_in_row_order(entries)
  claim is_in_row_order(entries.filter(keep))
}

// An entry that's among the first few of all is also among the first few of its own kind.
proof fn early_stays_early(entries: [Example], keep: fn(Example) -> Bool, count: Size) {
  claim every entry in entries.first_items(count) {
    if keep(entry) { entries.filter(keep).first_items(count).has(entry) }
  }
}

// If two samples share out the entries, they have the first few between them. The second may keep
// more examples than are wanted.
internal proof fn parts_have_first(
  a: Sample,
  b: Sample,
  entries: [Example],
  is_in_b: fn(Example) -> Bool,
  count: Size,
) {
  require is_in_row_order(entries)
  require a.is_of(entries.filter(entry => not is_in_b(entry)), count)
  require b.count == entries.filter(is_in_b).size
  require b.first.first_items(count) == entries.filter(is_in_b).first_items(count)
  claim has_first_of(a.first + b.first.first_items(count), entries, count)
    and a.count + b.count == entries.size

  early_stays_early(entries, is_in_b, count)
  early_stays_early(entries, entry => not is_in_b(entry), count)
  filter_keeps_order(entries, is_in_b)
  filter_keeps_order(entries, entry => not is_in_b(entry))

  // Each sample's examples are from its own part.
  prove every example in a.first { entries.has(example) and not is_in_b(example) }
  prove every example in b.first.first_items(count) { entries.has(example) and is_in_b(example) }

  // So the two have no row in common.
  prove every x in a.first {
    every y in b.first.first_items(count) { x.row != y.row }
  }
}

// Merging the samples of a table's two parts gives the sample of the whole table.
internal proof fn merging_keeps_first(
  merged: Sample,
  a: Sample,
  b: Sample,
  earlier: [Example],
  later: [Example],
  keep: fn(Text) -> Bool,
  earlier_rows: Size,
  count: Size,
) {
  require a.is_of(earlier.filter(entry => keep(entry.value)), count)
  require b.is_of(later.filter(entry => keep(entry.value)), count)
  require merged.is_merged(a, b, earlier_rows, count)
  claim merged.is_of(
    (earlier + renumbered(later, earlier_rows)).filter(entry => keep(entry.value)),
    count,
  )

  filter_ignores_rows(later, keep, earlier_rows)
}

proof fn filter_ignores_rows(entries: [Example], keep: fn(Text) -> Bool, earlier_rows: Size) {
  claim renumbered(entries, earlier_rows).filter(entry => keep(entry.value))
    == renumbered(entries.filter(entry => keep(entry.value)), earlier_rows)
}
