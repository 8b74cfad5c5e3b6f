// What's known about one column, and its part of the report.

import ./layout_choice {
  choose_date_layout, choose_number_layout, is_right_date_choice, is_right_number_choice,
}
import ./layouts { DateLayout, Layouts, NumberLayout }
import ./pattern { PatternLimit }
import ./pattern_counts { PatternCounts }
import ./pattern_lines { choose_lines }
import ./report { Candidate, ColumnReport, LengthCount }
import ./sample { Example, ends_by, max_rows, renumbered }
import ./type_counts { Tolerance, TypeCounts, is_right_proposal, numbers_in_parentheses }
import ./types { Type }

// What a profile collects. The examples and patterns that it keeps decide how much memory it takes.
pub data Options {
  // How many failing rows are kept for each type.
  max_examples: Size = 5,

  // How many patterns each column keeps count of. Past this, the rare ones are generalized.
  max_tracked_patterns: PatternLimit = 256,

  // Values that count as blank, such as "NULL". An empty value or mere whitespace always does.
  blank_markers: List<Text> = [],
}

pub type Column {
  pub readonly name: Text,
  pub readonly blanks: Size,
  lengths: Map<Int, Int>,  // From a length in characters to the number of values that have it.
  types: TypeCounts,
  patterns: PatternCounts,
}
  claim @patterns.total == @types.total
  claim every length: Int {
    (@lengths.get(length) else 0) == with_length(@types.entries, length)
  }
  claim every _, count in @lengths { count > 0 }

spec fn with_length(entries: [Example], length: Int) -> Int {
  entries.count(entry => entry.value.char_count() == length)
}

pub spec fn Column.rows(self) -> Int { @blanks + @types.total }

// Every nonblank value that has gone by, with its row and without.
pub spec fn Column.entries(self) -> [Example] { @types.entries }
pub spec fn Column.values(self) -> [Text] { @types.values() }

pub spec fn Column.max_examples(self) -> Size { @types.max_examples }

// Whether it has seen no row after this one.
pub spec fn Column.ends_by(self, last_row: Int) -> Bool {
  ends_by(@entries(), last_row) and @patterns.last_row <= last_row
}

pub fn Column.new(name: Str, options: Options) -> Column {
  claim result.rows() == 0 and result.entries() == [] and result.ends_by(0)
  claim result.max_examples() == options.max_examples

  Column {
    name,
    blanks: 0,
    lengths: Map(),
    types: TypeCounts.new(options.max_examples),
    patterns: PatternCounts.new(),
  }
}

pub fn Column.add(edit self, row: Size, value: Str, options: Options) {
  proved require @ends_by(row - 1), @rows() < max_rows
  claim @ends_by(row) and @max_examples() == (old self).max_examples()
  claim @rows() == (old self).rows() + 1
  claim @entries()
    == (old self).entries() + if is_blank(value, options) { [] } else { [Example { row, value }] }

  if is_blank(value, options) {
    @blanks += 1
    return
  }

  @lengths.increment(value.char_count())
  @types.add(row, value)
  @patterns.add(row, value, options.max_tracked_patterns)
}

pub fn is_blank(value: Str, options: Options) -> Bool {
  value.is_blank() or options.blank_markers.any(marker => marker == value)
}

// Adds the counts of rows that come after the first `earlier_rows`.
pub fn Column.merge(edit self, later: Column, earlier_rows: Size, options: Options) {
  proved require @max_examples() == later.max_examples(), @rows() + later.rows() <= max_rows
  proved require @ends_by(earlier_rows), later.ends_by(max_rows - earlier_rows)
  claim @max_examples() == (old self).max_examples()
  claim every last_row: Size {
    if later.ends_by(last_row) { @ends_by(earlier_rows + last_row) }
  }

  claim @rows() == (old self).rows() + later.rows()
  claim @entries() == (old self).entries() + renumbered(later.entries(), earlier_rows)

  @blanks += later.blanks
  for length, count in later.lengths {
    invariant every each: Int {
      (@lengths.get(each) else 0)
        == with_length(@types.entries, each)
          + if _rest.has(each) { 0 } else { with_length(later.types.entries, each) }
    }

    @lengths.get_or_insert(length, 0) += count
  }

  prove every length: Int {
    with_length(renumbered(later.entries(), earlier_rows), length)
      == with_length(later.entries(), length)
  }

  @types.merge(later.types, earlier_rows)
  @patterns.merge(later.patterns, earlier_rows, options.max_tracked_patterns)
}

pub fn Column.report(
  self,
  tolerance: Tolerance,
  max_patterns: PatternLimit,
  number_layout: NumberLayout?,
  date_layout: DateLayout?,
) -> ColumnReport {
  claim result.blanks == @rows() - @entries().size
  claim result.patterns.sum(line => line.count) + result.blanks == @rows()
  claim result.patterns.size <= max_patterns
  claim pattern_lines.is_commonest_first(result.patterns)
  claim is_right_proposal(result.proposal?.kind, @values(), tolerance, result.layouts)
  claim are_right_lengths(result.lengths, @entries())
  claim has_right_counts(result, @entries(), @max_examples())
  claim has_right_layouts(result, @entries(), tolerance, number_layout, date_layout)
  claim result.in_parentheses.is_of(numbers_in_parentheses(@entries(), result.layouts), 1)

  numbers = choose_number_layout(@types, tolerance, number_layout)
  dates = choose_date_layout(@types, tolerance, date_layout)
  layouts = Layouts { number: numbers.layout, date: dates.layout }
  ColumnReport {
    name: @name,
    blanks: @blanks,
    nonblanks: @types.total,
    proposal: @types.propose(tolerance, layouts).map(kind => @candidate(kind, layouts)),
    candidates: Type.all.map(kind => @candidate(kind, layouts)),
    leading_zeros: @types.leading_zeros,
    lengths: @length_counts(),
    patterns: choose_lines(@patterns, max_patterns),
    layouts,
    number_rivals: numbers.rivals,
    date_rivals: dates.rivals,
    in_parentheses: @types.in_parentheses(layouts),
  }
}

fn Column.length_counts(self) -> List<LengthCount> {
  claim are_right_lengths(result, @entries())

  counts = @lengths.map((length, count) => LengthCount { length, count })
  prove every entry in @entries() {
    counts.any(each => each.length == entry.value.char_count())
  } by {
    prove with_length(@entries(), entry.value.char_count()) > 0
  }

  counts.sorted_by(each => each.length)
}

fn Column.candidate(self, kind: Type, layouts: Layouts) -> Candidate {
  claim result.kind == kind and is_right_candidate(result, @entries(), layouts, @max_examples())

  Candidate {
    kind,
    fitting: @types.fitting(kind, layouts),
    exceptions: @types.exceptions(kind, layouts),
  }
}

// The rules for a column's counts and examples, in terms of all its nonblank values and their rows.
pub spec fn has_right_counts(found: ColumnReport, entries: [Example], max_examples: Size) -> Bool {
  found.nonblanks == entries.size
    and found.leading_zeros.is_of(type_counts.with_leading_zeros(entries), max_examples)
    and found.candidates.map(each => each.kind) == Type.all
    and every each in found.candidates {
      is_right_candidate(each, entries, found.layouts, max_examples)
    }
    and if found.proposal is some(proposal) {
      is_right_candidate(proposal, entries, found.layouts, max_examples)
    } else {
      true
    }
}

spec fn is_right_candidate(
  candidate: Candidate,
  entries: [Example],
  layouts: Layouts,
  max_examples: Size,
) -> Bool {
  failing = type_counts.failing(entries, candidate.kind, layouts)
  candidate.fitting == entries.size - failing.size
    and candidate.exceptions.is_of(failing, max_examples)
}

pub spec fn has_right_layouts(
  found: ColumnReport,
  entries: [Example],
  tolerance: Tolerance,
  number_layout: NumberLayout?,
  date_layout: DateLayout?,
) -> Bool {
  Layouts { number, date } = found.layouts
  is_right_number_choice(number, found.number_rivals, entries, tolerance, number_layout)
    and is_right_date_choice(date, found.date_rivals, entries, tolerance, date_layout)
}

pub spec fn are_right_lengths(lengths: [LengthCount], entries: [Example]) -> Bool {
  every each in lengths {
    each.count > 0 and each.count == with_length(entries, each.length)
  }
    and every entry in entries {
      any each in lengths { each.length == entry.value.char_count() }
    }
    and every at in 1..lengths.size { lengths[at - 1].length < lengths[at].length }
}
