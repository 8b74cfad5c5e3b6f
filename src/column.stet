// What's known about one column, and its part of the report.

import ./pattern_counts { PatternCounts, PatternLimit }
import ./report { Candidate, ColumnReport, LengthCount }
import ./type_counts { Tolerance, TypeCounts, is_right_proposal }
import ./types { Type }

// What a profile collects. The examples and patterns that it keeps decide how much memory it takes.
pub data Options {
  // How many failing rows are kept for each type.
  max_examples: Size = 5,

  // How many patterns each column keeps count of. Past this, the rare ones are generalized.
  max_tracked_patterns: PatternLimit = 256,

  // Values that count as blank, such as "NULL". An empty value or mere whitespace always does.
  blank_markers: List<Text> = [],
}

pub type Column {
  pub readonly name: Text,
  pub readonly blanks: Size,
  lengths: Map<Int, Int>,  // From a length in characters to the number of values that have it.
  types: TypeCounts,
  patterns: PatternCounts,
}
  claim @patterns.total == @types.total

pub spec fn Column.rows(self) -> Int { @blanks + @types.total }

// Every nonblank value that has gone by.
pub spec fn Column.values(self) -> [Text] { @types.values }

pub fn Column.new(name: Str) -> Column {
  claim result.rows() == 0 and result.values() == []

  Column { name, blanks: 0, lengths: Map(), types: TypeCounts.new(), patterns: PatternCounts.new() }
}

pub fn Column.add(edit self, row: Size, value: Str, options: Options) {
  claim @rows() == (old self).rows() + 1
  claim @values() == (old self).values() + if is_blank(value, options) { [] } else { [value] }

  if is_blank(value, options) {
    @blanks += 1
    return
  }

  @lengths.increment(value.char_count())
  @types.add(row, value, options.max_examples)
  @patterns.add(row, value, options.max_tracked_patterns)
}

pub fn is_blank(value: Str, options: Options) -> Bool {
  value.is_blank() or options.blank_markers.any(marker => marker == value)
}

// Adds the counts of rows that come after the first `earlier_rows`.
pub fn Column.merge(edit self, later: Column, earlier_rows: Size, options: Options) {
  claim @rows() == (old self).rows() + later.rows()
  claim @values() == (old self).values() + later.values()

  @blanks += later.blanks
  for length, count in later.lengths { @lengths.get_or_insert(length, 0) += count }
  @types.merge(later.types, earlier_rows, options.max_examples)
  @patterns.merge(later.patterns, earlier_rows, options.max_tracked_patterns)
}

pub fn Column.report(
  self,
  options: Options,
  tolerance: Tolerance,
  max_patterns: PatternLimit,
) -> ColumnReport {
  claim result.patterns.sum(line => line.count) + result.blanks == @rows()
  claim pattern_counts.is_commonest_first(result.patterns)
  claim is_right_proposal(result.proposal?.kind, @values(), tolerance)

  ColumnReport {
    name: @name,
    blanks: @blanks,
    nonblanks: @types.total,
    proposal: @types.propose(tolerance).map(kind => @candidate(kind, options)),
    candidates: Type.all.map(kind => @candidate(kind, options)),
    leading_zeros: @types.leading_zeros,
    lengths: @lengths
      .map((length, count) => LengthCount { length, count })
      .sorted_by(each => each.length),
    patterns: @patterns.summary(max_patterns),
  }
}

fn Column.candidate(self, kind: Type, options: Options) -> Candidate {
  Candidate {
    kind,
    fitting: @types.fitting(kind),
    exceptions: @types.exceptions(kind, options.max_examples),
  }
}
