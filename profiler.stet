// Profiles columns of raw text in one pass: each one's narrowest type, its blanks, its lengths and
// its common character patterns, with examples of the exceptions.

pub module

// The input is any text at all, so every guard and every loop has to be proved.
must only panic explicitly
must terminate

import ./src/column
import ./src/layouts
import ./src/pattern
import ./src/pattern_lines
import ./src/reading { type_of }
import ./src/report
import ./src/sample { max_rows }
import ./src/type_counts
import ./src/types

pub type Type = types.Type
pub type NumberLayout = layouts.NumberLayout
pub type DateLayout = layouts.DateLayout
pub type Layouts = layouts.Layouts
pub type NumberRival = layouts.Rival<NumberLayout>
pub type DateRival = layouts.Rival<DateLayout>
pub type Share = type_counts.Share
pub type Tolerance = type_counts.Tolerance
pub type Options = column.Options
pub type Report = report.Report
pub type ColumnReport = report.ColumnReport
pub type Candidate = report.Candidate
pub type LengthCount = report.LengthCount
pub type PatternCount = pattern_lines.PatternCount
pub type PatternLimit = pattern.PatternLimit
pub type Pattern = pattern.Pattern
pub type Detail = pattern.Detail
pub type Sample = sample.Sample
pub type Example = sample.Example

// What's known about the rows that have gone by. It doesn't keep the rows themselves.
pub type Profile {
  options: Options,
  columns: List<column.Column>,
  pub readonly rows: Size,
  pub readonly skipped_rows: Size,
}
  claim every each in @columns { each.rows() == @rows }
  claim @rows + @skipped_rows <= max_rows
  claim every each in @columns { each.ends_by(@rows + @skipped_rows) }
  claim every each in @columns { each.max_examples() == @options.max_examples }

fn too_many_rows() -> never { panic("a profile can't have more than 2^56 rows") }

// Every nonblank value that a column has been given, with the number of its row. Only proofs can
// see these. `new`, `add` and `merge` say what they are, and `report` makes its claims about them.
pub spec fn Profile.entries(self, index: Int) -> [Example] {
  if 0 <= index < @columns.size { @columns[index].entries() } else { [] }
}

// The same values, without their rows.
pub spec fn Profile.values(self, index: Int) -> [Text] { @entries(index).map(entry => entry.value) }

// A row with too few or too many cells. There's no telling which columns its cells belong to.
pub data WrongWidth { row: Int, cells: Size, columns: Size }

WrongWidth is Shown {
  fn text(self) -> Text {
    "row {@row} has {@cells.with_noun("cell", "cells")}, and should have {@columns}"
  }
}

// Why two profiles can't be merged. With different options, they may disagree on what's blank, or
// one may have kept too few examples to tell which rows fail first.
pub type Mismatch = different_columns | different_options

Mismatch is Shown {
  fn text(self) -> Text {
    match self {
      :different_columns => "the profiles don't have the same columns in the same order"
      :different_options => "the profiles were made with different options"
    }
  }
}

// Starts a profile of a table whose columns have these names, which may be blank or repeated.
pub fn Profile.new(names: [Text], take options: Options = Options {}) -> Profile {
  claim never panics
  claim result.rows == 0 and result.skipped_rows == 0 and result.columns.size == names.size
  claim result.options == old options
  claim every index in 0..names.size { result.entries(index) == [] }

  columns = names.map(name => column.Column.new(name, options))
  Profile { options, columns, rows: 0, skipped_rows: 0 }
}

// Counts the next row. A row that's refused changes nothing, so to go on without it, call `skip`.
pub fn Profile.add(edit self, cells: [Text]) fails WrongWidth {
  claim never panics except [too_many_rows]
  claim before too_many_rows() { old @rows + old @skipped_rows == 1 << 56 }

  // Only a row of the wrong width is refused.
  claim fails == (cells.size != old @columns.size)
  claim if succeeds { @rows == old @rows + 1 } else { identical(self, old self) }
  claim @skipped_rows == old @skipped_rows and @options == old @options

  // Each nonblank cell becomes its column's last entry.
  claim if succeeds {
    every index, cell in cells {
      @entries(index)
        == (old self).entries(index)
          + if column.is_blank(cell, @options) {
            []
          } else {
            [Example { row: @rows + @skipped_rows, value: cell }]
          }
    }
  }

  row = @last_row() + 1
  if cells.size != @columns.size {
    fail WrongWidth { row, cells: cells.size, columns: @columns.size }
  }

  if row > max_rows { too_many_rows() }
  for index, cell in cells { @columns[index].add(row, cell, @options) }
  @rows += 1
}

// Passes over a row, such as a header or a broken one, so that later rows keep their numbers.
pub fn Profile.skip(edit self) {
  claim never panics except [too_many_rows]
  claim before too_many_rows() { old @rows + old @skipped_rows == 1 << 56 }
  claim identical(self, Profile { ..old self, skipped_rows: @skipped_rows })
  claim @skipped_rows == old @skipped_rows + 1

  if @last_row() == max_rows { too_many_rows() }
  @skipped_rows += 1
}

// Adds a profile of the rows that come next, and renumbers them to follow this one's. A merge
// that's refused changes nothing.
pub fn Profile.merge(edit self, later: Profile) fails Mismatch {
  claim never panics except [too_many_rows]
  claim before too_many_rows() {
    old @rows + old @skipped_rows + later.rows + later.skipped_rows > 1 << 56
  }

  // Only a profile with other names or options is refused.
  claim fails == ((old self).names() != later.names() or old @options != later.options)
  claim if succeeds { @rows == old @rows + later.rows } else { identical(self, old self) }
  claim if succeeds {
    @skipped_rows == old @skipped_rows + later.skipped_rows and @options == old @options
  }

  // NOTES.md's rule 11, but for patterns: each column has the entries that one pass would give it.
  claim if succeeds {
    every index in 0..@columns.size {
      @entries(index)
        == (old self).entries(index)
          + sample.renumbered(later.entries(index), old @rows + old @skipped_rows)
    }
  }

  if @names() != later.names() { fail :different_columns }
  if @options != later.options { fail :different_options }

  earlier_rows = @last_row()
  if earlier_rows + later.last_row() > max_rows { too_many_rows() }
  for index, other in later.columns { @columns[index].merge(other, earlier_rows, @options) }
  @rows += later.rows
  @skipped_rows += later.skipped_rows
}

pub fn Profile.names(self) -> List<Text> { @columns.map(each => each.name) }

fn Profile.last_row(self) -> Int { @rows + @skipped_rows }

// Reports on the rows so far. `tolerance` is the least share of a column's nonblank values that
// have to fit its type, such as 0.99. You can ask again with another, or add more rows.
//
// If a column has more than `max_patterns` patterns, the rare ones are generalized.
//
// Each column is judged in the layouts that most of its values fit. But a `number_layout` or a
// `date_layout` is used for every column, however few values fit it, and has no rivals.
pub fn Profile.report(
  self,
  tolerance: Tolerance,
  max_patterns: PatternLimit = 8,
  number_layout: NumberLayout? = none,
  date_layout: DateLayout? = none,
) -> Report {
  // The rules are numbered as in NOTES.md. Rule 7 and the first half of rule 6 are about one value,
  // so src/reading.stet claims them. Rule 11 is claimed by `merge`. Rules 9 and 10 are only tested.

  // The report is of all the rows and columns.
  claim result.rows == @rows and result.skipped_rows == @skipped_rows
  claim result.columns.size == @columns.size

  // Rules 1 and 2: the proposal meets the tolerance, and no narrower type would do.
  claim every index, each in result.columns {
    type_counts.is_right_proposal(each.proposal?.kind, @values(index), tolerance, each.layouts)
  }

  // So at a tolerance of 1, following the proposal loses no row.
  claim every index, each in result.columns {
    if tolerance == 1 and each.proposal is some(proposal) {
      every value in @values(index) { proposal.kind.includes(type_of(value, each.layouts)) }
    }
  } by {
    // Going by the count spares the prover a long search.
    if tolerance == 1 and each.proposal is some(proposal) {
      prove @values(index).count(value => proposal.kind.includes(type_of(value, each.layouts)))
        == @values(index).size
    }
  }

  // Rule 3: neither the proposal nor the near miss would strip a leading zero.
  claim every index, each in result.columns {
    if is_number(each.proposal) or is_number(each.near_miss()) {
      every value in @values(index) { not reading.holds_leading_zero(value) }
    }
  }

  // Rule 3 in SPEC.md's own words, which don't rest on how a number is spelled.
  claim every index, each in result.columns {
    if is_number(each.proposal) {
      every value in @values(index) { not reading.is_digits_with_leading_zero(value) }
    }
  } by {
    reading.digit_strings_hold_leading_zeros(@values(index))
  }

  // Rule 4: the exceptions are the first rows that would fail, and the counts are exact.
  claim every index, each in result.columns {
    column.has_right_counts(each, @entries(index), @options.max_examples)
  }

  // Rules 4 and 5: the layouts are those that were named or fit best, and no rival is left out.
  claim every index, each in result.columns {
    column.has_right_layouts(each, @entries(index), tolerance, number_layout, date_layout)
  }

  // Rule 6: the numbers in parentheses are counted, and the first is shown whatever the options.
  claim every index, each in result.columns {
    each.in_parentheses.is_of(type_counts.numbers_in_parentheses(@entries(index), each.layouts), 1)
  }

  // So at a tolerance of 1, a number column has no parentheses that the report leaves out.
  claim every index, each in result.columns {
    if tolerance == 1 and is_number(each.proposal) {
      each.in_parentheses.count == @values(index).count(value => reading.is_in_parentheses(value))
    }
  } by {
    // This spares the prover a long search.
    if each.proposal is some(proposal) {
      type_counts.all_parentheses_are_numbers(@entries(index), proposal.kind, each.layouts)
    }
  }

  // Rule 8: every row is blank or under a pattern.
  claim every each in result.columns {
    each.patterns.sum(line => line.count) + each.blanks == result.rows
  }

  // Rule 12, with the two `must` lines at the top of this file.
  claim never panics

  // README.md also promises exact blanks and lengths, and a few patterns with the commonest first.
  claim every index, each in result.columns {
    each.blanks == @rows - @entries(index).size
      and column.are_right_lengths(each.lengths, @entries(index))
      and each.patterns.size <= max_patterns
      and pattern_lines.is_commonest_first(each.patterns)
  }

  Report {
    rows: @rows,
    skipped_rows: @skipped_rows,
    columns: @columns.map(each => each.report(tolerance, max_patterns, number_layout, date_layout)),
  }
}

spec fn is_number(offered: Candidate?) -> Bool {
  offered?.kind is some(:integer | :decimal | :float)
}
