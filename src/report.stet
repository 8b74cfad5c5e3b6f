// What a profile has found, as plain data, and as text for a person to read.

import unicode
import ./layouts { DateLayout, Layouts, NumberLayout, Rival }
import ./pattern { visible }
import ./pattern_lines { PatternCount }
import ./sample { Example, Sample }
import ./type_counts { is_ruled_out }
import ./types { Type }

pub data Report {
  rows: Size,
  skipped_rows: Size,  // These aren't part of `rows`, or of any other count.
  columns: List<ColumnReport>,
}

pub data ColumnReport {
  name: Text,
  blanks: Size,
  nonblanks: Size,
  proposal: Candidate?,          // This is none if every value was blank.
  candidates: List<Candidate>,   // One for each of `Type.all`, whether or not it would do.
  leading_zeros: Sample,         // Any of these rules out integer, decimal and float.
  lengths: List<LengthCount>,    // Of the nonblank values, shortest first.
  patterns: List<PatternCount>,  // Commonest first. Each nonblank value is counted under just one.

  // The proposal and every candidate are judged in these.
  layouts: Layouts = Layouts {},

  // Other layouts that the values leave open. A layout that was named has none.
  number_rivals: List<Rival<NumberLayout>> = [],
  date_rivals: List<Rival<DateLayout>> = [],

  // The values such as (12.50) that fit float in the number layout. It keeps just the first of
  // them, whatever `max_examples` is.
  in_parentheses: Sample = Sample {},
}

// How well a type suits a column. A blank neither fits nor is an exception.
pub data Candidate { kind: Type, fitting: Int, exceptions: Sample }

spec fn Candidate.fits_most(self) -> Bool { 2 * @fitting > @fitting + @exceptions.count }

// The length is in Unicode code points.
pub data LengthCount { length: Int, count: Int }

// For a column that's left as text, returns the type that fits most of its values, if one does.
// Its exceptions are what stands in the way. It's never a type that a leading zero rules out, since
// a caller who fell back on that would lose the zero.
pub fn ColumnReport.near_miss(self) -> Candidate? {
  spec near = @candidates.filter(each => {
    each.kind != :text
      and each.fits_most()
      and (@leading_zeros.count == 0 or each.kind is not :integer | :decimal | :float)
  })

  claim (result is not none) == (@proposal?.kind == :text and near.size > 0)
  claim if result is some(best) {
    near.has(best) and every other in near { other.fitting <= best.fitting }
  }

  if @proposal?.kind != :text { return none }
  @candidates
    .filter(each => each.kind != :text and each.fitting > each.exceptions.count)
    .filter(each => not is_ruled_out(each.kind, @leading_zeros))
    .max_by(each => each.fitting)
}

pub Report is Shown {
  fn text(self) -> Text {
    claim never panics
    claim terminates

    var text = "{@rows.with_noun("row", "rows")}, {@columns.size.with_noun("column", "columns")}"
    if @skipped_rows > 0 {
      text.add(" ({@skipped_rows.with_noun("row", "rows")} skipped)")
    }

    for column in @columns { text.add("\n\n{column}") }
    text
  }
}

pub ColumnReport is Shown {
  fn text(self) -> Text {
    var text = "{quoted(@name)}: {@proposal?.kind.name else "no type, since it has no values"}"
    add_section(edit text, "blanks", [@blanks.with_commas()])
    add_section(edit text, "lengths", length_lines(@lengths))
    add_section(edit text, "layout", @layout_lines())
    add_section(edit text, "negatives", @negative_lines())
    if @proposal is some(proposal) {
      add_section(edit text, "exceptions", exception_lines(proposal, @nonblanks))
    }

    if @near_miss() is some(candidate) {
      add_section(edit text, "near miss", exception_lines(candidate, @nonblanks))
    }

    add_section(edit text, "leading 0", leading_zero_lines(@leading_zeros))
    add_section(edit text, "patterns", pattern_lines(@patterns))
    text
  }
}

const label_width = 12

// A section with no lines is left out.
fn add_section(edit text: Text, label: Str, lines: [Text]) {
  for index, line in lines {
    text.add("\n  {(if index == 0 { label } else { "" }).pad_end(label_width)}{line}")
  }
}

fn length_lines(lengths: [LengthCount]) -> List<Text> {
  commonest = lengths.max_by(each => each.count) else return []
  if lengths.size == 1 { return ["always {commonest.length}"] }
  ["{lengths[0].length} to {lengths[lengths.size - 1].length}, most often {commonest.length}"]
}

// How values are written matters to a reader only for the near miss, or else the proposal.
fn ColumnReport.likely_type(self) -> Type? { @near_miss()?.kind else @proposal?.kind }

fn ColumnReport.layout_lines(self) -> List<Text> {
  kind = @likely_type() else return []
  default = Layouts {}
  match kind {
    :integer | :decimal | :float => choice_lines(@layouts.number, default.number, @number_rivals)
    :date | :datetime => choice_lines(@layouts.date, default.date, @date_rivals)
    :boolean | :timestamp | :time | :text => []
  }
}

fn choice_lines<Layout: Plain + Equal + Shown>(
  chosen: Layout,
  default: Layout,
  rivals: [Rival<Layout>],
) -> List<Text> {
  if chosen == default and rivals.is_empty() { return [] }
  var lines: List<Text> = ["{chosen}"]
  for rival in rivals {
    lines.push("or {rival.layout}, which differs at {example_text(rival.example)}")
  }

  lines
}

fn ColumnReport.negative_lines(self) -> List<Text> {
  kind = @likely_type() else return []
  if not kind.is_number() { return [] }
  first = @in_parentheses.first.first() else return []
  ["{@in_parentheses.count.with_commas()} in parentheses, first at {example_text(first)}"]
}

fn exception_lines(candidate: Candidate, nonblanks: Size) -> List<Text> {
  count = candidate.exceptions.count
  if count == 0 { return [] }
  heading = "{count.with_commas()} of {nonblanks.with_commas()} would fail {candidate.kind}"
  sample_lines(heading, candidate.exceptions)
}

fn leading_zero_lines(sample: Sample) -> List<Text> {
  if sample.count == 0 { return [] }
  sample_lines("{sample.count.with_noun("value", "values")} would lose zeros as a number", sample)
}

fn sample_lines(heading: Str, sample: Sample) -> List<Text> {
  var lines: List<Text> = [heading]
  for example in sample.first { lines.push(example_text(example)) }
  lines
}

fn pattern_lines(patterns: [PatternCount]) -> List<Text> {
  rows: List<List<Text>> = patterns.map(line => {
    [line.count.with_commas(), shortened("{line.pattern}"), example_text(line.example)]
  })

  var lines = unicode.format_table(rows, [:right]).lines().map(line => Text(line))
  if patterns.map(line => line.max_missed).max() is some(missed) and missed > 0 {
    lines.push(
      "(a count may be up to {missed.with_commas()} short, if some were generalized early)"
    )
  }

  lines
}

fn example_text(example: Example) -> Text { "row {example.row}: {quoted(example.value)}" }

// Only the printed report cuts values and patterns short. Its data has them whole.
const max_shown_chars = 40

fn shortened(text: Str) -> Text { unicode.truncate(text, max_shown_chars) }

// The table may come from anywhere, so nothing in it may break a line or control the terminal.
fn quoted(value: Str) -> Text {
  chars = value.char_list()
  shown = chars.first_items(max_shown_chars)
    .map(char => if char is '"' | '\\' { "\\{char}" } else { visible(char) })
  "\"{shown.join("")}\"{if chars.size > max_shown_chars { "…" } else { "" }}"
}
