import profiler { Layouts, Options, Profile, Tolerance }
import ./columns { one_column, words }

fn printed(values: [Text], tolerance: Tolerance, options: Options = Options {}) -> Text {
  "{one_column(values, options).report(tolerance).columns[0]}"
}

test "a type is shown with the rows that would fail it" {
  expect printed(["10", "", "n/a", "25", "7"], 0.75) == """
    "only": integer
      blanks      1
      lengths     1 to 3, most often 2
      exceptions  1 of 4 would fail integer
                  row 3: "n/a"
      patterns    2  99   row 1: "10"
                  1  A/A  row 3: "n/a"
                  1  9    row 5: "7"
    """
}

test "a text column shows what kept it from a narrower type" {
  expect printed(["90210", "other", "60601"], 1) == """
    "only": text
      blanks      0
      lengths     always 5
      near miss   1 of 3 would fail integer
                  row 2: "other"
      patterns    2  99999  row 1: "90210"
                  1  AAAAA  row 2: "other"
    """
}

test "a column of codes shows its leading zeros, and no near miss" {
  expect printed(["90210", "02134", "60601"], each(0.5, 1)) == """
    "only": text
      blanks      0
      lengths     always 5
      leading 0   1 value would lose zeros as a number
                  row 2: "02134"
      patterns    3  99999  row 1: "90210"
    """
}

test "a layout follows the lengths, with a line for its rival" {
  expect printed(["01/01/2027", "03/04/2027", "05/06/2027"], 1) == """
    "only": date
      blanks      0
      lengths     always 10
      layout      M/D/Y
                  or D/M/Y, which differs at row 2: "03/04/2027"
      patterns    3  99/99/9999  row 1: "01/01/2027"
    """
}

test "a near miss shows its layout" {
  expect printed(["13/01/2027", "01/14/2027", "15/01/2027", "2027-01-16", "17/01/2027"], 1) == """
    "only": text
      blanks      0
      lengths     always 10
      layout      D/M/Y
      near miss   2 of 5 would fail date
                  row 2: "01/14/2027"
                  row 4: "2027-01-16"
      patterns    4  99/99/9999  row 1: "13/01/2027"
                  1  9999-99-99  row 4: "2027-01-16"
    """
}

// The lines of the layout section, joined by a bar.
fn printed_layout(values: Str, tolerance: Tolerance) -> Text? {
  text = printed(words(values), tolerance)
  sections = text.replace("\n{" ".repeat(14)}", " | ")
  (try sections.cut_text("\n  layout      ").1).cut('\n').0
}

test printed_layout {
  "1.500 2.250 12", 1            => `1234.5 | or 1.234,5, which differs at row 1: "1.500"`
  "1.500 2.250 12 0.500", 1      => none
  "1.500 2.250 12 1.008,15", 1   => "1.234,5"
  "12 1,500", 1                  => `1,234.5 | or 1.234,5, which differs at row 2: "1,500"`
  "12 1,500 012,345", 0.5        => none
  "1,5e-7", 1                    => "1.234,5"
  "2027-01-06", 1                => none
  "1 2 1/6/2027", 0.6            => none
  "6.1.2027 7.1.2027 1,500", 0.6 => "D.M.Y"
  "yes no 1,500 1/6/2027", 0.5   => none
}

test "a datetime shows its layout, and each rival has a line" {
  expect printed(["6.1.2027 9:30"], 1).contains("layout      D.M.Y\n  patterns")
  expect printed_layout("1,500 2.250 3 0,5", 0.5)
    == `1.234,5 | or 1234.5, which differs at row 2: "2.250"`
      + ` | or 1,234.5, which differs at row 1: "1,500"`
}

test "negatives in parentheses follow the lengths" {
  expect printed(["133.53", "(12.50)", "-4.25", "(7)"], 1) == """
    "only": decimal
      blanks      0
      lengths     3 to 7, most often 3
      negatives   2 in parentheses, first at row 2: "(12.50)"
      patterns    1  999.99   row 1: "133.53"
                  1  (99.99)  row 2: "(12.50)"
                  1  -9.99    row 3: "-4.25"
                  1  (9)      row 4: "(7)"
    """
}

// The labels of the sections between the lengths and the patterns.
fn middle_sections(values: Str, tolerance: Tolerance) -> Text {
  text = printed(values.split('|').map(value => Text(value)), tolerance)
  labels = text.lines()[1..].map(line => Text(line[..14].trim())).filter(label => label != "")
  labels[2..labels.size - 1].join(", ")
}

test middle_sections {
  "775.44|(1,008.15)|20", 1 => "layout, negatives"
  "10|(2.5)|(3)|40", 0.75   => "negatives, exceptions"
  "10|(3)|n/a", 1           => "negatives, near miss"
  "(1.5e-7)", 1             => "negatives"
  "10|-3", 1                => ""
  "see note|(1)|none", 1    => ""
  "yes|no|(1)", 1           => "near miss"
  "yes|no|(1)", 0.6         => "exceptions"
  "10|(3)|007", 0.5         => "leading 0"
}

test "a value in parentheses that doesn't fit the named layout isn't a negative" {
  profile = one_column(["775.44", "(1,008.15)", "20"])
  expect not "{profile.report(1, number_layout: :plain)}".contains("negatives")
}

test "the count of negatives has commas, and the first is shown even if no examples are kept" {
  text = printed(List.filled(1200, Text("(5)")), 1, Options { max_examples: 0 })
  expect text.lines().has(`  negatives   1,200 in parentheses, first at row 1: "(5)"`)
}

test "a blank column has no type" {
  var profile = Profile.new(["unused"])
  profile.skip()
  profile.add([""])
  expect "{profile.report(1)}" == """
    1 row, 1 column (1 row skipped)

    "unused": no type, since it has no values
      blanks      1
    """
}

test "counts that may be short say so" {
  text = printed(["a", "1", "-", "ab", "ab", "ab"], 1, Options { max_tracked_patterns: 2 })
  expect text.contains("may be up to 1 short")
}

test "a long value is cut short" {
  text = printed(["a1".repeat(500)], 1)
  expect text.ends_with("{"A9".repeat(19)}A…  row 1: \"{"a1".repeat(20)}\"…")
}

test "a value of 40 characters is shown whole" {
  expect printed(["a".repeat(40)], 1).ends_with("\"{"a".repeat(40)}\"")
}

test "quotes, backslashes and invisible characters are escaped" {
  expect printed(["a\"\\\u{3164}\u{fe0f}"], 1).ends_with(`"a\"\\\u{3164}\u{fe0f}"`)
}

test "no name or value can control the terminal" (value: Text) {
  cell = value + each("", "\u{1b}[2J", "\r\n", "\u{202e}")
  var profile = Profile.new([cell])
  profile.add([cell])
  column = profile.report(1).columns[0]
  lines = "{column}".split('\n').map(line => Text(line))
  rivals = column.number_rivals.size + column.date_rivals.size
  layout_lines = if column.layouts == Layouts {} and rivals == 0 { 0 } else { 1 + rivals }
  number_lines = column.in_parentheses.count + 2 * column.leading_zeros.count
  expect lines.size == if cell.is_blank() { 2 } else { 4 + layout_lines + number_lines }
  expect lines.all(line => not line.chars.any(char => char.is_unsafe_to_print()))
}
