// Character patterns, such as two letters followed by four digits, and how they're generalized.

import unicode

// How much a pattern says. These are the patterns of "AB-1234".
pub type Detail =
  | exact     // AA-9999
  | runs      // A+-9+, which allows any number of letters or digits in each place.
  | classes   // [A9#]+, which says only that there are letters, digits and symbols, in any order.
  | anything  // *

// In a mask, A stands for letters and 9 for digits, so it never holds any others.
pub type Pattern { pub readonly detail: Detail, mask: Text }
  claim if @detail == :anything { @mask == "" }  // So there's only one `*`.
  claim if @detail == :classes { @mask == "" or class_masks.has(@mask) }

pub Pattern is Equal

// The most general pattern matches everything, so any column can be described by one.
pub type PatternLimit = Size where it >= 1

pub const star = Pattern { detail: :anything, mask: "" }

// Every mask that `classes_in` can give for a value that isn't empty.
const class_masks: [Str; 15] = [
  "A", "9", " ", "#", "A9", "A ", "A#", "9 ", "9#", " #", "A9 ", "A9#", "A #", "9 #", "A9 #",
]

// How many patterns of classes a column can have.
pub const class_patterns = class_masks.size

pub spec fn Pattern.is_of_empty_value(self) -> Bool { @detail != :anything and @mask.size == 0 }

// Only the patterns of classes and `*` are less detailed than runs.
pub proof fn few_are_vague(patterns: [Pattern]) {
  require patterns.all_distinct(pattern => pattern)
  require every pattern in patterns { not pattern.is_of_empty_value() }
  claim if patterns.size > class_patterns + 1 {
    any pattern in patterns { pattern.detail is :exact | :runs }
  }

  if every pattern in patterns { pattern.detail is :classes | :anything } {
    pigeonhole_in_range(
      patterns,
      pattern => class_masks.find(pattern.mask) else class_patterns,
      0,
      class_patterns + 1,
    )
  }
}

// Returns the exact pattern of a value.
pub fn Pattern.of(value: Str) -> Pattern {
  claim if value.size > 0 { not result.is_of_empty_value() }

  var mask = ""
  for char in value.chars {
    mask.push_char(if char is '0'..='9' { '9' } else if is_letter(char) { 'A' } else { char })
  }

  Pattern { detail: :exact, mask }
}

// Marks count as letters, since many scripts write their vowels and accents with them.
fn is_letter(char: Char) -> Bool {
  if char <= '\u{7f}' { return char is 'a'..='z' | 'A'..='Z' }
  unicode.is_letter(char) or unicode.category(char) is :nonspacing_mark | :spacing_mark
}

// Returns the pattern with less detail. It matches all that this one does.
pub fn Pattern.generalized(self) -> Pattern {
  claim Int(result.detail) > Int(@detail) or result.detail == :anything
  claim if not @is_of_empty_value() { not result.is_of_empty_value() }

  match @detail {
    // Without a letter or a digit, the runs would be the same pattern under another name.
    :exact if @mask.has('A') or @mask.has('9') => Pattern {
      detail: :runs,
      mask: without_repeats(@mask),
    }
    :exact | :runs => Pattern { detail: :classes, mask: classes_in(@mask) }
    :classes | :anything => star
  }
}

// Returns the most detailed pattern that both of these can be generalized to.
pub fn Pattern.shared_with(self, other: Pattern) -> Pattern {
  var left = self, right = other
  while left != right {
    decreases 2 * Int(Detail.anything) - Int(left.detail) - Int(right.detail)

    if Int(left.detail) <= Int(right.detail) {
      left = left.generalized()
    } else {
      right = right.generalized()
    }
  }

  left
}

fn without_repeats(mask: Str) -> Text {
  claim if mask.size > 0 { result.size > 0 }

  var runs = "", previous: Char? = none
  for char in mask.chars {
    if char is not 'A' | '9' or previous != char { runs.push_char(char) }
    previous = char
  }

  runs
}

fn classes_in(mask: Str) -> Text {
  claim if mask.size > 0 { class_masks.has(result) } else { result == "" }

  var classes = ""
  for class in "A9 ".bytes {
    if mask.has(class) { classes.push(class) }
  }

  if mask.chars.any(char => char is not 'A' | '9' | ' ') { classes.push('#') }
  classes
}

pub fn Pattern.matches(self, value: Str) -> Bool {
  claim never panics

  var pattern = Pattern.of(value)
  while Int(pattern.detail) < Int(@detail) { pattern = pattern.generalized() }
  pattern == self
}

pub Pattern is Shown {
  fn text(self) -> Text {
    match @detail {
      :exact => @mask.char_list().chunks_by(char => char).map(run => run_text(run)).join("")
      :runs =>
        @mask.chars.map(char => char_text(char) + if char is 'A' | '9' { "+" } else { "" }).join("")
      :classes => "[{@mask.replace(" ", "␣")}]+"
      :anything => "*"
    }
  }
}

// A longer run is hard to count by eye, so it's written as 9{12}.
const longest_spelled_run = 5

fn run_text(run: [Char]) -> Text {
  proved require run.size > 0

  char = char_text(run[0])
  if run.size > longest_spelled_run { "{char}\{{run.size}}" } else { char.repeat(run.size) }
}

// Characters that mean something in the notation are escaped, so no two patterns look the same.
fn char_text(char: Char) -> Text {
  match char {
    ' ' => "␣"
    '+' | '*' | '[' | '{' | '\\' | '␣' => "\\{char}"
    else => visible(char)
  }
}

// Returns a character, or its escape if it's invisible or could control a terminal.
pub fn visible(char: Char) -> Text {
  match char {
    '\t' => `\t`
    '\n' => `\n`
    '\r' => `\r`
    _ if unicode.is_printable(char) and not unicode.is_default_ignorable(char) => "{char}"
    else => "\\u\{{Int(char).hex(1)}}"
  }
}
