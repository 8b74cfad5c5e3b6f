fn each_detail(value: Str) -> Text {
  exact = Pattern.of(value)
  runs = exact.generalized()
  "{exact} {runs} {runs.generalized()} {runs.generalized().generalized()}"
}

test each_detail {
  "AB1234"            => "AA9999 A+9+ [A9]+ *"
  "ab-1"              => "AA-9 A+-9+ [A9#]+ *"
  "2027-01-06"        => "9999-99-99 9+-9+-9+ [9#]+ *"
  " Zoë  Li"          => "␣AAA␣␣AA ␣A+␣␣A+ [A␣]+ *"
  "हिंदी"              => "AAAAA A+ [A]+ *"
  "+447700900123"     => `\+9{12} \+9+ [9#]+ *`
  "٤٢"                => "٤٢ [#]+ * *"
  "a\u{200b}\u{2060}" => `A\u{200b}\u{2060} A+\u{200b}\u{2060} [A#]+ *`
  "a+"                => `A\+ A+\+ [A#]+ *`
  "*"                 => `\* [#]+ * *`
  "1\u{a0}000\n"      => `9\u{a0}999\n 9+\u{a0}9+\n [9#]+ *`
  "\u{1b}[2J"         => `\u{1b}\[9A \u{1b}\[9+A+ [A9#]+ *`
}

fn shared(a: Str, b: Str) -> Text { "{Pattern.of(a).shared_with(Pattern.of(b))}" }

test shared {
  "AB12", "xy00" => "AA99"
  "AB12", "x0"   => "A+9+"
  "AB12", "0x"   => "[A9]+"
  "-", "--"      => "[#]+"
  "1", "-"       => "*"
}

test "a pattern matches only values of its own shape" {
  exact = Pattern.of("AB1234")
  expect exact.matches("xy0000") and not exact.matches("xyz000")
  expect exact.generalized().matches("xyz000") and not exact.generalized().matches("0x")

  classes = exact.generalized().generalized()
  expect classes.matches("0x") and not classes.matches("0-x") and not classes.matches("x")
}

test "generalizing loses no match" (value: Text) {
  var pattern = Pattern.of(value)
  for _ in Detail.all {
    expect pattern.matches(value)
    pattern = pattern.generalized()
  }

  expect pattern.detail == :anything
}

test "different patterns are written differently" {
  parts = ["", "a", "1", "111111", "+", "*", "[", "]", "\{", "\\", " ", "␣", "#", "\t"]
  var written = Map<Text, Pattern>()
  for first in parts {
    for second in parts[1..] {
      var pattern = Pattern.of("{first}{second}")
      for _ in Detail.all {
        expect written.get_or_insert("{pattern}", pattern) == pattern
        pattern = pattern.generalized()
      }
    }
  }
}
