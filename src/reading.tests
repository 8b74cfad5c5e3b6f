test type_in_default_spelling {
  "true"                        => :boolean
  "No"                          => :boolean
  "F"                           => :boolean
  "truely"                      => :text
  "0"                           => :integer
  "1"                           => :integer
  "-0"                          => :integer
  "+17"                         => :integer
  "+123456789"                  => :integer
  "+1234567890"                 => :text
  "+123456789012345"            => :text
  "+1234567890123456"           => :integer
  "447700900123"                => :integer
  "+1234567890."                => :decimal
  "+1234567890e1"               => :float
  "9223372036854775807"         => :integer
  "-9223372036854775808"        => :integer
  "9223372036854775808"         => :decimal
  "-9223372036854775809"        => :decimal
  "0.50"                        => :decimal
  "-.5"                         => :decimal
  "5."                          => :decimal
  "1e5"                         => :float
  "-1.5E-07"                    => :float
  "0e0"                         => :float
  "1e999"                       => :text
  "NaN"                         => :text
  "007"                         => :text
  "-01"                         => :text
  "00.5"                        => :text
  ""                            => :text
  "-"                           => :text
  "."                           => :text
  "+.e1"                        => :text
  "1e"                          => :text
  "1e+"                         => :text
  "1.2.3"                       => :text
  "1,000"                       => :text
  " 42"                         => :text
  "٤٢"                          => :text
  "2024-02-29"                  => :date
  "2023-02-29"                  => :text
  "2024-2-9"                    => :text
  "2024-02-2é"                  => :text
  "2024-02-29 "                 => :text
  "2024-02-29 08:30"            => :datetime
  "2024-02-29T08:30:15.123456"  => :datetime
  "2024-02-29_08:30"            => :text
  "2024-02-29T25:00"            => :text
  "2024-02-29T08:30:15Z"        => :timestamp
  "2024-02-29 08:30:15.5+01:00" => :timestamp
  "2024-02-29 08:30:15+00"      => :timestamp
  "08:30"                       => :time
  "23:59:59.999"                => :time
  "24:00"                       => :text
}

// In 1234.5, 1,234.5 and 1.234,5.
fn number_types(value: Str) -> Text {
  NumberLayout.all.map(number => Reading.of(value).type_in(Layouts { number }).name).join(" ")
}

test number_types {
  "1234"            => "integer integer integer"
  "1234.5"          => "decimal decimal text"
  "1234,5"          => "text text decimal"
  "1,008.15"        => "text decimal text"
  "1.008,15"        => "text text decimal"
  "1.500"           => "decimal decimal integer"
  "-1,500"          => "text integer decimal"
  "0.500"           => "decimal decimal text"
  "0,500"           => "text text decimal"
  "5,"              => "text text decimal"
  "1.500e305"       => "float float float"
  "1.500e306"       => "float float text"
  "1e1,000"         => "text text text"
  "+1,234,567,890"  => "text integer text"
  "192.168.100.200" => "text text integer"
  "1 234"           => "text text text"
  "$1,234"          => "text text text"
  "(42)"            => "integer integer integer"
  "(1.500)"         => "decimal decimal integer"
  "(1,008.15)"      => "text decimal text"
  "(1.008,15)"      => "text text decimal"
  "(1,5e-7)"        => "text text float"
}

// In Y-M-D, M/D/Y, D/M/Y and D.M.Y.
fn date_types(value: Str) -> Text {
  DateLayout.all.map(date => Reading.of(value).type_in(Layouts { date }).name).join(" ")
}

test date_types {
  "2027-01-06"         => "date text text text"
  "2027-01-06 9:30"    => "text text text text"
  "2027-01-06T09:30Z"  => "timestamp timestamp timestamp timestamp"
  "09/08/2007"         => "text date date text"
  "12/25/2019"         => "text date text text"
  "25/6/2027 09:30"    => "text text datetime text"
  "6.1.2027 9:30:15.5" => "text text text datetime"
  "29.02.2024"         => "text text text date"
  "29.02.2027"         => "text text text text"
  "06.01.27"           => "text text text text"
  "6.1/2027"           => "text text text text"
  "6-1-2027"           => "text text text text"
  "1/6/2027 9:30 AM"   => "text text text text"
}

test has_leading_zero {
  "007"                    => true
  "00"                     => true
  "-01"                    => true
  " 02134 "                => true
  "01.10"                  => true
  "0123456789012345678901" => true
  "+0123456789"            => true
  "+1234567890"            => false
  "0"                      => false
  "0.5"                    => false
  "100"                    => false
  "08:30"                  => false
  "01,5"                   => true
  "012,345"                => true
  " -012,345,678.9 "       => true
  "01.234.567,8"           => true
  "0.500"                  => false
  "0,500"                  => false
  "0,500,000"              => false
  "0123,456,789"           => false
  "06.01.27"               => false
  "06.01.2027"             => false
  "01-A"                   => false
  "(007)"                  => true
  " (01.5) "               => true
  "(012,345)"              => true
  "(0.50)"                 => false
  "(-007)"                 => false
  "( 007 )"                => false
  "(020) 7946 0958"        => false
}

test "a number has to be within a float's range" {
  expect type_in_default_spelling("9".repeat(308)) == :decimal
  expect type_in_default_spelling("1" + "0".repeat(308)) == :decimal
  expect type_in_default_spelling("9".repeat(309)) == :text
  expect type_in_default_spelling("0." + "3".repeat(400)) == :decimal
}

test "every Int is an integer, until it has a leading zero" (number: Int) {
  expect type_in_default_spelling("{number}") == :integer
  expect Type.all.filter(each => each.fits("0{number}")) == [:text]
}

test "short numerals agree with the standard parsers" {
  alphabet = ["", "0", "7", "-", "+", ".", "e"]
  for a in alphabet {
    for b in alphabet {
      for c in alphabet {
        for d in alphabet {
          value = "{a}{b}{c}{d}"
          unsigned = value.trim_chars(ascii_set("+-"))
          starts_with_zero = unsigned.starts_with("00") or unsigned.starts_with("07")
          is_float = value.to_float() is not none
          expect has_leading_zero(value) == (is_float and starts_with_zero)
          expect Type.integer.fits(value) == (value.to_int() is not none and not starts_with_zero)
          expect Type.decimal.fits(value)
            == (is_float and not starts_with_zero and not value.has('e'))
          expect Type.float.fits(value) == (is_float and not starts_with_zero)
        }
      }
    }
  }
}
