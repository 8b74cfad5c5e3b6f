fn counts_of(values: [Str]) -> TypeCounts {
  var counts = TypeCounts.new(2)
  for index, value in values { counts.add(index + 1, value) }
  counts
}

fn proposal(values: Str, tolerance: Tolerance) -> Type? {
  counts_of(values.words().list()).propose(tolerance, Layouts {})
}

test proposal {
  "", 1                                => none
  "1 2 3", 1                           => :integer
  "1 2 3.5", 1                         => :decimal
  "1 2.5 3e8", 1                       => :float
  "yes no", 1                          => :boolean
  "yes 1", 1                           => :text
  "2027-01-06 2027-01-06T09:00", 1     => :datetime
  "2027-01-06 2027-01-06T09:00:00Z", 1 => :text
  "1 2 3 oops", 0.75                   => :integer
  "1 2 3 oops", 0.750000001            => :text
  "1 2 oops", 0.666666666              => :integer
  "1 2 oops", 0.666666667              => :text
  "1 2 3 4.5", 0.75                    => :integer
  "yes 2027-01-06 2027-01-07", 0.3     => :date
  "2027-01-06 1", 0.5                  => :integer
}

test "one leading zero rules out every type of number" (tolerance: Tolerance) {
  counts = counts_of(["90210", "10001", "02134", "60601"])
  expect counts.propose(tolerance, Layouts {}) == :text
  expect counts.leading_zeros.first == [Example { row: 3, value: "02134" }]
}

test "a leading zero is an ordinary exception to other types" {
  expect proposal("2027-01-06 2027-01-07 2027-01-08 00000000", 0.75) == :date
}

test "the first exceptions are shown, whatever their own types" {
  counts = counts_of(["1", "oops", "2.5", "true", "3", "again"])
  oops = Example { row: 2, value: "oops" }
  expect counts.exceptions(:integer, Layouts {})
    == Sample { count: 4, first: [oops, Example { row: 3, value: "2.5" }] }
  expect counts.exceptions(:decimal, Layouts {})
    == Sample { count: 3, first: [oops, Example { row: 4, value: "true" }] }
  expect counts.exceptions(:text, Layouts {}) == Sample {}
}

test "the tolerance is exact for the largest counts" {
  expect meets(1, 1 << 56, 1 << 56)
  expect not meets(1, (1 << 56) - 1, 1 << 56)
}
