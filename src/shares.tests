fn fewest(comparison: Comparison, numerator: Int, denominator: Int, whole: Size) -> Int {
  Share { comparison, numerator, denominator }.fewest_of(whole)
}

test fewest {
  :more_than, 1, 2, 10  => 6
  :at_least, 1, 2, 10   => 5
  :more_than, 1, 2, 9   => 5
  :at_least, 2, 3, 9    => 6
  :at_least, 2, 3, 10   => 7
  :at_least, 67, 100, 9 => 7
  :at_least, 1, 1, 7    => 7
  :at_least, 2, 3, 0    => 1
}

test "a fraction that a float would round is exact" {
  expect fewest(:at_least, 7, 100, 100) == 7
  expect fewest(:at_least, 3_000_000_000_000_000_001, 9_000_000_000_000_000_000, 300) == 101
}
