// Exact fractions, such as "at least 2/3", and the head counts that they come to.

pub table Comparison | words: Str {
  at_least           | "at least"
  more_than          | "more than"
}

pub data Share { comparison: Comparison, numerator: Int, denominator: Int }
  where is_attainable(comparison, numerator, denominator)

// A share has to ask for something, and it can't ask for more than everyone.
pub fn is_attainable(comparison: Comparison, numerator: Int, denominator: Int) -> Bool {
  match comparison {
    :at_least => 0 < numerator <= denominator
    :more_than => 0 < numerator < denominator
  }
}

pub Share is Shown {
  fn text(self) -> Text { "{@comparison.words} {@numerator}/{@denominator}" }
}

// Compares count/whole with the share, by cross-multiplying.
pub spec fn reaches(count: Int, share: Share, whole: Int) -> Bool {
  match share.comparison {
    :at_least => count * share.denominator >= share.numerator * whole
    :more_than => count * share.denominator > share.numerator * whole
  }
}

// Returns the fewest people who make up this share of `whole`. That's never zero, though zero is
// "at least 2/3" of nobody.
pub fn Share.fewest_of(self, whole: Size) -> Int {
  claim never panics
  claim result >= 1
  claim every count: Int {
    (count >= result) == (count >= 1 and reaches(count, self, whole))
  }

  // A unanimous group is always enough.
  claim whole == 0 or result <= whole

  product = i128(whole) * @numerator
  rounded_down = Int(product / @denominator)
  is_exact = product % @denominator == 0
  if @comparison is :at_least and is_exact { max(rounded_down, 1) } else { rounded_down + 1 }
}
