// Exact fractions that aren't negative, for loads.

// It's kept in lowest terms, so `==` compares values.
pub type Fraction { pub readonly numerator: Int, pub readonly denominator: Int }
  where numerator >= 0 and denominator > 0

pub fn Fraction.new(numerator: Int, denominator: Int) -> Fraction {
  require numerator >= 0, denominator > 0
  claim result.numerator * denominator == numerator * result.denominator

  common = numerator.gcd(denominator)
  Fraction { numerator: numerator / common, denominator: denominator / common }
}

pub fn Fraction.is_above(self, other: Fraction) -> Bool {
  claim result == (@numerator * other.denominator > other.numerator * @denominator)

  i128(@numerator) * other.denominator > i128(other.numerator) * @denominator
}

// Rounds up, so that the slightest overload never shows as 100%.
pub fn Fraction.percent(self) -> Int {
  claim (result - 1) * @denominator < @numerator * 100 <= result * @denominator
  claim (result > 100) == (@numerator > @denominator)

  (@numerator * 100).ceil_div(@denominator)
}

// A mixed number, such as 12 3/7, is easy to compare with a limit.
pub Fraction is Shown {
  fn text(self) -> Text {
    whole = @numerator / @denominator
    rest = @numerator % @denominator
    if rest == 0 { return "{whole}" }
    if whole == 0 { "{rest}/{@denominator}" } else { "{whole} {rest}/{@denominator}" }
  }
}

test "a fraction is shown as a mixed number in lowest terms" {
  expect "{Fraction(174, 14)}, {Fraction(2, 6)}, {Fraction(8, 2)}, {Fraction(0, 5)}"
    == "12 3/7, 1/3, 4, 0"
}

test "fractions compare by value" {
  expect Fraction(2, 4) == Fraction(3, 6)
  expect Fraction(2, 3).is_above(Fraction(3, 5))
  expect not Fraction(2, 4).is_above(Fraction(1, 2))
}

expect Fraction(1001, 1000).percent() == 101
