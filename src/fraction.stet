// Exact fractions that aren't negative, for loads.

// It's kept in lowest terms, so `==` compares values.
pub type Fraction { pub readonly numerator: Int, pub readonly denominator: Int }
  where numerator >= 0 and denominator > 0

pub fn Fraction.new(numerator: Int, denominator: Int) -> Fraction {
  require numerator >= 0, denominator > 0
  claim result.numerator * denominator == numerator * result.denominator

  common = numerator.gcd(denominator)
  Fraction { numerator: numerator / common, denominator: denominator / common }
}

pub fn Fraction.whole(number: Int) -> Fraction { Fraction { numerator: number, denominator: 1 } }

pub fn Fraction.is_above(self, other: Fraction) -> Bool {
  claim result == (@numerator * other.denominator > other.numerator * @denominator)

  i128(@numerator) * other.denominator > i128(other.numerator) * @denominator
}

// Rounds up, so that the slightest overload never shows as 100%.
pub fn Fraction.percent(self) -> Int {
  claim (result - 1) * @denominator < @numerator * 100 <= result * @denominator
  claim (result > 100) == (@numerator > @denominator)

  (@numerator * 100).ceil_div(@denominator)
}

test "fractions compare by value" {
  expect Fraction(2, 4) == Fraction(3, 6)
  expect Fraction(2, 3).is_above(Fraction(3, 5))
  expect not Fraction(2, 4).is_above(Fraction(1, 2))
}

expect Fraction(1001, 1000).percent() == 101
