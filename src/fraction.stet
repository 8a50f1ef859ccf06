// Exact fractions that aren't negative, for loads.

// It's kept in lowest terms, so `==` compares values.
pub type Fraction { pub readonly numerator: Int, pub readonly denominator: Int }
  where numerator >= 0 and denominator > 0

pub fn Fraction.new(numerator: Int, denominator: Int) -> Fraction {
  require numerator >= 0, denominator > 0
  claim result.numerator * denominator == numerator * result.denominator

  common = numerator.gcd(denominator)
  Fraction { numerator: numerator / common, denominator: denominator / common }
}

pub fn Fraction.is_above(self, other: Fraction) -> Bool {
  claim result == (@numerator * other.denominator > other.numerator * @denominator)

  i128(@numerator) * other.denominator > i128(other.numerator) * @denominator
}

// Rounds up, so that the slightest overload never shows as 100%.
pub fn Fraction.percent(self) -> Int {
  claim (result - 1) * @denominator < @numerator * 100 <= result * @denominator
  claim (result > 100) == (@numerator > @denominator)

  (@numerator * 100).ceil_div(@denominator)
}

type Tenths = Decimal(1)

fn Fraction.nearest_tenth(self) -> Tenths {
  // It's within half a tenth, and a half goes up.
  claim (2 * result.units - 1) * @denominator
    <= 20 * @numerator
    < (2 * result.units + 1) * @denominator

  Tenths.from_ratio(@numerator, @denominator, :half_up)
    else panic("a load is far below 2^63 tenths")
}

// How loads are written for the player. It plays no part in working them out or comparing them.
pub type Notation = fractions | decimals

pub fn Fraction.text_in(self, notation: Notation) -> Text {
  match notation {
    :fractions => @text()
    :decimals => @nearest_tenth().text()
  }
}

// A mixed number, such as 12 3/7, is easy to compare with a limit.
pub Fraction is Shown {
  fn text(self) -> Text {
    whole = @numerator / @denominator
    rest = @numerator % @denominator
    if rest == 0 { return "{whole}" }
    if whole == 0 { "{rest}/{@denominator}" } else { "{whole} {rest}/{@denominator}" }
  }
}

test "a fraction is shown as a mixed number in lowest terms" {
  expect "{Fraction(174, 14)}, {Fraction(2, 6)}, {Fraction(8, 2)}, {Fraction(0, 5)}"
    == "12 3/7, 1/3, 4, 0"
}

test "a decimal is rounded to the nearest tenth, and a half goes up" {
  (numerator, denominator, shown) = each(
    (87, 7, "12.4"),
    (25, 4, "6.3"),
    (1, 3, "0.3"),
    (25, 1, "25.0"),
    (0, 1, "0.0"),
    (1, 21, "0.0"),
    (1, 20, "0.1"),
    (19_999, 20, "1000.0"),
    (2.pow(60) - 1, 2.pow(62), "0.2"),  // A float couldn't tell this from a quarter.
  )
  expect Fraction(numerator, denominator).text_in(:decimals) == shown
}

test "fractions compare by value" {
  expect Fraction(2, 4) == Fraction(3, 6)
  expect Fraction(2, 3).is_above(Fraction(3, 5))
  expect not Fraction(2, 4).is_above(Fraction(1, 2))
}

expect Fraction(1001, 1000).percent() == 101
