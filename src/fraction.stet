// Exact fractions that aren't negative, for loads.
import big { Integer, power }

// It's kept in lowest terms, so `==` compares values.
pub type Fraction { pub readonly numerator: Int, pub readonly denominator: Int }
  where numerator >= 0 and denominator > 0

pub fn Fraction.new(numerator: Int, denominator: Int) -> Fraction {
  require numerator >= 0, denominator > 0
  claim result.numerator * denominator == numerator * result.denominator

  common = numerator.gcd(denominator)
  Fraction { numerator: numerator / common, denominator: denominator / common }
}

pub fn Fraction.is_above(self, other: Fraction) -> Bool {
  claim result == (@numerator * other.denominator > other.numerator * @denominator)

  i128(@numerator) * other.denominator > i128(other.numerator) * @denominator
}

// Rounds up, so that the slightest overload never shows as 100%.
pub fn Fraction.percent(self) -> Int {
  claim (result - 1) * @denominator < @numerator * 100 <= result * @denominator
  claim (result > 100) == (@numerator > @denominator)

  (@numerator * 100).ceil_div(@denominator)
}

// How loads are written for the player. It plays no part in working them out or comparing them.
pub type Notation = fractions | decimals

// A load that stands alone, on a line with this limit.
pub fn Fraction.text_in(self, notation: Notation, limit: Int) -> Text {
  compared_in(notation, self, self, limit).0
}

// Two loads that a sentence compares, on a line with this limit.
pub fn compared_in(
  notation: Notation,
  first: Fraction,
  second: Fraction,
  limit: Int,
) -> (Text, Text) {
  match notation {
    :fractions => (first.text(), second.text())
    :decimals => {
      places = places_needed(first, second, limit)
      (first.decimal(places), second.decimal(places))
    }
  }
}

fn places_needed(first: Fraction, second: Fraction, limit: Int) -> Size {
  claim terminates

  // It's the fewest places, one at least, at which the loads look as they are.
  claim result >= 1 and look_as_they_are(first, second, limit, result)
  claim every fewer in 1..result { not look_as_they_are(first, second, limit, fewer) }

  // Two loads that differ in tenths can look alike in hundredths, so test everything each time.
  whole_limit = Fraction { numerator: limit, denominator: 1 }
  var places: Size = 1
  while hides_excess(first, whole_limit, places)
      or hides_excess(second, whole_limit, places)
      or hides_excess(first, second, places)
      or hides_excess(second, first, places) {
    decreases max(first.denominator * second.denominator - power(10, places), 0)

    places += 1
  }

  places
}

// The load is above the other, but wouldn't look it.
fn hides_excess(load: Fraction, other: Fraction, places: Size) -> Bool {
  claim result
    == (load.is_above(other) and nearest_units(load, places) <= nearest_units(other, places))

  // Different fractions are at least one over both denominators apart, so enough places show it.
  claim if result { power(10, places) < load.denominator * other.denominator }

  load.is_above(other) and load.rounded(places).compare(other.rounded(places)) <= 0
}

// Each looks over the limit exactly when it is, and larger than the other exactly when it is.
spec fn look_as_they_are(first: Fraction, second: Fraction, limit: Int, places: Int) -> Bool {
  shown_limit = limit * power(10, places)
  shown_first = nearest_units(first, places)
  shown_second = nearest_units(second, places)
  difference = first.numerator * second.denominator - second.numerator * first.denominator
  (shown_first > shown_limit) == (first.numerator > limit * first.denominator)
    and (shown_second > shown_limit) == (second.numerator > limit * second.denominator)
    and (shown_first > shown_second) == (difference > 0)
    and (shown_first < shown_second) == (difference < 0)
}

// A unit is 1 in the last of the places.
spec fn nearest_units(load: Fraction, places: Int) -> Int {
  // It's within half a unit, and a half goes up.
  claim (2 * result - 1) * load.denominator
    <= 2 * load.numerator * power(10, places)
    < (2 * result + 1) * load.denominator

  (2 * load.numerator * power(10, places) + load.denominator) / (2 * load.denominator)
}

// Telling two loads apart may take more digits than an i128 can work with.
fn Fraction.rounded(self, places: Size) -> Integer {
  claim result.value() == nearest_units(self, places)

  scaled = Integer.from_int(10).pow(places).mul_int(@numerator)
  scaled.div_rounded(Integer.from_int(@denominator), :half_up) else panic("a denominator isn't 0")
}

fn Fraction.decimal(self, places: Size) -> Text {
  digits = @rounded(places).decimal().pad_start(places + 1, '0')
  "{digits[..digits.size - places]}.{digits[digits.size - places..]}"
}

// A mixed number, such as 12 3/7, is easy to compare with a limit.
pub Fraction is Shown {
  fn text(self) -> Text {
    whole = @numerator / @denominator
    rest = @numerator % @denominator
    if rest == 0 { return "{whole}" }
    if whole == 0 { "{rest}/{@denominator}" } else { "{whole} {rest}/{@denominator}" }
  }
}

test "a fraction is shown as a mixed number in lowest terms" {
  expect "{Fraction(174, 14)}, {Fraction(2, 6)}, {Fraction(8, 2)}, {Fraction(0, 5)}"
    == "12 3/7, 1/3, 4, 0"
}

test "fractions compare by value" {
  expect Fraction(2, 4) == Fraction(3, 6)
  expect Fraction(2, 3).is_above(Fraction(3, 5))
  expect not Fraction(2, 4).is_above(Fraction(1, 2))
}

expect Fraction(1001, 1000).percent() == 101
