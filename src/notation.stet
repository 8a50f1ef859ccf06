// Writes loads for the player. It plays no part in working them out or comparing them.
import big { Integer, power }
import ./fraction { Fraction }

pub type Notation = fractions | decimals

// A load as it's written, in two pieces so that a table can line up the whole parts. They're "12"
// and ".4", or "12" and " 3/7", or for a fraction below 1, "" and " 3/7".
pub data Numeral { whole: Text, rest: Text }

pub Numeral is Shown {
  fn text(self) -> Text {
    if @whole.is_empty() { @rest.trim_start() } else { @whole + @rest }
  }
}

// A load that stands alone, on a line with this limit.
pub fn Notation.write(self, load: Fraction, limit: Int) -> Numeral {
  match self {
    :fractions => mixed_number(load)
    :decimals => decimal(load, places_for_one(load, limit))
  }
}

// Two loads that a sentence compares, on a line with this limit.
pub fn Notation.write_pair(self, first: Fraction, second: Fraction, limit: Int) -> (Text, Text) {
  match self {
    :fractions => (mixed_number(first).text(), mixed_number(second).text())
    :decimals => {
      places = places_for_pair(first, second, limit)
      (decimal(first, places).text(), decimal(second, places).text())
    }
  }
}

// A mixed number, such as 12 3/7, is easy to compare with a limit.
pub fn mixed_number(load: Fraction) -> Numeral {
  whole = load.numerator / load.denominator
  remainder = load.numerator % load.denominator
  if remainder == 0 { return Numeral { whole: "{whole}", rest: "" } }
  Numeral {
    whole: if whole == 0 { "" } else { "{whole}" },
    rest: " {remainder}/{load.denominator}",
  }
}

fn decimal(load: Fraction, places: Size) -> Numeral {
  digits = rounded(load, places).decimal().pad_start(places + 1, '0')
  point = digits.size - places
  Numeral { whole: digits[..point], rest: ".{digits[point..]}" }
}

fn places_for_one(load: Fraction, limit: Int) -> Size {
  claim terminates

  // It's the fewest places, one at least, at which the load looks as it is.
  claim result >= 1 and looks_as_it_is(load, limit, result)
  claim every fewer in 1..result { not looks_as_it_is(load, limit, fewer) }

  var places: Size = 1
  while hides_excess(load, Fraction.whole(limit), places) {
    decreases max(load.denominator - power(10, places), 0)

    places += 1
  }

  places
}

fn places_for_pair(first: Fraction, second: Fraction, limit: Int) -> Size {
  claim terminates

  // It's the fewest places, one at least, at which the loads look as they are.
  claim result >= 1 and look_as_they_are(first, second, limit, result)
  claim every fewer in 1..result { not look_as_they_are(first, second, limit, fewer) }

  // Two loads that differ in tenths can look alike in hundredths, so test everything each time.
  var places: Size = 1
  while hides_excess(first, Fraction.whole(limit), places)
      or hides_excess(second, Fraction.whole(limit), places)
      or hides_excess(first, second, places)
      or hides_excess(second, first, places) {
    decreases max(first.denominator * second.denominator - power(10, places), 0)

    places += 1
  }

  places
}

// The load is above the other, but wouldn't look it.
fn hides_excess(load: Fraction, other: Fraction, places: Size) -> Bool {
  claim result
    == (load.is_above(other) and nearest_units(load, places) <= nearest_units(other, places))

  // Different fractions are at least one over both denominators apart, so enough places show it.
  claim if result { power(10, places) < load.denominator * other.denominator }

  load.is_above(other) and rounded(load, places).compare(rounded(other, places)) <= 0
}

// Telling two loads apart may take more digits than an i128 can work with.
fn rounded(load: Fraction, places: Size) -> Integer {
  claim result.value() == nearest_units(load, places)

  scaled = Integer.from_int(10).pow(places).mul_int(load.numerator)
  scaled.div_rounded(Integer.from_int(load.denominator), :half_up)
    else panic("a denominator isn't 0")
}

// It looks over the limit exactly when it is.
spec fn looks_as_it_is(load: Fraction, limit: Int, places: Int) -> Bool {
  (nearest_units(load, places) > limit * power(10, places))
    == (load.numerator > limit * load.denominator)
}

// Each looks as it is, and looks larger than the other exactly when it is.
spec fn look_as_they_are(first: Fraction, second: Fraction, limit: Int, places: Int) -> Bool {
  shown_first = nearest_units(first, places)
  shown_second = nearest_units(second, places)
  difference = first.numerator * second.denominator - second.numerator * first.denominator
  looks_as_it_is(first, limit, places)
    and looks_as_it_is(second, limit, places)
    and (shown_first > shown_second) == (difference > 0)
    and (shown_first < shown_second) == (difference < 0)
}

// A unit is 1 in the last of the places.
spec fn nearest_units(load: Fraction, places: Int) -> Int {
  // It's within half a unit, and a half goes up.
  claim (2 * result - 1) * load.denominator
    <= 2 * load.numerator * power(10, places)
    < (2 * result + 1) * load.denominator

  (2 * load.numerator * power(10, places) + load.denominator) / (2 * load.denominator)
}
