import ./reading { are_loads }

type Limit = Int where 1 <= it <= 999
type Denominator = Int where 1 <= it <= 1 << 52
type Nudge = Int where -1 <= it <= 2

test "loads that are close to each other, or to the limit, get the fewest places that they need" (
  limit: Limit,
  denominators: (Denominator, Denominator),
  nudges: (Nudge, Nudge),
  part: Denominator,
) {
  (bottom, other_bottom) = denominators
  top = each(limit * bottom + nudges.0, (limit - each(0, 1)) * bottom + part % bottom)
  first = Fraction(top, bottom)
  second = Fraction((Int(i128(top) * other_bottom / bottom) + nudges.1).abs(), other_bottom)
  expect are_loads([first.text_in(:decimals, limit)], [first], limit, :decimals)
  (one, other) = compared_in(:decimals, first, second, limit)
  expect are_loads([one, other], [first, second], limit, :decimals)
}

test "two loads that differ in tenths may look alike in the places that the limit needs" {
  // They're 1.0 and 1.1 in tenths, and both 1.05 in hundredths.
  expect compared_in(:decimals, Fraction(1049, 1000), Fraction(1051, 1000), 1) == ("1.049", "1.051")
  expect compared_in(:decimals, Fraction(1049, 1000), Fraction(1051, 1000), 2) == ("1.0", "1.1")
}

test "a half goes up in any place, and zeros at the end are kept" {
  expect Fraction(201, 200).text_in(:decimals, 1) == "1.01"
  expect compared_in(:decimals, Fraction(0, 1), Fraction(1, 201), 1) == ("0.000", "0.005")
  expect compared_in(:decimals, Fraction(9995, 1000), Fraction(10, 1), 10) == ("9.995", "10.000")
}

test "the closest loads that there can be are told apart" {
  most = Int.max_value()
  expect compared_in(:decimals, Fraction(most, most - 1), Fraction(most - 1, most - 2), 1)
    == ("1.00000000000000000010842021724855044342", "1.00000000000000000010842021724855044344")
}
