fn equation(factors: [Int], total: Int) -> Equation {
  Equation {
    terms: List.filled_by(factors.size, i => Term { factor: factors[i], unknown: i }),
    total,
  }
}

test "answers are exact, over their least common denominator" {
  expect solve([equation([2, 1], 1), equation([1, -3], 2)])
    == Solution { numerators: [5, -3], denominator: 7 }
  expect solve([equation([6], 4)]) == Solution { numerators: [2], denominator: 3 }
  expect solve([]) == Solution { numerators: [], denominator: 1 }
}

test "terms for the same unknown add up" {
  term = Term { factor: 2, unknown: 0 }
  expect solve([Equation { terms: [term, term], total: 8 }]).numerators == [2]
}
