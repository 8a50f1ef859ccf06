// Solves linear equations exactly, by Gaussian elimination on whole numbers.

// `factor` times the unknown with this index.
pub data Term { factor: Int, unknown: Size }

// Says that the terms add up to `total`.
pub data Equation { terms: List<Term>, total: Int = 0 }

// The value of each unknown, as a fraction. They all share one denominator.
pub data Solution { numerators: List<Int>, denominator: Int } where denominator > 0

pub spec fn sum_of(terms: [Term], values: [Int]) -> Int {
  terms.sum(term => term.factor * (values.get(term.unknown) else 0))
}

// There must be as many unknowns as equations. The last equation is used to eliminate the last
// unknown, and so on backward. It panics if the equation has lost that unknown by then.
pub fn solve(equations: [Equation]) -> Solution {
  claim result.numerators.size == equations.size
  claim every equation in equations {
    sum_of(equation.terms, result.numerators) == equation.total * result.denominator
  }

  rows = equations.map(equation => to_row(equation, equations.size))
  values = solve_rows(rows)
  prove every i in 0..equations.size {
    sum_of(equations[i].terms, values[1..]) == equations[i].total * values[0]
  } by {
    row_means_equation(equations[i], rows[i], values, equations.size)
  }

  Solution { numerators: copy values[1..], denominator: values[0] }
}

// A row has a factor for the denominator, and then one for each numerator. Its equation holds when
// the products add up to 0, so rows and values can both be scaled freely.
fn to_row(equation: Equation, unknowns: Size) -> List<Int> {
  claim result.size == unknowns + 1
  claim result[0] == -equation.total
  claim every i in 1..result.size { result[i] == factor_of(equation.terms, i - 1) }

  var row = List.filled(unknowns + 1, 0)
  row[0] = -equation.total
  for term in equation.terms { row[term.unknown + 1] += term.factor }

  row
}

fn solve_rows(rows: [List<Int>]) -> List<Int> {
  require every row in rows { row.size == rows.size + 1 }
  claim result.size == rows.size + 1 and result[0] > 0
  claim every row in rows { dot(row, result, result.size) == 0 }

  pivot = rows.last() else return [1]
  last = rows.size
  if pivot[last] == 0 { panic("an equation doesn't determine its unknown") }

  smaller = List.filled_by(last - 1, i => eliminate(rows[i], pivot))
  known = solve_rows(smaller)
  values = substitute(pivot, known)
  prove every i in 0..last - 1 { dot(rows[i], values, last + 1) == 0 } by {
    scaled_values(smaller[i], known, values, last)
    prove dot(smaller[i], values, last) == 0
  }

  values
}

// Subtracts a multiple of the pivot from a multiple of the row, to cancel the last unknown.
fn eliminate(row: [Int], pivot: [Int]) -> List<Int> {
  require row.size == pivot.size, row.size > 0, pivot[row.size - 1] != 0
  claim result.size == row.size - 1
  claim every values: List<Int> {
    if dot(result, values, row.size - 1) == 0 and dot(pivot, values, row.size) == 0 {
      dot(row, values, row.size) == 0
    }
  }

  last = row.size - 1
  if row[last] == 0 { return copy row[..last] }  // Most of a grid's rows take this shortcut.

  // On a full map these products overflow an Int, though what's left after dividing fits in one.
  difference = List.filled_by(last, i => i128(pivot[last]) * row[i] - i128(row[last]) * pivot[i])
  divisor = common_divisor(difference)

  // Dividing an i128 is slow, and there's seldom anything to divide by.
  reduced = difference.map(factor => Int(if divisor == 1 { factor } else { factor / divisor }))
  prove every values: List<Int> {
    if dot(reduced, values, last) == 0 and dot(pivot, values, last + 1) == 0 {
      dot(row, values, last + 1) == 0
    }
  } by {
    combined_rows(divisor, reduced, pivot[last], row, row[last], pivot, values, last)
  }

  reduced
}

// Works out the pivot's last unknown, and scales the known values so that it's a whole number.
fn substitute(pivot: [Int], known: [Int]) -> List<Int> {
  require pivot.size == known.size + 1, pivot[known.size] != 0, known.size > 0, known[0] > 0
  claim result.size == pivot.size and result[0] > 0
  claim every i in 0..known.size { known[0] * result[i] == result[0] * known[i] }
  claim dot(pivot, result, result.size) == 0

  var total: i128 = 0
  for i, value in known {
    invariant total == dot(pivot, known, i)

    total += i128(pivot[i]) * value
  }

  factor = pivot[known.size]
  divisor = gcd(factor.abs(), total.abs()) * factor.sign()
  scale = Int(factor / divisor)
  found = Int(-total / divisor)
  prove scale * divisor == factor and found * divisor == -total and scale > 0
  values = known.map(value => scale * value) + [found]
  prove dot(pivot, values, known.size) == scale * total by {
    scaled_values(pivot, known, values, known.size)
  }

  values
}

// Unless this is divided out, a row's numbers double in length at each step.
fn common_divisor(numbers: [i128]) -> i128 {
  claim result > 0
  claim every number in numbers { number % result == 0 }

  var divisor = (numbers.first_where(number => number != 0) else return 1).abs()
  for at, number in numbers {
    invariant divisor > 0 and every i in 0..at { numbers[i] % divisor == 0 }

    if divisor == 1 { return 1 }
    divisor = gcd(divisor, number.abs())
  }

  divisor
}

// Euclid's algorithm, until both numbers are small enough for an Int's own, which is faster.
fn gcd(first: i128, second: i128) -> i128 {
  require first > 0, second >= 0
  claim result > 0 and first % result == 0 and second % result == 0
  decreases second

  if second == 0 { return first }
  if max(first, second) <= Int.max_value() { return Int(first).gcd(Int(second)) }
  gcd(second, first % second)
}

// The sum of the first `count` products.
spec fn dot(row: [Int], values: [Int], count: Int) -> Int {
  if count <= 0 { return 0 }
  dot(row, values, count - 1) + (row.get(count - 1) else 0) * (values.get(count - 1) else 0)
}

spec fn factor_of(terms: [Term], unknown: Int) -> Int {
  terms.sum(term => if term.unknown == unknown { term.factor } else { 0 })
}

// The sum of the terms for the first `count` unknowns.
spec fn sum_below(terms: [Term], values: [Int], count: Int) -> Int {
  terms.sum(term => if term.unknown < count {
    term.factor * (values.get(term.unknown) else 0)
  } else {
    0
  })
}

proof fn one_more_unknown(terms: [Term], values: [Int], count: Int) {
  require 0 <= count < values.size
  claim sum_below(terms, values, count + 1)
    == sum_below(terms, values, count) + factor_of(terms, count) * values[count]

  if terms.size > 0 { one_more_unknown(terms[..terms.size - 1], values, count) }
}

proof fn row_means_equation(equation: Equation, row: [Int], values: [Int], count: Int) {
  require 0 <= count < row.size, row.size == values.size, row[0] == -equation.total
  require every i in 1..row.size { row[i] == factor_of(equation.terms, i - 1) }
  claim dot(row, values, count + 1)
    == sum_below(equation.terms, values[1..], count) - equation.total * values[0]

  if count > 0 {
    row_means_equation(equation, row, values, count - 1)
    one_more_unknown(equation.terms, values[1..], count - 1)
  }
}

proof fn combined_rows(
  k: Int,
  combined: [Int],
  m: Int,
  first: [Int],
  n: Int,
  second: [Int],
  values: [Int],
  count: Int,
) {
  require count <= combined.size, count <= first.size, count <= second.size
  require every i in 0..count { k * combined[i] == m * first[i] - n * second[i] }
  claim k * dot(combined, values, count)
    == m * dot(first, values, count) - n * dot(second, values, count)

  if count > 0 {
    combined_rows(k, combined, m, first, n, second, values, count - 1)
  }
}

proof fn scaled_values(row: [Int], before: [Int], after: [Int], count: Int) {
  require 0 < count <= before.size, count <= after.size
  require every i in 0..count { before[0] * after[i] == after[0] * before[i] }
  claim before[0] * dot(row, after, count) == after[0] * dot(row, before, count)

  if count > 1 { scaled_values(row, before, after, count - 1) }
}
