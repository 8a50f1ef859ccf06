// Works out how power divides among a grid's closed lines.
//
// Power runs downhill. Every station is at the same height, and each other place has a *drop*
// below them. A line's flow is the difference between the drops at its ends, over its resistance.
import ./equations { Equation, Term }
import ./fraction { Fraction }
import ./grid { Grid, Period, Place }

// Drops and flows are numerators over `denominator`. A flow is positive if it runs to a line's
// `to`.
pub type Flows {
  pub readonly period: Period,
  pub readonly closed: List<Bool>,
  pub readonly is_powered: List<Bool>,
  pub readonly drops: List<Int>,
  pub readonly by_line: List<Int>,
  pub readonly denominator: Int,
} where denominator > 0

// What enters the place along its lines, less what leaves along them.
pub spec fn net_inflow(grid: Grid, by_line: [Int], place: Int) -> Int {
  require by_line.size == grid.lines.size

  range_list(0, grid.lines.size).sum(index => {
    line = grid.lines[index]
    if line.to == place { by_line[index] } else if line.from == place { -by_line[index] } else { 0 }
  })
}

pub fn Flows.new(grid: Grid, closed: [Bool], period: Period) -> Flows {
  require closed.size == grid.lines.size
  claim result.period == period and result.closed == closed
  claim result.by_line.size == grid.lines.size
  claim result.is_powered.size == grid.places.size and result.drops.size == grid.places.size

  // What enters a town or a junction leaves it or is used there. A town gets all it asks, or
  // nothing.
  claim every index, place in grid.places {
    if place.role != :station {
      net_inflow(grid, result.by_line, index)
        == if result.is_powered[index] { place.demand(period) * result.denominator } else { 0 }
    }
  }

  // Power divides by resistance, and an open line carries none.
  claim every index, line in grid.lines {
    result.by_line[index] * line.resistance
      == if closed[index] { result.drops[line.to] - result.drops[line.from] } else { 0 }
  }

  // Stations push equally hard, and their power reaches across every closed line.
  claim every index, place in grid.places {
    if place.role == :station { result.is_powered[index] and result.drops[index] == 0 }
  }

  claim every index, line in grid.lines {
    if closed[index] { result.is_powered[line.from] == result.is_powered[line.to] }
  }

  // The unknowns are the drops and then the flows. The solver works backward, so it uses each
  // line's equation first, and then always finds a place's own drop in that place's equation.
  is_powered = find_powered(grid, closed)
  of_places = List.filled_by(
    grid.places.size,
    index => place_equation(grid, index, is_powered[index], period),
  )
  of_lines = List.filled_by(grid.lines.size, index => line_equation(grid, index, closed[index]))
  solution = equations.solve(of_places + of_lines)
  drops = solution.numerators[..grid.places.size]
  by_line = solution.numerators[grid.places.size..]

  // A place that's cut off balances too, since it's level with its neighbors and nothing flows.
  prove every index in 0..grid.places.size {
    if not is_powered[index] { drops[index] == 0 }
  }

  prove every index, line in grid.lines {
    if not is_powered[line.from] or not is_powered[line.to] { by_line[index] == 0 }
  }

  Flows { period, closed, is_powered, drops, by_line, denominator: solution.denominator }
}

// The size of a line's flow, as a numerator over the flows' denominator.
spec fn carried(flows: Flows, index: Int) -> Int {
  flow = flows.by_line.get(index) else return 0
  max(flow, -flow)
}

// The megawatts on a line, whichever way they run.
pub fn Flows.load(self, line: Size) -> Fraction {
  claim result.numerator * @denominator == carried(self, line) * result.denominator

  Fraction(@by_line[line].abs(), @denominator)
}

// A line's load as a share of its limit.
pub fn Flows.strain(self, grid: Grid, line: Size) -> Fraction {
  claim result.numerator * @denominator * grid.lines[line].limit
    == carried(self, line) * result.denominator
  claim (result.numerator > result.denominator) == @is_overloaded(grid, line)

  Fraction(@by_line[line].abs(), @denominator * grid.lines[line].limit)
}

pub spec fn is_over_limit(grid: Grid, flows: Flows, index: Int) -> Bool {
  flows.by_line.get(index) is some(flow)
    and grid.lines.get(index) is some(line)
    and max(flow, -flow) > line.limit * flows.denominator
}

pub fn Flows.is_overloaded(self, grid: Grid, line: Size) -> Bool {
  claim result == is_over_limit(grid, self, line)

  @by_line[line].abs() > @denominator * grid.lines[line].limit
}

// The first line uses a larger share of its limit than the second.
pub spec fn has_more_strain(grid: Grid, flows: Flows, first: Int, second: Int) -> Bool {
  grid.lines.get(first) is some(first_line)
    and grid.lines.get(second) is some(second_line)
    and carried(flows, first) * second_line.limit > carried(flows, second) * first_line.limit
}

pub fn Flows.is_busier(self, grid: Grid, first: Size, second: Size) -> Bool {
  claim result == has_more_strain(grid, self, first, second)

  @strain(grid, first).is_above(@strain(grid, second))
}

// The line that's under the most strain, or the first of them.
pub fn Flows.busiest_line(self, grid: Grid) -> Size {
  require not grid.lines.is_empty()
  claim result < grid.lines.size
  claim every line in 0..grid.lines.size { not has_more_strain(grid, self, line, result) }
  claim every line in 0..result { has_more_strain(grid, self, result, line) }

  var busiest: Size = 0
  for line in 1..grid.lines.size {
    if @is_busier(grid, line, busiest) { busiest = line }
  }

  busiest
}

pub spec fn is_dark(grid: Grid, flows: Flows, index: Int) -> Bool {
  grid.places.get(index) is some(place)
    and place.role is :town(_, _)
    and flows.is_powered.get(index) == false
}

pub fn Flows.dark_towns(self, grid: Grid) -> List<Place> {
  claim result == range_list(0, grid.places.size)
    .filter(index => is_dark(grid, self, index))
    .map(index => grid.places[index])

  var towns = List<Place>()
  for index, place in grid.places {
    if place.role is :town(_, _) and not @is_powered[index] { towns.push(place) }
  }

  towns
}

// Which places are joined to a station by closed lines.
fn find_powered(grid: Grid, closed: [Bool]) -> List<Bool> {
  require closed.size == grid.lines.size
  claim result.size == grid.places.size
  claim every index, place in grid.places {
    if place.role == :station { result[index] }
  }

  claim every index, line in grid.lines {
    if closed[index] { result[line.from] == result[line.to] }
  }

  live_lines = grid.lines_where(index => closed[index]).map(index => grid.lines[index])
  var is_powered = grid.places.map(place => place.role == :station)
  while live_lines.first_where(line => is_powered[line.from] != is_powered[line.to]) is some(next) {
    decreases is_powered.count(has_power => not has_power)

    is_powered[next.from] = true
    is_powered[next.to] = true
  }

  is_powered
}

// A station supplies whatever is drawn from it, and a place that's cut off has no flows to balance,
// so their equations just say that the drop is 0.
fn place_equation(grid: Grid, index: Size, is_powered: Bool, period: Period) -> Equation {
  claim if grid.places[index].role != :station and is_powered {
    every values: List<Int> {
      if values.size == grid.places.size + grid.lines.size {
        equations.sum_of(result.terms, values)
          == net_inflow(grid, values[grid.places.size..], index)
      }
    }
  }

  place = grid.places[index]
  if place.role == :station or not is_powered {
    return Equation { terms: [Term { factor: 1, unknown: index }] }
  }

  terms = List.filled_by(grid.lines.size, at => {
    line = grid.lines[at]
    factor = if line.to == index { 1 } else if line.from == index { -1 } else { 0 }
    Term { factor, unknown: grid.places.size + at }
  })

  Equation { terms, total: place.demand(period) }
}

fn line_equation(grid: Grid, index: Size, is_closed: Bool) -> Equation {
  line = grid.lines[index]
  flow = Term { factor: line.resistance, unknown: grid.places.size + index }
  if not is_closed { return Equation { terms: [flow] } }
  Equation {
    terms: [flow, Term { factor: 1, unknown: line.from }, Term { factor: -1, unknown: line.to }],
  }
}
