// Plays out a chain of failures.
import ./flows { Flows, has_more_strain, is_dark, is_over_limit }
import ./grid { Grid, Period }

// Lines that tripped together, and the flows that made them.
pub data Trip { lines: List<Size>, flows: Flows }

pub data Cascade { trips: List<Trip>, settled: Flows }

// The flows at a step of the chain. Step 0 is before anything has tripped.
pub spec fn flows_at(cascade: Cascade, step: Int) -> Flows {
  if 0 <= step < cascade.trips.size { cascade.trips[step].flows } else { cascade.settled }
}

// The line is closed as the chain begins, and never trips.
pub spec fn is_closed_throughout(cascade: Cascade, line: Size) -> Bool {
  flows_at(cascade, 0).closed.get(line) == true
    and every trip in cascade.trips { not trip.lines.has(line) }
}

// These are the lines that were closed before the trip, less those that it opened.
spec fn is_left_by(closed: [Bool], trip: Trip) -> Bool {
  closed.size == trip.flows.closed.size and every line in 0..closed.size {
    closed[line] == (trip.flows.closed[line] and not trip.lines.has(line))
  }
}

// The line is over its limit, and no line is further over, in proportion.
spec fn is_worst_overload(grid: Grid, flows: Flows, line: Int) -> Bool {
  is_over_limit(grid, flows, line)
    and every other in 0..grid.lines.size { not has_more_strain(grid, flows, other, line) }
}

// Trips the worst line, lets the power divide again, and repeats until every line holds.
pub fn Cascade.new(grid: Grid, closed: [Bool], period: Period) -> Cascade {
  require closed.size == grid.lines.size
  claim terminates

  // It begins with the switches as they were given, and each trip opens just its own lines.
  claim flows_at(result, 0) == Flows(grid, closed, period)
  claim every step, trip in result.trips { is_left_by(flows_at(result, step + 1).closed, trip) }

  // At each step, this period's power divides among the lines that are still closed.
  claim every trip in result.trips { trip.flows == Flows(grid, trip.flows.closed, period) }
  claim result.settled == Flows(grid, result.settled.closed, period)

  // A line trips only if it's over its limit, and the chain goes on until none is.
  claim every trip in result.trips {
    every line in trip.lines { is_over_limit(grid, trip.flows, line) }
  }

  claim every line in 0..grid.lines.size { not is_over_limit(grid, result.settled, line) }
  claim result.trips.is_empty()
    == every line in 0..grid.lines.size { not is_over_limit(grid, flows_at(result, 0), line) }

  // The worst line goes first, along with any that tie with it.
  claim every trip in result.trips {
    not trip.lines.is_empty() and every line in 0..grid.lines.size {
      trip.lines.has(line) == is_worst_overload(grid, trip.flows, line)
    }
  }

  // A chain opens just the lines that it reports.
  claim result.settled.closed.size == grid.lines.size
  claim every line in 0..grid.lines.size {
    result.settled.closed[line] == is_closed_throughout(result, line)
  }

  var trips = List<Trip>(), still_closed = copy closed
  loop {
    decreases still_closed.count(is_closed => is_closed)
    invariant if trips.first() is some(first) {
      first.flows.closed == closed
    } else {
      still_closed == closed
    }

    invariant every trip in trips { trip.flows == Flows(grid, trip.flows.closed, period) }
    invariant every step in 1..trips.size { is_left_by(trips[step].flows.closed, trips[step - 1]) }
    invariant if trips.last() is some(last) { is_left_by(still_closed, last) }
    invariant every line in 0..closed.size {
      still_closed[line] == (closed[line] and every trip in trips { not trip.lines.has(line) })
    }

    flows = Flows(grid, still_closed, period)
    lines = worst_overloads(grid, flows)
    if lines.is_empty() { return Cascade { trips, settled: flows } }

    // An open line carries nothing, so each trip opens a closed one. That's why the chain ends.
    prove still_closed[lines[0]]
    for at, line in lines {
      invariant every other in 0..closed.size {
        still_closed[other] == (flows.closed[other] and not lines[..at].has(other))
      }

      still_closed[line] = false
    }

    trips.push(Trip { lines, flows })
  }
}

// The lines that are furthest over their limits, in proportion.
fn worst_overloads(grid: Grid, flows: Flows) -> List<Size> {
  claim every line in result { is_over_limit(grid, flows, line) }
  claim every line in 0..grid.lines.size {
    if is_over_limit(grid, flows, line) { not result.is_empty() }
  }

  claim every line in 0..grid.lines.size {
    result.has(line) == is_worst_overload(grid, flows, line)
  }

  var worst = List<Size>()
  for line in 0..grid.lines.size {
    invariant every other in worst { other < line and is_over_limit(grid, flows, other) }
    invariant if worst.first() is some(rival) {
      every other in 0..line {
        not has_more_strain(grid, flows, other, rival)
          and worst.has(other) == not has_more_strain(grid, flows, rival, other)
      }
    } else {
      every other in 0..line { not is_over_limit(grid, flows, other) }
    }

    if not flows.is_overloaded(grid, line) { continue }
    if worst.first() is some(rival) {
      if flows.is_busier(grid, rival, line) { continue }
      if flows.is_busier(grid, line, rival) { worst.clear() }
    }

    worst.push(line)
  }

  worst
}

// The flows once this many of the trips have happened.
pub fn Cascade.after(self, trip_count: Size) -> read Flows {
  require trip_count <= @trips.size
  claim result == flows_at(self, trip_count)

  if trip_count < @trips.size { @trips[trip_count].flows } else { @settled }
}

// The megawatts that the towns left in the dark wanted.
pub fn Cascade.shortfall(self, grid: Grid) -> Int {
  claim result == range_list(0, grid.places.size).sum(index => if is_dark(grid, @settled, index) {
    grid.places[index].demand(@settled.period)
  } else {
    0
  })

  @settled.dark_towns(grid).sum(town => town.demand(@settled.period))
}
