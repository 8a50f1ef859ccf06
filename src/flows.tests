import ./notation { mixed_number }
import ./samples { full_grid, random_grid, triangle }

fn surge_loads(grid: Grid, closed: [Bool]) -> Text {
  flows = Flows(grid, closed, :surge)
  List.filled_by(closed.size, line => "{mixed_number(flows.load(line))}").join(", ")
}

test "power divides by resistance, in exact fractions" {
  expect surge_loads(triangle(), [true, true, false]) == "40, 10, 0"
  expect surge_loads(triangle(), [true, true, true]) == "32 1/2, 17 1/2, 7 1/2"
  expect surge_loads(triangle(), [false, true, true]) == "0, 50, 40"
}

test "towns that are cut off together draw nothing" {
  expect surge_loads(triangle(), [false, false, true]) == "0, 0, 0"
  expect Flows(triangle(), [false, false, true], :surge).is_powered == [true, false, false]
}

test "two stations share a town by resistance, and send each other nothing" {
  var grid = triangle()
  grid.places[2].role = :station
  expect surge_loads(grid, [true, true, true]) == "26 2/3, 0, 13 1/3"
}

// The claims only cover calls that return.
test "any grid, small or full, can be solved, and its stations supply just what's used" (
  seed: u32,
  period: Period,
) {
  grid = each(random_grid(seed), full_grid(seed))
  flows = Flows(grid, grid.closed_after([]), period)
  var supplied = 0, used = 0
  for index, line in grid.lines {
    if grid.places[line.from].role == :station { supplied += flows.by_line[index] }
    if grid.places[line.to].role == :station { supplied -= flows.by_line[index] }
  }

  for index, place in grid.places {
    if flows.is_powered[index] { used += place.demand(period) }
  }

  expect supplied == used * flows.denominator
}

test "the largest numbers that a map has room for don't overflow" {
  for seed in 0..500 {
    grid = full_grid(u32(seed))
    flows = Flows(grid, grid.closed_after([]), :first_half)
    expect flows.strain(grid, flows.busiest_line(grid)).percent() > 0
  }
}
