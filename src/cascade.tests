import ./notation { mixed_number }
import ./samples { random_grid, triangle }

// With every line closed, the surge loads them with 32 1/2, 17 1/2 and 7 1/2.
fn surge_with(limits: [Int; 3]) -> (List<List<Size>>, Int) {
  var grid = triangle()
  for index, limit in limits { grid.lines[index].limit = limit }
  cascade = Cascade(grid, [true, true, true], :surge)
  (cascade.trips.map(trip => trip.lines), cascade.shortfall(grid))
}

test "one trip overloads the next line" { expect surge_with([35, 25, 7]) == ([[2], [0]], 40) }

test "a line that's exactly at its limit holds" { expect surge_with([40, 25, 7]) == ([[2]], 0) }

test "the worst line in proportion goes first, which can save another" {
  expect surge_with([40, 12, 5]) == ([[2]], 0)
}

test "lines that tie trip together" { expect surge_with([13, 25, 3]) == ([[0, 2]], 40) }

test "a chain in the first half never feels the kettles" {
  var grid = triangle()
  grid.lines[2].limit = 3
  cascade = Cascade(grid, [true, true, true], :first_half)
  expect cascade.trips.map(trip => trip.lines) == [[2]]
  expect "{mixed_number(cascade.after(0).load(0))}, {mixed_number(cascade.after(1).load(0))}"
    == "16 1/4, 20"
}

test "a chain ends, having opened just the lines that it reports" (seed: u32) {
  grid = random_grid(seed)
  closed = grid.closed_after([])
  cascade = Cascade(grid, closed, :surge)
  expect cascade.trips.flat_map(trip => trip.lines).sorted()
    == grid.lines_where(line => closed[line] != cascade.settled.closed[line])
}
