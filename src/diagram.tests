import ./attempt { flows_after }
import ./puzzle { puzzles }
import ./samples { triangle }

test "draws closed, open and tripped lines" {
  flows = Flows(triangle(), [false, true, false], :surge)
  expect draw(triangle(), flows, [true, true, false]).lines() == [
    "    [Ash] x x x AB* x x x(Bray)",
    "      |                     :",
    "   AC 40%                   :",
    "      v                     :",
    "   (Cole) . . . BC* . . . . +",
  ]
}

test "nothing hides a label on any puzzle's map" {
  for puzzle in puzzles {
    grid = puzzle.grid
    flows = flows_after(grid, [], :surge)
    map = draw(grid, flows, flows.closed)
    for place in grid.places { expect map.contains(place_label(place)) }
    for index in 0..grid.lines.size { expect map.contains(line_label(grid, flows, index)) }
  }
}
