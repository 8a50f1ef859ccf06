import ./attempt { flows_after }
import ./grid { Line }
import ./puzzle { puzzles }
import ./samples { triangle }

test "draws closed, open and tripped lines" {
  flows = Flows(triangle(), [false, true, false], :surge)
  expect draw(triangle(), flows, [true, true, false]).lines() == [
    "    [Ash] x x x AB* x x x(Bray)",
    "      |                     :",
    "   AC 40%                   :",
    "      v                     :",
    "   (Cole) . . . BC* . . . . +",
  ]
}

test "draws arrows in all four directions" {
  grid = puzzles[7].grid
  flows = flows_after(grid, [], :first_half)
  expect draw(grid, flows, flows.closed).lines() == [
    "    (Ayr)---------------< AB 62% -------------[Beauly]--- BC 60% >--(Cromer)",
    "      :                                           |                     :",
    "     AD*                                       BF* 38%                 CG*",
    "      :                                           v                     :",
    "  (Denton)---< DE 90% ---<Eaton>---< EF 5% ----(Fowey)--< FG* 99% ---[Garry]",
    "      |                     ^                     :                     :",
    "   DH 14%                EI* 85%                 FJ*                    :",
    "      v                     |                     :                     :",
    "   (Hull)----< HI 20% ---[Ince]---- IJ 80% >--(Jarrow). . . GJ* . . . . +",
  ]
}

test "an arrow goes the same way, whichever end its line is named from" {
  var grid = puzzles[each(0..puzzles.size)].grid
  closed = List.filled(grid.lines.size, true)
  var expected = draw(grid, Flows(grid, closed, :surge), closed)
  for index in 0..grid.lines.size {
    name = grid.line_name(index)
    line = grid.lines[index]
    grid.lines[index] = Line { ..line, from: line.to, to: line.from }
    expected = expected.replace(name, grid.line_name(index))
  }

  expect draw(grid, Flows(grid, closed, :surge), closed) == expected
}

test "nothing hides a label on any puzzle's map" {
  for puzzle in puzzles {
    grid = puzzle.grid
    flows = flows_after(grid, [], :surge)
    map = draw(grid, flows, flows.closed)
    for place in grid.places { expect map.contains(place_label(place)) }
    for index in 0..grid.lines.size { expect map.contains(line_label(grid, flows, index)) }
  }
}
