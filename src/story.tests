import ./grid_file
import ./puzzle { puzzles }
import ./sample_files { derby }
import ./samples { triangle }

test "tells each trip in turn, and who it leaves in the dark" {
  var grid = triangle()
  grid.lines[2].limit = 7
  expect chain_of_failures(grid, Cascade(grid, [true, true, true], :surge), :fractions) == [
    "BC carries 7 1/2 MW, over its limit of 7, and trips.",
    "AB jumps from 32 1/2 to 40 MW, over its limit of 35, and trips.",
    "The lights go out in Bray.",
  ]
}

test "a town goes dark only once, and can do so before anything trips" {
  var grid = triangle()
  grid.lines[1].limit = 9
  expect chain_of_failures(grid, Cascade(grid, [false, true, false], :surge), :fractions) == [
    "The lights go out in Bray.",
    "AC carries 10 MW, over its limit of 9, and trips.",
    "The lights go out in Cole.",
  ]
}

test "lines that tie are each told, with the loads that they had together" {
  var grid = triangle()
  grid.lines[0].limit = 13
  grid.lines[2].limit = 3
  expect chain_of_failures(grid, Cascade(grid, [true, true, true], :surge), :fractions) == [
    "AB carries 32 1/2 MW, over its limit of 13, and trips.",
    "BC carries 7 1/2 MW, over its limit of 3, and trips.",
    "The lights go out in Bray.",
  ]
}

expect listed(["a", "b", "c"]) == "a, b and c"

fn explained(moves: [Size], minutes: Size = 3) -> Text {
  explanation(triangle(), Attempt(triangle(), moves), minutes, :fractions)
}

test "explains a win by what would have happened without the switch" {
  expect explained([2])
    == "The switch that mattered most was BC. Had you left BC open, the kettles would "
      + "have put 40 MW on AB instead of 32 1/2, against its limit of 35. "
      + "The surge would have tripped AB and blacked out Bray."
  expect explained([2, 0, 0]).ends_with("BC open, opening AB would have blacked out Bray.")
}

test "explains a loss by what would have helped, and admits if there wasn't time" {
  expect explained([])
    == "The switch that mattered most was BC. Had you closed BC just before halftime, "
      + "the kettles would have put 32 1/2 MW on AB instead of 40, against its limit of 35. "
      + "The grid would have held."
  expect explained([2, 2], minutes: 2).contains("Had you closed BC with one more minute")
}

test "explains a switch that was thrown too soon" {
  expect explained([0])
    == "The switch that mattered most was AB. All was well until opening AB blacked "
      + "out Bray. It would have been safe after closing BC."
}

test "explains how connecting a line overloaded one that was fine" {
  grid = puzzles[1].grid
  expect explanation(grid, Attempt(grid, [5]), 2, :fractions)
    == "The switch that mattered most was DE. "
      + "BE would have been fine at 50 MW, but closing DE raised that to 66 7/33. "
      + "Just leaving DE alone wouldn't have saved the grid, though."
}

test "a switch that would only have shrunk the blackout is explained by that" {
  grid = puzzles[4].grid

  // Throwing DF twice leaves the grid as it began, with too little time to win.
  expect explanation(grid, Attempt(grid, [6, 6]), 4, :fractions).contains(
    "Had you opened DE just before halftime, the towns would have lost 100 MW instead of 145, though"
  )
}

test "a win with a switch to spare admits that the grid would have held without it" {
  grid = grid_file.parse(derby + "station Deal at 3 1\nline BD resistance 1 limit 35 open").grid
  expect explanation(grid, Attempt(grid, [2, 3]), 2, :fractions)
    == "The switch that mattered most was BD. Had you left BD open, the kettles would have put "
      + "30 MW on AB instead of 17 1/7, against its limit of 35. The grid would have held."
}

test "sparing one of two lines that tie is only said not to have saved the grid" {
  grid = grid_file.parse("""
    title Twins
    briefing Two thin lines.
    minutes 2
    station Ash at 2 1
    town Bray at 1 1 uses 10 30
    town Cole at 3 1 uses 10 30
    station Deal at 2 2
    line AB resistance 1 limit 10 closed
    line AC resistance 1 limit 10 closed
    line DB resistance 1 limit 40
    line DC resistance 1 limit 40
    """).grid
  expect explanation(grid, Attempt(grid, [0, 0]), 2, :fractions)
    == "The switch that mattered most was AB. Neither leaving one switch alone nor throwing one "
      + "more at the end would have saved the grid, but opening AB begins a win in 2 moves from "
      + "the start."
  expect explanation(grid, Attempt(grid, [0, 1]), 2, :fractions).ends_with(
    "15 MW on AB instead of 0, against its limit of 10. The surge would have tripped AB."
  )
}
