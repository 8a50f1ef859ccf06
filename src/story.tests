import ./samples { triangle }

test "tells each trip in turn, and who it leaves in the dark" {
  var grid = triangle()
  grid.lines[2].limit = 7
  expect chain_of_failures(grid, Cascade(grid, [true, true, true], :surge)) == [
    "BC carries 7 1/2 MW, over its limit of 7, and trips.",
    "AB jumps from 32 1/2 to 40 MW, over its limit of 35, and trips.",
    "The lights go out in Bray.",
  ]
}

test "a town goes dark only once, and can do so before anything trips" {
  var grid = triangle()
  grid.lines[1].limit = 9
  expect chain_of_failures(grid, Cascade(grid, [false, true, false], :surge)) == [
    "The lights go out in Bray.",
    "AC carries 10 MW, over its limit of 9, and trips.",
    "The lights go out in Cole.",
  ]
}

expect listed(["a", "b", "c"]) == "a, b and c"
