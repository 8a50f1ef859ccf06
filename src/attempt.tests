import ./samples { pick_moves, random_grid, triangle }

test "a second path carries the triangle through the surge" {
  expect Attempt(triangle(), []).ending == :failed_in_surge
  expect Attempt(triangle(), [2]).ending == :won
  expect Attempt(triangle(), [2, 2]).ending == :failed_in_surge
}

test "a blackout on the way loses, though the switches end up right" {
  expect Attempt(triangle(), [2, 0, 0]).ending == :won
  hasty = Attempt(triangle(), [0, 0, 2])
  expect hasty.ending == :failed_at_switch and hasty.moves == [0]
}

test "a plan stops at the move that broke the grid, and shows what that move did" {
  attempt = Attempt(triangle(), [2, 2, 0, 2])
  expect attempt.ending == :failed_at_switch and attempt.moves == [2, 2, 0]
  expect attempt.peak().closed == [false, true, false]
  expect attempt.cascade.shortfall(triangle()) == 20
}

test "an overload loses, even if every town stays lit after the trip" {
  var grid = triangle()
  grid.lines[2].limit = 3
  attempt = Attempt(grid, [2])
  expect attempt.ending == :failed_at_switch and attempt.cascade.shortfall(grid) == 0
}

test "the player is shown a failure exactly when they lose" (seed: u32, picks: List<u8>) {
  grid = random_grid(seed)
  attempt = Attempt(grid, pick_moves(grid, picks))
  is_quiet = attempt.cascade.trips.is_empty() and attempt.cascade.shortfall(grid) == 0
  expect is_quiet == (attempt.ending == :won)
}
