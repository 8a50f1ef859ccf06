import ./puzzle { puzzles }
import ./samples { triangle }

test "a win is credited to the switch that was needed, and not one that was fiddled with" {
  grid = triangle()
  blame = Blame(grid, Attempt(grid, [2, 0, 0]), 3)
  replay = Replay { switch: 2, change: :left_alone, attempt: Attempt(grid, [0, 0]) }
  expect blame == Blame { switch: 2, reason: :shown_by(replay) }
}

test "a loss is put down to the switch that would have won" {
  for puzzle in puzzles {
    grid = puzzle.grid
    route = find_route(grid, [], puzzle.minutes) else panic("a grid can't be won")
    blame = Blame(grid, Attempt(grid, route.rest[..route.rest.size - 1]), puzzle.minutes)
    expect blame.switch == route.rest.last()
    expect blame.reason is :shown_by(replay) and replay.attempt.ending == :won
  }
}

test "a switch that broke the grid is blamed, along with what should have come first" {
  grid = triangle()
  expect Blame(grid, Attempt(grid, [0]), 3) == Blame { switch: 0, reason: :broke_the_grid(2) }
}
