import ./attempt { Attempt, flows_after, is_safe_after }
import ./cascade { Cascade }
import ./grid { Period }
import ./search { find_route }

test "every grid starts safe, fails if it's left alone, and can be won in time" {
  for puzzle in puzzles {
    grid = puzzle.grid
    expect is_safe_after(grid, [], :first_half)
    expect Attempt(grid, []).ending == :failed_in_surge
    route = find_route(grid, [], puzzle.minutes) else panic("a grid can't be won")
    expect route.rest.size <= puzzle.minutes and Attempt(grid, route.rest).ending == :won
  }
}

test "the grids get harder" {
  expect puzzles
      .filter_map(puzzle => find_route(puzzle.grid, [], puzzle.minutes))
      .map(route => route.rest.size)
    == [1, 1, 1, 2, 3, 4, 4, 6]
}

test "after the first grid, closing a line can overload one that was fine, and closing all fails" {
  for puzzle in puzzles[1..] {
    grid = puzzle.grid
    spares = grid.lines_where(index => grid.lines[index].switch == :open)
    before = flows_after(grid, [], :surge)
    fine = grid.lines_where(index => before.closed[index] and not before.is_overloaded(grid, index))
    expect spares.any(
      spare => fine.any(index => flows_after(grid, [spare], :surge).is_overloaded(grid, index))
    )
    expect not is_safe_after(grid, spares, :surge)
  }
}

test "places are lettered in order, and no two lines share a name" {
  for puzzle in puzzles {
    grid = puzzle.grid
    for index, named in grid.places { expect named.name[0] - 'A' == index }
    expect grid.lines.all(joined => joined.from < joined.to)
    expect Set.of(grid.lines.map(joined => (joined.from, joined.to))).size == grid.lines.size
  }
}

// This covers every flow that a game, a hint or a replay can ask for, so none of them overflows.
test "every setting of every grid's switches can be played out" {
  for puzzle in puzzles {
    grid = puzzle.grid
    var plans: List<List<Size>> = [[]]
    for switch in grid.switches() { plans += plans.map(plan => (copy plan) + [switch]) }
    for plan in plans {
      for period in Period.all {
        cascade = Cascade(grid, grid.closed_after(plan), period)
        is_quiet = cascade.trips.is_empty() and cascade.shortfall(grid) == 0
        expect is_quiet == is_safe_after(grid, plan, period)
      }
    }
  }
}
