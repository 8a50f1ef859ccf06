import ./attempt { Attempt, flows_after, is_safe_after }
import ./search { find_route }

test "every grid starts safe, fails if it's left alone, and can be won in time" {
  for puzzle in puzzles {
    grid = puzzle.grid
    expect is_safe_after(grid, [], :first_half)
    expect Attempt(grid, []).ending == :failed_in_surge
    route = find_route(grid, [], puzzle.minutes) else panic("a grid can't be won")
    expect route.rest.size <= puzzle.minutes and Attempt(grid, route.rest).ending == :won
  }
}

test "the grids get harder" {
  expect puzzles
      .filter_map(puzzle => find_route(puzzle.grid, [], puzzle.minutes))
      .map(route => route.rest.size)
    == [1, 1, 1, 2, 3, 4, 4, 6]
}

test "after the first grid, closing a line can overload one that was fine, and closing all fails" {
  for puzzle in puzzles[1..] {
    grid = puzzle.grid
    spares = grid.lines_where(index => grid.lines[index].switch == :open)
    before = flows_after(grid, [], :surge)
    fine = grid.lines_where(index => before.closed[index] and not before.is_overloaded(grid, index))
    expect spares.any(
      spare => fine.any(index => flows_after(grid, [spare], :surge).is_overloaded(grid, index))
    )
    expect not is_safe_after(grid, spares, :surge)
  }
}

test "places are lettered in order, and no two lines share a name" {
  for puzzle in puzzles {
    grid = puzzle.grid
    for index, named in grid.places { expect named.name[0] - 'A' == index }
    expect grid.lines.all(joined => joined.from < joined.to)
    expect Set.of(grid.lines.map(joined => (joined.from, joined.to))).size == grid.lines.size
  }
}
