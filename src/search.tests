import ./attempt { Attempt }
import ./samples { pick_moves, random_grid, triangle }

test "a route keeps as many moves as time allows" {
  expect find_route(triangle(), [], 1) == Route { kept: 0, rest: [2] }
  expect find_route(triangle(), [2, 2], 3) == Route { kept: 2, rest: [2] }
  expect find_route(triangle(), [2, 2], 2) == Route { kept: 1, rest: [] }
  expect find_route(triangle(), [], 0) is none
}

test "a route takes back a move that broke the grid, even if a later one reversed it" {
  expect find_route(triangle(), [0, 0], 5) == Route { kept: 0, rest: [2] }
}

// Tries every plan.
fn fewest_moves(grid: Grid, plan: [Size], minutes: Size) -> Int? {
  if Attempt(grid, plan).ending == :won { return plan.size }
  if plan.size == minutes { return none }
  grid.switches().filter_map(line => fewest_moves(grid, plan + [line], minutes)).min()
}

test "finds a win as short as trying every plan does" {
  var puzzle_count = 0
  for seed in 0..400 {
    grid = random_grid(u32(seed))
    if not is_safe_after(grid, [], :first_half) { continue }
    route = find_route(grid, [], 3)
    expect route.map(found => Int(found.rest.size)) == fewest_moves(grid, [], 3)
    if route is some(found) and not found.rest.is_empty() {
      expect Attempt(grid, found.rest).ending == :won
      puzzle_count += 1
    }
  }

  expect puzzle_count >= 10
}

// The claims would hold of a search that gave up, or took back more moves than it had to.
test "keeps as many moves as trying every plan does, and then adds as few" {
  var taken_back_count = 0
  for seed in 0..400 {
    grid = random_grid(u32(seed))
    if not is_safe_after(grid, [], :first_half) { continue }
    moves = pick_moves(grid, [u8(seed % 7), u8(seed % 5)])
    var expected: (Int, Int)? = none
    for kept in 0..=moves.size {
      if fewest_moves(grid, moves[..kept], 3) is some(total) { expected = (kept, total - kept) }
    }

    route = find_route(grid, moves, 3)
    expect route.map(found => (Int(found.kept), Int(found.rest.size))) == expected
    if route is some(found) and found.kept < moves.size { taken_back_count += 1 }
  }

  expect taken_back_count >= 10
}
