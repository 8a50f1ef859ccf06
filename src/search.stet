// Finds ways to win, for hints and explanations.
import ./attempt { is_safe_after }
import ./grid { Grid }

// Keep the first `kept` moves, take back the others, and then make the `rest`.
pub data Route { kept: Size, rest: List<Size> }

// The way to win within `minutes` moves that keeps the most of these, and then adds the fewest.
pub fn find_route(grid: Grid, moves: [Size], minutes: Size) -> Route? {
  // A route fits in the time, and adds moves only on lines that have a switch.
  claim if result is some(route) {
    route.kept <= moves.size
      and route.kept + route.rest.size <= minutes
      and every move in route.rest { move < grid.lines.size and grid.lines[move].switch != :fixed }
  }

  // It wins: the grid is safe after each move, whether kept or new, and in the surge.
  claim if result is some(route) {
    plan = moves[..route.kept] + route.rest
    is_safe_after(grid, plan, :surge)
      and every count in 1..=plan.size { is_safe_after(grid, plan[..count], :first_half) }
  }

  // No move can be kept from the first unsafe one on.
  var too_many: Size = 0
  while too_many <= min(moves.size, minutes)
      and is_safe_after(grid, moves[..too_many], :first_half) {
    invariant every count in 0..too_many { is_safe_after(grid, moves[..count], :first_half) }

    too_many += 1
  }

  // A win that keeps some moves keeps their beginning too, so bisect. On the largest grids, a
  // search for each move would take about a second.
  var best: Route? = none, untried: Size = 0
  while untried < too_many {
    kept = (untried + too_many) / 2
    if shortest_finish(grid, moves[..kept], minutes) is some(rest) {
      spec plan = moves[..kept] + rest
      prove every count in 0..=kept { plan[..count] == moves[..count] }
      best = Route { kept, rest }
      untried = kept + 1
    } else {
      too_many = kept
    }
  }

  best
}

// The fewest further moves that win after these, with none taken back and `minutes` moves in all.
// It searches breadth first, through the settings of the switches that are safe in the first half.
pub fn shortest_finish(grid: Grid, moves: [Size], minutes: Size) -> List<Size>? {
  require moves.size <= minutes
  claim if result is some(rest) {
    moves.size + rest.size <= minutes
      and every move in rest { move < grid.lines.size and grid.lines[move].switch != :fixed }
  }

  claim if result is some(rest) {
    plan = moves + rest
    is_safe_after(grid, plan, :surge)
      and every count in moves.size..=plan.size { is_safe_after(grid, plan[..count], :first_half) }
  }

  var plans = Deque<List<Size>>(), seen = Set<List<Bool>>()
  plans.push_back(moves)
  while plans.pop_front() is some(plan) {
    // A waiting plan has been safe so far. Its last move is tested when its turn comes.
    invariant every waiting in plans {
      moves.is_prefix_of(waiting)
        and waiting.size <= minutes
        and every count in moves.size..waiting.size {
          waiting[count] < grid.lines.size
            and grid.lines[waiting[count]].switch != :fixed
            and is_safe_after(grid, waiting[..count], :first_half)
        }
    }

    is_new = seen.add(grid.closed_after(plan))
    if not is_new or not is_safe_after(grid, plan, :first_half) { continue }
    if is_safe_after(grid, plan, :surge) { return copy plan[moves.size..] }
    if plan.size < minutes {
      for line in grid.switches() { plans.push_back(plan + [line]) }
    }
  }

  none
}
