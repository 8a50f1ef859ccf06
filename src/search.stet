// Finds ways to win, for hints and explanations.
import ./attempt { is_safe_after }
import ./grid { Grid }

// Keep the first `kept` moves, take back the others, and then make the `rest`.
pub data Route { kept: Size, rest: List<Size> }

// The way to win within `minutes` moves that keeps the most of these, and then adds the fewest.
pub fn find_route(grid: Grid, moves: [Size], minutes: Size) -> Route? {
  var best: Route? = none
  for kept in 0..=min(moves.size, minutes) {
    rest = shortest_finish(grid, moves[..kept], minutes) else break
    best = Route { kept, rest }
  }

  best
}

// Searches breadth first, through the settings of the switches that are safe in the first half.
fn shortest_finish(grid: Grid, moves: [Size], minutes: Size) -> List<Size>? {
  var plans = Deque<List<Size>>(), seen = Set<List<Bool>>()
  plans.push_back(moves)
  while plans.pop_front() is some(plan) {
    is_new = seen.add(grid.closed_after(plan))
    if not is_new or not is_safe_after(grid, plan, :first_half) { continue }
    if is_safe_after(grid, plan, :surge) { return copy plan[moves.size..] }
    if plan.size < minutes {
      for line in grid.switches() { plans.push_back(plan + [line]) }
    }
  }

  none
}
