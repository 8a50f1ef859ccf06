// Judges a plan, which is a list of moves. Each move is the line whose switch is thrown.
import ./cascade { Cascade, flows_at, is_closed_throughout }
import ./flows { Flows, is_over_limit }
import ./grid { Grid, Period }

// These are in order, from best to worst.
pub type Ending = won | failed_in_surge | failed_at_switch

// `moves` stops at the one that broke the grid, if any did. `cascade` is what happened last.
pub data Attempt { moves: List<Size>, ending: Ending, cascade: Cascade }

spec fn is_every_town_lit(grid: Grid, flows: Flows) -> Bool {
  every index, place in grid.places {
    if place.role is :town(_, _) { flows.is_powered.get(index) == true }
  }
}

pub spec fn is_supplied_within_limits(grid: Grid, flows: Flows) -> Bool {
  is_every_town_lit(grid, flows)
    and every line in 0..grid.lines.size { not is_over_limit(grid, flows, line) }
}

pub fn flows_after(grid: Grid, moves: [Size], period: Period) -> Flows {
  Flows(grid, grid.closed_after(moves), period)
}

pub fn is_safe_after(grid: Grid, moves: [Size], period: Period) -> Bool {
  claim result == is_supplied_within_limits(grid, Flows(grid, grid.closed_after(moves), period))

  flows = flows_after(grid, moves, period)
  for line in 0..grid.lines.size {
    if flows.is_overloaded(grid, line) { return false }
  }

  flows.dark_towns(grid).is_empty()
}

// Makes the moves, and then brings on the surge.
pub fn Attempt.new(grid: Grid, moves: [Size]) -> Attempt {
  claim (result.ending == :won)
    == (is_safe_after(grid, moves, :surge)
      and every count in 1..=moves.size { is_safe_after(grid, moves[..count], :first_half) })

  // It's lost before halftime exactly when a move is unsafe, and otherwise reaches the surge.
  claim (result.ending != :failed_at_switch)
    == every count in 1..=moves.size { is_safe_after(grid, moves[..count], :first_half) }

  // The moves are the plan's own, and stop at the first that's unsafe.
  claim if result.ending == :failed_at_switch {
    result.moves.is_prefix_of(moves)
      and not result.moves.is_empty()
      and not is_safe_after(grid, result.moves, :first_half)
      and every count in 1..result.moves.size { is_safe_after(grid, moves[..count], :first_half) }
  } else {
    result.moves == moves
  }

  // The chain of failures is the one that those moves set off, in the period when it ended.
  claim result.cascade == Cascade(
    grid,
    grid.closed_after(result.moves),
    if result.ending == :failed_at_switch { :first_half } else { :surge },
  )

  // So it begins with the switches as they were left, and with the kettles on unless a move failed.
  claim result.peak().closed == grid.closed_after(result.moves)
  claim (result.peak().period == :first_half) == (result.ending == :failed_at_switch)

  // A line that's closed at the end has been closed all along.
  claim every line in 0..grid.lines.size {
    result.cascade.settled.closed[line] == is_closed_throughout(result.cascade, line)
  }

  // A win has no trip and no blackout, and a loss always has one.
  claim (result.ending == :won)
    == (result.cascade.trips.is_empty() and is_every_town_lit(grid, result.cascade.settled))

  for count in 1..=moves.size {
    made = moves[..count]
    if not is_safe_after(grid, made, :first_half) {
      cascade = Cascade(grid, grid.closed_after(made), :first_half)
      return Attempt { moves: made, ending: :failed_at_switch, cascade }
    }
  }

  ending: Ending = if is_safe_after(grid, moves, :surge) { :won } else { :failed_in_surge }
  Attempt { moves, ending, cascade: Cascade(grid, grid.closed_after(moves), :surge) }
}

// The flows that decided it, before anything tripped.
pub fn Attempt.peak(self) -> read Flows {
  claim result == flows_at(@cascade, 0)

  @cascade.after(0)
}
