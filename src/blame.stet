// Finds the switch that mattered most, by replaying an attempt with one switch treated differently.
import ./attempt { Attempt, is_safe_after }
import ./cascade { is_closed_throughout }
import ./flows { is_over_limit }
import ./fraction { Fraction }
import ./grid { Grid }
import ./search { find_route, shortest_finish }

pub data Blame { switch: Size, reason: Reason }

pub type Reason =
  // Throwing it broke the grid. It would have been safe just after throwing this other switch.
  | broke_the_grid(safe_after: Size?)
  // The replay shows how much it mattered. That may end the same way as the attempt did.
  | shown_by(replay: Replay)
  // There was still time to win, and the shortest way from there begins with it.
  | whistled_too_soon(move_count: Size)
  // The first line to trip is fine in the replay that leaves this switch alone, though that loses
  // too.
  | backfired(replayed: Attempt)
  // No replay was any better, but the shortest win from the start begins with it.
  | begins_a_win(move_count: Size)

pub type Change = left_alone | thrown_at_the_end

// The player's moves, played again with one change to one switch.
pub data Replay { switch: Size, change: Change, attempt: Attempt }

// The grid must need a change, and be winnable within `minutes` moves.
pub fn Blame.new(grid: Grid, attempt: Attempt, minutes: Size) -> Blame {
  require attempt.moves.size <= minutes

  // The reason is true of the attempt. The end of this file says what that means for each kind.
  claim match result.reason {
    :broke_the_grid(remedy) => is_true_break(grid, attempt.moves, minutes, result.switch, remedy)
    :shown_by(replay) =>
      replay.switch == result.switch and is_true_replay(grid, attempt.moves, replay)
    :whistled_too_soon(count) => was_too_soon(grid, attempt, minutes, result.switch, count)
    :backfired(replayed) => is_true_backfire(grid, attempt, result.switch, replayed)
    :begins_a_win(_) => no_replay_wins(grid, attempt.moves, grid.switches())
  }

  claim (result.reason is :broke_the_grid(_)) == (attempt.ending == :failed_at_switch)
  claim if lost_with_time_to_win(grid, attempt, minutes) { points_to_a_win(result.reason, minutes) }

  // The player is never told to throw a switch that isn't there.
  claim attempt.moves.has(result.switch) or grid.lines[result.switch].switch != :fixed
  claim if result.reason is :broke_the_grid(some(other)) { grid.lines[other].switch != :fixed }

  match attempt.ending {
    :won => worst_replay(grid, attempt.moves).into_blame()
    :failed_in_surge => blame_for_surge(grid, attempt, minutes)
    :failed_at_switch => last_thrown(grid, attempt.moves, minutes)
  }
}

// This follows the order of preference in NOTES.md.
fn blame_for_surge(grid: Grid, attempt: Attempt, minutes: Size) -> Blame {
  best = best_replay(grid, attempt)
  if best is some(replay) and replay.attempt.ending == :won { return replay.into_blame() }

  next_of_a_win(grid, attempt.moves, minutes)
    else backfire(grid, attempt)
    else best?.into_blame()
    else first_of_a_win(grid, minutes)
}

// The worst of the replays that leave one of the player's switches alone.
fn worst_replay(grid: Grid, moves: [Size]) -> Replay {
  claim moves.has(result.switch)
  claim result.change == :left_alone and is_true_replay(grid, moves, result)

  var worst = Replay(grid, moves, moves[0], :left_alone)
  for switch in moves[1..] {
    replay = Replay(grid, moves, switch, :left_alone)
    if is_worse(grid, replay.attempt, worst.attempt) { worst = replay }
  }

  worst
}

// The best replay of either kind, if that's better than what happened.
fn best_replay(grid: Grid, attempt: Attempt) -> Replay? {
  claim if result is some(replay) {
    grid.lines[replay.switch].switch != :fixed and is_true_replay(grid, attempt.moves, replay)
  }

  claim if result is none and attempt.ending != :won {
    no_replay_wins(grid, attempt.moves, grid.switches())
  }

  var best: Replay? = none
  for at, switch in grid.switches() {
    invariant if best is none and attempt.ending != :won {
      no_replay_wins(grid, attempt.moves, grid.switches()[..at])
    }

    for change in Change.all {
      replay = Replay(grid, attempt.moves, switch, change)
      if is_worse(grid, best?.attempt else attempt, replay.attempt) { best = replay }
    }
  }

  best
}

// The move that a hint would give, if there's still time to win after these.
fn next_of_a_win(grid: Grid, moves: [Size], minutes: Size) -> Blame? {
  rest = try shortest_finish(grid, moves, minutes)
  Blame { switch: rest[0], reason: :whistled_too_soon(rest.size) }
}

// The player's latest switch that overloaded a line which was fine, and so began the failures.
fn backfire(grid: Grid, attempt: Attempt) -> Blame? {
  victim = attempt.peak().busiest_line(grid)
  for switch in reverse attempt.moves {
    replayed = Attempt(grid, leaving_alone(attempt.moves, switch))
    survives = replayed.cascade.settled.closed[victim]
    is_fine = survives and not replayed.peak().is_overloaded(grid, victim)
    if replayed.ending == :failed_in_surge and is_fine {
      return Blame { switch, reason: :backfired(replayed) }
    }
  }

  none
}

fn first_of_a_win(grid: Grid, minutes: Size) -> Blame {
  route = find_route(grid, [], minutes) else panic("every grid can be won")
  Blame { switch: route.rest[0], reason: :begins_a_win(route.rest.size) }
}

// The remedy is the first that leaves time to win, or else the first that's safe.
fn last_thrown(grid: Grid, moves: [Size], minutes: Size) -> Blame {
  earlier = moves[..moves.size - 1]
  switch = moves[earlier.size]
  remedies = grid.switches().filter(other => {
    is_safe_after(grid, earlier + [other], :first_half)
      and is_safe_after(grid, earlier + [other, switch], :first_half)
  })

  winning = remedies.first_where(other => {
    plan = earlier + [other, switch]
    plan.size <= minutes and shortest_finish(grid, plan, minutes) is not none
  })

  Blame { switch, reason: :broke_the_grid(winning else remedies.first()) }
}

fn Replay.new(grid: Grid, moves: [Size], switch: Size, change: Change) -> Replay {
  plan = match change {
    :left_alone => leaving_alone(moves, switch)
    :thrown_at_the_end => moves + [switch]
  }

  Replay { switch, change, attempt: Attempt(grid, plan) }
}

fn Replay.into_blame(take self) -> Blame { Blame { switch: @switch, reason: :shown_by(self) } }

fn leaving_alone(moves: [Size], switch: Size) -> List<Size> {
  claim every line: Size {
    result.count_of(line) == if line == switch { 0 } else { moves.count_of(line) }
  }

  moves.filter(move => move != switch)
}

// Compares how they ended, then how much demand went dark, and then the highest strain on a line.
fn is_worse(grid: Grid, first: Attempt, second: Attempt) -> Bool {
  claim if first.ending != :won and second.ending == :won { result }

  first_harm = (Int(first.ending), first.cascade.shortfall(grid))
  second_harm = (Int(second.ending), second.cascade.shortfall(grid))
  if first_harm != second_harm { return first_harm > second_harm }
  peak_strain(grid, first).is_above(peak_strain(grid, second))
}

fn peak_strain(grid: Grid, attempt: Attempt) -> Fraction {
  attempt.peak().strain(grid, attempt.peak().busiest_line(grid))
}

// The rest of this file defines the terms that the claims use.

// The switch is the last move, and what's offered is a remedy for it. If the search can win in time
// after any remedy, it can after that one.
spec fn is_true_break(
  grid: Grid,
  moves: [Size],
  minutes: Size,
  switch: Size,
  offered: Size?,
) -> Bool {
  if moves.last() != switch { return false }

  earlier = moves[..moves.size - 1]
  if offered is some(remedy) and not is_remedy(grid, earlier, remedy, switch) { return false }

  every other in grid.switches() {
    if moves.size < minutes
        and is_remedy(grid, earlier, other, switch)
        and shortest_finish(grid, earlier + [other, switch], minutes) is not none {
      offered is some(remedy)
        and shortest_finish(grid, earlier + [remedy, switch], minutes) is not none
    }
  }
}

spec fn is_remedy(grid: Grid, earlier: [Size], other: Size, switch: Size) -> Bool {
  is_safe_after(grid, earlier + [other], :first_half)
    and is_safe_after(grid, earlier + [other, switch], :first_half)
}

// The replay differs from these moves in just its own switch, and in the way that it says.
spec fn is_true_replay(grid: Grid, moves: [Size], replay: Replay) -> Bool {
  match replay.change {
    :left_alone => replay.attempt == Attempt(grid, leaving_alone(moves, replay.switch))
    :thrown_at_the_end => replay.attempt == Attempt(grid, moves + [replay.switch])
  }
}

// The surge was lost, but `count` more moves, beginning with this switch, would have won in time.
spec fn was_too_soon(
  grid: Grid,
  attempt: Attempt,
  minutes: Size,
  switch: Size,
  count: Size,
) -> Bool {
  attempt.ending == :failed_in_surge
    and shortest_finish(grid, attempt.moves, minutes) is some(rest)
    and rest.first() == switch
    and rest.size == count
}

// The player threw the switch, and without it they'd still have reached the surge, and lost there.
// But their busiest line would have been closed, within its limit, and never tripped.
spec fn is_true_backfire(grid: Grid, attempt: Attempt, switch: Size, replayed: Attempt) -> Bool {
  line = attempt.peak().busiest_line(grid)
  attempt.moves.has(switch)
    and replayed == Attempt(grid, leaving_alone(attempt.moves, switch))
    and attempt.ending == :failed_in_surge
    and replayed.ending == :failed_in_surge
    and replayed.peak().period == :surge
    and not is_over_limit(grid, replayed.peak(), line)
    and is_closed_throughout(replayed.cascade, line)
}

// Neither leaving one of these switches alone nor throwing it at the end wins.
spec fn no_replay_wins(grid: Grid, moves: [Size], switches: [Size]) -> Bool {
  every switch in switches {
    Attempt(grid, leaving_alone(moves, switch)).ending != :won
      and Attempt(grid, moves + [switch]).ending != :won
  }
}

// The search can still win from where the surge was lost.
spec fn lost_with_time_to_win(grid: Grid, attempt: Attempt, minutes: Size) -> Bool {
  attempt.ending == :failed_in_surge
    and not is_safe_after(grid, attempt.moves, :surge)
    and shortest_finish(grid, attempt.moves, minutes) is not none
}

spec fn points_to_a_win(reason: Reason, minutes: Size) -> Bool {
  reason is :whistled_too_soon(_)
    or (reason is :shown_by(replay)
      and replay.attempt.ending == :won
      and replay.attempt.moves.size <= minutes)
}
