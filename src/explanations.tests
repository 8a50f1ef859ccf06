// Reads each explanation as a player would, plays out what it supposes, and expects what it says.
import ./attempt { Attempt, is_safe_after }
import ./blame { Blame }
import ./game { GridNumber }
import ./grid { Grid }
import ./notation { Notation }
import ./puzzle { Puzzle, puzzles }
import ./reading { are_loads, blanks }
import ./round { Round }
import ./samples { close_call_puzzle, loadable_puzzle, pick_switch, positions }
import ./search { find_route }
import ./story { explanation }

fn line_named(grid: Grid, name: Str) -> Size {
  grid.find_line(name) else panic("an explanation names a line that isn't there")
}

// Plays the moves and then one more, such as "opening AB", which mustn't be open already.
fn play_on(grid: Grid, moves: [Size], action: Str) -> Attempt {
  switch = line_named(grid, action.last_bytes(2))
  expect action.starts_with(if grid.closed_after(moves)[switch] { "open" } else { "clos" })
  Attempt(grid, moves + [switch])
}

fn play_without(grid: Grid, moves: [Size], switch: Size) -> Attempt {
  Attempt(grid, moves.filter(move => move != switch))
}

// Each way to leave one switch alone, or to throw one more at the end.
fn replays_of(grid: Grid, played: Attempt) -> List<Attempt> {
  grid.switches().map(switch => play_without(grid, played.moves, switch))
    + grid.switches().map(switch => Attempt(grid, (copy played.moves) + [switch]))
}

// The search keeps all of these moves, and its win has just `move_count`, counting them.
fn search_wins_in_exactly(grid: Grid, moves: [Size], move_count: Size) -> Bool {
  find_route(grid, moves, move_count) is some(route)
    and route.kept == moves.size
    and route.kept + route.rest.size == move_count
}

// Plays on to a win, which has to take just `count` more moves, beginning with this action.
fn play_to_win(grid: Grid, moves: [Size], action: Str, count: Str) -> List<Size> {
  move_count = moves.size + (count.to_int() else panic("a win's length isn't a number"))
  opening = play_on(grid, moves, action).moves
  expect search_wins_in_exactly(grid, opening, move_count)
  route = find_route(grid, opening, move_count) else panic("a win has no route")
  opening + route.rest
}

// The words, such as "tripped AB and blacked out Bray", name all of the damage and no more.
fn expect_damage(grid: Grid, played: Attempt, told: Str) {
  tripped = played.cascade.trips.flat_map(trip => trip.lines).map(line => grid.line_name(line))
  dark = played.cascade.settled.dark_towns(grid).map(town => town.name)
  named = told.words().filter(word => word[0] is 'A'..='Z').map(word => word.replace(",", ""))
  expect named == tripped + dark
}

// The last move was this action, and broke the grid.
fn expect_break(grid: Grid, played: Attempt, action: Str, damage: Str) {
  expect played.ending == :failed_at_switch
  expect play_on(grid, played.moves[..played.moves.size - 1], action).moves == played.moves
  expect_damage(grid, played, damage)
}

// Checks what follows "Had you ...,".
fn expect_replay(grid: Grid, played: Attempt, replay: Attempt, told: Str, notation: Notation) {
  blackout = "the towns would have lost _ MW instead of _, though the surge would still have _."
  loads = "the kettles would have put _ MW on _ _, against its limit of _. _"
  if blanks(told, blackout) is some([replayed_lost, lost, damage]) {
    expect replay.ending == :failed_in_surge
    expect replayed_lost == "{replay.cascade.shortfall(grid)}"
    expect lost == "{played.cascade.shortfall(grid)}"
    expect_damage(grid, replay, damage)
  } else if blanks(told, loads) is some([replayed_load, name, comparison, limit, outcome]) {
    line = line_named(grid, name)
    load = played.peak().load(line)
    replayed = replay.peak().load(line)
    expect limit == "{grid.lines[line].limit}"
    if load == replayed {
      expect comparison == "just the same"
      expect are_loads([replayed_load], [replayed], grid.lines[line].limit, notation)
    } else {
      expect comparison.strip_prefix("instead of ") is some(actual)
        and are_loads([replayed_load, actual], [replayed, load], grid.lines[line].limit, notation)
    }

    if blanks(outcome, "The surge would _have _.") is some([_, damage]) {
      expect replay.ending == :failed_in_surge
      expect_damage(grid, replay, damage)
    } else {
      expect outcome == "The grid would have held." and replay.ending == :won
    }
  } else if blanks(told, "_ would have _.") is some([action, damage]) {
    expect_break(grid, replay, action, damage)
  } else {
    panic("this test can't play out a replay that's worded like that")
  }
}

// Checks the reason that an explanation gives, and returns the plan that it supposes.
fn expect_true_reason(grid: Grid, played: Attempt, told: Str, notation: Notation) -> List<Size> {
  // A player goes on from where they stood, unless they're told otherwise.
  moves: List<Size> = if told.contains("from the start") { [] } else { played.moves }
  backfire = "_ would have been fine at _ MW, but _ raised that to _. "
    + "Just leaving _ alone wouldn't have saved the grid, though."
  too_soon = "You called halftime too soon. You were _ _ from a win, beginning with _."
  no_help = "Neither leaving one switch alone nor throwing one more at the end "
    + "would have saved the grid, but _ begins a win in _ _ from the start."
  if blanks(told, backfire) is some([name, replayed_load, action, load, switch]) {
    line = line_named(grid, name)
    replay = play_without(grid, moves, line_named(grid, switch))
    expect replay.ending == :failed_in_surge
    expect played.cascade.trips[0].lines.has(line)
    expect play_on(grid, [], action).moves == [line_named(grid, switch)]
    expect replay.peak().closed[line] and not replay.peak().is_overloaded(grid, line)
    expect replay.cascade.trips.all(trip => not trip.lines.has(line))
    exact = [replay.peak().load(line), played.peak().load(line)]
    expect are_loads([replayed_load, load], exact, grid.lines[line].limit, notation)
    replay.moves
  } else if blanks(told, "Had you left _ _, _") is some([name, setting, rest]) {
    switch = line_named(grid, name)
    expect setting == grid.lines[switch].switch.name
    replay = play_without(grid, moves, switch)
    expect_replay(grid, played, replay, rest, notation)
    replay.moves
  } else if blanks(told, "Had you _ _ _, _") is some([verb, name, timing, rest]) {
    expect timing is "just before halftime" | "with one more minute"
    replay = play_on(grid, moves, "{verb} {name}")
    expect_replay(grid, played, replay, rest, notation)
    replay.moves
  } else if blanks(told, "All was well until _ _ _._") is some([verb, name, damage, advice]) {
    expect_break(grid, played, "{verb} {name}", damage)
    if blanks(advice, " _ would have been safe after _.") is some([_, action]) {
      prepared = play_on(grid, moves[..moves.size - 1], action)
      replay = play_on(grid, prepared.moves, "{verb} {name}")
      expect replay.ending != :failed_at_switch
      replay.moves
    } else {
      expect advice == ""
      for other in grid.switches() {
        plan = moves[..moves.size - 1] + [other, line_named(grid, name)]
        expect Attempt(grid, plan).ending == :failed_at_switch
      }

      moves
    }
  } else if blanks(told, too_soon) is some([count, _, action]) {
    expect played.ending == :failed_in_surge
    play_to_win(grid, moves, action, count)
  } else if blanks(told, no_help) is some([action, count, _]) {
    for replay in replays_of(grid, played) {
      expect replay.ending != :won
      expect not is_better(grid, replay, played)
    }

    play_to_win(grid, moves, action, count)
  } else {
    panic("this test can't play out an explanation that's worded like that")
  }
}

// Returns the plan that it supposes.
fn expect_true_explanation(puzzle: Puzzle, played: Attempt) -> List<Size> {
  (named, some(told)) = explanation(puzzle.grid, played, puzzle.minutes, :fractions).cut_text(". ")
    else panic("an explanation gives no reason")
  plan = expect_true_reason(puzzle.grid, played, told, :fractions)

  // In decimals, it names the same switch and supposes the same plan.
  rounded = explanation(puzzle.grid, played, puzzle.minutes, :decimals)
  expect rounded.strip_prefix("{named}. ") is some(reason)
    and expect_true_reason(puzzle.grid, played, reason, :decimals) == plan

  // A real round accepts each move. It has an extra minute only if the words ask for one.
  asks_for_a_minute = told.contains("one more minute")
  var round = Round(puzzle.grid, puzzle.minutes + if asks_for_a_minute { 1 } else { 0 })
  for line in plan { round.throw_switch(line) }

  expect asks_for_a_minute == (plan.size > puzzle.minutes)
  plan
}

// By how they end, then by the megawatts that go dark, then by peak strain.
fn is_better(grid: Grid, replay: Attempt, played: Attempt) -> Bool {
  if replay.ending != played.ending { return Int(replay.ending) < Int(played.ending) }
  saved = played.cascade.shortfall(grid) - replay.cascade.shortfall(grid)
  if saved != 0 { return saved > 0 }
  worst = played.peak().strain(grid, played.peak().busiest_line(grid))
  grid.lines_where(line => not worst.is_above(replay.peak().strain(grid, line))).is_empty()
}

fn expect_true_explanations(puzzle: Puzzle) {
  for round in positions(puzzle) {
    if round.ending is none { continue }
    _ = expect_true_explanation(puzzle, Attempt(puzzle.grid, round.moves))
  }
}

test "in every position, what an explanation supposes plays out as it says" {
  set_time_limit(120s)
  for puzzle in puzzles { expect_true_explanations(puzzle) }
}

test "an explanation is true whatever the order of the moves" (
  number: GridNumber,
  picks: [u8; 12],
) {
  set_time_limit(120s)
  puzzle = puzzles[number - 1]
  var moves = List<Size>()
  for pick in picks {
    played = Attempt(puzzle.grid, (copy moves) + [pick_switch(puzzle.grid, pick)])
    _ = expect_true_explanation(puzzle, played)

    // The player takes back a move that broke the grid, or that used the last minute.
    if played.ending != :failed_at_switch and played.moves.size < puzzle.minutes {
      moves = played.moves
    }
  }
}

// The first line to trip would have been fine if this switch had been left alone.
fn has_backfired(grid: Grid, played: Attempt, switch: Size) -> Bool {
  line = played.cascade.trips[0].lines[0]
  replay = play_without(grid, played.moves, switch)
  replay.ending == :failed_in_surge
    and replay.peak().closed[line]
    and not replay.peak().is_overloaded(grid, line)
    and replay.cascade.trips.all(trip => not trip.lines.has(line))
}

// This follows the order of preference in NOTES.md.
fn expect_right_blame_for_surge(
  puzzle: Puzzle,
  played: Attempt,
  blame: Blame,
  edit known: KnownWins,
) {
  grid = puzzle.grid
  replays = replays_of(grid, played)
  could_win = replays.any(replay => replay.ending == :won)
  if not could_win and moves_to_win(puzzle, played.moves, edit known) is some(move_count) {
    hinted = find_route(grid, played.moves, puzzle.minutes) else panic("a win has no route")
    expect hinted.kept == played.moves.size and hinted.rest.size == move_count
    expect blame == Blame { switch: hinted.rest[0], reason: :whistled_too_soon(move_count) }
  } else if not could_win and played.moves.any(switch => has_backfired(grid, played, switch)) {
    expect blame.reason is :backfired(_)
    expect blame.switch == played.moves.last_where(switch => has_backfired(grid, played, switch))
  } else if replays.any(replay => is_better(grid, replay, played)) {
    expect blame.reason is :shown_by(best)
      and not replays.any(replay => is_better(grid, replay, best.attempt))
  } else {
    expect blame.reason is :begins_a_win(move_count)
      and search_wins_in_exactly(grid, [blame.switch], move_count)
      and search_wins_in_exactly(grid, [], move_count)
  }
}

fn expect_right_blames(puzzle: Puzzle) {
  grid = puzzle.grid
  var known: KnownWins = Map()
  for round in positions(puzzle) {
    ending = round.ending else continue
    played = Attempt(grid, round.moves)
    blame = Blame(grid, played, puzzle.minutes)
    expect explanation(grid, played, puzzle.minutes, :fractions)
      .starts_with("The switch that mattered most was {grid.line_name(blame.switch)}. ")
    match ending {
      :failed_at_switch => expect blame.switch == round.moves.last()
      :failed_in_surge => expect_right_blame_for_surge(puzzle, played, blame, edit known)
      :won => {
        missed = play_without(grid, round.moves, blame.switch)

        // A player's grid may be won with switches to spare, but none of the eight can.
        is_any_needed =
          round.moves.any(other => play_without(grid, round.moves, other).ending != :won)
        expect is_any_needed or not puzzles.has(puzzle)
        expect (missed.ending != :won) == is_any_needed
        expect not round.moves.any(
          other => is_better(grid, missed, play_without(grid, round.moves, other))
        )
      }
    }
  }
}

test "in every position, the switch that's named is the one that mattered most" {
  set_time_limit(120s)
  for puzzle in puzzles { expect_right_blames(puzzle) }
}

// Many plans leave the same lines closed at the same time, so each such pair is tried just once.
type KnownWins = Map<(List<Bool>, Int), Int?>

// The fewest further moves that win in time after these, of which all but the last must be safe.
// It tries every move, and shares nothing with the game's search.
fn moves_to_win(puzzle: Puzzle, moves: [Size], edit known: KnownWins) -> Int? {
  grid = puzzle.grid
  key = (grid.closed_after(moves), Int(moves.size))
  if known.has(key) { return known[key] }

  var counts = List<Int>()
  if moves.size <= puzzle.minutes and is_safe_after(grid, moves, :first_half) {
    if is_safe_after(grid, moves, :surge) { counts.push(0) }
    for switch in grid.switches() {
      if moves_to_win(puzzle, moves + [switch], edit known) is some(count) {
        counts.push(count + 1)
      }
    }
  }

  known[key] = counts.min()
  counts.min()
}

fn expect_early_whistles_point_to_wins(puzzle: Puzzle) {
  grid = puzzle.grid
  var known: KnownWins = Map(), early_count = 0
  for round in positions(puzzle) {
    if round.ending != :failed_in_surge { continue }
    if moves_to_win(puzzle, round.moves, edit known) is none { continue }
    plan = expect_true_explanation(puzzle, Attempt(grid, round.moves))
    expect plan.size <= puzzle.minutes and Attempt(grid, plan).ending == :won
    early_count += 1
  }

  expect early_count > 0
}

test "whenever I call halftime and lose with time left to win, the explanation points to a win" {
  set_time_limit(120s)
  expect_early_whistles_point_to_wins(puzzles[each(0..puzzles.size)])
}

fn expect_right_remedies(puzzle: Puzzle) {
  grid = puzzle.grid
  var known: KnownWins = Map()
  for round in positions(puzzle) {
    if round.ending != :failed_at_switch { continue }
    earlier = round.moves[..round.moves.size - 1]
    move = round.moves[earlier.size]
    safe = grid.switches()
      .filter(other => Attempt(grid, earlier + [other, move]).ending != :failed_at_switch)
    winning =
      safe.filter(other => moves_to_win(puzzle, earlier + [other, move], edit known) is not none)

    told = explanation(grid, Attempt(grid, round.moves), puzzle.minutes, :fractions)
    offered = blanks(told, "_ safe after _ _.").map(words => line_named(grid, words[2]))
    expect offered == (winning.first() else safe.first())
  }
}

test "a remedy is the first that leaves time to win, or else the first that's safe" {
  set_time_limit(120s)
  expect_right_remedies(puzzles[each(0..puzzles.size)])
}

test "explanations keep all of those rules in every position of a player's grid" (seed: u32) {
  set_time_limit(120s)
  puzzle = loadable_puzzle(seed)
  expect_true_explanations(puzzle)
  expect_right_blames(puzzle)
  expect_early_whistles_point_to_wins(puzzle)
  expect_right_remedies(puzzle)
}

test "an explanation is true in every position of a close call" (seed: u32) {
  set_time_limit(120s)
  expect_true_explanations(close_call_puzzle(seed))
}
