// Says in words what happened to a grid.
import ./attempt { Attempt }
import ./blame { Blame, Replay }
import ./cascade { Cascade }
import ./grid { Grid, Place }
import ./notation { Notation }

// Tells a chain of failures, with a sentence for each event.
pub fn chain_of_failures(grid: Grid, cascade: Cascade, notation: Notation) -> List<Text> {
  var events = List<Text>(), dark = List<Place>()
  for step in 0..=cascade.trips.size {
    flows = cascade.after(step)
    newly_dark = flows.dark_towns(grid).filter(town => not dark.has(town))
    if not newly_dark.is_empty() { events.push("The lights go out in {names(newly_dark)}.") }
    dark += newly_dark
    trip = cascade.trips.get(step) else break
    for line in trip.lines {
      load = flows.load(line)
      limit = grid.lines[line].limit
      change = if step > 0 and load.is_above(cascade.after(step - 1).load(line)) {
        (from, to) = notation.write_pair(cascade.after(step - 1).load(line), load, limit)
        "jumps from {from} to {to}"
      } else {
        "carries {notation.write(load, limit)}"
      }

      events.push("{grid.line_name(line)} {change} MW, over its limit of {limit}, and trips.")
    }
  }

  events
}

// Explains which switch mattered most, on a grid that allows `minutes` moves.
pub fn explanation(grid: Grid, attempt: Attempt, minutes: Size, notation: Notation) -> Text {
  blame = Blame(grid, attempt, minutes)
  why = match blame.reason {
    :broke_the_grid(safe_after) => explain_break(grid, attempt, safe_after, minutes)
    :shown_by(replay) =>
      "{supposition(grid, replay, minutes)}, {consequence(grid, attempt, replay.attempt, notation)}"
    :whistled_too_soon(move_count) =>
      "You called halftime too soon. You were {move_count.with_noun("move", "moves")} from a win, "
        + "beginning with {doing(grid, attempt.moves, blame.switch)}."
    :backfired(replayed) => explain_backfire(grid, attempt, blame.switch, replayed, notation)
    :begins_a_win(move_count) =>
      "Neither leaving one switch alone nor throwing one more at the end "
        + "would have saved the grid, but {doing(grid, [], blame.switch)} "
        + "begins a win in {move_count.with_noun("move", "moves")} from the start."
  }

  "The switch that mattered most was {grid.line_name(blame.switch)}. {why}"
}

fn explain_break(grid: Grid, attempt: Attempt, safe_after: Size?, minutes: Size) -> Text {
  what = "All was well until {doing_last(grid, attempt)} {damage(grid, attempt.cascade)}."
  other = safe_after else return what
  remedy = doing(grid, attempt.moves[..attempt.moves.size - 1], other)
  supposing = if attempt.moves.size < minutes { "It" } else { "With one more minute, it" }
  "{what} {supposing} would have been safe after {remedy}."
}

fn explain_backfire(
  grid: Grid,
  attempt: Attempt,
  switch: Size,
  replayed: Attempt,
  notation: Notation,
) -> Text {
  line = attempt.peak().busiest_line(grid)
  limit = grid.lines[line].limit
  (fine, raised) = notation.write_pair(replayed.peak().load(line), attempt.peak().load(line), limit)
  "{grid.line_name(line)} would have been fine at {fine} MW, "
    + "but {doing(grid, [], switch)} raised that to {raised}. "
    + "Just leaving {grid.line_name(switch)} alone wouldn't have saved the grid, though."
}

// What a replay does differently, as in "Had you left AB open".
fn supposition(grid: Grid, replay: Replay, minutes: Size) -> Text {
  name = grid.line_name(replay.switch)
  moves = replay.attempt.moves
  is_closed = grid.closed_after(moves)[replay.switch]
  match replay.change {
    :left_alone => "Had you left {name} {if is_closed { "closed" } else { "open" }}"
    :thrown_at_the_end => {
      timing = if moves.size > minutes { "with one more minute" } else { "just before halftime" }
      "Had you {if is_closed { "closed" } else { "opened" }} {name} {timing}"
    }
  }
}

// What would have come of it, which finishes the supposition's sentence.
fn consequence(grid: Grid, attempt: Attempt, replayed: Attempt, notation: Notation) -> Text {
  match replayed.ending {
    :failed_at_switch => broken_grid(grid, replayed)
    :failed_in_surge if replayed.cascade.shortfall(grid) < attempt.cascade.shortfall(grid) =>
      smaller_blackout(grid, attempt, replayed)
    :failed_in_surge | :won => compared_loads(grid, attempt, replayed, notation)
  }
}

fn broken_grid(grid: Grid, replayed: Attempt) -> Text {
  "{doing_last(grid, replayed)} would have {damage(grid, replayed.cascade)}."
}

fn smaller_blackout(grid: Grid, attempt: Attempt, replayed: Attempt) -> Text {
  "the towns would have lost {replayed.cascade.shortfall(grid)} MW "
    + "instead of {attempt.cascade.shortfall(grid)}, "
    + "though the surge would still have {damage(grid, replayed.cascade)}."
}

fn compared_loads(grid: Grid, attempt: Attempt, replayed: Attempt, notation: Notation) -> Text {
  // The line to watch is the busiest in the worse of the two.
  worse = if attempt.ending == :won { replayed } else { attempt }
  line = worse.peak().busiest_line(grid)
  load = attempt.peak().load(line)
  replayed_load = replayed.peak().load(line)
  limit = grid.lines[line].limit
  (supposed, actual) = notation.write_pair(replayed_load, load, limit)
  comparison = if load == replayed_load { "just the same" } else { "instead of {actual}" }

  outcome = if replayed.ending == :won {
    "The grid would have held."
  } else if attempt.ending == :won {
    "The surge would have {damage(grid, replayed.cascade)}."
  } else {
    "The surge would still have {damage(grid, replayed.cascade)}."
  }

  "the kettles would have put {supposed} MW on {grid.line_name(line)} {comparison}, "
    + "against its limit of {limit}. {outcome}"
}

// What throwing the switch does after these moves, as in "opening AB".
fn doing(grid: Grid, moves: [Size], switch: Size) -> Text {
  verb = if grid.closed_after(moves)[switch] { "opening" } else { "closing" }
  "{verb} {grid.line_name(switch)}"
}

fn doing_last(grid: Grid, attempt: Attempt) -> Text {
  last = attempt.moves.size - 1
  doing(grid, attempt.moves[..last], attempt.moves[last])
}

// As in "tripped AB and blacked out Bray".
fn damage(grid: Grid, cascade: Cascade) -> Text {
  tripped = cascade.trips.flat_map(trip => trip.lines).map(line => grid.line_name(line))
  dark = cascade.settled.dark_towns(grid)
  var harms = List<Text>()
  if not tripped.is_empty() { harms.push("tripped {listed(tripped)}") }
  if not dark.is_empty() { harms.push("blacked out {names(dark)}") }
  harms.join(if tripped.size > 1 { ", and " } else { " and " })
}

fn names(places: [Place]) -> Text { listed(places.map(place => place.name)) }

pub fn listed(words: [Text]) -> Text {
  if words.size <= 2 { return words.join(" and ") }
  "{words[..words.size - 1].join(", ")} and {words[words.size - 1]}"
}
