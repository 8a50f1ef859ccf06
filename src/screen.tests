import ./flows { Flows }
import ./grid { Grid, Period, Place }
import ./puzzle { puzzles }
import ./reading { are_loads, blanks, column, drawn_line, section }
import ./samples { close_call_puzzle, loadable_puzzle, positions, triangle }

test "the forecast gives way to the last move's effect" {
  var round = Round(triangle(), 1)
  expect show(round, :fractions)
    .contains("MW now  At halftime\nAB    Ash-Bray   closed        1     35   20      40 !\n")
  expect show(round, :fractions).ends_with("1 minute to go. Throw a switch, or type halftime.")
  round.throw_switch(2)
  expect show(round, :fractions)
    .contains("BC    Bray-Cole  closed        2     20    -          3 3/4\n")
  expect show(round, :fractions).ends_with("Type halftime, or undo.")
}

test "a lost round shows the chain of failures, the damage and the switch that mattered" {
  var round = Round(triangle(), 1)
  round.blow_whistle()
  shown = show(round, :fractions)
  expect shown.contains("The grid fails.\n- AB carries 40 MW, over its limit of 35, and trips.\n")
  expect shown.contains("[Ash] x x x AB* x x x(Bray)")
  expect shown.contains("The switch that mattered most was BC.")
}

test "a mixed number stays on one line" {
  long_word = "x".repeat(width - 4)
  expect paragraph("{long_word} 12 3/7 MW", indent: "  ") == "{long_word}\n  12 3/7 MW"
}

test "every position fits the screen, and every ending is explained" {
  set_time_limit(120s)
  notation = each(Notation.all)
  for puzzle in puzzles {
    rounds = positions(puzzle)
    expect rounds.any(round => round.ending == :won)
    for round in rounds {
      shown = show(round, notation)
      expect shown.lines().all(line => line.size <= width)
      ending = round.ending else {
        minutes = puzzle.minutes - round.moves.size
        expect shown.contains(if minutes == 0 { "\nThere's no time" } else { "\n{minutes} minute" })
        expect section(shown, "Line  ")[0].contains("At halftime") == round.moves.is_empty()
        continue
      }

      expect section(shown, "The switch that mattered most was").join(" ")
        == story.explanation(round.grid, Attempt(round.grid, round.moves), puzzle.minutes, notation)
      expect shown.contains("The grid holds.") == (ending == :won)
      expect shown.contains("The grid fails.\n- ") == (ending != :won)
    }
  }
}

// The column has the loads that these moves lead to, and marks just those that are over the limit.
fn expect_loads(cells: [Text], grid: Grid, moves: [Size], period: Period, notation: Notation) {
  flows = Flows(grid, grid.closed_after(moves), period)
  expect cells.size == grid.lines.size
  for line, cell in cells {
    if not flows.closed[line] {
      expect cell == "-"
      continue
    }

    expect are_loads([cell.trim_suffix(" !")], [flows.load(line)], grid.lines[line].limit, notation)
    expect cell.ends_with(" !") == flows.is_overloaded(grid, line)
  }
}

fn expect_true_table(round: Round, notation: Notation) {
  shown = show(round, notation)
  grid = round.grid
  moves = round.moves
  ends = grid.lines.map(line => (grid.places[line.from].name, grid.places[line.to].name))
  expect column(shown, "Line") == ends.map(((from, to)) => "{from[..1]}{to[..1]}")
  expect column(shown, "Joins") == ends.map(((from, to)) => "{from}-{to}")
  expect column(shown, "Resist.") == grid.lines.map(line => "{line.resistance}")
  expect column(shown, "Limit") == grid.lines.map(line => "{line.limit}")
  closed = grid.closed_after(moves)
  for line, cell in column(shown, "Switch") {
    setting = if closed[line] { "closed" } else { "open" }
    expect cell == if grid.lines[line].switch == :fixed { "" } else { setting }
  }

  if round.is_after_whistle() {
    expect_loads(column(shown, "MW before"), grid, moves, :first_half, notation)
    expect_loads(column(shown, "At halftime"), grid, moves, :surge, notation)
  } else if moves.is_empty() {
    expect_loads(column(shown, "MW now"), grid, moves, :first_half, notation)
    expect_loads(column(shown, "At halftime"), grid, moves, :surge, notation)
  } else {
    heading = if round.ending is none { "MW now" } else { "MW after" }
    expect_loads(column(shown, "MW before"), grid, moves[..moves.size - 1], :first_half, notation)
    expect_loads(column(shown, heading), grid, moves, :first_half, notation)
  }
}

test "in every position, the table has each line's switch, limit and loads" {
  set_time_limit(120s)
  notation = each(Notation.all)
  for puzzle in puzzles {
    for round in positions(puzzle) { expect_true_table(round, notation) }
  }
}

// As the legend has it.
fn in_brackets(place: Place) -> Text {
  match place.role {
    :station => "[{place.name}]"
    :town(_, _) => "({place.name})"
    :junction => "<{place.name}>"
  }
}

fn expect_true_line(map: [Str], round: Round, flows: Flows, index: Size) {
  grid = round.grid
  line = grid.lines[index]
  drawn = drawn_line(map, grid.line_name(index))
  from = in_brackets(grid.places[line.from])
  to = in_brackets(grid.places[line.to])
  expect drawn.arms.map(arm => arm.place).sorted() == [from, to].sorted()

  // Power runs downhill, so there's one arrow, toward the end with the larger drop.
  fall = if flows.closed[index] { flows.drops[line.to] - flows.drops[line.from] } else { 0 }
  pointed_at = drawn.arms.filter(arm => arm.marks.has('>')).map(arm => arm.place).join("")
  expect pointed_at == if fall > 0 { to } else if fall < 0 { from } else { "" }

  strokes = if flows.closed[index] { "-|>" } else if round.closed()[index] { "x" } else { ".:" }
  expect drawn.arms.all(
    arm => not arm.marks.is_empty() and arm.marks.bytes.all(mark => strokes.bytes.has(mark))
  )

  star = if line.switch == :fixed { "" } else { "*" }
  percent = (flows.by_line[index].abs() * 100).ceil_div(flows.denominator * line.limit)
  share = if flows.closed[index] { " {percent}%" } else { "" }
  expect drawn.label == "{grid.line_name(index)}{star}{share}"
}

// A round that has ended shows the grid after its last trip.
fn expect_true_map(round: Round) {
  // There's a gap in the map if nothing joins its top to its bottom.
  shown = show(round, :fractions)
  map = shown.split_text("\n\n")
    .filter(text => text.bytes.any(byte => byte is '[' | '(' | '<'))
    .join("\n\n")
  flows = if round.ending is none {
    Flows(round.grid, round.closed(), :first_half)
  } else {
    Attempt(round.grid, round.moves).cascade.settled
  }

  for index in 0..round.grid.lines.size { expect_true_line(map.lines(), round, flows, index) }
}

test "in every position, each line on the map joins its ends, and points where its power goes" {
  set_time_limit(120s)
  for puzzle in puzzles {
    for round in positions(puzzle) { expect_true_map(round) }
  }
}

// Goes through the events as they're told, opening each line that's said to trip.
fn expect_true_events(round: Round, notation: Notation) {
  grid = round.grid
  period: Period = if round.is_after_whistle() { :surge } else { :first_half }
  told = section(show(round, notation), "The grid fails.").join("\n").replace("\n  ", " ")
  var closed = round.closed(), dark = List<Text>()
  var flows = Flows(grid, closed, period), before = flows
  for event in told.split_text("\n- ").list()[1..] {
    if blanks(event, "The lights go out in _.") is some([towns]) {
      for town in towns.replace(" and ", ", ").split_text(", ") { dark.push(town) }
      continue
    }

    some([name, verb, loads, limit]) = blanks(event, "_ _ _ MW, over its limit of _, and trips.")
      else panic("this test can't play out an event that's worded like that")
    line = grid.find_line(name) else panic("an event names a line that isn't there")

    // The power divides again, unless this line tied with the last one.
    if flows.is_busier(grid, flows.busiest_line(grid), line) {
      before = replace(edit flows, Flows(grid, closed, period))
    }

    expect dark.sorted() == flows.dark_towns(grid).map(town => town.name).sorted()
    expect closed[line] and flows.is_overloaded(grid, line) and limit == "{grid.lines[line].limit}"
    load = flows.load(line)
    if blanks(loads, "from _ to _") is some(both) {
      expect are_loads(both, [before.load(line), load], grid.lines[line].limit, notation)
      expect verb == "jumps" and load.is_above(before.load(line))
    } else {
      expect verb == "carries" and are_loads([loads], [load], grid.lines[line].limit, notation)
    }

    closed[line] = false
  }

  settled = Attempt(grid, round.moves).cascade.settled
  expect closed == settled.closed
  expect dark.sorted() == settled.dark_towns(grid).map(town => town.name).sorted()
}

test "in every lost round, the trips and blackouts are told in order, with their real loads" {
  set_time_limit(120s)
  notation = each(Notation.all)
  for puzzle in puzzles {
    for round in positions(puzzle) {
      if round.ending is some(ending) and ending != :won { expect_true_events(round, notation) }
    }
  }
}

test "the table, the map and the events are true in every position of a player's grid" (seed: u32) {
  set_time_limit(120s)
  for round in positions(loadable_puzzle(seed)) {
    expect_true_map(round)
    for notation in Notation.all {
      expect_true_table(round, notation)
      if round.ending is some(ending) and ending != :won { expect_true_events(round, notation) }
    }
  }
}

test "in decimals, the table and the events are true in every position of a close call" (
  seed: u32,
) {
  set_time_limit(120s)
  for round in positions(close_call_puzzle(seed)) {
    expect_true_table(round, :decimals)
    if round.ending is some(ending) and ending != :won { expect_true_events(round, :decimals) }
  }
}
