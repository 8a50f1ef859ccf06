import ./flows { Flows }
import ./grid { Grid, Period }
import ./puzzle { puzzles }
import ./reading { column, is_load }
import ./samples { positions, triangle }

test "the forecast gives way to the last move's effect" {
  var round = Round(triangle(), 1)
  expect show(round)
    .contains("MW now  At halftime\nAB    Ash-Bray   closed        1     35   20      40 !\n")
  expect show(round).ends_with("1 minute to go. Throw a switch, or type halftime.")
  round.throw_switch(2)
  expect show(round).contains("BC    Bray-Cole  closed        2     20    -          3 3/4\n")
  expect show(round).ends_with("Type halftime, or undo.")
}

test "a lost round shows the chain of failures, the damage and the switch that mattered" {
  var round = Round(triangle(), 1)
  round.blow_whistle()
  shown = show(round)
  expect shown.contains("The grid fails.\n- AB carries 40 MW, over its limit of 35, and trips.\n")
  expect shown.contains("[Ash] x x x AB* x x x(Bray)")
  expect shown.contains("The switch that mattered most was BC.")
}

test "a mixed number stays on one line" {
  long_word = "x".repeat(width - 4)
  expect paragraph("{long_word} 12 3/7 MW", indent: "  ") == "{long_word}\n  12 3/7 MW"
}

test "every position fits the screen, and every ending is explained" {
  set_time_limit(120s)
  for puzzle in puzzles {
    rounds = positions(puzzle)
    expect rounds.any(round => round.ending == :won)
    for round in rounds {
      shown = show(round)
      expect shown.lines().all(line => line.size <= width)
      ending = round.ending else continue
      expect shown.contains("The switch that mattered most was")
      expect shown.contains("The grid holds.") == (ending == :won)
      expect shown.contains("The grid fails.\n- ") == (ending != :won)
    }
  }
}

// The column has the loads that these moves lead to, and marks just those that are over the limit.
fn expect_loads(cells: [Text], grid: Grid, moves: [Size], period: Period) {
  flows = Flows(grid, grid.closed_after(moves), period)
  expect cells.size == grid.lines.size
  for line, cell in cells {
    if not flows.closed[line] {
      expect cell == "-"
      continue
    }

    expect is_load(cell.trim_suffix(" !"), flows, line)
    expect cell.ends_with(" !") == flows.is_overloaded(grid, line)
  }
}

fn expect_true_table(round: Round, shown: Str) {
  grid = round.grid
  moves = round.moves
  ends = grid.lines.map(line => (grid.places[line.from].name, grid.places[line.to].name))
  expect column(shown, "Line") == ends.map(((from, to)) => "{from[..1]}{to[..1]}")
  expect column(shown, "Joins") == ends.map(((from, to)) => "{from}-{to}")
  expect column(shown, "Resist.") == grid.lines.map(line => "{line.resistance}")
  expect column(shown, "Limit") == grid.lines.map(line => "{line.limit}")
  closed = grid.closed_after(moves)
  for line, cell in column(shown, "Switch") {
    setting = if closed[line] { "closed" } else { "open" }
    expect cell == if grid.lines[line].switch == :fixed { "" } else { setting }
  }

  if round.is_after_whistle() {
    expect_loads(column(shown, "MW before"), grid, moves, :first_half)
    expect_loads(column(shown, "At halftime"), grid, moves, :surge)
  } else if moves.is_empty() {
    expect_loads(column(shown, "MW now"), grid, moves, :first_half)
    expect_loads(column(shown, "At halftime"), grid, moves, :surge)
  } else {
    heading = if round.ending is none { "MW now" } else { "MW after" }
    expect_loads(column(shown, "MW before"), grid, moves[..moves.size - 1], :first_half)
    expect_loads(column(shown, heading), grid, moves, :first_half)
  }
}

test "in every position, the table has each line's switch, limit and exact loads" {
  set_time_limit(120s)
  for puzzle in puzzles {
    for round in positions(puzzle) { expect_true_table(round, show(round)) }
  }
}
