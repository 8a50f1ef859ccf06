import ./puzzle { puzzles }
import ./samples { triangle }

test "the forecast gives way to the last move's effect" {
  var round = Round(triangle(), 1)
  expect show(round)
    .contains("MW now  At halftime\nAB    Ash-Bray   closed        1     35   20      40 !\n")
  expect show(round).ends_with("1 minute to go. Throw a switch, or type halftime.")
  round.throw_switch(2)
  expect show(round).contains("BC    Bray-Cole  closed        2     20    -          3 3/4\n")
  expect show(round).ends_with("Type halftime, or undo.")
}

test "a lost round shows the chain of failures, the damage and the switch that mattered" {
  var round = Round(triangle(), 1)
  round.blow_whistle()
  shown = show(round)
  expect shown.contains("The grid fails.\n- AB carries 40 MW, over its limit of 35, and trips.\n")
  expect shown.contains("[Ash] x x x AB* x x x(Bray)")
  expect shown.contains("The switch that mattered most was BC.")
}

test "a mixed number stays on one line" {
  long_word = "x".repeat(width - 4)
  expect paragraph("{long_word} 12 3/7 MW", indent: "  ") == "{long_word}\n  12 3/7 MW"
}

// Shows this round and those that can follow it, and returns how many of them are wins. Of the
// safe plans that differ only in their order, it follows just one.
fn explore(round: Round, edit seen: Set<List<Size>>) -> Int {
  if round.ending is none and not seen.add(round.moves.sorted()) { return 0 }
  shown = show(round)
  expect shown.lines().all(line => line.size <= width)
  if round.ending is some(ending) {
    expect shown.contains("The switch that mattered most was")
    expect shown.contains("The grid holds.") == (ending == :won)
    expect shown.contains("The grid fails.\n- ") == (ending != :won)
    return if ending == :won { 1 } else { 0 }
  }

  var whistled = copy round
  whistled.blow_whistle()
  var wins = explore(whistled, edit seen)
  if round.moves.size == round.minutes { return wins }
  for line in round.grid.switches() {
    var next = copy round
    next.throw_switch(line)
    wins += explore(next, edit seen)
  }

  wins
}

test "every position fits the screen, and every ending is explained" {
  set_time_limit(120s)
  for puzzle in puzzles {
    var seen = Set<List<Size>>()
    expect explore(Round(puzzle.grid, puzzle.minutes), edit seen) > 0
  }
}
