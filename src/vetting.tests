import random
import ./grid_file
import ./puzzle { Puzzle, puzzles }
import ./reading { are_loads, blanks }
import ./sample_files { derby }
import ./samples { close_call_puzzle, random_puzzle }

fn verdict(file: Str) -> Text {
  puzzle = grid_file.parse(file)
  find_flaw(puzzle.grid, puzzle.minutes)?.reason(puzzle.grid, :fractions) else "fit"
}

test "the eight grids are fit to play" {
  expect puzzles.all(puzzle => find_flaw(puzzle.grid, puzzle.minutes) is none)
}

test "the first town that's dark is named, before any line that's overloaded" {
  dark = derby.replace("closed", "open")
  island = "town Zennor at 4 3 uses 1 1\n"
  expect verdict(dark + each("", island)) == "Bray starts out dark."
  expect verdict(island + dark) == "Zennor starts out dark."
  expect verdict(derby.replace("25 40", "50 60") + island) == "Zennor starts out dark."
  expect verdict(derby + "junction Zennor at 4 3") == "fit"
}

test "the first line that's overloaded is named, and not the worst" {
  expect verdict(derby.replace("25 40", "50 60").replace("15 open", "5 closed"))
    == "AB starts at 37 1/2 MW, over its limit of 35."
  expect verdict(derby.replace("25 40", "35 44")) == "fit"
}

test "a grid that starts over a limit is shown to, however close it is" (seed: u32) {
  set_time_limit(120s)
  var grid = close_call_puzzle(seed).grid
  for edit place in grid.places {
    if place.role is :town(_, surge) { place.role = :town(surge, surge) }
  }

  expect find_flaw(grid, 1) is some(flaw)
    and flaw is :starts_overloaded(line, load)
    and blanks(flaw.reason(grid, :decimals), "_ starts at _ MW, _") is some([_, shown, _])
    and are_loads([shown], [load], grid.lines[line].limit, :decimals)
}

test "a grid that holds at halftime needs no change, even if there's nothing on it" {
  expect verdict(derby.replace("25 40", "25 35")) == "it needs no change."
  expect verdict(derby.lines()[..each(3, 4)].join("\n")) == "it needs no change."
}

test "a grid can't be won if no safe moves lead to a setting that holds" {
  expect verdict("""
    title No Way Through
    briefing The second line would hold alone, but it can't be reached safely.
    minutes 9
    station Ash at 1 1
    town Bray at 2 1 uses 10 30
    town Cole at 3 1 uses 60 60
    station Deal at 4 1
    line AB resistance 1 limit 20 closed
    line BC resistance 1 limit 30 open
    line CD resistance 1 limit 90
    """)
    == "it can't be won."
  expect verdict(derby.lines()[..7].join("\n").replace("closed", "")) == "it can't be won."
}

test "a grid with too little time is told the fewest minutes that would do" {
  expect find_flaw(puzzles[6].grid, each(1..=3))?.reason(puzzles[6].grid, :fractions)
    == "it needs 4 minutes."
  expect find_flaw(puzzles[6].grid, 4) is none
}

// Follows every safe move, a minute at a time, for as many minutes as there are settings. It shares
// nothing with the game's search.
fn fewest_minutes(grid: Grid) -> Int? {
  var reached = Map.of_pairs([(grid.closed_after([]), List<Size>())])
  for minutes in 0..2.pow(grid.switches().size) {
    plans = reached.values()
    if plans.any(plan => is_safe_after(grid, plan, :surge)) { return minutes }
    for plan in plans {
      for switch in grid.switches() {
        next = plan + [switch]
        if is_safe_after(grid, next, :first_half) { reached[grid.closed_after(next)] = next }
      }
    }
  }

  none
}

test "a grid that needs a change passes exactly when trying every move wins it in time" {
  set_time_limit(120s)
  var rng = random.new(1), counts = Map<Text, Int>()
  for _ in 0..600 {
    Puzzle { grid, minutes, .. } = random_puzzle(edit rng)
    flaw = find_flaw(grid, minutes)
    if not is_safe_after(grid, [], :first_half) {
      expect flaw is some(:starts_dark(_) | :starts_overloaded(_, _))
    } else if is_safe_after(grid, [], :surge) {
      expect flaw == :needs_no_change
    } else if fewest_minutes(grid) is some(fewest) {
      if fewest > minutes { expect flaw == :needs_minutes(fewest) } else { expect flaw is none }
      counts.increment(if fewest > minutes { "late" } else { "fit" })
    } else {
      expect flaw == :cannot_be_won
      counts.increment("hopeless")
    }
  }

  expect counts.size == 3 and counts.all((_, count) => count >= 3)
}
