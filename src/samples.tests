// Grids and rounds for the other tests.
import random
import ./attempt { flows_after }
import ./grid { Grid, Line, Period, Place, Role, Square, Switch }
import ./grid_file
import ./puzzle { Puzzle }
import ./round { Round }
import ./vetting { find_flaw }

// Lines AB, AC and BC join a station and two towns. BC is open, so the surge overloads AB.
pub fn triangle() -> Grid {
  Grid {
    places: [
      Place { name: "Ash", role: :station },
      Place { name: "Bray", role: :town(20, 40), square: Square { column: 1 } },
      Place { name: "Cole", role: :town(5, 10), square: Square { row: 1 } },
    ],
    lines: [
      Line { from: 0, to: 1, resistance: 1, limit: 35, switch: :closed },
      Line { from: 0, to: 2, resistance: 1, limit: 25 },
      Line { from: 1, to: 2, resistance: 2, limit: 20, switch: :open },
    ],
  }
}

// It may have islands, parallel lines, several stations or none.
pub fn random_grid(seed: u32) -> Grid {
  var rng = random.new(seed)
  places = List.filled_by(rng.between(2, 6), index => {
    role: Role = match rng.below(if index == 0 { 2 } else { 6 }) {
      0 => :station
      1 if index == 0 and rng.chance(0.9) => :station
      1 => :junction
      else => :town(rng.between(1, 4), rng.between(4, 9))
    }

    Place { name: "ABCDEF"[index..index + 1], role }
  })

  lines = List.filled_by(rng.between(0, 9), _ => {
    from = rng.below(places.size)
    Line {
      from,
      to: (from + rng.between(1, places.size - 1)) % places.size,
      resistance: rng.between(1, 5),
      limit: rng.between(2, 14),
      switch: Switch.all[rng.below(3)],
    }
  })

  Grid { places, lines }
}

// A place on each of the map's 12 squares, joined to its neighbors. High resistances with no common
// factor make the largest numbers.
pub fn full_grid(seed: u32) -> Grid {
  var rng = random.new(seed)
  first_station = rng.below(12)
  places = List.filled_by(12, index => {
    is_station = index == first_station or rng.chance(0.1)
    role: Role = if is_station { :station } else { :town(rng.between(900, 998), 999) }
    Place {
      name: "{"ABCDEFGHIJKL"[index..=index]}ampton",
      role,
      square: Square { column: index % 4, row: index / 4 },
    }
  })

  var grid = Grid { places, lines: [] }
  rng.shuffle(edit grid.places)
  squares = grid.places.map(place => place.square)
  for from, first in squares {
    for to, second in squares {
      if (second.column - first.column, second.row - first.row) is (1, 0) | (0, 1) {
        grid.lines.push(Line { from, to, resistance: [5, 7, 8, 9][rng.below(4)], limit: 999 })
      }
    }
  }

  grid
}

// A grid that a player might write. It's well formed, but it may not be fit to play.
pub fn random_puzzle(edit rng: random.Rng) -> Puzzle {
  var puzzle = Puzzle {
    title: "Wild Card",
    briefing: "Anything can happen.",
    minutes: rng.between(1, 4),
    grid: Grid { places: random_places(edit rng), lines: [] },
  }

  for _ in 0..8 * puzzle.grid.places.size {
    count = puzzle.grid.places.size
    from = rng.below(count)
    puzzle.grid.lines.push(Line {
      from,
      to: (from + rng.between(1, count - 1)) % count,
      resistance: rng.between(1, 9),
      limit: rng.between(1, 20),
      switch: if puzzle.grid.switches().size < 4 { Switch.all[rng.below(3)] } else { :fixed },
    })

    _ = grid_file.parse(grid_file.format(puzzle)) catch _ { _ = puzzle.grid.lines.pop() }
  }

  // The limits just allow one plan, or else a grid would seldom be winnable.
  plan = pick_moves(puzzle.grid, List.filled_by(rng.between(1, 4), _ => u8(rng.below(12))))
  raise_limits(edit puzzle.grid, plan, :surge)
  for count in rng.below(2)..=plan.size {
    raise_limits(edit puzzle.grid, plan[..count], :first_half)
  }

  puzzle
}

fn random_places(edit rng: random.Rng) -> List<Place> {
  var squares = List.filled_by(12, square => square)
  var names = "Ayr Bude Goole Oban Wick York Looe Ripon Xi Zennor Hexham Ipswich".words().list()
  rng.shuffle(edit squares)
  rng.shuffle(edit names)
  List.filled_by(rng.between(3, 12), index => {
    used = rng.between(1, 40)
    role: Role = if index == 2 or rng.chance(0.15) {
      :station
    } else if rng.chance(0.2) {
      :junction
    } else {
      :town(used, rng.between(used, 2 * used))
    }

    Place {
      name: names[index],
      role,
      square: Square { column: squares[index] % 4, row: squares[index] / 4 },
    }
  })
}

fn raise_limits(edit grid: Grid, moves: [Size], period: Period) {
  flows = flows_after(grid, moves, period)
  for index, flow in flows.by_line {
    grid.lines[index].limit = max(grid.lines[index].limit, flow.abs().ceil_div(flows.denominator))
  }
}

pub fn loadable_puzzle(seed: u32) -> Puzzle {
  var rng = random.new(seed)
  loop {
    puzzle = random_puzzle(edit rng)
    if find_flaw(puzzle.grid, puzzle.minutes) is none { return puzzle }
  }
}

// It loads, and if it's left alone a line is over its limit by too little to show in tenths.
pub fn close_call_puzzle(seed: u32) -> Puzzle {
  var rng = random.new(seed)
  loop {
    var puzzle = random_puzzle(edit rng), is_close = false
    surge = flows_after(puzzle.grid, [], :surge)
    for index, edit line in puzzle.grid.lines {
      load = surge.by_line[index].abs()
      line.limit = max(line.limit, load.ceil_div(surge.denominator) - 1)
      if 0 < 20 * (load - line.limit * surge.denominator) < surge.denominator { is_close = true }
    }

    if is_close and find_flaw(puzzle.grid, puzzle.minutes) is none { return puzzle }
  }
}

pub fn pick_switch(grid: Grid, pick: u8) -> Size {
  switches = grid.switches()
  switches[Int(pick) % switches.size]
}

// Up to four moves, on the switches that these numbers pick.
pub fn pick_moves(grid: Grid, picks: [u8]) -> List<Size> {
  if grid.switches().is_empty() { return [] }
  picks.first_items(4).map(pick => pick_switch(grid, pick))
}

// Every round that a puzzle can reach, in play or ended. Of the safe plans that differ only in
// their order, it follows just one.
pub fn positions(puzzle: Puzzle) -> List<Round> {
  var seen = Set<List<Size>>()
  positions_from(Round(puzzle.grid, puzzle.minutes), edit seen)
}

fn positions_from(round: Round, edit seen: Set<List<Size>>) -> List<Round> {
  if round.ending is not none { return [round] }
  if not seen.add(round.moves.sorted()) { return [] }

  var whistled = copy round
  whistled.blow_whistle()
  var rounds: List<Round> = [round, whistled]
  if round.moves.size == round.minutes { return rounds }
  for line in round.grid.switches() {
    var next = copy round
    next.throw_switch(line)
    rounds += positions_from(next, edit seen)
  }

  rounds
}
