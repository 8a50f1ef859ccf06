// Grids and rounds for the other tests.
import random
import ./grid { Grid, Line, Place, Role, Switch }
import ./puzzle { Puzzle }
import ./round { Round }

// Lines AB, AC and BC join a station and two towns. BC is open, so the surge overloads AB.
pub fn triangle() -> Grid {
  Grid {
    places: [
      Place { name: "Ash", role: :station },
      Place { name: "Bray", role: :town(20, 40), column: 1 },
      Place { name: "Cole", role: :town(5, 10), row: 1 },
    ],
    lines: [
      Line { from: 0, to: 1, resistance: 1, limit: 35, switch: :closed },
      Line { from: 0, to: 2, resistance: 1, limit: 25 },
      Line { from: 1, to: 2, resistance: 2, limit: 20, switch: :open },
    ],
  }
}

// A grid's file. Closing BC wins.
pub const derby = """
  title Local Derby
  briefing Bray needs a second way in.
  minutes 2
  station Ash at 1 1
  town Bray at 2 1 uses 25 40
  junction Cole at 1 2
  line AB resistance 1 limit 35 closed
  line AC resistance 1 limit 25
  line BC resistance 2 limit 15 open

  """

// It may have islands, parallel lines, several stations or none.
pub fn random_grid(seed: u32) -> Grid {
  var rng = random.new(seed)
  places = List.filled_by(rng.between(2, 6), index => {
    role: Role = match rng.below(if index == 0 { 2 } else { 6 }) {
      0 => :station
      1 if index == 0 and rng.chance(0.9) => :station
      1 => :junction
      else => :town(rng.between(1, 4), rng.between(4, 9))
    }

    Place { name: "ABCDEF"[index..index + 1], role }
  })

  lines = List.filled_by(rng.between(0, 9), _ => {
    from = rng.below(places.size)
    Line {
      from,
      to: (from + rng.between(1, places.size - 1)) % places.size,
      resistance: rng.between(1, 5),
      limit: rng.between(2, 14),
      switch: Switch.all[rng.below(3)],
    }
  })

  Grid { places, lines }
}

// A place on each of the map's 12 squares, joined to its neighbors. High resistances with no common
// factor make the largest numbers.
pub fn full_grid(seed: u32) -> Grid {
  var rng = random.new(seed)
  first_station = rng.below(12)
  places = List.filled_by(12, index => {
    is_station = index == first_station or rng.chance(0.1)
    role: Role = if is_station { :station } else { :town(rng.between(900, 998), 999) }
    Place { name: "{"ABCDEFGHIJKL"[index..=index]}ampton", role, column: index % 4, row: index / 4 }
  })

  var grid = Grid { places, lines: [] }
  rng.shuffle(edit grid.places)
  for from, first in copy grid.places {
    for to, second in copy grid.places {
      if (second.column - first.column, second.row - first.row) is (1, 0) | (0, 1) {
        grid.lines.push(Line { from, to, resistance: [5, 7, 8, 9][rng.below(4)], limit: 999 })
      }
    }
  }

  grid
}

// Up to four moves, on the switches that these numbers pick.
pub fn pick_moves(grid: Grid, picks: [u8]) -> List<Size> {
  switches = grid.switches()
  if switches.is_empty() { return [] }
  picks.first_items(4).map(pick => switches[Int(pick) % switches.size])
}

// Every round that a puzzle can reach, in play or ended. Of the safe plans that differ only in
// their order, it follows just one.
pub fn positions(puzzle: Puzzle) -> List<Round> {
  var seen = Set<List<Size>>()
  positions_from(Round(puzzle.grid, puzzle.minutes), edit seen)
}

fn positions_from(round: Round, edit seen: Set<List<Size>>) -> List<Round> {
  if round.ending is not none { return [round] }
  if not seen.add(round.moves.sorted()) { return [] }

  var whistled = copy round
  whistled.blow_whistle()
  var rounds: List<Round> = [round, whistled]
  if round.moves.size == round.minutes { return rounds }
  for line in round.grid.switches() {
    var next = copy round
    next.throw_switch(line)
    rounds += positions_from(next, edit seen)
  }

  rounds
}
