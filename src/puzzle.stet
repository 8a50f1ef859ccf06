// The game's grids, from easiest to hardest.
import ./grid { Grid, Line, Megawatts, Place, Resistance, Role, Square, Switch }

// Throwing a switch takes one of the `minutes` that are left before halftime.
pub data Puzzle { title: Text, briefing: Text, minutes: Size, grid: Grid }

pub const puzzles: List<Puzzle> = [
  Puzzle {
    title: "A Friendly",
    briefing: "Bray hangs on a single line, and at halftime that won't be enough. Give its "
      + "power a second way in.",
    minutes: 2,
    grid: Grid {
      places: [
        place("Ash", :station, column: 0, row: 0),
        place("Bray", :town(25, 40), column: 1, row: 0),
        place("Cole", :town(5, 10), column: 0, row: 1),
      ],
      lines: [
        line("AB", :closed, resistance: 1, limit: 35),
        line("AC", :fixed, resistance: 1, limit: 25),
        line("BC", :open, resistance: 2, limit: 15),
      ],
    },
  },
  Puzzle {
    title: "Own Goal",
    briefing: "There are two spare lines, and each brings help from a station. But power "
      + "doesn't ask where there's room.",
    minutes: 2,
    grid: Grid {
      places: [
        place("Alton", :town(30, 45), column: 1, row: 0),
        place("Blyth", :station, column: 2, row: 0),
        place("Cowes", :station, column: 0, row: 1),
        place("Deal", :town(25, 40), column: 1, row: 1),
        place("Ely", :town(30, 50), column: 2, row: 1),
      ],
      lines: [
        line("AB", :fixed, resistance: 3, limit: 40),
        line("AC", :open, resistance: 4, limit: 30),
        line("AD", :closed, resistance: 1, limit: 15),
        line("BE", :fixed, resistance: 1, limit: 50),
        line("CD", :fixed, resistance: 3, limit: 35),
        line("DE", :open, resistance: 2, limit: 15),
      ],
    },
  },
  Puzzle {
    title: "Sent Off",
    briefing: "One thin line is doing too much. Ask where its power goes next.",
    minutes: 2,
    grid: Grid {
      places: [
        place("Acle", :town(15, 25), column: 0, row: 0),
        place("Brigg", :station, column: 1, row: 0),
        place("Corby", :town(25, 30), column: 2, row: 0),
        place("Diss", :town(10, 15), column: 1, row: 1),
      ],
      lines: [
        line("AB", :fixed, resistance: 1, limit: 25),
        line("AD", :open, resistance: 2, limit: 15),
        line("BC", :fixed, resistance: 3, limit: 35),
        line("BD", :closed, resistance: 4, limit: 15),
        line("CD", :closed, resistance: 1, limit: 15),
      ],
    },
  },
  Puzzle {
    title: "The Substitution",
    briefing: "One line comes on and another goes off. The towns need their power in between, "
      + "too.",
    minutes: 3,
    grid: Grid {
      places: [
        place("Aire", :station, column: 0, row: 0),
        place("Bude", :town(10, 15), column: 1, row: 0),
        place("Crewe", :town(35, 60), column: 2, row: 0),
        place("Dover", :town(10, 15), column: 0, row: 1),
        place("Epsom", :town(10, 15), column: 1, row: 1),
        place("Foyers", :station, column: 2, row: 1),
      ],
      lines: [
        line("AB", :closed, resistance: 1, limit: 25),
        line("AD", :fixed, resistance: 1, limit: 25),
        line("BC", :closed, resistance: 4, limit: 15),
        line("BE", :closed, resistance: 1, limit: 30),
        line("CF", :fixed, resistance: 2, limit: 50),
        line("DE", :fixed, resistance: 1, limit: 15),
        line("EF", :open, resistance: 1, limit: 40),
      ],
    },
  },
  Puzzle {
    title: "Through Ball",
    briefing: "The line from Barry to Elvan could carry plenty, if only there were space ahead "
      + "of it.",
    minutes: 4,
    grid: Grid {
      places: [
        place("Alloa", :town(10, 20), column: 1, row: 0),
        place("Barry", :station, column: 2, row: 0),
        place("Cottam", :station, column: 0, row: 1),
        place("Derby", :town(30, 45), column: 1, row: 1),
        place("Elvan", :junction, column: 2, row: 1),
        place("Frome", :town(35, 45), column: 1, row: 2),
        place("Goole", :town(25, 35), column: 2, row: 2),
      ],
      lines: [
        line("AB", :fixed, resistance: 4, limit: 55),
        line("AD", :fixed, resistance: 1, limit: 45),
        line("BE", :open, resistance: 1, limit: 55),
        line("CD", :open, resistance: 4, limit: 30),
        line("CF", :fixed, resistance: 4, limit: 60),
        line("DE", :closed, resistance: 4, limit: 15),
        line("DF", :closed, resistance: 4, limit: 15),
        line("EG", :closed, resistance: 3, limit: 40),
        line("FG", :fixed, resistance: 1, limit: 25),
      ],
    },
  },
  Puzzle {
    title: "The Back Four",
    briefing: "Four lines are heading for trouble. Work out where the switches should end up, "
      + "and then how to get there.",
    minutes: 5,
    grid: Grid {
      places: [
        place("Ardle", :station, column: 0, row: 0),
        place("Bath", :town(15, 20), column: 1, row: 0),
        place("Calder", :station, column: 2, row: 0),
        place("Dudley", :town(40, 60), column: 3, row: 0),
        place("Eton", :town(25, 40), column: 0, row: 1),
        place("Fleet", :junction, column: 1, row: 1),
        place("Girvan", :town(25, 40), column: 2, row: 1),
        place("Hove", :town(20, 30), column: 3, row: 1),
      ],
      lines: [
        line("AB", :open, resistance: 2, limit: 20),
        line("AE", :fixed, resistance: 3, limit: 30),
        line("BC", :fixed, resistance: 2, limit: 30),
        line("BF", :fixed, resistance: 2, limit: 15),
        line("CD", :fixed, resistance: 1, limit: 60),
        line("CG", :fixed, resistance: 4, limit: 80),
        line("DH", :closed, resistance: 1, limit: 20),
        line("EF", :closed, resistance: 3, limit: 15),
        line("FG", :closed, resistance: 3, limit: 25),
        line("GH", :open, resistance: 1, limit: 40),
      ],
    },
  },
  Puzzle {
    title: "One-Two",
    briefing: "You may have to borrow a line, and give it back before the whistle.",
    minutes: 5,
    grid: Grid {
      places: [
        place("Affric", :station, column: 0, row: 0),
        place("Bury", :town(10, 15), column: 1, row: 0),
        place("Chard", :town(15, 25), column: 2, row: 0),
        place("Dunoon", :town(25, 35), column: 0, row: 1),
        place("Ewell", :town(35, 55), column: 1, row: 1),
        place("Filey", :town(15, 20), column: 2, row: 1),
        place("Grain", :station, column: 0, row: 2),
        place("Hurst", :junction, column: 1, row: 2),
      ],
      lines: [
        line("AB", :fixed, resistance: 2, limit: 50),
        line("AD", :open, resistance: 3, limit: 55),
        line("BC", :fixed, resistance: 2, limit: 45),
        line("BE", :open, resistance: 4, limit: 15),
        line("CF", :closed, resistance: 3, limit: 15),
        line("DE", :fixed, resistance: 1, limit: 20),
        line("DG", :closed, resistance: 2, limit: 50),
        line("EF", :fixed, resistance: 4, limit: 20),
        line("EH", :fixed, resistance: 1, limit: 55),
        line("FH", :open, resistance: 4, limit: 15),
        line("GH", :fixed, resistance: 2, limit: 55),
      ],
    },
  },
  Puzzle {
    title: "The Cup Final",
    briefing: "The whole country is watching, and every kettle is full. You'll need all that "
      + "you've learned.",
    minutes: 7,
    grid: Grid {
      places: [
        place("Ayr", :town(40, 60), column: 0, row: 0),
        place("Beauly", :station, column: 2, row: 0),
        place("Cromer", :town(30, 50), column: 3, row: 0),
        place("Denton", :town(25, 35), column: 0, row: 1),
        place("Eaton", :junction, column: 1, row: 1),
        place("Fowey", :town(35, 40), column: 2, row: 1),
        place("Garry", :station, column: 3, row: 1),
        place("Hull", :town(40, 70), column: 0, row: 2),
        place("Ince", :station, column: 1, row: 2),
        place("Jarrow", :town(40, 65), column: 2, row: 2),
      ],
      lines: [
        line("AB", :fixed, resistance: 1, limit: 65),
        line("AD", :open, resistance: 2, limit: 15),
        line("BC", :fixed, resistance: 1, limit: 50),
        line("BF", :closed, resistance: 4, limit: 20),
        line("CG", :open, resistance: 2, limit: 15),
        line("DE", :fixed, resistance: 2, limit: 40),
        line("DH", :fixed, resistance: 1, limit: 80),
        line("EF", :fixed, resistance: 2, limit: 45),
        line("EI", :closed, resistance: 1, limit: 40),
        line("FG", :closed, resistance: 1, limit: 30),
        line("FJ", :open, resistance: 1, limit: 65),
        line("GJ", :open, resistance: 1, limit: 55),
        line("HI", :fixed, resistance: 4, limit: 150),
        line("IJ", :fixed, resistance: 1, limit: 50),
      ],
    },
  },
]

fn place(name: Str, role: Role, column: Size, row: Size) -> Place {
  Place { name, role, square: Square { column, row } }
}

// Each grid's places begin with A, B, C and so on, so a line's name says what it joins.
fn line(name: Str, switch: Switch, resistance: Resistance, limit: Megawatts) -> Line {
  Line { from: name[0] - 'A', to: name[1] - 'A', resistance, limit, switch }
}
