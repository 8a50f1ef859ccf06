import random
import ./puzzle { puzzles }
import ./sample_files { derby }
import ./samples { full_grid, loadable_puzzle, random_puzzle }

test "a grid is written with a row for each place and line, in the game's order" {
  expect format(Puzzle { ..puzzles[0], briefing: "Give Bray a second way in." }) == """
    title A Friendly
    briefing Give Bray a second way in.
    minutes 2
    station Ash at 1 1
    town Bray at 2 1 uses 25 40
    town Cole at 1 2 uses 5 10
    line AB resistance 1 limit 35 closed
    line AC resistance 1 limit 25
    line BC resistance 2 limit 15 open

    """
  expect format(puzzles[4]).contains("\njunction Elvan at 3 2\n")
}

test "each of the eight grids is read back just as it was" {
  puzzle = puzzles[each(0..puzzles.size)]
  expect parse(format(puzzle)) == puzzle
}

test "a player's grid is read back just as it was" (seed: u32) {
  puzzle = loadable_puzzle(seed)
  expect parse(format(puzzle)) == puzzle
}

test "rows come in any order, and places and lines keep theirs" {
  grid = parse(derby.lines().reversed().join("\n")).grid
  expect grid.places.map(place => place.name) == ["Cole", "Bray", "Ash"]
  expect List.filled_by(3, index => grid.line_name(index)) == ["BC", "AC", "AB"]
}

test "comments, spacing and Windows line endings change nothing" {
  expect format(parse(derby.replace(" ", " \t").replace("\n", " \r\n\r\n# A note\r\n "))) == derby
}

// The grid that's read, written out again, or else the mistake.
fn outcome(contents: Str) -> Text {
  format(parse(contents)) catch mistake { "{mistake}" }
}

test "what an editor adds unseen never changes how a file is read, good or bad" (seed: u32) {
  var rng = random.new(seed)
  var rows = format(random_puzzle(edit rng)).lines().map(row => copy row)
  rng.shuffle(edit rows)
  rows.insert(each(0, rng.below(rows.size)), each("", "# A note", " \t# A note", "kettle"))
  start = each("", "\u{feff}")
  ending = each("\n", "\r\n")
  expect outcome(start + rows.join(ending) + each("", ending)) == outcome(rows.join("\n"))
  expect outcome(start) == "it has no title."
}

test "any other byte-order mark is a mistake in its row, unless it's in a comment" {
  before = each("", "\u{feff}")
  file = "# A note\n{derby}"
  for at in (if before.is_empty() { 1 } else { 0 })..=file.size {
    text = outcome("{before}{file[..at]}\u{feff}{file[at..]}")
    if 0 < at <= "# A note".size {
      expect text == derby
    } else {
      expect text.starts_with("row {file[..at].count("\n") + 1}: use only printable ASCII")
    }
  }
}

test "a row that's wrong in itself is named, along with what to correct" {
  (right, wrong, mistake) = each(
    ("minutes 2", "minutes 21", "row 3: the minutes must be a whole number from 1 to 20."),
    ("Ash at", "Ash", `row 4: write it like "station Ash at 1 1".`),
    ("25 40", "40 25", "row 5: a town must use at least as much at halftime as it does now."),
    ("open", "ajar", "row 9: after the limit, write open, closed or nothing."),
  )
  expect outcome(derby.replace(right, wrong)) == mistake
}

test "of two rows that clash, the later is blamed" {
  (row, advice) = each(
    ("title Local Derby", "give the title only once."),
    ("briefing Again.", "give the briefing only once."),
    ("minutes 2", "give the minutes only once."),
    ("junction Bath at 4 3", "Bath can't begin with the same capital as Bray."),
    ("junction Deal at 2 1", "Deal can't be on the same square as Bray."),
    ("line BA resistance 1 limit 1", "those places can have only one line, and they have AB."),
  )
  expect outcome(derby + row) == "row 10: {advice}"
}

test "every row is counted" {
  expect outcome("\n# A note\r\n \n{derby}line AZ resistance 1 limit 1")
    == "row 13: no place begins with Z, so add one or rename the line."
}

test "the eleventh switch is one too many" {
  var puzzle = Puzzle { ..puzzles[0], grid: full_grid(0) }
  for index in 0..10 {
    puzzle.grid.lines[index].switch = if index < 5 { :open } else { :closed }
  }

  expect parse(format(puzzle)) == puzzle
  puzzle.grid.lines[14].switch = :open
  expect outcome(format(puzzle)) == "row 30: a grid can't have more than 10 switches."
}

test "a row that's missing is named, unless another is wrong" {
  what = each("title", "briefing", "minutes")
  expect outcome(derby.replace(what, "#")) == "it has no {what}."
  expect outcome(derby.replace(what, "#") + "kettle").starts_with("row 10: ")
  expect outcome("") == "it has no title."
  expect outcome(derby.replace("briefing", "#").replace("minutes", "#")) == "it has no briefing."
  expect outcome("# {derby}minutes 3") == "row 10: give the minutes only once."
}

test "the earliest of several mistakes is reported" {
  stray = "line ZA resistance 1 limit 1\n"
  expect outcome(stray + derby.replace("limit 15", "limit 0"))
    == "row 1: no place begins with Z, so add one or rename the line."
  expect outcome(derby.replace("limit", "max") + stray).starts_with("row 7: ")
}

test "a line isn't blamed for a mistake in its place's row" {
  place = each("junction Deal at 5 1", "juncton Deal at 3 1", "junction Deal at 1 1")
  expect outcome("{derby}line BD resistance 1 limit 1\n{place}").starts_with("row 11: ")
  expect outcome("{derby}line BD resistance 1 limit 5\nstation Deal at 2 1")
    == "row 11: Deal can't be on the same square as Bray."
}

// "A11, AB" has a junction at 1 1 on its first row, and a line on its second.
fn file_of(sketch: Str) -> Text {
  rows = sketch.split_text(", ").map(item => if item.size == 2 {
    "line {item} resistance 1 limit 1\n"
  } else {
    "junction {item[..1]}x at {item[1..2]} {item[2..]}\n"
  })

  rows.join("") + "title Map\nbriefing Just a map.\nminutes 1"
}

test "a line can't pass through a place, and the later of the two is blamed" {
  expect outcome(file_of("A11, B41, C31, AB")) == "row 4: AB can't pass through Cx."
  expect outcome(file_of("BA, A11, C12, B13")) == "row 3: BA can't pass through Cx."
  expect outcome(file_of("A11, B41, AB, C31, D21")) == "row 4: AB can't pass through Cx."
  expect outcome("{derby}station Deal at 4 1\nline BD resistance 1 limit 5\njunction Ely at 3 1")
    == "row 12: BD can't pass through Ely."
}

test "a line takes its other corner only if a place is on the first" {
  expect parse(file_of(each("A11, B22, C21, AB", "A11, B22, C12, AB"))) succeeds
  expect outcome(file_of("A11, B22, C21, D12, AB")) == "row 5: AB can't pass through Dx."
  expect outcome(file_of("A11, B33, C21, AB")) == "row 4: AB can't pass through Cx."
  expect outcome(file_of("A11, B33, C32, AB")) == "row 4: AB can't pass through Cx."
  expect parse(file_of("A11, B33, C21, BA")) succeeds
}

test "lines can't cross, run together or turn at the same corner" {
  expect outcome(file_of("AB, CD, A12, B32, C21, D23"))
    == "row 2: CD can't share the square at 2 2 with AB."
  expect outcome(file_of("A11, B41, C32, AB, AC"))
    == "row 5: AC can't share the square at 2 1 with AB."
  expect outcome(file_of("A12, B21, C32, D23, AB, CD"))
    == "row 6: CD can't share the square at 2 2 with AB."
  expect parse(file_of("A12, B21, C32, D23, AB, DC")) succeeds
  expect outcome(derby.replace("BC", "CB") + "station Deal at 2 3\nline BD resistance 1 limit 5")
    == "row 11: BD can't share the square at 2 2 with CB."
}
