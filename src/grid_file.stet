// The text of a grid's file, which README.md describes.
import ./file_row { BadRow, NamedLine }
import ./grid { Grid, Line, Place, Square, is_same_line }
import ./layout
import ./puzzle { Puzzle }

const max_switches = 10

// Some editors put this at the start of a file, and don't show it.
const byte_order_mark = "\u{feff}"

// Rows are counted from 1.
pub type Mistake = in_row(number: Int, advice: Text) | missing(what: Text)

pub Mistake is Shown {
  fn text(self) -> Text {
    match self {
      :in_row(number, advice) => "row {number}: {advice}"
      :missing(what) => "it has no {what}."
    }
  }
}

pub fn format(puzzle: Puzzle) -> Text {
  var text = "title {puzzle.title}\nbriefing {puzzle.briefing}\nminutes {puzzle.minutes}\n"
  for place in puzzle.grid.places { text += "{place_row(place)}\n" }
  for index in 0..puzzle.grid.lines.size { text += "{line_row(puzzle.grid, index)}\n" }

  text
}

fn place_row(place: Place) -> Text {
  position = "{place.name} at {square_text(place.square)}"
  match place.role {
    :station => "station {position}"
    :junction => "junction {position}"
    :town(first_half, surge) => "town {position} uses {first_half} {surge}"
  }
}

// A file counts across and then down, from 1.
fn square_text(square: Square) -> Text { "{square.column + 1} {square.row + 1}" }

fn line_row(grid: Grid, index: Size) -> Text {
  line = grid.lines[index]
  row = "line {grid.line_name(index)} resistance {line.resistance} limit {line.limit}"
  if line.switch == :fixed { row } else { "{row} {line.switch.name}" }
}

// A place or a line, and the row that gave it.
data Given<T> { value: T, row_number: Int }

// What a file has said so far.
type Draft {
  title: Text? = none,
  briefing: Text? = none,
  minutes: Size? = none,
  places: List<Given<Place>> = [],
  lines: List<Given<NamedLine>> = [],
  earliest_mistake: Mistake? = none,
}

pub fn parse(contents: [u8]) -> Puzzle {
  unmarked = contents.strip_prefix(byte_order_mark) else contents
  var draft = Draft {}, has_every_place = true
  for index, whole_row in unmarked.split('\n').list() {
    bytes = whole_row.strip_suffix("\r") else whole_row
    draft.add_row(bytes, index + 1) catch bad {
      draft.blame(index + 1, bad.advice)
      if file_row.may_be_a_place(bytes) { has_every_place = false }
    }
  }

  var grid = Grid { places: draft.places.map(place => place.value), lines: [] }

  // Without one of the places, a line that's right could be blamed for it.
  if has_every_place { draft.lay_lines(edit grid) }
  if draft.earliest_mistake is some(mistake) { fail mistake }

  Puzzle {
    title: draft.title else fail Mistake.missing("title"),
    briefing: draft.briefing else fail Mistake.missing("briefing"),
    minutes: draft.minutes else fail Mistake.missing("minutes"),
    grid,
  }
}

fn Draft.blame(edit self, number: Int, advice: Str) {
  if @earliest_mistake is some(:in_row(earliest, _)) and earliest <= number { return }
  @earliest_mistake = :in_row(number, advice)
}

// It fails if the row is wrong in itself, or clashes with an earlier one.
fn Draft.add_row(edit self, bytes: [u8], number: Int) {
  row = file_row.parse(bytes) else return
  match row {
    :title(title) => set_once(edit @title, title, "title")
    :briefing(briefing) => set_once(edit @briefing, briefing, "briefing")
    :minutes(minutes) => set_once(edit @minutes, minutes, "minutes")
    :place(place) => @add_place(place, number)
    :line(line) => @add_line(line, number)
  }
}

fn set_once<T>(edit field: T?, take value: T, what: Str) {
  if field is not none { fail BadRow { advice: "give the {what} only once." } }
  field = value
}

fn Draft.add_place(edit self, place: Place, number: Int) {
  for given in @places {
    other = given.value
    if other.name[0] == place.name[0] {
      fail BadRow { advice: "{place.name} can't begin with the same capital as {other.name}." }
    }

    if other.square == place.square {
      fail BadRow { advice: "{place.name} can't be on the same square as {other.name}." }
    }
  }

  @places.push(Given { value: place, row_number: number })
}

fn Draft.add_line(edit self, line: NamedLine, number: Int) {
  if @lines.first_where(other => is_same_line(other.value.name, line.name)) is some(twin) {
    fail BadRow { advice: "those places can have only one line, and they have {twin.value.name}." }
  }

  if line.switch != :fixed and @lines.count(other => other.value.switch != :fixed) == max_switches {
    fail BadRow { advice: "a grid can't have more than {max_switches} switches." }
  }

  @lines.push(Given { value: line, row_number: number })
}

// Adds each line to a grid that has just the places, which may have come after it in the file.
fn Draft.lay_lines(edit self, edit grid: Grid) {
  for index in 0..@lines.size {
    line = @join_ends(@lines[index].value) catch bad {
      @blame(@lines[index].row_number, bad.advice)
      return  // No later line can be blamed on an earlier row.
    }

    grid.lines.push(line)  // allow(slow-guard): twelve places have 66 lines at most.
    @check_way(grid, index)
  }
}

// A line clashes with any place, or earlier line, that's in its way.
fn Draft.check_way(edit self, grid: Grid, index: Size) {
  name = grid.line_name(index)
  number = @lines[index].row_number
  way = layout.way(grid, grid.lines[index])
  for place in @places.filter(given => way.has(given.value.square)) {
    @blame(max(number, place.row_number), "{name} can't pass through {place.value.name}.")
  }

  for other in 0..index {
    if layout.way(grid, grid.lines[other]).first_where(square => way.has(square)) is some(square) {
      shared = "the square at {square_text(square)}"
      @blame(number, "{name} can't share {shared} with {grid.line_name(other)}.")
    }
  }
}

fn Draft.join_ends(self, line: NamedLine) -> Line {
  NamedLine { name, resistance, limit, switch } = line
  Line { from: @find_end(name[..1]), to: @find_end(name[1..]), resistance, limit, switch }
}

fn Draft.find_end(self, initial: Str) -> Size {
  @places.find_where(place => place.value.name.starts_with(initial))
    else fail BadRow { advice: "no place begins with {initial}, so add one or rename the line." }
}
