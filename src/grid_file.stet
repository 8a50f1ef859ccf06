// The text of a grid's file, which README.md describes.
import ./grid { Grid, Place }
import ./puzzle { Puzzle }

pub fn format(puzzle: Puzzle) -> Text {
  var text = "title {puzzle.title}\nbriefing {puzzle.briefing}\nminutes {puzzle.minutes}\n"
  for place in puzzle.grid.places { text += "{place_row(place)}\n" }
  for index in 0..puzzle.grid.lines.size { text += "{line_row(puzzle.grid, index)}\n" }

  text
}

fn place_row(place: Place) -> Text {
  position = "{place.name} at {place.column + 1} {place.row + 1}"
  match place.role {
    :station => "station {position}"
    :junction => "junction {position}"
    :town(first_half, surge) => "town {position} uses {first_half} {surge}"
  }
}

fn line_row(grid: Grid, index: Size) -> Text {
  line = grid.lines[index]
  row = "line {grid.line_name(index)} resistance {line.resistance} limit {line.limit}"
  if line.switch == :fixed { row } else { "{row} {line.switch.name}" }
}
