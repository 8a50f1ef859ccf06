// Tables of each line's load and each town's demand.
import unicode
import ./flows { Flows }
import ./grid { Grid, Period }
import ./notation { Notation }

// Each of the `columns` is a heading, and the flows whose loads go below it.
pub fn loads(
  grid: Grid,
  is_set_closed: [Bool],
  columns: [(Text, Flows)],
  notation: Notation,
) -> Text {
  var headings: List<Text> = ["Line", "Joins", "Switch", "Resist.", "Limit"]
  for (heading, _) in columns { headings.push(heading) }

  var rows: List<List<Text>> = [headings]
  for index, line in grid.lines {
    var row: List<Text> = [
      grid.line_name(index),
      "{grid.places[line.from].name}-{grid.places[line.to].name}",
      if line.switch == :fixed { "" } else if is_set_closed[index] { "closed" } else { "open" },
      "{line.resistance}",
      "{line.limit}",
    ]
    for (_, flows) in columns { row.push(load_cell(grid, flows, index, notation)) }

    rows.push(row)
  }

  unicode.format_table(rows, [:left, :left, :left, :right, :right]).trim_end()
}

// Whole parts of up to this many digits line up, so that a column is easy to scan.
const whole_width = 3

fn load_cell(grid: Grid, flows: Flows, index: Size, notation: Notation) -> Text {
  if not flows.closed[index] { return "-".pad_start(whole_width) }

  load = notation.write(flows.load(index), grid.lines[index].limit)
  warning = if flows.is_overloaded(grid, index) { " !" } else { "" }
  "{load.whole.pad_start(whole_width)}{load.rest}{warning}"
}

pub fn demands(grid: Grid) -> Text {
  names: List<Text> = ["Town"] + grid.towns().map(town => town.name)
  rows = [names, demand_row(grid, "Uses now", :first_half), demand_row(grid, "At halftime", :surge)]
  var alignments = List.filled(names.size, unicode.Align.right)
  alignments[0] = :left
  unicode.format_table(rows, alignments).trim_end()
}

fn demand_row(grid: Grid, take heading: Text, period: Period) -> List<Text> {
  [heading] + grid.towns().map(town => "{town.demand(period)}")
}
