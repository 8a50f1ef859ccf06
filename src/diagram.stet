// Draws a grid's map in plain characters.
import ./flows { Flows }
import ./grid { Grid, Place }
import ./layout

pub const legend = """
  [Station]  (Town)  <Junction>    * has a switch    . . open    x x tripped
  Arrows show which way power runs, and 80% is how much of its limit a line uses.
  """

const column_width = 22
const row_height = 4
const margin = 6

data Point { x: Int, y: Int }

// The patterns that a line is drawn with.
table Stroke | across: Str | down: Str {
  closed     | "-"         | "|"
  open       | ". "        | ":"
  tripped    | "x "        | "x"
}

type Canvas { rows: List<List<u8>> = [] }

// `is_set_closed` is how the switches were left, so any of those lines that's open has tripped.
pub fn draw(grid: Grid, flows: Flows, is_set_closed: [Bool]) -> Text {
  var canvas = Canvas {}
  for index, is_closed in flows.closed {
    stroke: Stroke = if is_closed {
      :closed
    } else if is_set_closed[index] {
      :tripped
    } else {
      :open
    }

    canvas.draw_line(grid, flows, index, stroke)
  }

  for place in grid.places { canvas.write(position(place), place_label(place)) }

  canvas.rows.map(row => row.trim_end().utf8_lossy()).join("\n")
}

fn position(place: Place) -> Point {
  Point { x: margin + place.square.column * column_width, y: place.square.row * row_height }
}

fn place_label(place: Place) -> Text {
  match place.role {
    :station => "[{place.name}]"
    :junction => "<{place.name}>"
    :town(_, _) => "({place.name})"
  }
}

fn line_label(grid: Grid, flows: Flows, index: Size) -> Text {
  var label = grid.line_name(index)
  if grid.lines[index].switch != :fixed { label += "*" }
  if flows.closed[index] { label += " {flows.strain(grid, index).percent()}%" }
  label
}

// A line that can't run straight turns one corner, where there's no place, and has its label on the
// level part.
fn Canvas.draw_line(edit self, grid: Grid, flows: Flows, index: Size, stroke: Stroke) {
  line = grid.lines[index]
  var from = position(grid.places[line.from]), to = position(grid.places[line.to])
  if layout.corner(grid, line) is some(corner) {
    if corner.row == grid.places[line.to].square.row {
      from = @draw_to_corner(from, to.y, stroke)
    } else {
      to = @draw_to_corner(to, from.y, stroke)
    }
  }

  @draw_between(from, to, stroke)
  middle = Point { x: (from.x + to.x) / 2, y: (from.y + to.y) / 2 }
  label = line_label(grid, flows, index)
  direction = flows.by_line[index].sign()
  rightward = direction * (to.x - from.x)
  downward = direction * (to.y - from.y)
  @write(
    middle,
    if rightward > 0 { " {label} >" } else if rightward < 0 { "< {label} " } else { " {label} " },
  )
  if downward > 0 { @write(Point { ..middle, y: middle.y + 1 }, "v") }
  if downward < 0 { @write(Point { ..middle, y: middle.y - 1 }, "^") }
}

// Draws up or down to a corner at the height `y`, and returns that corner.
fn Canvas.draw_to_corner(edit self, from: Point, y: Int, stroke: Stroke) -> Point {
  corner = Point { ..from, y }
  @draw_between(from, corner, stroke)
  @write(corner, "+")
  corner
}

// The ends are in one row or one column, and are left as they are.
fn Canvas.draw_between(edit self, from: Point, to: Point, stroke: Stroke) {
  for y in min(from.y, to.y) + 1..max(from.y, to.y) { @write(Point { ..from, y }, stroke.down) }
  for x in min(from.x, to.x) + 1..max(from.x, to.x) {
    @write(Point { ..from, x }, [stroke.across[x % stroke.across.size]])
  }
}

fn Canvas.write(edit self, center: Point, text: [u8]) {
  left = center.x - text.size / 2
  @rows.grow_to(center.y + 1, [])
  edit row = @rows[center.y]
  row.grow_to(left + text.size, ' ')
  for offset, byte in text { row[left + offset] = byte }
}
