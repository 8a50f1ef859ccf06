// The network of a puzzle. Places and lines are identified by their positions in its lists.

pub type Megawatts = Int where it > 0
pub type Resistance = Int where it > 0

pub type Period = first_half | surge

pub type Role = station | junction | town(first_half: Megawatts, surge: Megawatts)

// A position on the map, counted from 0 at the top left.
pub data Square { column: Size = 0, row: Size = 0 }

pub data Place { name: Text, role: Role, square: Square = Square {} }

// A line either has no switch, or has one that starts out open or closed.
pub type Switch = fixed | open | closed

pub data Line {
  from: Size,
  to: Size,
  resistance: Resistance,
  limit: Megawatts,
  switch: Switch = :fixed,
} where from != to

pub data Grid { places: List<Place>, lines: List<Line> }
  where every line in lines { line.from < places.size and line.to < places.size }

pub fn Place.demand(self, period: Period) -> Int {
  claim if @role is :town(first_half, surge) {
    result == if period == :surge { surge } else { first_half }
  } else {
    result == 0
  }

  :town(first_half, surge) = @role else return 0
  match period {
    :first_half => first_half
    :surge => surge
  }
}

pub fn Grid.towns(self) -> List<Place> { @places.filter(place => place.role is :town(_, _)) }

// A line is named by the initials of its ends.
pub fn Grid.line_name(self, index: Size) -> Text {
  line = @lines[index]
  @places[line.from].name.first_bytes(1) + @places[line.to].name.first_bytes(1)
}

// The initials may come in either order, so AB is BA.
pub fn is_same_line(name: Str, other: Str) -> Bool {
  name == other or (name.bytes is [from, to] and other.bytes == [to, from])
}

pub fn Grid.find_line(self, name: Str) -> Size? {
  @lines_where(index => is_same_line(@line_name(index), name)).first()
}

// The lines that have a switch.
pub fn Grid.switches(self) -> List<Size> { @lines_where(index => @lines[index].switch != :fixed) }

pub fn Grid.lines_where(self, is_wanted: fn(Size) -> Bool) -> List<Size> {
  List.filled_by(@lines.size, index => Size(index)).filter(is_wanted)
}

// Which lines are closed once the switches on these lines have been thrown.
pub fn Grid.closed_after(self, moves: [Size]) -> List<Bool> {
  claim result.size == @lines.size

  List.filled_by(@lines.size, index => {
    is_as_it_began = moves.count(move => move == index) % 2 == 0
    (@lines[index].switch != :open) == is_as_it_began
  })
}

pub proof fn a_move_throws_just_its_own_switch(grid: Grid, moves: [Size], index: Size) {
  require index < grid.lines.size

  claim grid.closed_after(moves)[index]
    == if moves.last() is some(last) {
      grid.closed_after(moves[..moves.size - 1])[index] != (last == index)
    } else {
      grid.lines[index].switch != :open
    }
}
