// Reads what the game prints, for the other tests.
import ./fraction { Fraction }
import ./notation { Notation }

// What the text has in place of each _ in the pattern, or none if it doesn't fit.
pub fn blanks(text: Str, pattern: Str) -> List<Text>? {
  parts = pattern.split('_').list()
  var rest = try text.strip_prefix(parts[0]), found = List<Text>()
  for part in parts[1..] {
    if part.is_empty() { return found + [rest] }
    (blank, after) = rest.cut_text(part)
    found.push(blank)
    rest = try after
  }

  if rest.is_empty() { found } else { none }
}

// The rows of the paragraph or table that begins with these words.
pub fn section(shown: Str, beginning: Str) -> List<Str> {
  sections = shown.split_text("\n\n").list()
  at = sections.find_where(text => text.starts_with(beginning)) else panic("a section is missing")
  sections[at].lines()
}

// The cells below a heading in the table of loads.
pub fn column(shown: Str, heading: Str) -> List<Text> {
  rows = section(shown, "Line  ")
  left = rows[0].find_bytes(heading) else panic("a column is missing")
  right = rows[0].skip(left + heading.size, " ")
  is_last = right == rows[0].size
  rows[1..].map(row => copy row[left..if is_last { row.size } else { right }].trim())
}

// A column's loads with commas between them, and no marks for overloads.
pub fn loads_below(shown: Str, heading: Str) -> Text {
  column(shown, heading).join(", ").replace(" !", "")
}

// The texts are one load, or two that a sentence compares, on a line with this limit. They're mixed
// numbers in lowest terms, or else decimals with the fewest places that don't mislead.
pub fn are_loads(texts: [Text], loads: [Fraction], limit: Int, notation: Notation) -> Bool {
  if notation == :fractions {
    return texts.map(text => mixed_number(text))
      == loads.map(load => some((load.numerator, load.denominator)))
  }

  var places = 1
  while misleads(loads, limit, places) { places += 1 }

  texts == loads.map(load => {
    digits = by_long_division(load, places).map(digit => "{digit}")
    "{digits[0]}.{digits[1..].join("")}"
  })
}

fn misleads(loads: [Fraction], limit: Int, places: Int) -> Bool {
  shown = loads.map(load => by_long_division(load, places))
  shown_limit = [limit] + List.filled(places, 0)
  for at, load in loads {
    if (shown[at] > shown_limit) != load.is_above(Fraction(limit, 1)) { return true }
  }

  loads is [first, second] and first != second and shown[0] == shown[1]
}

// The whole part, and then each digit after the point. It rounds up if the next is 5 or more.
fn by_long_division(load: Fraction, places: Int) -> List<Int> {
  var digits = List<Int>(), rest = i128(load.numerator)
  for _ in 0..=places {
    digits.push(Int(rest / load.denominator))
    rest = rest % load.denominator * 10
  }

  if rest / load.denominator >= 5 { digits[places] += 1 }
  for at in reverse 1..=places {
    digits[at - 1] += digits[at] / 10
    digits[at] %= 10
  }

  digits
}

fn mixed_number(text: Str) -> (Int, Int)? {
  (top, some(bottom)) = text.cut('/') else return (try text.to_int(), 1)
  (whole, part) = match top.words().list() {
    [only] => (0, try only.to_int())
    [first, second] => (try first.to_int(), try second.to_int())
    else => return none
  }

  denominator = try bottom.to_int()
  if not (0 < part < denominator and part.gcd(denominator) == 1) { return none }
  (whole * denominator + part, denominator)
}

// Half of a line on the map, from its label to a place. `marks` is what it's drawn with, including
// any arrow that points toward the place, which is given as >.
pub data Arm { place: Text, marks: Text }

pub data DrawnLine { label: Text, arms: List<Arm> }

data Point { x: Int, y: Int }

table Heading | dx: Int | dy: Int | arrow: u8 {
  left        | -1      | 0       | '<'
  right       | 1       | 0       | '>'
  up          | 0       | -1      | '^'
  down        | 0       | 1       | 'v'
}

// Finds a line's label, and follows the line both ways, as a player's eye would.
pub fn drawn_line(map: [Str], name: Str) -> DrawnLine {
  y = map.find_where(row => row.contains(name)) else panic("a line has no label")
  left = map[y].cut_text(name).0.size
  words = map[y][left..].words().list()
  label = words[..if words.get(1)?.ends_with("%") == true { 2 } else { 1 }].join(" ")
  middle = Point { x: left + label.size / 2, y }
  is_level = mark_at(map, Point { ..middle, y: y - 1 }) == ' '
  arms = if is_level {
    [
      follow(map, Point { x: left, y }, :left),
      follow(map, Point { x: left + label.size - 1, y }, :right),
    ]
  } else {
    [follow(map, middle, :up), follow(map, middle, :down)]
  }

  DrawnLine { label, arms }
}

fn follow(map: [Str], start: Point, first_heading: Heading) -> Arm {
  var point = start, heading = first_heading, marks = ""
  while not marks.ends_with("   ") {
    point = Point { x: point.x + heading.dx, y: point.y + heading.dy }
    if place_at(map, point) is some(place) { return Arm { place, marks: marks.replace(" ", "") } }

    mark = mark_at(map, point)
    if mark == '+' {
      heading = if mark_at(map, Point { ..point, y: point.y - 1 }) == ' ' { :down } else { :up }
    } else if mark == heading.arrow {
      marks.push('>')
    } else {
      expect mark != '>'
      marks.push(mark)
    }
  }

  panic("a line leads nowhere")
}

fn mark_at(map: [Str], point: Point) -> u8 { map.get(point.y)?.get(point.x) else ' ' }

const opening_bracket = ascii_set("[(<")
const closing_bracket = ascii_set("])>")
const letter = ascii_set_where(byte => byte is 'A'..='Z' | 'a'..='z')

// The place, with its brackets, that covers this point.
fn place_at(map: [Str], point: Point) -> Text? {
  row = try map.get(point.y)
  for left in reverse 0..min(point.x + 1, row.size) {
    if not opening_bracket.has(row[left]) { continue }
    right = row.skip(left + 1, letter)
    if right < point.x or not closing_bracket.has(try row.get(right)) { return none }
    return row[left..=right]
  }

  none
}
