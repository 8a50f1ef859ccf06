// Reads what the game prints, for the other tests.
import ./flows { Flows }

// What the text has in place of each _ in the pattern, or none if it doesn't fit.
pub fn blanks(text: Str, pattern: Str) -> List<Text>? {
  parts = pattern.split('_').list()
  var rest = try text.strip_prefix(parts[0]), found = List<Text>()
  for part in parts[1..] {
    if part.is_empty() { return found + [rest] }
    (blank, after) = rest.cut_text(part)
    found.push(blank)
    rest = try after
  }

  if rest.is_empty() { found } else { none }
}

// The rows of the paragraph or table that begins with these words.
pub fn section(shown: Str, beginning: Str) -> List<Str> {
  sections = shown.split_text("\n\n").list()
  at = sections.find_where(text => text.starts_with(beginning)) else panic("a section is missing")
  sections[at].lines()
}

// The cells below a heading in the table of loads.
pub fn column(shown: Str, heading: Str) -> List<Text> {
  rows = section(shown, "Line  ")
  left = rows[0].find_bytes(heading) else panic("a column is missing")
  right = rows[0].skip(left + heading.size, " ")
  is_last = right == rows[0].size
  rows[1..].map(row => copy row[left..if is_last { row.size } else { right }].trim())
}

// The text is the line's load, as a mixed number in lowest terms.
pub fn is_load(text: Str, flows: Flows, line: Size) -> Bool {
  mixed_number(text) is some((numerator, denominator))
    and numerator * flows.denominator == flows.by_line[line].abs() * denominator
}

fn mixed_number(text: Str) -> (Int, Int)? {
  (top, some(bottom)) = text.cut('/') else return (try text.to_int(), 1)
  (whole, part) = match top.words().list() {
    [only] => (0, try only.to_int())
    [first, second] => (try first.to_int(), try second.to_int())
    else => return none
  }

  denominator = try bottom.to_int()
  if not (0 < part < denominator and part.gcd(denominator) == 1) { return none }
  (whole * denominator + part, denominator)
}
