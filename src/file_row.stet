// Reads one row of a grid's file, without looking at the others.
import ./grid { Megawatts, Place, Resistance, Role, Square, Switch }

pub type Row = title(Text) | briefing(Text) | minutes(Size) | place(Place) | line(NamedLine)

// A line whose ends are known only by the two initials in its name.
pub data NamedLine { name: Text, resistance: Resistance, limit: Megawatts, switch: Switch }

// `advice` says what to correct.
pub data BadRow { advice: Text }

// It's none for a blank row or a comment.
pub fn parse(bytes: [u8]) -> Row? {
  content = bytes.trim_chars(spacing)
  if content.is_empty() or content.starts_with("#") { return none }
  if not content.all(byte => byte is ' '..='~' | '\t') {
    fail BadRow { advice: "use only printable ASCII, with no accents or hidden characters." }
  }

  text = content.utf8_lossy()
  words = text.words().list()
  match words {
    ["title", ..] => :title(parse_text("title", words[1..], longest: 40))
    ["briefing", ..] => :briefing(parse_text("briefing", words[1..], longest: 300))
    ["minutes", count] => :minutes(parse_number("the minutes", count, highest: 20))
    ["station", name, "at", across, down] => :place(parse_place(name, across, down, :station))
    ["junction", name, "at", across, down] => :place(parse_place(name, across, down, :junction))
    ["town", name, "at", across, down, "uses", now, later] =>
      :place(parse_place(name, across, down, parse_uses(now, later)))
    ["line", name, "resistance", resistance, "limit", limit, ..] =>
      :line(parse_line(name, resistance, limit, words[6..]))
    else => fail BadRow { advice: advice_on_form(words[0]) }
  }
}

// A row that can't be read may have been meant as a place, unless it begins as something else does.
pub fn may_be_a_place(bytes: [u8]) -> Bool {
  bytes.utf8_lossy().words().first() is not some("title" | "briefing" | "minutes" | "line")
}

const spacing = ascii_set(" \t")

table advice_on_form(first_word: Str) -> Str {
  "minutes"  => `write it like "minutes 2".`
  "station"  => `write it like "station Ash at 1 1".`
  "junction" => `write it like "junction Cole at 1 2".`
  "town"     => `write it like "town Bray at 2 1 uses 25 40".`
  "line"     => `write it like "line AB resistance 1 limit 35", and add open or closed for a switch.`
  else       => "begin the row with title, briefing, minutes, station, town, junction or line."
}

fn parse_text(what: Str, words: [Str], longest: Int) -> Text {
  text = words.join(" ")
  if not (1 <= text.size <= longest) {
    fail BadRow { advice: "the {what} must have from 1 to {longest} characters." }
  }

  text
}

fn parse_number(what: Str, word: Str, highest: Int) -> Int {
  if word.parse_digits(10) is some(number) and 1 <= number <= highest { return number }
  fail BadRow { advice: "{what} must be a whole number from 1 to {highest}." }
}

fn parse_place(name: Str, across: Str, down: Str, role: Role) -> Place {
  if not (2 <= name.size <= 8
      and is_capital(name[0])
      and name.bytes.all(byte => byte.is_letter())) {
    fail BadRow { advice: "a name must be 2 to 8 letters, and begin with a capital." }
  }

  column = parse_number("the position across", across, highest: 4) - 1
  row = parse_number("the position down", down, highest: 3) - 1
  Place { name, role, square: Square { column, row } }
}

fn parse_uses(now: Str, later: Str) -> Role {
  first_half = parse_number("what a town uses", now, highest: 999)
  surge = parse_number("what a town uses", later, highest: 999)
  if surge < first_half {
    fail BadRow { advice: "a town must use at least as much at halftime as it does now." }
  }

  :town(first_half, surge)
}

fn parse_line(name: Str, resistance: Str, limit: Str, ending: [Str]) -> NamedLine {
  if not (name.size == 2 and name.bytes.all(is_capital) and name[0] != name[1]) {
    fail BadRow { advice: "name a line by the capitals that begin two different places." }
  }

  NamedLine {
    name,
    resistance: parse_number("a resistance", resistance, highest: 9),
    limit: parse_number("a limit", limit, highest: 999),
    switch: match ending {
      [] => :fixed
      ["open"] => :open
      ["closed"] => :closed
      else => fail BadRow { advice: "after the limit, write open, closed or nothing." }
    },
  }
}

fn is_capital(byte: u8) -> Bool { byte is 'A'..='Z' }
