// Shows a round as it stands: the map, the loads, and what happened if it has ended.
import unicode/wrapping
import ./attempt { Attempt, flows_after }
import ./diagram
import ./notation { Notation }
import ./round { Round }
import ./story
import ./tables

const width = 79

pub fn show(round: Round, notation: Notation) -> Text {
  sections = if round.ending is none { in_play(round, notation) } else { ended(round, notation) }
  sections.join("\n\n")
}

// While a paragraph is wrapped, this stands in for a space where it mustn't break.
const tie = "~"

// Wraps the text, and indents all but its first line. A word with a slash is tied to the one before
// it, so that a number such as 12 3/7 isn't split.
//
// It's only for the game's own sentences, which have no tie, and no slash outside a fraction. The
// names in them are just letters. For other text, use `wrap`.
fn paragraph(text: Str, indent: Str = "") -> Text {
  require not text.contains(tie)

  tied = text.words().map(word => if word.has('/') { "{tie}{word}" } else { " {word}" }).join("")
  wrap(tied.trim(), indent).replace(tie, " ")
}

// This suits a player's own words, since no character is special to it.
pub fn wrap(text: Str, indent: Str = "") -> Text {
  wrapping.at_spaces(text, F64(width - indent.size), word => F64(word.size)).join("\n{indent}")
}

// Only the untouched grid has a forecast, which leaves the player to judge what their moves will
// do.
fn in_play(round: Round, notation: Notation) -> List<Text> {
  grid = round.grid
  moves = round.moves
  now = flows_after(grid, moves, :first_half)
  loads = if moves.is_empty() {
    forecast = flows_after(grid, [], :surge)
    tables.loads(grid, now.closed, [("MW now", now), ("At halftime", forecast)], notation)
  } else {
    before = flows_after(grid, moves[..moves.size - 1], :first_half)
    tables.loads(grid, now.closed, [("MW before", before), ("MW now", now)], notation)
  }

  [diagram.draw(grid, now, now.closed), loads, tables.demands(grid), time_left(round)]
}

pub fn time_left(round: Round) -> Text {
  minutes = round.minutes - round.moves.size
  if minutes == 0 {
    return "There's no time for another switch. Type halftime, or undo."
  }

  "{minutes.with_noun("minute", "minutes")} to go. Throw a switch, or type halftime."
}

fn ended(round: Round, notation: Notation) -> List<Text> {
  grid = round.grid
  attempt = Attempt(grid, round.moves)
  peak = attempt.peak()
  var sections = List<Text>()
  if round.is_after_whistle() {
    before = flows_after(grid, round.moves, :first_half)
    sections.push("The whistle blows, and every kettle in the country clicks on.")
    sections.push(
      tables.loads(grid, peak.closed, [("MW before", before), ("At halftime", peak)], notation)
    )
  } else {
    before = flows_after(grid, round.moves[..round.moves.size - 1], :first_half)
    sections.push(
      tables.loads(grid, peak.closed, [("MW before", before), ("MW after", peak)], notation)
    )
  }

  sections.push(outcome(round, attempt, notation))
  sections.push(diagram.draw(grid, attempt.cascade.settled, peak.closed))
  sections.push(paragraph(story.explanation(grid, attempt, round.minutes, notation)))
  sections
}

fn outcome(round: Round, attempt: Attempt, notation: Notation) -> Text {
  if attempt.ending == :won { return "The grid holds. Tea for everyone!" }
  events = story.chain_of_failures(round.grid, attempt.cascade, notation)
  "The grid fails.\n" + events.map(event => paragraph("- {event}", indent: "  ")).join("\n")
}
