// Says in words what happened to a grid.
import ./cascade { Cascade }
import ./grid { Grid, Place }

// Tells a chain of failures, with a sentence for each event.
pub fn chain_of_failures(grid: Grid, cascade: Cascade) -> List<Text> {
  var events = List<Text>(), dark = List<Place>()
  for step in 0..=cascade.trips.size {
    flows = cascade.after(step)
    newly_dark = flows.dark_towns(grid).filter(town => not dark.has(town))
    if not newly_dark.is_empty() { events.push("The lights go out in {names(newly_dark)}.") }
    dark += newly_dark
    trip = cascade.trips.get(step) else break
    for line in trip.lines {
      load = flows.load(line)
      change = if step > 0 and load.is_above(cascade.after(step - 1).load(line)) {
        "jumps from {cascade.after(step - 1).load(line)} to"
      } else {
        "carries"
      }

      events.push(
        "{grid.line_name(line)} {change} {load} MW, over its limit of {grid.lines[line].limit}, and trips."
      )
    }
  }

  events
}

fn names(places: [Place]) -> Text { listed(places.map(place => place.name)) }

pub fn listed(words: [Text]) -> Text {
  if words.size <= 2 { return words.join(" and ") }
  "{words[..words.size - 1].join(", ")} and {words[words.size - 1]}"
}
