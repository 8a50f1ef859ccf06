// Decides whether a well-formed grid is fit to play.
import ./attempt { flows_after, is_safe_after }
import ./flows { is_over_limit }
import ./fraction { Fraction }
import ./grid { Grid }
import ./notation { Notation }
import ./search { shortest_finish }

// If several apply, the first is the one that's reported.
pub type Flaw =
  | starts_dark(town: Text)
  | starts_overloaded(line: Size, load: Fraction)
  | needs_no_change
  | cannot_be_won
  | needs_minutes(Size)

// The search ends anyway, once it has been to every setting that it can reach.
const unlimited_minutes: Size = Size.largest()

pub fn find_flaw(grid: Grid, minutes: Size) -> Flaw? {
  // A grid passes exactly when it starts safe, needs a change, and the search wins it in time.
  claim (result is none)
    == (is_safe_after(grid, [], :first_half)
      and not is_safe_after(grid, [], :surge)
      and shortest_finish(grid, [], unlimited_minutes) is some(win)
      and win.size <= minutes)

  // What's said against a grid is true of it, and names the first town or line that's at fault.
  spec start = flows_after(grid, [], :first_half)
  claim if start.dark_towns(grid).first() is some(town) {
    result == :starts_dark(town.name)
  } else {
    result is not some(:starts_dark(_))
  }

  claim if result is some(:starts_overloaded(line, load)) {
    is_over_limit(grid, start, line)
      and load == start.load(line)
      and every earlier in 0..line { not is_over_limit(grid, start, earlier) }
  }

  claim (result == :needs_no_change)
    == (is_safe_after(grid, [], :first_half) and is_safe_after(grid, [], :surge))

  if not is_safe_after(grid, [], :first_half) { return flaw_at_start(grid) }
  if is_safe_after(grid, [], :surge) { return :needs_no_change }
  win = shortest_finish(grid, [], unlimited_minutes) else return :cannot_be_won
  if win.size > minutes { :needs_minutes(win.size) } else { none }
}

fn flaw_at_start(grid: Grid) -> Flaw {
  flows = flows_after(grid, [], :first_half)
  if flows.dark_towns(grid).first() is some(town) { return :starts_dark(town.name) }
  for line in 0..grid.lines.size {
    if flows.is_overloaded(grid, line) { return :starts_overloaded(line, flows.load(line)) }
  }

  panic("an unsafe grid has a dark town or an overloaded line")
}

pub fn Flaw.reason(self, grid: Grid, notation: Notation) -> Text {
  match self {
    :starts_dark(town) => "{town} starts out dark."
    :starts_overloaded(line, load) =>
      "{grid.line_name(line)} starts at {notation.write(load, grid.lines[line].limit)} MW, "
        + "over its limit of {grid.lines[line].limit}."
    :needs_no_change => "it needs no change."
    :cannot_be_won => "it can't be won."
    :needs_minutes(count) => "it needs {count} minutes."
  }
}
