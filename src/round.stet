// One puzzle in play: the moves so far, and how they ended if they have.
import ./attempt { Attempt, Ending }
import ./grid { Grid }

pub type Refusal = round_is_over | no_switch | out_of_time | nothing_to_undo

pub type Round {
  pub readonly grid: Grid,
  pub readonly minutes: Size,
  pub readonly moves: List<Size> = [],
  pub readonly ending: Ending? = none,
}
  claim @moves.size <= @minutes
  claim every move in @moves {
    move < @grid.lines.size and @grid.lines[move].switch != :fixed
  }
  // An ending is always the verdict on the moves as they stand, even after an undo.
  claim if @ending is some(ending) { ending == Attempt(@grid, @moves).ending }

pub fn Round.new(take grid: Grid, minutes: Size) -> Round { Round { grid, minutes } }

pub fn Round.closed(self) -> List<Bool> { @grid.closed_after(@moves) }

pub fn Round.throw_switch(edit self, line: Size) {
  require line < @grid.lines.size
  claim if fails { identical(self, old self) }

  if @ending is not none { fail Refusal.round_is_over }
  if @grid.lines[line].switch == :fixed { fail Refusal.no_switch }
  if @moves.size == @minutes { fail Refusal.out_of_time }

  @moves.push(line)
  if Attempt(@grid, @moves).ending == :failed_at_switch { @ending = :failed_at_switch }
}

pub fn Round.blow_whistle(edit self) {
  claim if fails { identical(self, old self) }

  if @ending is not none { fail Refusal.round_is_over }
  @ending = Attempt(@grid, @moves).ending
}

pub fn Round.is_after_whistle(self) -> Bool { @ending == :won or @ending == :failed_in_surge }

// Takes back the whistle if it has blown, and otherwise the last move.
pub fn Round.undo(edit self) {
  claim if fails { identical(self, old self) }

  if not @is_after_whistle() { _ = @moves.pop() else fail Refusal.nothing_to_undo }
  @ending = none
}
