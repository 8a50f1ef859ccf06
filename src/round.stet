// One puzzle in play: the moves so far, and how they ended if they have.
import ./attempt { Attempt, Ending, is_safe_after }
import ./grid { Grid }
import ./refusal { Refusal }

pub type Round {
  pub readonly grid: Grid,
  pub readonly minutes: Size,
  pub readonly moves: List<Size> = [],
  pub readonly ending: Ending? = none,
}
  claim @moves.size <= @minutes
  claim every move in @moves {
    move < @grid.lines.size and @grid.lines[move].switch != :fixed
  }
  // An ending is always the verdict on the moves as they stand, even after an undo.
  claim if @ending is some(ending) { ending == Attempt(@grid, @moves).ending }
  // The grid has been safe after every move, except for a last one that ended the round.
  claim every count in 1..=@moves.size {
    is_safe_after(@grid, @moves[..count], :first_half)
      == (count < @moves.size or @ending != :failed_at_switch)
  }
  claim if @ending == :failed_at_switch { not @moves.is_empty() }

pub fn Round.new(take grid: Grid, minutes: Size) -> Round {
  claim result.grid == grid and result.minutes == minutes
  claim result.moves.is_empty() and result.ending is none

  Round { grid, minutes }
}

pub fn Round.closed(self) -> List<Bool> { @grid.closed_after(@moves) }

pub fn Round.throw_switch(edit self, line: Size) {
  require line < @grid.lines.size
  claim succeeds
    == (old @ending is none and @grid.lines[line].switch != :fixed and (old @moves).size < @minutes)
  claim if fails { identical(self, old self) }
  claim @grid == old @grid and @minutes == old @minutes

  // It adds just this move, which ends the round exactly when it's unsafe.
  claim if succeeds {
    @moves == old @moves + [line]
      and if is_safe_after(@grid, @moves, :first_half) {
        @ending is none
      } else {
        @ending == :failed_at_switch
      }
  }

  if @ending is not none { fail Refusal.round_is_over }
  if @grid.lines[line].switch == :fixed { fail Refusal.no_switch }
  if @moves.size == @minutes { fail Refusal.out_of_time }

  @moves.push(line)
  if Attempt(@grid, @moves).ending == :failed_at_switch { @ending = :failed_at_switch }
}

pub fn Round.blow_whistle(edit self) {
  claim succeeds == (old @ending is none)
  claim if fails { identical(self, old self) }
  claim @grid == old @grid and @minutes == old @minutes and @moves == old @moves

  // The surge alone decides the round.
  claim if succeeds {
    @ending
      == if is_safe_after(@grid, @moves, :surge) { Ending.won } else { Ending.failed_in_surge }
  }

  if @ending is not none { fail Refusal.round_is_over }
  @ending = Attempt(@grid, @moves).ending
}

pub fn Round.is_after_whistle(self) -> Bool { @ending == :won or @ending == :failed_in_surge }

// Takes back the whistle if it has blown, and otherwise the last move.
pub fn Round.undo(edit self) {
  claim fails == (old @ending is none and (old @moves).is_empty())
  claim if fails { identical(self, old self) }
  claim @grid == old @grid and @minutes == old @minutes and @ending is none
  claim if old @ending == :won or old @ending == :failed_in_surge {
    @moves == old @moves
  } else if succeeds {
    @moves.is_prefix_of(old @moves) and @moves.size == (old @moves).size - 1
  }

  if not @is_after_whistle() { _ = @moves.pop() else fail Refusal.nothing_to_undo }
  @ending = none
}
