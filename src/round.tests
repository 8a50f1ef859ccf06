import ./samples { triangle }

test "a move needs a switch and a minute" {
  var round = Round(triangle(), 1)
  expect round.throw_switch(1) fails :no_switch
  round.throw_switch(2)
  expect round.throw_switch(0) fails :out_of_time
  expect round.ending is none
}

test "a bad move ends the round at once, until it's undone" {
  var round = Round(triangle(), 3)
  round.throw_switch(0)
  expect round.ending == :failed_at_switch
  expect round.throw_switch(0) fails :round_is_over
  expect round.blow_whistle() fails :round_is_over
  round.undo()
  expect round == Round(triangle(), 3)
}

test "undo takes back the whistle, and then each move" {
  var round = Round(triangle(), 3)
  round.throw_switch(2)
  round.blow_whistle()
  expect round.ending == :won
  round.undo()
  expect round.ending is none and round.moves == [2]
  round.undo()
  expect round.undo() fails :nothing_to_undo
}
