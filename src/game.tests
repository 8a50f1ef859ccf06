// Returns the reply to the last of the commands, which have commas between them.
fn play(number: GridNumber, commands: Str) -> Text {
  var game = Game(number), last = ""
  for typed in commands.split(',') {
    :say(text) = game.respond(typed) else panic("the game ended")
    last = text
  }

  last
}

test "a line can be named from either end, with or without a verb" {
  expect play(1, each("close bc", "close CB", "bc")).starts_with("You close BC.")
}

test "the order of the switches matters" {
  expect play(4, "close ef, open ab, halftime").contains("The grid holds.")
  expect play(4, "open ab").contains("The grid fails.")
  expect play(4, "open ab, close ef, halftime") == "This round is over. Type undo, restart or next."
}

test "a command that's refused says why, and changes nothing" {
  (typed, reply) = each(
    ("open ac", "That line has no switch. The switches are on AB and BC."),
    ("open é", "There's no such line. The switches are on AB and BC."),
    ("open bc", "BC is open already."),
    ("close ab", "AB is closed already."),
    ("undo", "There's nothing to undo."),
    ("grid 0", "The grids run from 1 to 8."),
    ("grid 9", "The grids run from 1 to 8."),
    ("brew", "That isn't a command. Type help for the list."),
  )
  var game = Game(1)
  expect game.respond(typed) == :say(reply)
  expect game == Game(1)
}

test "time runs out, and a restart gives it back" {
  expect play(1, "bc, bc, bc") == "There's no time for another switch. Type halftime, or undo."
  expect play(1, "bc, bc, restart") == play(1, "look")
}

test "only a win marks a grid as solved" {
  expect play(1, "bc, go, next, go, grids").starts_with("1. A Friendly (solved)\n2. Own Goal\n")
}
