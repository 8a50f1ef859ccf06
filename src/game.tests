// Returns the reply to the last of the commands, which have commas between them.
fn play(number: GridNumber, commands: Str) -> Text {
  var game = Game(number), last = ""
  for typed in commands.split(',') {
    :say(text) = game.respond(typed) else panic("the game ended")
    last = text
  }

  last
}

test "a line can be named from either end, with or without a verb" {
  expect play(1, each("close bc", "close CB", "bc")).starts_with("You close BC.")
}

test "the order of the switches matters" {
  expect play(4, "close ef, open ab, halftime").contains("The grid holds.")
  expect play(4, "open ab").contains("The grid fails.")
  expect play(4, "open ab, close ef, halftime") == "This round is over. Type undo, restart or next."
}

test "a command that's refused says why, and changes nothing" {
  (typed, reply) = each(
    ("open ac", "That line has no switch. The switches are on AB and BC."),
    ("open é", "There's no such line. The switches are on AB and BC."),
    ("open bc", "BC is open already."),
    ("close ab", "AB is closed already."),
    ("undo", "There's nothing to undo."),
    ("grid 0", "The grids run from 1 to 8."),
    ("grid 9", "The grids run from 1 to 8."),
    ("brew", "That isn't a command. Type help for the list."),
  )
  var game = Game(1)
  expect game.respond(typed) == :say(reply)
  expect game == Game(1)
}

test "time runs out, and a restart gives it back" {
  expect play(1, "bc, bc, bc") == "There's no time for another switch. Type halftime, or undo."
  expect play(1, "bc, bc, restart") == play(1, "look")
}

test "only a win marks a grid as solved" {
  expect play(1, "bc, go, next, go, grids").starts_with("1. A Friendly (solved)\n2. Own Goal\n")
}

test "a hint gives the next step, forward or back" {
  expect play(4, "hint") == "You're 2 switches from a win. Try: close EF"
  expect play(4, "ef, ab, hint") == "The grid is ready. Try: halftime"
  expect play(2, "de, go, hint") == "You need to go back 2 steps. Try: undo"
}

// The explanation that ends a game, on one line.
fn explained(number: GridNumber, commands: Str) -> Text {
  reply = play(number, commands)
  paragraphs = reply.split_text("\n\n").list()
  paragraphs[paragraphs.size - 2].replace("\n", " ")
}

test "a line that would have tripped later in the chain isn't called fine" {
  expect play(3, "halftime")
    .contains("BC jumps from 26 1/4 to 45 MW, over its limit of 35, and trips.")
  expect explained(3, "open BD, halftime")
    == "The switch that mattered most was BD. Had you left BD closed, the kettles would "
      + "have put 26 1/4 MW on BC instead of 45, against its limit of 35. The surge "
      + "would still have tripped BD and BC, and blacked out Corby and Diss."
}

test "a hinted move isn't blamed for a line that was doomed anyway" {
  expect explained(6, "close GH, open DH, halftime")
    == "The switch that mattered most was FG. Had you opened FG just before halftime, "
      + "the kettles would have put 8 MW on BF instead of 21 13/47, against its limit of "
      + "15. The surge would still have tripped AE, BF and EF, and blacked out Eton."
  expect explained(7, "close BE, close AD, halftime")
    == "The switch that mattered most was DG. Had you opened DG just before halftime, "
      + "the towns would have lost 60 MW instead of 115, though the surge would still "
      + "have tripped AB, BE and EF, and blacked out Bury, Chard and Filey."
}

test "a line that would have outlasted the chain is called fine" {
  expect explained(3, "close AD, halftime")
    == "The switch that mattered most was AD. AB would have been fine at 25 MW, but closing AD "
      + "raised that to 35. Just leaving AD alone wouldn't have saved the grid, though."
  expect explained(4, "open BC, open BE, halftime")
    == "The switch that mattered most was BE. AD would have been fine at 22 1/2 MW, but opening BE "
      + "raised that to 30. Just leaving BE alone wouldn't have saved the grid, though."
}

test "a line that would have been overloaded isn't called fine, even if another trip saved it" {
  left_alone = play(5, "halftime")
  expect left_alone.contains("31 9/28 !") and not left_alone.contains("\n- FG")
  expect explained(5, "open DE, halftime").starts_with("The switch that mattered most was BE. Had")
}

test "when no replay helps, the explanation says which changes were tried" {
  expect play(7, "close BE, close AD, open DG, open BE, halftime").contains("The grid holds.")
  expect explained(7, "close BE, close AD, open DG, close FH, halftime")
    == "The switch that mattered most was BE. Neither leaving one switch alone nor throwing one "
      + "more at the end would have helped, but closing BE begins a win in 4 moves."
  expect explained(4, "open BC, halftime")
    == "The switch that mattered most was EF. Neither leaving one switch alone nor throwing one "
      + "more at the end would have helped, but closing EF begins a win in 2 moves."
}

type Step = throw_switch(pick: u8) | halftime | undo

test "whatever the player has done, following the hints wins" (
  number: GridNumber,
  steps: List<Step>,
) {
  var game = Game(number)
  puzzle = puzzles[number - 1]
  switches = puzzle.grid.switches()
  for step in steps {
    _ = game.respond(match step {
      :throw_switch(pick) => puzzle.grid.line_name(switches[Int(pick) % switches.size])
      :halftime => "halftime"
      :undo => "undo"
    })
  }

  // At worst, the hints take back the whistle and every move, and then make as many again.
  for _ in 0..2 * (puzzle.minutes + 1) {
    hint = game.hint()
    _ = game.respond(hint.cut_text("Try: ").1 else break)
  }

  expect game.round.ending == :won and game.solved.has(number)
}

test "any line gets a reply that's safe to print" (typed: Text) {
  var game = Game(1)
  :say(reply) = game.respond(each("", "open ", "close ", "grid ") + typed) else return
  expect reply.bytes.all(byte => byte is ' '..='~' | '\n')
}
