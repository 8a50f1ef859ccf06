import ./attempt { Ending }
import ./grid { Grid }
import ./playing { enter, play, winning_moves, wins_from }
import ./reading { blanks, loads_below }
import ./samples { loadable_puzzle, pick_switch, positions }

test "the help lists load and export" {
  expect play(1, "help").contains("""
    play another grid
      load FILE          play a grid of your own
      export FILE        write this grid to a new file, to change or to share
      help, quit
    """)
}

test "the help lists decimals and fractions after look" {
  expect play(1, "decimals, help").contains("""
    show the grid again
      decimals           show loads as decimals, such as 12.4
      fractions          show loads as fractions, such as 12 3/7
      grids              list the grids
    """)
}

test "a line can be named from either end, with or without a verb" {
  expect play(1, each("close bc", "close CB", "bc")).starts_with("You close BC.")
}

test "the order of the switches matters" {
  expect play(4, "close ef, open ab, halftime").contains("The grid holds.")
  expect play(4, "open ab").contains("The grid fails.")
  expect play(4, "open ab, close ef, halftime") == "This round is over. Type undo, restart or next."
}

test "a command that's refused says why, and changes nothing" {
  (typed, reply) = each(
    ("open ac", "That line has no switch. The switches are on AB and BC."),
    ("open é", "There's no such line. The switches are on AB and BC."),
    ("close ZZ", "There's no such line. The switches are on AB and BC."),
    ("close AC", "AC is closed already."),
    ("open cb", "CB is open already."),
    ("open bc", "BC is open already."),
    ("close ab", "AB is closed already."),
    ("undo", "There's nothing to undo."),
    ("grid 0", "The grids run from 1 to 8."),
    ("grid 9", "The grids run from 1 to 8."),
    ("brew", "That isn't a command. Type help for the list."),
  )
  var game = Game(1)
  expect game.respond(typed) == :say(reply)
  expect game == Game(1)
}

test "the last grid doesn't offer a next one" {
  expect play(8, "halftime, next") == "The grids run from 1 to 8."
  expect play(8, "halftime, open BF") == "This round is over. Type undo, restart or grids."
}

test "time runs out, and a restart gives it back" {
  expect play(1, "bc, bc, bc") == "There's no time for another switch. Type halftime, or undo."
  expect play(1, "bc, bc, restart") == play(1, "look")
}

test "a move that's refused after the whistle, or for lack of time, leaves nothing to undo" {
  played = "CB, BC, BC, halftime, BC"
  expect play(1, played) == "This round is over. Type undo, restart or next."
  expect play(1, "{played}, undo, undo") == play(1, "BC, BC, undo")
}

test "only a win marks a grid as solved" {
  expect play(1, "bc, go, next, go, grids").starts_with("1. A Friendly (solved)\n2. Own Goal\n")
}

test "a grid stays solved when it's played again" {
  expect play(1, "bc, go, restart, go, grids").starts_with("1. A Friendly (solved)\n")
}

test "it's full time only once every grid is solved" {
  all_but_first = wins_from(2)
  expect play(2, all_but_first).ends_with("Solved! Type grids to see what's left.")
  expect play(2, "{all_but_first}, grid 1, bc, go").contains("Full time!")
}

test "at full time, the last round is over and every grid is listed as solved" {
  won = wins_from(1)
  expect play(1, won).ends_with("Full time! You've solved every grid, and nobody noticed a thing.")
  expect play(1, "{won}, go") == "This round is over. Type undo, restart or grids."
  expect play(1, "{won}, grids").count(" (solved)") == 8
}

test "an undo says what it took back, and shows the round as it was" {
  before = play(1, "bc, bc").trim_prefix("You open BC.")
  expect play(1, "bc, bc, go, undo") == "The clock goes back to just before the whistle.{before}"
  expect play(1, "ab, undo").starts_with("The clock goes back to just before your last switch.")
  expect play(1, "ab, undo") == play(1, "bc, undo")
}

fn opening_loads(number: GridNumber) -> (Text, Text) {
  shown = play(number, "look")
  (loads_below(shown, "MW now"), loads_below(shown, "At halftime"))
}

fn final_loads(number: GridNumber) -> (Text, Text) {
  shown = play(number, "{winning_moves(number)}, halftime")
  (loads_below(shown, "MW before"), loads_below(shown, "At halftime"))
}

// The numbers in this test and the next were worked out by nodal analysis, apart from this program,
// so don't replace them with what it prints.
test "each grid starts with the loads that are known to be right" {
  expect opening_loads(1) == ("25, 5, -", "40, 10, -")
  expect opening_loads(2) == ("27 6/7, -, 2 1/7, 30, 27 1/7, -", "42 6/7, -, 2 1/7, 50, 42 1/7, -")
  expect opening_loads(3) == ("15, -, 20 5/8, 14 3/8, 4 3/8", "25, -, 26 1/4, 18 3/4, 3 3/4")
  expect opening_loads(4)
    == (
      "21 1/9, 17 1/27, 8 4/27, 2 26/27, 26 23/27, 7 1/27, -",
      "33 1/3, 26 1/9, 14 4/9, 3 8/9, 45 5/9, 11 1/9, -",
    )
  expect opening_loads(5)
    == (
      "45, 35, -, -, 55, 3 3/4, 1 1/4, 3 3/4, 21 1/4",
      "67 2/7, 47 2/7, -, -, 77 5/7, 3 19/28, 1 11/28, 3 19/28, 31 9/28",
    )
  expect opening_loads(6)
    == (
      "-, 22 67/94, 22 77/94, 7 77/94, 60, 19 22/47, 20, 2 27/94, 5 25/47, -",
      "-, 35 35/47, 33 29/47, 13 29/47, 90, 30 30/47, 30, 4 12/47, 9 17/47, -",
    )
  expect opening_loads(7)
    == (
      "31 2/5, -, 21 2/5, -, 6 2/5, 13 7/15, 38 7/15, 8 3/5, 30 2/15, -, 30 2/15",
      "47 4/5, -, 32 4/5, -, 7 4/5, 21 14/15, 56 14/15, 12 1/5, 45 4/15, -, 45 4/15",
    )
  expect opening_loads(8)
    == (
      "40, -, 30, 7 61/147, -, 35 130/147, 10 130/147, "
        + "2 11/147, 33 17/21, 29 97/147, -, -, 29 17/147, 40",
      "60, -, 50, 9 52/147, -, 57 106/147, 22 106/147, "
        + "6 113/147, 50 20/21, 37 61/147, -, -, 47 41/147, 65",
    )
}

test "each grid is won with the loads that are known to be right" {
  expect final_loads(1) == ("20, 10, 5", "32 1/2, 17 1/2, 7 1/2")
  expect final_loads(2)
    == ("19 1/2, 14 5/8, 4 1/8, 30, 20 7/8, -", "30, 22 1/2, 7 1/2, 50, 32 1/2, -")
  expect final_loads(3) == ("15, -, 25, 10, -", "25, -, 30, 15, -")
  expect final_loads(4)
    == (
      "-, 15 5/23, 5 15/23, 15 15/23, 29 8/23, 5 5/23, 20 10/23",
      "-, 23 11/23, 10 10/23, 25 10/23, 49 13/23, 8 11/23, 31 22/23",
    )
  expect final_loads(5)
    == (
      "15 65/144, 5 65/144, 36 23/72, 16 469/576, 31 239/576, 7 47/64, -, 28 337/576, 3 337/576",
      "25 5/48, 5 5/48, 51 11/24, 26 73/192, 42 11/192, 13 33/64, -, 37 181/192, 2 181/192",
    )
  expect final_loads(6)
    == (
      "10 5/6, 18 1/3, 10 5/6, 6 2/3, 40, 45, -, 6 2/3, -, 20",
      "15 5/9, 28 8/9, 15 5/9, 11 1/9, 60, 70, -, 11 1/9, -, 30",
    )
  expect final_loads(7)
    == (
      "32 62/89, 32 37/89, 22 62/89, -, 7 62/89, 7 37/89, -, 7 27/89, 34 79/89, -, 34 79/89",
      "49 64/89, 47 87/89, 34 64/89, -, 9 64/89, 12 87/89, -, 10 25/89, 52 27/89, -, 52 27/89",
    )
  expect final_loads(8)
    == (
      "40, -, 30, -, -, 35, 60, 35, -, -, -, 20, 100, 20",
      "60, -, 50, -, -, 40, 75, 40, -, -, -, 32 1/2, 145, 32 1/2",
    )
}

type Action =
  | throw_switch(pick: u8)
  | halftime
  | undo
  | hint
  | restart
  | next
  | decimals
  | fractions

fn Action.typed(self, grid: Grid) -> Text {
  if self is :throw_switch(pick) { grid.line_name(pick_switch(grid, pick)) } else { "{self}" }
}

expect Action.halftime.typed(puzzles[0].grid) == "halftime"

test "choosing decimals at any point changes no move, ending or hint, and can be taken back" (
  number: GridNumber,
  actions: [Action; 16],
) {
  set_time_limit(120s)
  var game = Game(number), plain = Game(number)
  for action in actions {
    typed = action.typed(game.round.grid)
    reply = game.respond(typed)
    if action is not (:decimals | :fractions) {
      plain_reply = plain.respond(typed)
      if action == :hint or game.notation == :fractions { expect reply == plain_reply }
    }

    expect Game { ..game, notation: :fractions } == plain
  }
}

test "a hint gives the next step, forward or back" {
  expect play(4, "hint") == "You're 2 switches from a win. Try: close EF"
  expect play(4, "ef, ab, hint") == "The grid is ready. Try: halftime"
  expect play(2, "de, go, hint") == "You need to go back 2 steps. Try: undo"
  expect play(2, "de, go, undo, hint") == "You need to go back 1 step. Try: undo"
  expect play(2, "de, go, undo, undo, ac, hint") == "The grid is ready. Try: halftime"
  expect play(2, "de, go, undo, undo, ac, go, hint") == "You've solved this one. Put the kettle on."
}

type ActionInRound = Action where it is :throw_switch(_) | :halftime | :undo

test "whatever the player has done, following the hints wins" (
  number: GridNumber,
  actions: List<ActionInRound>,
) {
  var game = Game(number)
  puzzle = puzzles[number - 1]
  for action in actions { _ = game.respond(action.typed(puzzle.grid)) }

  // At worst, the hints take back the whistle and every move, and then make as many again.
  for _ in 0..2 * (puzzle.minutes + 1) {
    hint = game.hint()
    _ = game.respond(hint.cut_text("Try: ").1 else break)
  }

  expect game.round.ending == :won and game.solved.has(number)
}

fn number_in(text: Str) -> Int { text.to_int() else panic("a hint's count isn't a number") }

// Many paths lead through the same round, and a hint is slow, so each is asked for just once.
type KnownHints = Map<(List<Size>, Ending?), Text>

fn hint_for(game: Game, edit known: KnownHints) -> Text {
  known.get_or_insert_by((game.round.moves, game.round.ending), () => game.hint())
}

// Follows the hints to a win, which has to take just as many steps as each one says.
fn expect_true_hints(edit game: Game, edit known: KnownHints) {
  var hint = hint_for(game, edit known)
  if blanks(hint, "You need to go back _ _. Try: undo") is some([count, _]) {
    for _ in 0..number_in(count) { game.round.undo() }

    hint = hint_for(game, edit known)
  }

  var promised_sizes = List<Int>()
  while blanks(hint, "You're _ _ from a win. Try: _") is some([count, _, typed]) {
    promised_sizes.push(game.round.moves.size + number_in(count))
    expect game.respond(typed) is :say(reply) and reply.starts_with("You {typed}.")
    hint = hint_for(game, edit known)
  }

  expect hint == "The grid is ready. Try: halftime"
  expect promised_sizes.all(size => size == game.round.moves.size)
  game.round.blow_whistle()
  expect game.round.ending == :won
}

test "from every position, the hints win in as many steps as they say" {
  set_time_limit(120s)
  number: GridNumber = each(1..=puzzles.size)
  var known: KnownHints = Map()
  for round in positions(puzzles[number - 1]) {
    var game = Game { number, round }
    if round.ending != :won { expect_true_hints(edit game, edit known) }
  }
}

test "from every position of a player's grid, the hints win in as many steps as they say" (
  seed: u32,
) {
  set_time_limit(120s)
  puzzle = loadable_puzzle(seed)
  var known: KnownHints = Map()
  for round in positions(puzzle) {
    var game = Game { number: puzzles.size + 1, round, loaded: [puzzle] }
    if round.ending != :won { expect_true_hints(edit game, edit known) }
  }
}

// The commands that a reply names after "type", as in "Type undo or restart."
fn suggestions(reply: Str) -> List<Text> {
  plain = reply.lower_ascii().replace(",", "").replace(".", "")
  advice = plain.cut_text("type ").1 else return []

  // A word of two letters, such as "or", would be read as a line's name.
  advice.words()
    .filter(word => word.size > 2 and command.parse(word) is not none)
    .map(word => copy word)
}

// The command changes the game, or shows the list that it's for.
fn is_accepted(game: Game, typed: Str) -> Bool {
  var after = copy game
  reply = after.respond(typed)
  after != game or reply == :say(instructions()) or reply == :say(game.grid_list())
}

test "on every grid, a command that the game suggests is one that it accepts" {
  set_time_limit(120s)
  number: GridNumber = each(1..=puzzles.size)
  puzzle = puzzles[number - 1]
  move = puzzle.grid.line_name(puzzle.grid.switches()[0])

  // This tries one round for each time on the clock and each ending.
  var seen = Set<(Int, Ending?)>(), suggested = Set<Text>()
  for round in positions(puzzle) {
    if not seen.add((round.moves.size, round.ending)) { continue }
    for typed in "{move} halftime undo look next brew".words() {
      var game = Game { number, round }
      reply = enter(edit game, typed)
      for suggestion in suggestions(reply) {
        expect is_accepted(game, suggestion)
        suggested.add(suggestion)
      }
    }
  }

  expect ["halftime", "undo", "restart", "help"].all(typed => suggested.has(typed))
}

test "any line gets a reply that's safe to print" (typed: Text) {
  var game = Game(1)
  :say(reply) = game.respond(each("", "open ", "close ", "grid ") + typed) else return
  expect reply.bytes.all(byte => byte is ' '..='~' | '\n')
}
