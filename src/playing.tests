// Plays the game as a player would, for the other tests.
import io
import ./game { Game, GridNumber }
import ./puzzle { puzzles }

// Returns the reply to the last of the commands, which have commas between them.
pub fn play(number: GridNumber, commands: Str) -> Text {
  var game = Game(number), last = ""
  for typed in commands.split(',') { last = enter(edit game, typed) }

  last
}

// Types one line, and returns the reply.
pub fn enter(edit game: Game, typed: Str) -> Text {
  :say(reply) = game.respond(typed) else panic("the game ended")
  reply
}

// Puts a file on the test's fake disk.
pub fn write_file(name: Str, contents: Str) { io.save("./{name}", contents) }

pub table winning_moves(number: GridNumber) -> Str {
  1 => "BC"
  2 => "AC"
  3 => "CD"
  4 => "EF, AB"
  5 => "DF, CD, BE"
  6 => "GH, DH, FG, AB"
  7 => "BE, AD, DG, BE"
  8 => "GJ, FJ, FG, EI, BF, FJ"
}

// The commands that win this grid, and then each later one of the eight.
pub fn wins_from(first: GridNumber) -> Text {
  var rounds = List<Text>()
  for number in Int(first)..=puzzles.size { rounds.push("{winning_moves(number)}, go") }
  rounds.join(", next, ")
}
