// Reads the player's lines and prints the game's replies.
import cli
import io
import system
import ./game { Game, GridNumber }

// Kettles at Halftime: ready a small power grid for a surge.
data Options {
  grid: GridNumber = 1,  // the number of the grid to begin with, from 1 to 8
}

Options is cli.Cli { grid as "GRID" }

// No file is ever overwritten, changed or removed.
claim never uses files except [files.read, io.save_new]

fn play(first_grid: GridNumber) {
  var game = Game(first_grid)
  Console.print(game.welcome())
  while io.read_stdin_line(system.no_limit) is some(line) {
    typed = system.decode_file_name(line)  // It may name a file, so no byte can be lost.
    if typed.is_blank() { continue }
    :say(reply) = game.respond(typed) else return
    Console.print("\n{reply}")
  }
}

fn main() -> u8 {
  options = cli.read<Options>("kettles") catch e { return cli.report(e) }
  play(options.grid) catch e { return io.report(1, "kettles: {e}") }
  0
}
