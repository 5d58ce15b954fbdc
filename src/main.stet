// ink [COMMISSION]
//
// Plays Five Shades of Ink, a line at a time, on standard input and output.
import cli
import io
import ./book
import ./game { Game }

// Mix five exact grays from a sliver of inkstick. Type help in the game for the moves.
data Options {
  commission: book.Number = 1,  // the number of the commission to begin with
}

Options is cli.Cli { commission as "COMMISSION" }

fn show(lines: [Text]) {
  for line in lines { Console.print(line) }
  Console.print("")
}

fn main() -> u8 {
  options = cli.read<Options>("ink") catch e { return cli.report(e) }
  var sitting = Game(options.commission), input = io.stdin()
  show(game.welcome + sitting.look())

  loop {
    next = input.read_line() catch e { return io.report(2, "ink: {e}") }
    line = next else return 0
    :show(lines) = sitting.respond(line.utf8_lossy()) else return 0
    show(lines)
  }
}
