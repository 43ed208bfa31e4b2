import cli
import io
import ./computer
import ./games
import ./sessions { Session }

// Carts Bound for the River: outwit the computer for the deposits in stray shopping carts.
data Options {
  seed: Int?,                     // lay out lot number N, and not a random one
  level: computer.Level = :easy,  // on hard, the computer also weighs your replies
}

Options is cli.Cli { seed as "--seed N", level as "--level" }

fn main() -> u8 {
  options = cli.read<Options>("carts") catch e { return cli.report(e) }
  seed = options.seed else Random.below(100_000)
  var session = Session.new(games.deal(seed), options.level), input = io.stdin()
  Console.print("CARTS BOUND FOR THE RIVER (lot {seed}, {options.level.name})")
  print(session.opening())
  while not session.is_over() {
    line = input.read_line() catch e { return io.report(1, "carts: {e}") }
    print(if line is some(typed) { session.respond(typed.utf8_lossy()) } else { session.quit() })
  }

  0
}

fn print(lines: [Text]) {
  for line in lines { Console.print(line) }
}
