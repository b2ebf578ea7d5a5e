// Seven Riders, Three Weeks: reads the player's lines, and prints the replies.
import cli
import io
import ./game
import ./route { Weeks }
import ./tour { Tour }

// Direct a cycling team through a stage race. Type 'help' in the game for the orders.
data Options {
  seed: u64?,        // ride the tour that this number generates
  weeks: Weeks = 3,  // the tour's length, from 1 to 3
}

Options is cli.Cli { seed as "--seed N", weeks as "--weeks N" }

fn play(seed: u64, weeks: Weeks) {
  var tour = Tour(seed, weeks), input = io.stdin()
  io.write_stdout(game.welcome(tour, seed))
  while input.read_line() is some(line) {
    match game.respond(edit tour, line.utf8_lossy()) {
      :acted(text) | :showed(text) | :refused(text) => io.write_stdout(text)
      :quit => return
    }
  }
}

fn main() -> u8 {
  options = cli.read<Options>("riders") catch e { return cli.report(e) }
  seed = options.seed else u64(Random.below(1_000_000))
  play(seed, options.weeks) catch e { return io.report(1, "riders: {e}") }

  0
}
