// Plays the game on standard input and output, a whole line at a time.
import cli
import io
import ./game
import ./narrator
import ./session

// Argue with a howler monkey over who may eat from the fig tree.
data Options {
  seed: Int?,  // generate the history from this number, to play it again
}

Options is cli.Cli { seed as "--seed N" }

fn play(options: Options) {
  (started, opening) = game.start(options.seed else Random.below(1_000_000))
  var current = started
  io.write_stdout(
    session.introduction + narrator.narrate(current, opening) + session.prompt(current)
  )

  var input = io.stdin()
  while input.read_line() is some(line) {
    reply = session.respond(edit current, line.utf8_lossy()) else break
    io.write_stdout(reply)
  }

  io.write_stdout("The sloth is already asleep. This was history {current.seed}.\n")
}

fn main() -> u8 {
  options = cli.read<Options>("figtree") catch e { return cli.report(e) }
  play(options) catch e { return io.report(1, "figtree: {e}") }
  0
}
