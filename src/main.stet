// Plays the game on standard input and output, a whole line at a time.
import cli
import file_changes
import io
import system
import ./game { Game }
import ./saved { SaveFile }
import ./session
import ./sitting { Sitting }
import ./wording/help
import ./wording/narrator
import ./wording/overview

// Reading a pipe or a device might never end, so a file is only read if it was last seen to be
// ordinary, a folder or missing.
claim before file_changes.snapshot(path, _) {
  last io.stat(path) returned found and (found is none or found?.kind is some(:file | :folder))
}

claim never uses files except [
  io.stat,
  file_changes.snapshot,
  file_changes.Snapshot.replace_if_unchanged,
  io.Reader.read_line,
]

// Argue with a howler monkey over who may eat from the fig tree.
data Options {
  file: cli.File?,  // keep the game in this file, and go on with it if it exists
  seed: Int?,       // generate a new game's history from this number
  season: Bool,     // play a season of seven mornings, with figs at stake
}

Options is cli.Cli { file as "FILE", seed as "--seed N" }

type OtherSeed { saved_seed: Int }
type NotASeason {}

// Returns the game, and what to print first.
fn begin(earlier: Game?, seed: Int?, is_season: Bool) -> (Game, Text) {
  if earlier is some(current) {
    if seed is not none and seed != current.seed { fail OtherSeed { saved_seed: current.seed } }
    if is_season and current.season is none { fail NotASeason {} }
    return (current, overview.recap(current))
  }

  (current, opening) = game.start(seed else Random.below(1_000_000), is_season)
  text = help.introduction(current) + narrator.narrate(current, opening) + overview.prompt(current)
  (current, text)
}

// Saves before it prints, so that nothing the player has seen can be lost.
fn show(text: Str, current: Game, edit file: SaveFile?) {
  claim before io.write_stdout(_) { (old file) is none or SaveFile.save returned _ }
  claim never uses Console except [io.write_stdout]

  if edit file is some(kept) { kept.save(current) }
  io.write_stdout(text)
}

fn play(options: Options) {
  var file: SaveFile? = if options.file is some(named) { saved.open(named.path()) } else { none }
  earlier = if file is some(kept) { kept.load() } else { none }
  (started, opening) = begin(earlier, options.seed, options.season)
  var sitting = Sitting(started)
  show(opening, sitting.game, edit file)

  var input = io.stdin()
  while input.read_line() is some(line) {
    reply = session.respond(edit sitting, line.utf8_lossy()) else break
    show(reply, sitting.game, edit file)
  }

  io.write_stdout(narrator.farewell(sitting.game))
}

fn main() -> u8 {
  options = cli.read<Options>("figtree") catch e { return cli.report(e) }
  play(options) catch e {
    return match e {
      io.Error(failure) => io.report(1, "figtree: {failure}")
      saved.NotAGame(failure) => io.report(
        2,
        "figtree: that file isn't a saved game: {system.unquoted_line(failure.reason)}",
      )
      OtherSeed(other) => io.report(2, "figtree: that file's game has the seed {other.saved_seed}")
      NotASeason(_) => io.report(2, "figtree: that file's game is endless, and not a season")
    }
  }

  0
}
