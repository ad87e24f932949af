// Plays the transcripts in golden/ through the real main, and matches them word for word. They come
// from the game's owner.
//
// In a transcript, a line that begins with `$` starts the program, and one that begins with `>` is
// typed into it. All the others are what it prints.
import server/scenarios { CommandResult, read_file, run_command, write_file }
import ./main { with_game }

const golden_files = embed "golden/"

fn golden(name: Str) -> Text {
  (_, contents) = golden_files.first_where(file => file.0 == name) else panic("no such golden file")
  contents.utf8() else panic("a golden file is text")
}

data Run { arguments: Text, typed: Text = "", printed: Text = "" }

fn runs_in(transcript: Str) -> List<Run> {
  var runs = List<Run>()
  for line in transcript.lines() {
    if line.strip_prefix("$ tmp/main ") is some(arguments) {
      runs.push(Run { arguments })
    } else if line.strip_prefix("> ") is some(typed) {
      runs[runs.size - 1].typed.add("{typed}\n")
    } else {
      runs[runs.size - 1].printed.add("{line}\n")
    }
  }

  runs
}

// The runs share a disk, so a later one can resume the game that an earlier one saved.
fn replay(transcript: Str) {
  runs = runs_in(transcript)
  expect not runs.is_empty()
  for run in runs {
    expect run_command(run.arguments, input: run.typed)
      == CommandResult { exit_code: 0, stdout: run.printed }
  }
}

const readme: Str = embed "../README.md"

test "the README's example runs as shown" with scenarios {
  example = readme.split_text("```\n").get(1) else panic("it has an example")
  with_game(() => replay(example))
}

test "he refuses an offer below his price, and takes one that meets it" with scenarios {
  with_game(() => replay(golden("haggling.txt")))
}

test "his price falls as the verdict turns against him" with scenarios {
  with_game(() => replay(golden("three_prices.txt")))
}

test "his price looks a move ahead, and the sloth eats the odd fig" with scenarios {
  with_game(() => replay(golden("ruled_shared.txt")))
}

test "conceding brings no fig back, and a plain share halves the rest" with scenarios {
  with_game(() => replay(golden("plain_share.txt")))
}

test "a whole season is played to its end, and resumed there" with scenarios {
  with_game(() => replay(golden("whole_season.txt")))
}

test "a file from before there were seasons is an endless game" with scenarios {
  with_game(() => {
    old_save = golden("old_save.json")
    write_file("old.json", old_save)
    refused = run_command("old.json --season", input: "rest\n")
    expect refused.exit_code == 2 and refused.stdout == "" and refused.stderr.contains("season")
    replay(golden("old_save_resumed.txt"))
    expect read_file("old.json") == old_save
  })
}

test "a slip is taken back, with his reply" with scenarios {
  with_game(() => replay(golden("undo_slip.txt")))
}

test "undo puts the figs back on the tree, and goes back one move only" with scenarios {
  with_game(() => replay(golden("undo_figs.txt")))
}

test "undo reaches past looks and refusals, but not into a morning that has ended" with scenarios {
  with_game(() => replay(golden("undo_past_looks.txt")))
}

test "a rest is taken back like any other move" with scenarios {
  with_game(() => replay(golden("undo_rest.txt")))
}

test "an undo is saved, and a resumed game has nothing to take back" with scenarios {
  with_game(() => replay(golden("undo_saved.txt")))
}

test "a title that he tells as an attack is called his title" with scenarios {
  with_game(() => replay(golden("title_as_attack.txt")))
}

test "a title that the player tells as an attack is called the player's title" with scenarios {
  with_game(() => replay(golden("own_title_as_attack.txt")))
}

test "a title's note only names a target if it was told as an attack" with scenarios {
  with_game(() => replay(golden("title_either_way.txt")))
}

test "his concession gets a count of days once its event is a week old, and after resuming"
    with scenarios {
  with_game(() => replay(golden("concession_week.txt")))
}

test "the player's concession is counted in days in an endless game, even after two weeks"
    with scenarios {
  with_game(() => replay(golden("concession_fortnight.txt")))
}

test "an endless game explains its commands, and how to write those that are mistyped"
    with scenarios {
  with_game(() => replay(golden("endless_help.txt")))
}

test "a season's help goes on to the figs" with scenarios {
  with_game(() => replay(golden("season_help.txt")))
}

test "each claim or concession that's refused is told why" with scenarios {
  with_game(() => replay(golden("refusals.txt")))
}

test "a circle is hinted at, summed up and ruled on" with scenarios {
  with_game(() => replay(golden("circle.txt")))
}

test "he remembers how a claim fared on an earlier morning" with scenarios {
  with_game(() => replay(golden("his_memory.txt")))
}

test "he concedes for breath, and that move can't be taken back" with scenarios {
  with_game(() => replay(golden("concession_for_breath.txt")))
}

test "a concession bars its sequel, and its file is refused under another seed" with scenarios {
  with_game(() => {
    replay(golden("conceded_sequel.txt"))
    refused = run_command("feud.json --seed 59", input: "rest\n")
    expect refused.exit_code == 2 and refused.stdout == "" and refused.stderr.contains("58")
  })
}
