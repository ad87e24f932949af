// Runs the real main with a save file. saved.tests tries what such a file may hold.
import server/scenarios { check_all_or_nothing, main_host, read_file, run_command, write_file }
import ./main { sit_down, with_game }

// Saving and resuming.

// With the seed 4, this attacks, claims a title and concedes it, and goes on to the second morning.
const first_morning = "a 5\n7\nconcede d\nrest\nrest\nrest\nnext\n"

test "a saved game goes on as if it had never stopped" with scenarios {
  with_game(() => {
    _ = run_command("whole --seed 4", input: first_morning)
    for line in first_morning.lines() {
      expect run_command("parts --seed 4", input: line).exit_code == 0
    }

    expect read_file("parts") == read_file("whole")
    resumed = run_command("parts").stdout
    expect resumed.starts_with("=== Morning 2") and resumed.contains("[CONCEDED on")
  })
}

test "a saved season goes on as a season, with or without the option" with scenarios {
  with_game(() => {
    _ = run_command("whole --season --seed 4", input: first_morning)
    _ = run_command("parts --season --seed 4")
    arguments = each("parts", "parts --season")
    for line in first_morning.lines() {
      expect run_command(arguments, input: line).stdout.contains("Each troop needs 48.")
    }

    expect read_file("parts") == read_file("whole")
  })
}

test "after an undo, the file is that of a game without the move" with scenarios {
  with_game(() => {
    options = each("--seed 4", "--season --seed 4")
    _ = run_command("straight {options}", input: "a 5\n")
    _ = run_command("slipped {options}", input: "a 5\n7\nundo\n")
    expect read_file("slipped") == read_file("straight")
  })
}

// Files that the game won't go on with.

test "a file that isn't this game is refused, and left alone" with scenarios {
  with_game(() => {
    _ = run_command("game --seed 4", input: "a 5\n")
    good = read_file("game") else panic("it was saved")
    expect run_command("game --seed 5").stderr == "figtree: that file's game has the seed 4\n"
    for bad in [
      "",
      "shopping list",
      good.first_bytes(200),
      good.replace(`"letter":1`, `"letter":0`),
    ] {
      write_file("game", bad)
      refused = run_command("game", input: "rest\n")
      expect refused.exit_code == 2 and refused.stderr.contains("isn't a saved game")
      expect read_file("game") == bad
    }
  })
}

test "--season refuses an endless game, and a damaged season is refused too" with scenarios {
  with_game(() => {
    _ = run_command("endless --seed 4")
    _ = run_command("damaged --season --seed 4", input: "rest\n")
    good = read_file("damaged") else panic("it was saved")
    write_file("damaged", good.replace(`"howlers":15`, `"howlers":14`))
    (name, reason) = each(("endless", "not a season"), ("damaged", "isn't a saved game"))
    saved = read_file(name)
    refused = run_command("{name} --season", input: "rest\n")
    expect refused.exit_code == 2 and refused.stdout == "" and refused.stderr.contains(reason)
    expect read_file(name) == saved
  })
}

test "a file that can't be read stops the game with 1, and no new game replaces it" with scenarios {
  with_game(() => {
    _ = run_command("game --seed 4", input: "a 5\nconcede b\n")
    saved = read_file("game")
    main_host().edit_disk((edit disk) => { disk.denied = ["game"] })
    refused = run_command("game", input: "rest\n")
    expect refused.exit_code == 1 and refused.stdout == ""
    main_host().edit_disk((edit disk) => disk.denied.clear())
    expect read_file("game") == saved
  })
}

// Two sittings with one file.

test "of two sittings at once, the later to move stops, and erases no concession" with scenarios {
  with_game(() => {
    _ = run_command("game --seed 4", input: "a 5\n")
    stale = sit_down("game", breaths: 3)
    expect run_command("game", input: "concede b\n").exit_code == 0
    stale.type_text("7\n")
    expect stale.wait_for_exit(1s) == 1
    expect run_command("game", input: "concessions\n").stdout.contains("Morning 1: you gave up")
  })
}

test "a sitting that only looks, or is refused, leaves another's moves in the file" with scenarios {
  with_game(() => {
    _ = run_command("game --seed 4", input: "a 5\n")
    stale = sit_down("game", breaths: 3)
    expect run_command("game", input: "concede b\n").exit_code == 0
    saved = read_file("game")
    stale.type_text("list\nhint\nsloth\nconcede a\nnext\nquit\n")
    expect stale.wait_for_exit(1s) == 0 and read_file("game") == saved
  })
}

test "two sittings that end the same morning pay it once" with scenarios {
  with_game(() => {
    _ = run_command("game --season --seed 4")
    stale = sit_down("game", breaths: 4)
    expect run_command("game", input: "rest\n").exit_code == 0
    stale.type_text("rest\n")
    expect stale.wait_for_exit(1s) == 1
    expect run_command("game").stdout.contains("Figs: 0 on the tree, 0 yours, 15 theirs.")
  })
}

test "an undo in one of two sittings erases no concession of the other's" with scenarios {
  with_game(() => {
    stale = sit_down("game --seed 4", breaths: 3, typed: "a 5\n")
    expect run_command("game", input: "concede b\n").exit_code == 0
    saved = read_file("game")
    stale.type_text("undo\n")
    expect stale.wait_for_exit(1s) == 1 and read_file("game") == saved
    expect not stale.terminal_output().contains("taken back")
  })
}

// Saves that fail.

test "whatever fails, a concession is saved whole or not at all" with scenarios {
  with_game(() => {
    _ = run_command("game --seed 4", input: "a 5\n")
    check_all_or_nothing("game", input: "concede b\n", reads: ["game"])
  })
}

test "whatever fails, a morning's end and its figs are saved together" with scenarios {
  with_game(() => {
    _ = run_command("game --season --seed 4")
    check_all_or_nothing("game", input: "rest\n", reads: ["game"])
  })
}

test "a concession that can't be saved is never shown, and the game stops with 1" with scenarios {
  with_game(() => {
    _ = run_command("game --seed 4", input: "a 5\n")
    saved = read_file("game")
    process = sit_down("game", breaths: 3)
    main_host().edit_disk((edit disk) => { disk.free_bytes = 0 })
    process.type_text("concede b\n")
    expect process.wait_for_exit(1s) == 1
    expect not process.terminal_output().contains("I concede") and read_file("game") == saved
  })
}

test "an undo that can't be saved is never shown, and the game stops with 1" with scenarios {
  with_game(() => {
    process = sit_down("game --seed 4", breaths: 3, typed: "a 5\n")
    saved = read_file("game")
    main_host().edit_disk((edit disk) => { disk.free_bytes = 0 })
    process.type_text("undo\n")
    expect process.wait_for_exit(1s) == 1
    expect not process.terminal_output().contains("taken back") and read_file("game") == saved
  })
}
