// These tests run the real main on a simulated machine.
import server/scenarios {
  becomes_true, check_all_or_nothing, main_host, read_file, run_command, start_command, write_file,
}

pub fn with_game(scene: fn()) { scenarios.run(main, autostart: false, scene) }

test "a silent player loses two mornings, and the rest of the input is left after quit"
    with scenarios {
  with_game(() => {
    played = run_command("--seed 1", input: "rest\nnext\nrest\nquit\nnext\n")
    expect played.exit_code == 0 and played.stderr == ""
    expect played.stdout.contains("=== Morning 2, Tuesday ===")
    expect played.stdout.ends_with("""
      Mornings so far: 0 yours, 2 theirs, 0 shared.
      -- Type next for another dawn, or quit.
      The sloth is already asleep. This was history 1.

      """)
  })
}

test "each line is answered before the next is read" with scenarios {
  with_game(() => {
    process = start_command("--seed 1", has_terminal: true)
    expect becomes_true(1s, () => process.terminal_output().contains("You have 4 breaths,"))
    process.type_text("concede a\n")
    expect becomes_true(1s, () => process.terminal_output().contains("A is his claim."))
    process.type_text("quit\n")
    expect process.wait_for_exit(1s) == 0
  })
}

test "a game with no seed names the one that plays it again" with scenarios {
  with_game(() => {
    first = run_command("")
    seed = first.stdout.words().last() else panic("it prints something")
    expect run_command("--seed {seed.trim_suffix(".")}") == first
  })
}

test "bytes that aren't text are only a bad command" with scenarios {
  with_game(() => {
    played = run_command("--seed 1", input: [0xff, 0, 0x1b, '\r', '\n'])
    expect played.exit_code == 0 and played.stdout.contains("The sloth blinks slowly.")
  })
}

test "--help mentions --season" with scenarios {
  with_game(() => { expect run_command("--help").stdout.contains("--season") })
}

test "a bad option exits with 2" with scenarios {
  with_game(() => { expect run_command("--seed fig").exit_code == 2 })
}

// With the seed 4, this attacks, claims a title and concedes it, and goes on to the second morning.
const first_morning = "a 5\n7\nconcede d\nrest\nrest\nrest\nnext\n"

test "a saved game goes on as if it had never stopped" with scenarios {
  with_game(() => {
    _ = run_command("whole --seed 4", input: first_morning)
    for line in first_morning.lines() {
      expect run_command("parts --seed 4", input: line).exit_code == 0
    }

    expect read_file("parts") == read_file("whole")
    resumed = run_command("parts").stdout
    expect resumed.starts_with("=== Morning 2") and resumed.contains("[CONCEDED on")
  })
}

test "a file that isn't this game is refused, and left alone" with scenarios {
  with_game(() => {
    _ = run_command("game --seed 4", input: "a 5\n")
    good = read_file("game") else panic("it was saved")
    expect run_command("game --seed 5").stderr == "figtree: that file's game has the seed 4\n"
    for bad in [
      "",
      "shopping list",
      good.first_bytes(200),
      good.replace(`"letter":1`, `"letter":0`),
    ] {
      write_file("game", bad)
      refused = run_command("game", input: "rest\n")
      expect refused.exit_code == 2 and refused.stderr.contains("isn't a saved game")
      expect read_file("game") == bad
    }
  })
}

test "of two sittings at once, the later to move stops, and erases no concession" with scenarios {
  with_game(() => {
    _ = run_command("game --seed 4", input: "a 5\n")
    stale = start_command("game", has_terminal: true)
    expect becomes_true(1s, () => stale.terminal_output().contains("You have 3 breaths"))
    expect run_command("game", input: "concede b\n").exit_code == 0
    stale.type_text("7\n")
    expect stale.wait_for_exit(1s) == 1
    expect run_command("game", input: "concessions\n").stdout.contains("Morning 1: you gave up")
  })
}

test "a sitting that only looks, or is refused, leaves another's moves in the file" with scenarios {
  with_game(() => {
    _ = run_command("game --seed 4", input: "a 5\n")
    stale = start_command("game", has_terminal: true)
    expect becomes_true(1s, () => stale.terminal_output().contains("You have 3 breaths"))
    expect run_command("game", input: "concede b\n").exit_code == 0
    saved = read_file("game")
    stale.type_text("list\nhint\nsloth\nconcede a\nnext\nquit\n")
    expect stale.wait_for_exit(1s) == 0 and read_file("game") == saved
  })
}

test "whatever fails, a concession is saved whole or not at all" with scenarios {
  with_game(() => {
    _ = run_command("game --seed 4", input: "a 5\n")
    check_all_or_nothing("game", input: "concede b\n", reads: ["game"])
  })
}

test "a concession that can't be saved is never shown, and the game stops with 1" with scenarios {
  with_game(() => {
    _ = run_command("game --seed 4", input: "a 5\n")
    saved = read_file("game")
    sitting = start_command("game", has_terminal: true)
    expect becomes_true(1s, () => sitting.terminal_output().contains("You have 3 breaths"))
    main_host().edit_disk((edit disk) => { disk.free_bytes = 0 })
    sitting.type_text("concede b\n")
    expect sitting.wait_for_exit(1s) == 1
    expect not sitting.terminal_output().contains("I concede") and read_file("game") == saved
  })
}

test "a file that can't be read stops the game with 1, and no new game replaces it" with scenarios {
  with_game(() => {
    _ = run_command("game --seed 4", input: "a 5\nconcede b\n")
    saved = read_file("game")
    main_host().edit_disk((edit disk) => { disk.denied = ["game"] })
    refused = run_command("game", input: "rest\n")
    expect refused.exit_code == 1 and refused.stdout == ""
    main_host().edit_disk((edit disk) => disk.denied.clear())
    expect read_file("game") == saved
  })
}

test "the README's example" with scenarios {
  with_game(() => {
    expect run_command("--seed 4", input: "attack A with 6\n").stdout.contains("""
      Howler:  HOO-HOO-HOOO! The tree is ours! On Friday we made the first visit to
               the tree. The coati glimpsed it.
               [A is his title to the tree.]
      Sloth:   Only his A stands. As things are, the tree is theirs.
      -- You have 4 breaths, and he has 3. Claim, attack, concede, share or rest.
      You:     The coati, of all creatures! On Friday the coati slept from dawn to
               dusk. The iguana heard of it.
               [B attacks the witness of his A. His A is knocked down.]
      Howler:  You thought A was down? Who believes the iguana? On Friday the iguana
               slept from dawn to dusk. The macaw glimpsed it.
               [C attacks the witness of your B. Your B is knocked down. His A is
               rescued.]
      Sloth:   His A and his C stand. As things are, the tree is theirs.
      -- You have 3 breaths, and he has 2. Claim, attack, concede, share or rest.
      """)
  })
}

test "a season shows its figs before each prompt, and after the tally" with scenarios {
  with_game(() => {
    played = run_command("--season --seed 4", input: "rest\nfigs\n").stdout
    expect played.contains("for the rules.\n\nThis is a season of seven mornings.")
    expect played.contains("Figs: 15 on the tree, 0 yours, 0 theirs. Each troop needs 48.\n-- You")
    expect played.ends_with("""
      Mornings so far: 0 yours, 1 theirs, 0 shared.
      Monday: 16 figs. You 0, they 15, bats 1, sloth 0.
      Figs: 0 on the tree, 0 yours, 15 theirs. Each troop needs 48.
      -- Type next for another dawn, or quit.
      Monday: 16 figs. You 0, they 15, bats 1, sloth 0.
      Tuesday: 20 figs.
      Wednesday: 24 figs.
      Thursday: 32 figs.
      Friday: 28 figs.
      Saturday: 24 figs.
      Sunday: 16 figs.
      Figs: 0 on the tree, 0 yours, 15 theirs. Each troop needs 48.
      -- Type next for another dawn, or quit.
      The sloth is already asleep. This was history 4.

      """)
  })
}

test "a saved season goes on as a season, with or without the option" with scenarios {
  with_game(() => {
    _ = run_command("whole --season --seed 4", input: first_morning)
    _ = run_command("parts --season --seed 4")
    arguments = each("parts", "parts --season")
    for line in first_morning.lines() {
      expect run_command(arguments, input: line).stdout.contains("Each troop needs 48.")
    }

    expect read_file("parts") == read_file("whole")
  })
}

test "--season refuses an endless game, and a damaged season is refused too" with scenarios {
  with_game(() => {
    _ = run_command("endless --seed 4")
    _ = run_command("damaged --season --seed 4", input: "rest\n")
    good = read_file("damaged") else panic("it was saved")
    write_file("damaged", good.replace(`"howlers":15`, `"howlers":14`))
    (name, reason) = each(("endless", "not a season"), ("damaged", "isn't a saved game"))
    saved = read_file(name)
    refused = run_command("{name} --season", input: "rest\n")
    expect refused.exit_code == 2 and refused.stdout == "" and refused.stderr.contains(reason)
    expect read_file(name) == saved
  })
}

test "two sittings that end the same morning pay it once" with scenarios {
  with_game(() => {
    _ = run_command("game --season --seed 4")
    stale = start_command("game", has_terminal: true)
    expect becomes_true(1s, () => stale.terminal_output().contains("You have 4 breaths"))
    expect run_command("game", input: "rest\n").exit_code == 0
    stale.type_text("rest\n")
    expect stale.wait_for_exit(1s) == 1
    expect run_command("game").stdout.contains("Figs: 0 on the tree, 0 yours, 15 theirs.")
  })
}

test "whatever fails, a morning's end and its figs are saved together" with scenarios {
  with_game(() => {
    _ = run_command("game --season --seed 4")
    check_all_or_nothing("game", input: "rest\n", reads: ["game"])
  })
}

test "after an undo, the file is that of a game without the move" with scenarios {
  with_game(() => {
    options = each("--seed 4", "--season --seed 4")
    _ = run_command("straight {options}", input: "a 5\n")
    _ = run_command("slipped {options}", input: "a 5\n7\nundo\n")
    expect read_file("slipped") == read_file("straight")
  })
}

test "an undo in one of two sittings erases no concession of the other's" with scenarios {
  with_game(() => {
    stale = start_command("game --seed 4", has_terminal: true)
    stale.type_text("a 5\n")
    expect becomes_true(1s, () => stale.terminal_output().contains("You have 3 breaths"))
    expect run_command("game", input: "concede b\n").exit_code == 0
    saved = read_file("game")
    stale.type_text("undo\n")
    expect stale.wait_for_exit(1s) == 1 and read_file("game") == saved
    expect not stale.terminal_output().contains("taken back")
  })
}

test "an undo that can't be saved is never shown, and the game stops with 1" with scenarios {
  with_game(() => {
    sitting = start_command("game --seed 4", has_terminal: true)
    sitting.type_text("a 5\n")
    expect becomes_true(1s, () => sitting.terminal_output().contains("You have 3 breaths"))
    saved = read_file("game")
    main_host().edit_disk((edit disk) => { disk.free_bytes = 0 })
    sitting.type_text("undo\n")
    expect sitting.wait_for_exit(1s) == 1
    expect not sitting.terminal_output().contains("taken back") and read_file("game") == saved
  })
}
