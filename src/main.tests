// These tests run the real main on a simulated machine.
import server/scenarios { becomes_true, run_command, start_command }

fn with_game(scene: fn()) { scenarios.run(main, autostart: false, scene) }

test "a silent player loses two mornings, and the rest of the input is left after quit"
    with scenarios {
  with_game(() => {
    played = run_command("--seed 1", input: "rest\nnext\nrest\nquit\nnext\n")
    expect played.exit_code == 0 and played.stderr == ""
    expect played.stdout.contains("=== Morning 2, Tuesday ===")
    expect played.stdout.ends_with("""
      Mornings so far: 0 yours, 2 theirs, 0 shared.
      -- Type next for another dawn, or quit.
      The sloth is already asleep. This was history 1.

      """)
  })
}

test "each line is answered before the next is read" with scenarios {
  with_game(() => {
    process = start_command("--seed 1", has_terminal: true)
    expect becomes_true(1s, () => process.terminal_output().contains("You have 4 breaths,"))
    process.type_text("concede a\n")
    expect becomes_true(1s, () => process.terminal_output().contains("A is his claim."))
    process.type_text("quit\n")
    expect process.wait_for_exit(1s) == 0
  })
}

test "a game with no seed names the one that plays it again" with scenarios {
  with_game(() => {
    first = run_command("")
    seed = first.stdout.words().last() else panic("it prints something")
    expect run_command("--seed {seed.trim_suffix(".")}") == first
  })
}

test "bytes that aren't text are only a bad command" with scenarios {
  with_game(() => {
    played = run_command("--seed 1", input: [0xff, 0, 0x1b, '\r', '\n'])
    expect played.exit_code == 0 and played.stdout.contains("The sloth blinks slowly.")
  })
}

test "a bad option exits with 2" with scenarios {
  with_game(() => { expect run_command("--seed fig").exit_code == 2 })
}
