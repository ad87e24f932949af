// Runs the real main on a simulated machine, as save_file.tests and golden.tests also do.
import server/scenarios { HostProcess, becomes_true, run_command, start_command }

pub fn with_game(scene: fn()) { scenarios.run(main, autostart: false, scene) }

// Starts the program at a terminal, types into it, and waits for a prompt that gives the player
// this many breaths.
pub fn sit_down(arguments: Str, breaths: Int, typed: Str = "") -> HostProcess {
  process = start_command(arguments, has_terminal: true)
  process.type_text(typed)
  expect becomes_true(1s, () => process.terminal_output().contains("You have {breaths} breaths,"))
  process
}

test "a silent player loses two mornings, and the rest of the input is left after quit"
    with scenarios {
  with_game(() => {
    played = run_command("--seed 1", input: "rest\nnext\nrest\nquit\nnext\n")
    expect played.exit_code == 0 and played.stderr == ""
    expect played.stdout.contains("=== Morning 2, Tuesday ===")
    expect played.stdout.ends_with("""
      Mornings so far: 0 yours, 2 theirs, 0 shared.
      -- Type next for another dawn, or quit.
      The sloth is already asleep. This was history 1.

      """)
  })
}

test "each line is answered before the next is read" with scenarios {
  with_game(() => {
    process = sit_down("--seed 1", breaths: 4)
    process.type_text("concede a\n")
    expect becomes_true(1s, () => process.terminal_output().contains("A is his claim."))
    process.type_text("quit\n")
    expect process.wait_for_exit(1s) == 0
  })
}

test "a game with no seed names the one that plays it again" with scenarios {
  with_game(() => {
    first = run_command("")
    seed = first.stdout.words().last() else panic("it prints something")
    expect run_command("--seed {seed.trim_suffix(".")}") == first
  })
}

test "bytes that aren't text are only a bad command" with scenarios {
  with_game(() => {
    played = run_command("--seed 1", input: [0xff, 0, 0x1b, '\r', '\n'])
    expect played.exit_code == 0 and played.stdout.contains("The sloth blinks slowly.")
  })
}

test "--help mentions --season" with scenarios {
  with_game(() => { expect run_command("--help").stdout.contains("--season") })
}

test "a bad option exits with 2" with scenarios {
  with_game(() => { expect run_command("--seed fig").exit_code == 2 })
}

test "one exchange can knock his title down and rescue it" with scenarios {
  with_game(() => {
    expect run_command("--seed 4", input: "attack A with 6\n").stdout.contains("""
      Howler:  HOO-HOO-HOOO! The tree is ours! On Friday we made the first visit to
               the tree. The coati glimpsed it.
               [A is his title to the tree.]
      Sloth:   Only his A stands. As things are, the tree is theirs.
      -- You have 4 breaths, and he has 3. Claim, attack, concede, share or rest.
      You:     The coati, of all creatures! On Friday the coati slept from dawn to
               dusk. The iguana heard of it.
               [B attacks the witness of his A. His A is knocked down.]
      Howler:  You thought A was down? Who believes the iguana? On Friday the iguana
               slept from dawn to dusk. The macaw glimpsed it.
               [C attacks the witness of your B. Your B is knocked down. His A is
               rescued.]
      Sloth:   His A and his C stand. As things are, the tree is theirs.
      -- You have 3 breaths, and he has 2. Claim, attack, concede, share or rest.
      """)
  })
}

test "a season shows its figs before each prompt, and after the tally" with scenarios {
  with_game(() => {
    played = run_command("--season --seed 4", input: "rest\nfigs\n").stdout
    expect played.contains("for the rules.\n\nThis is a season of seven mornings.")
    expect played.contains("Figs: 15 on the tree, 0 yours, 0 theirs. Each troop needs 48.\n-- You")
    expect played.ends_with("""
      Mornings so far: 0 yours, 1 theirs, 0 shared.
      Monday: 16 figs. You 0, they 15, bats 1, sloth 0.
      Figs: 0 on the tree, 0 yours, 15 theirs. Each troop needs 48.
      -- Type next for another dawn, or quit.
      Monday: 16 figs. You 0, they 15, bats 1, sloth 0.
      Tuesday: 20 figs.
      Wednesday: 24 figs.
      Thursday: 32 figs.
      Friday: 28 figs.
      Saturday: 24 figs.
      Sunday: 16 figs.
      Figs: 0 on the tree, 0 yours, 15 theirs. Each troop needs 48.
      -- Type next for another dawn, or quit.
      The sloth is already asleep. This was history 4.

      """)
  })
}
