// Plays whole seasons, and keeps the figs by the rules of README.md and NOTES.md, one fig at a
// time. It shares none of the game's counting, and checks the lines about figs that the player
// reads.
import json
import random
import ./driver { begin, opening, reply }
import ./game { Action, Game, Happening }
import ./listener { Listener }
import ./player
import ./sitting { Sitting }

const week: List<(Text, Int)> = [
  ("Monday", 16),
  ("Tuesday", 20),
  ("Wednesday", 24),
  ("Thursday", 32),
  ("Friday", 28),
  ("Saturday", 24),
  ("Sunday", 16),
]

data Ledger {
  on_tree: Int = 0,
  bats: Int = 0,
  yours: Int = 0,
  theirs: Int = 0,
  lines: List<Text> = [],  // One for each morning that has ended.
}

fn Ledger.pay(edit self, yours: Int, theirs: Int) {
  (day, crop) = week[@lines.size]
  sloth = @on_tree - yours - theirs
  @lines.push("{day}: {crop} figs. You {yours}, they {theirs}, bats {@bats}, sloth {sloth}.")
  @yours += yours
  @theirs += theirs
  @on_tree = 0
}

fn Ledger.hear(edit self, happening: Happening) {
  match happening {
    :dawn => {
      @on_tree = week[@lines.size].1
      @bats = 0
    }
    :claimed(_, _, _) => if @on_tree > 0 {
      @on_tree -= 1
      @bats += 1
    }
    :ruled(:won(:capuchins)) => @pay(@on_tree, 0)
    :ruled(:won(:howlers)) => @pay(0, @on_tree)
    :ruled(:sharing) | :truce_offered(true) => @pay(@on_tree / 2, @on_tree / 2)
    :bargained(asked, left, _, is_accepted) => {
      expect left == @on_tree and asked >= 1 and left - asked >= 1
      if is_accepted { @pay(asked, left - asked) }
    }
    :conceded(_, _) | :howler_silent | :truce_offered(false) => {}
  }
}

fn Ledger.score(self) -> Text {
  "Figs: {@on_tree} on the tree, {@yours} yours, {@theirs} theirs. Each troop needs 48."
}

fn Ledger.ending(self) -> Text {
  who = if @yours >= 48 {
    if @theirs >= 48 { "Both troops" } else { "Only your troop" }
  } else {
    if @theirs >= 48 { "Only their troop" } else { "Neither troop" }
  }

  "-- The season is over. {who} will last the dry months. Type quit."
}

// Expects `figs` to list all seven crops, and the prompt after it to agree with the ledger.
fn Ledger.check(self, edit sitting: Sitting) {
  shown = reply(edit sitting, "figs").lines()
  to_come = week[@lines.size..].map(((day, crop)) => "{day}: {crop} figs.")
  expect shown[..8].join("\n") == (@lines + to_come + [@score()]).join("\n")
  expect (shown[8] == @ending()) == (@lines.size == 7)
}

type Style = careless | quarrelsome | shrewd

// Concedes to keep claiming, which can strip the tree bare.
fn quarrelsome_action(current: Game, edit rng: random.Rng) -> Action? {
  if rng.choice(player.open_moves(current)) is some(move) { return move }
  own = current.court.claims.filter(made => made.report.troop == :capuchins)
  if current.court.ruling is not none or rng.below(8) == 0 { return none }
  :concede((try rng.choice(own)).letter)
}

// Tries each claim in secret, and makes the one that leaves the best verdict, until it's winning.
fn shrewd_action(current: Game) -> Action? {
  if current.court.verdict() == :won(:capuchins) { return none }
  player.open_moves(current).max_by(move => {
    var trial = copy current
    _ = trial.play(move) catch _ { panic("the move is open") }
    (trial.court.verdict() == :won(:capuchins), trial.court.verdict() == :sharing)
  })
}

fn next_action(current: Game, style: Style, edit rng: random.Rng) -> Action {
  planned: Action? = match style {
    :careless => none
    :quarrelsome => quarrelsome_action(current, edit rng)
    :shrewd => shrewd_action(current)
  }

  planned else player.any_action(current, edit rng)
}

// Returns the ledger once Sunday's figs have been divided.
fn play_season(seed: Int, style: Style) -> Ledger {
  var rng = random.new(seed), heard = Listener {}, ledger = Ledger {}
  var sitting = begin(seed, is_season: true)
  first_dawn = opening(seed, is_season: true)
  heard.follow(first_dawn, sitting.game.reports_of(:howlers))
  for happening in first_dawn { ledger.hear(happening) }
  while ledger.lines.size < 7 {
    action = next_action(sitting.game, style, edit rng)
    happenings = sitting.play(action) catch _ {
      expect not (action is :ask_for_figs(asked) and 1 <= asked < ledger.on_tree)
      continue
    }

    // The listener checks his price, and his answer to each offer.
    heard.follow(happenings, sitting.game.reports_of(:howlers))
    for happening in happenings { ledger.hear(happening) }
    ledger.check(edit sitting)
    expect sitting.game.is_sound()
  }

  expect json.decode_saved<Game>(json.encode(sitting.game)) == sitting.game
  ledger
}

test "a season's figs go where the ledger says" (seed: Int, style: Style) {
  _ = play_season(seed, style)
}

test "random seasons have a tree that's stripped bare, and each ending in which a troop lasts" {
  ledgers = Style.all.flat_map(style => List.filled_by(20, seed => play_season(seed, style)))
  for who in ["Both troops", "Only your troop", "Only their troop"] {
    expect ledgers.any(ledger => ledger.ending().contains(who))
  }

  expect ledgers.any(ledger => ledger.lines[0].ends_with("You 0, they 0, bats 16, sloth 0."))
}
