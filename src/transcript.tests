// Types whole games, and checks the lines that the player reads against the listener's own judging.
// Only the scenery and the rhetoric go unchecked.
import random
import ./debate { Claim, Fate, Verdict }
import ./driver { begin, opening, reply }
import ./game { Action, Game, Happening }
import ./history { Report, Troop }
import ./listener { Listener }
import ./plain
import ./player
import ./wording/overview
import ./wording/prose { capitalized, letter_name, listed, weekday }

// Expects the text to have each of these passages in turn, however its lines are broken, and to end
// with the last.
fn expect_passages(text: Str, passages: [Text]) {
  var unread = text.words().list().join(" ")
  for passage in passages {
    expect unread.contains(passage)
    unread = unread.cut_text(passage).1 else panic("it's there")
  }

  expect unread == ""
}

table fate_word(fate: Fate) -> Str {
  :stands       => "standing"
  :rescued      => "rescued"
  :knocked_down => "knocked down"
  :undecided    => "undecided"
}

fn whose(made: Claim) -> Text {
  if made.report.troop == :howlers { "his" } else { "your" }
}

fn named(made: Claim) -> Text { "{whose(made)} {letter_name(made.letter)}" }

fn letters(claims: [Claim]) -> Text { listed(claims.map(made => letter_name(made.letter))) }

fn angle(from: Claim, target: Claim) -> Text {
  (from.report.angle_on(target.report) else panic("it's an attack")).name
}

// Returns what the note under a claim says that it is. How it was told doesn't make it a title.
fn roles(made: Claim, target: Claim?) -> Text {
  var found = List<Text>()
  if made.report.is_title() { found.push("is {whose(made)} title to the tree") }
  if target is some(opposed) {
    found.push("attacks the {angle(made, opposed)} of {named(opposed)}")
  }

  found.join(", and ")
}

fn fate(heard: Listener, made: Claim) -> Fate? {
  heard.fates()[try heard.said.find_where(other => other.letter == made.letter)]
}

fn with_fates(heard: Listener, fates: [Fate]) -> List<Claim> {
  heard.said.filter(made => fates.any(wanted => fate(heard, made) == wanted))
}

// Returns the undecided claims that lead to this one by attacks, and that it leads back to.
fn circle_of(heard: Listener, member: Claim) -> List<Claim> {
  open = with_fates(heard, [:undecided])
  var ahead = List<Claim>(), behind = List<Claim>()
  for _ in open {
    ahead = open.filter(to => (ahead + [member]).any(from => from.report.attacks(to.report)))
    behind = open.filter(from => (behind + [member]).any(to => from.report.attacks(to.report)))
  }

  ahead.filter(made => behind.has(made))
}

fn effects(before: Listener, after: Listener) -> Text {
  var text = ""
  for now in [Fate.knocked_down, :undecided, :rescued, :stands] {
    changed = with_fates(after, [now]).filter(made => (fate(before, made) else :stands) != now)
    if changed.is_empty() { continue }
    verb = if changed.size == 1 { "is" } else { "are" }
    text.add(" {capitalized(listed(changed.map(named)))} {verb} {fate_word(now)}.")
  }

  text
}

// Returns how the howler begins an attack, which shows what he remembers.
fn taunt(before: Listener, after: Listener, target: Claim) -> Text {
  name = letter_name(target.letter)
  if before.fell.has(target.letter) { return "I saw {name} fall once" }
  if before.memories.last_where(memory => memory.report == target.report) is some(memory) {
    words = match memory.fate {
      :stands => "That stood on"
      :rescued => "You had to rescue that on"
      :knocked_down => "That again? It was knocked down on"
      :undecided => "We went round and round that on"
    }

    return "{words} {weekday(memory.morning)}"
  }

  saved = with_fates(after, [:rescued])
    .filter(made => made.report.troop == :howlers and fate(before, made) != :rescued)
  if not saved.is_empty() { return "You thought {letters(saved[..1])} was down?" }
  "{name} {["hangs by a rumor", "rests on a glimpse", "looks sturdy"][Int(target.report.evidence)]}"
}

fn brief(heard: Listener) -> Text {
  standing = with_fates(heard, [:stands, :rescued]).map(named)
  var text = match standing {
    [] => "Sloth: Nothing stands."
    [only] => "Sloth: Only {only} stands."
    else => "Sloth: {capitalized(listed(standing))} stand."
  }

  open = with_fates(heard, [:undecided])
  for made in open.filter(made => circle_of(heard, made).first() == made) {
    text.add(" {letters(circle_of(heard, made))} merely circle, and are undecided.")
  }

  waiting = open.filter(made => circle_of(heard, made).is_empty())
  if not waiting.is_empty() { text.add(" That leaves {letters(waiting)} undecided too.") }
  text + match plain.verdict(heard.reports()) {
    :won(:capuchins) => " As things are, the tree is yours."
    :won(:howlers) => " As things are, the tree is theirs."
    :sharing => " As things are, you would share."
  }
}

fn attackers(heard: Listener, target: Claim, fates: [Fate]) -> List<Claim> {
  with_fates(heard, fates).filter(from => from.report.attacks(target.report))
}

fn hits(heard: Listener, target: Claim, fates: [Fate]) -> Text {
  listed(attackers(heard, target, fates)
    .map(from => { "{letters([from])} attacks its {angle(from, target)}" }))
}

fn reason(heard: Listener, made: Claim) -> Text {
  if fate(heard, made) == :knocked_down { return hits(heard, made, [:stands, :rescued]) }
  if fate(heard, made) == :undecided {
    others = circle_of(heard, made).filter(other => other != made)
    if not others.is_empty() { return "It goes round in a circle with {letters(others)}" }
    return "{hits(heard, made, [:undecided])}, and that hangs on a circle"
  }

  beaten = attackers(heard, made, Fate.all).map(from => {
    "{letters([from])} is beaten by {letters(attackers(heard, from, [:stands, :rescued]))}"
  })

  if beaten.is_empty() { "Nothing attacks it" } else { listed(beaten) }
}

fn in_full(heard: Listener) -> Text {
  var text = ""
  for at, now in heard.fates() {
    made = heard.said[at]
    kind = if made.report.is_title() { "title" } else { "attack" }
    text.add("{letters([made])} {capitalized(whose(made))} {kind}, {fate_word(now).upper_ascii()}.")
    text.add(" {reason(heard, made)}. {prose.noted(made.report)} ")
  }

  text
}

fn ruling(heard: Listener, is_truce: Bool) -> Text {
  if is_truce {
    return "Sloth: Agreed? Then I needn't think. Both troops eat today."
  }

  match plain.verdict(heard.reports()) {
    :won(:capuchins) =>
      "Sloth: You have a title that stands... and they have none. Sloth: The capuchins eat today."
    :won(:howlers) =>
      "Sloth: They have a title that stands... and you have none. Sloth: The howlers eat today."
    :sharing => {
      grounds = if plain.standing_among(heard.reports()).any(report => report.is_title()) {
        "Each troop has a title that stands... so neither may bar the other."
      } else {
        "All that noise... and no title stands. Nobody may bar anybody."
      }

      "Sloth: {grounds} Sloth: Both troops eat today."
    }
  }
}

fn hindsight(heard: Listener, current: Game) -> Text {
  reports = current.reports_of(:capuchins) + current.reports_of(:howlers)
  match plain.verdict(reports.filter(report => not heard.has_conceded(report))) {
    :won(:capuchins) => "Sloth: Had every story been told... the tree would be yours."
    :won(:howlers) => "Sloth: Had every story been told... the tree would be theirs."
    :sharing => "Sloth: Had every story been told... only sharing would be defensible."
  }
}

fn tally(heard: Listener) -> Text {
  counts = [Verdict.won(:capuchins), :won(:howlers), :sharing].map(
    verdict => heard.verdicts.count(other => other == verdict)
  )
  "Mornings so far: {counts[0]} yours, {counts[1]} theirs, {counts[2]} shared."
}

fn prompt(heard: Listener, current: Game) -> Text {
  if heard.verdicts.size == current.court.morning() {
    return "-- Type next for another dawn, or quit."
  }

  left = Troop.all.map(troop => 4 - heard.reports().count(report => report.troop == troop))
  choices = if left[0] > 0 { "Claim, attack, concede" } else { "Concede" }
  "-- You have {left[0].with_noun("breath", "breaths")}, and he has {left[1]}. {choices}, share or rest."
}

// Returns the player's numbered reports at dawn.
fn listing(heard: Listener, current: Game) -> Text {
  var text = "(* is a title to the tree):"
  ours = current.court.concessions.filter(one => one.troop == :capuchins)
  for at, report in current.reports_of(:capuchins) {
    text.add(" {at + 1}{if report.is_title() { "*" } else { "" }} {prose.noted(report)}")
    if ours.first_where(one => plain.relies_on(report.event, one.event)) is some(one) {
      lead = if one.event == report.event { "" } else { "rests on what you " }
      text.add(" [{lead}CONCEDED on {weekday(one.morning)}]")
    } else if heard.memories.last_where(memory => memory.report == report) is some(memory) {
      text.add(" [{fate_word(memory.fate)} on {weekday(memory.morning)}]")
    }
  }

  text
}

fn closing(heard: Listener, current: Game, is_truce: Bool) -> Text {
  "sums up. {in_full(heard)}{ruling(heard, is_truce)} {hindsight(heard, current)} {tally(heard)}"
}

const offer = "You: There are figs enough for both of us. Shall we share?"

// Hears one happening, and returns the passages that have to tell of it.
fn passages_for(edit heard: Listener, happening: Happening, current: Game) -> List<Text> {
  before = copy heard
  heard.hear(happening)
  match happening {
    :dawn => ["=== Morning {heard.verdicts.size + 1},", listing(heard, current)]
    :claimed(made, target, _) => {
      lead = if target is some(opposed) { taunt(before, heard, opposed) } else { "" }
      [
        if made.report.troop == :howlers { "Howler: {lead}" } else { "You: " },
        "{prose.spoken(made.report)} [{letters([made])} {roles(made, target)}.{effects(before, heard)}]",
      ]
    }
    :conceded(made, _) => {
      (speaker, bound) = if made.report.troop == :howlers {
        ("Howler", "He")
      } else {
        ("You", "You")
      }

      [
        "{speaker}: ",
        " {letters([made])}",
        "[{bound} may never rely on it again.{effects(before, heard)}]",
      ]
    }
    :howler_silent => ["[The howler "]
    :truce_offered(false) => ["{offer} Howler: Share? I can smell victory"]
    :truce_offered(true) => {
      is_beaten = plain.verdict(heard.reports()) == :won(:capuchins)
      answer = if is_beaten { "When you had me beaten?" } else { "Hrrmph. The sunny side" }
      ["{offer} Howler: {answer}", closing(heard, current, is_truce: true)]
    }
    :bargained(asked, left, price, is_accepted) => {
      terms = "You: We'll take {asked} of the {left} figs, and leave you {left - asked}."
      if not is_accepted {
        return ["{terms} Howler: Never! I'll take no fewer than {price}."]
      }

      ["{terms} Howler: Done!", closing(heard, current, is_truce: true)]
    }
    :ruled(_) => [closing(heard, current, is_truce: false)]
  }
}

fn typed(action: Action) -> Text {
  match action {
    :tell(number, none) => "claim {number}"
    :tell(number, some(letter)) => "attack {letter_name(letter)} with {number}"
    :concede(letter) => "concede {letter_name(letter)}"
    :rest => "rest"
    :offer_truce => "share"
    :ask_for_figs(asked) => "share {asked}"
    :next_morning => "next"
  }
}

// Returns all that the player read.
fn read_game(seed: Int, actions: Int) -> Text {
  var rng = random.new(seed), heard = Listener {}, transcript = ""
  var sitting = begin(seed)
  for happening in opening(seed) { heard.hear(happening) }
  for _ in 0..actions {
    action = player.any_action(sitting.game, edit rng)
    var twin = copy sitting.game
    happenings = twin.play(action) catch _ { [] }
    printed = reply(edit sitting, typed(action))
    current = copy sitting.game
    expect current == twin

    var passages = List<Text>()
    for happening in happenings {
      passages.append(passages_for(edit heard, happening, current))
    }

    is_over = current.court.ruling is not none
    if not is_over and not happenings.is_empty() { passages.push(brief(heard)) }
    expect_passages(printed, passages + [prompt(heard, current)])
    transcript.add(printed)

    // The sloth sums up in the same way when he's asked, and for a player who comes back.
    conclusion = if is_over { ruling(heard, current.court.is_truce) } else { brief(heard) }
    summary = "{in_full(heard)}{conclusion} {tally(heard)} {prompt(heard, current)}"
    expect_passages(reply(edit sitting, "sloth"), [summary])
    expect_passages(overview.recap(current), [summary])
  }

  transcript.words().list().join(" ")
}

test "what the player reads is what the listener would say" (seed: Int) { _ = read_game(seed, 40) }

test "random games print every kind of ruling and memory, and hindsight that contradicts a ruling" {
  transcript = List.filled_by(6, seed => read_game(seed, 300)).join(" ")
  for passage in [
    "The capuchins eat today.",
    "The howlers eat today. Sloth: Had every story been told... the tree would be yours.",
    "Both troops eat today. Sloth: Had every story been told... the tree would be theirs.",
    "Each troop has a title",
    "no title stands",
    "Agreed?",
    "is his title to the tree, and attacks",
    "is your title to the tree, and attacks",
    "merely circle",
    "That leaves",
    "I saw",
    "That stood on",
    "You had to rescue",
    "That again?",
    "We went round",
    "You thought",
    "[He may never rely",
    "[CONCEDED on",
  ] {
    expect transcript.contains(passage)
  }
}
