// Tells the player what has just happened.
import ../debate { Claim, Fate }
import ../fates { Change }
import ../game { Game, Happening }
import ../history { Angle, Report, Troop }
import ./harvest
import ./overview
import ./prose { capitalized, claim_name, letter_name, one_of, paragraph, weekday }
import ./sloth

// `current` is the game after all of these have happened.
pub fn narrate(current: Game, happenings: [Happening]) -> Text {
  var text = ""
  for happening in happenings {
    text.add(match happening {
      :dawn => dawn(current)
      :claimed(made, target, changes) => claimed(current, made, target, changes)
      :conceded(made, changes) => conceded(made, changes)
      :howler_silent => stage_note(one_of(silences, current.court.claims.size))
      :truce_offered(is_accepted) => truce(current, is_accepted)
      :bargained(asked, left, price, is_accepted) =>
        bargain(current, asked, left, price, is_accepted)
      :ruled(_) => closing(current)
    })
  }

  if current.court.ruling is none { text.add(sloth.brief(current.court)) }
  text
}

pub fn taken_back(current: Game) -> Text {
  "The sloth wasn't listening anyway. Your last move is taken back.\n" + sloth.brief(current.court)
}

pub fn farewell(current: Game) -> Text {
  "The sloth is already asleep. This was history {current.seed}.\n"
}

const scenes = [
  "Mist lifts off the canopy. Something very loud clears its throat.",
  "Rain drips from leaf to leaf. The sloth opens one eye.",
  "The figs have ripened overnight, and everybody knows it.",
  "A red sun climbs the ridge. The branches across the gap are already shaking.",
  "The frogs fall quiet. The sloth has moved nearly a yard since yesterday.",
]

const silences = [
  "The howler swells his throat, thinks better of it, and scratches himself.",
  "The howler takes a sudden interest in a leaf.",
  "The howler grumbles, but has nothing to add.",
]

fn dawn(current: Game) -> Text {
  scene = one_of(scenes, current.court.morning() - 1)
  "{overview.heading(current)}{scene}\n\n{overview.reports(current)}\n"
}

fn speech(troop: Troop, words: Str) -> Text {
  paragraph(words, if troop == :howlers { "Howler:  " } else { "You:     " })
}

fn stage_note(words: Str) -> Text { paragraph("[{words}]", "         ") }

fn claimed(current: Game, made: Claim, target: Claim?, changes: [Change]) -> Text {
  words = "{lead_in(current, made, target, changes)} {prose.spoken(made.report)}"
  note = "{letter_name(made.letter)} {purpose(made.report, target)}.{effects(changes)}"
  speech(made.report.troop, words) + stage_note(note)
}

// Returns what's said before the report itself. Only the howler taunts.
fn lead_in(current: Game, made: Claim, target: Claim?, changes: [Change]) -> Text {
  // The troops mostly take turns, so each gets every other letter. Without the halving, a troop
  // that has two phrases to choose from would use the same one all morning.
  variation = made.letter / 2 + current.court.morning()
  opposed = target else return boast(made, variation)
  protest = objection(angle_of(made.report, opposed), opposed.report, variation)
  match made.report.troop {
    :capuchins => protest
    :howlers => "{taunt(current, opposed, changes)} {protest}"
  }
}

// Says what a claim is, for the note under it. A title is called one however it was told.
fn purpose(report: Report, target: Claim?) -> Text {
  title = "is {prose.owner(report.troop)} title to the tree"
  opposed = target else return title
  attack = "attacks the {angle_of(report, opposed).name} of {claim_name(opposed)}"
  if report.is_title() { "{title}, and {attack}" } else { attack }
}

fn angle_of(report: Report, target: Claim) -> Angle {
  report.angle_on(target.report) else panic("a claim attacks its target")
}

fn boast(made: Claim, variation: Int) -> Text {
  if made.report.troop == :capuchins {
    one_of(["The figs are ours.", "We have a right to this tree.", "Move over."], variation)
  } else if made.letter == 0 {
    one_of(
      ["Paws OFF our figs!", "HOO-HOO-HOOO! The tree is ours!", "Go home, little monkeys!"],
      variation,
    )
  } else {
    one_of(
      ["Never mind all that. We have another right!", "I have more where that came from!"],
      variation,
    )
  }
}

fn objection(angle: Angle, opposed: Report, variation: Int) -> Text {
  witness = opposed.witness.name
  match angle {
    :fact => one_of(["That never happened!", "Not so!", "It can't be true."], variation)
    :witness =>
      one_of(["Who believes the {witness}?", "The {witness}, of all creatures!"], variation)
    :relevance => one_of(
      ["And what of it?", "True or not, it doesn't count.", "You've left out the rest."],
      variation,
    )
  }
}

// The howler shows that he remembers how the target has fared, today or on an earlier morning.
fn taunt(current: Game, target: Claim, changes: [Change]) -> Text {
  name = letter_name(target.letter)
  if target.has_fallen { return "I saw {name} fall once, and it can fall again." }
  if current.memory_of(target.report) is some(memory) {
    day = weekday(memory.morning)
    return match memory.fate {
      :stands => "That stood on {day}, and I have lain awake over it."
      :rescued => "You had to rescue that on {day}. I remember."
      :knocked_down => "That again? It was knocked down on {day}."
      :undecided => "We went round and round that on {day}."
    }
  }

  rescue =
    changes.first_where(change => change.made.report.troop == :howlers and change.now == :rescued)
  if rescue is some(change) {
    return "You thought {letter_name(change.made.letter)} was down?"
  }

  match target.report.evidence {
    :heard => "{name} hangs by a rumor."
    :glimpsed => "{name} rests on a glimpse."
    :saw => "{name} looks sturdy, but listen."
  }
}

// Returns a sentence for each new fate, with a space before each. It goes without saying that a new
// claim stands.
fn effects(changes: [Change]) -> Text {
  notable = changes.filter(change => change.was is not none or change.now != :stands)
  var text = ""
  for fate in [Fate.knocked_down, :undecided, :rescued, :stands] {
    names = notable.filter(change => change.now == fate).map(change => claim_name(change.made))
    if names.is_empty() { continue }
    verb = if names.size == 1 { "is" } else { "are" }
    text.add(" {capitalized(prose.listed(names))} {verb} {sloth.fate_name(fate)}.")
  }

  text
}

fn conceded(made: Claim, changes: [Change]) -> Text {
  troop = made.report.troop
  name = letter_name(made.letter)
  words = match troop {
    :capuchins => "I concede {name}."
    :howlers =>
      one_of(["Oh, have {name}, then. I never liked it.", "Hrrmph. I concede {name}."], made.letter)
  }

  bound = if troop == :howlers { "He" } else { "You" }
  speech(troop, words) + stage_note("{bound} may never rely on it again.{effects(changes)}")
}

fn truce(current: Game, is_accepted: Bool) -> Text {
  offer = speech(:capuchins, "There are figs enough for both of us. Shall we share?")
  if not is_accepted {
    return offer + speech(:howlers, "Share? I can smell victory from here!")
  }

  answer = if current.court.verdict() == :won(:capuchins) {
    "When you had me beaten? That is... annoyingly handsome of you. Yes."
  } else {
    "Hrrmph. The sunny side is ours, then."
  }

  offer + speech(:howlers, answer) + closing(current)
}

fn bargain(current: Game, asked: Int, left: Int, price: Int, is_accepted: Bool) -> Text {
  offer = speech(:capuchins, "We'll take {asked} of the {left} figs, and leave you {left - asked}.")
  if not is_accepted {
    return offer + speech(:howlers, "Never! I'll take no fewer than {price}.")
  }

  offer + speech(:howlers, "Done!") + closing(current)
}

fn closing(current: Game) -> Text {
  court = current.court
  summary = "\nThe sloth unhooks one arm, and sums up.\n{sloth.in_full(court)}\n"
  summary
    + sloth.ruling(court)
    + sloth.hindsight(current.verdict_if_all_told())
    + sloth.tally(court)
    + if current.season is some(season) { harvest.crop(season, court.morning()) } else { "" }
}
