// Puts reports, letters and days into words, and words into lines.
import unicode/wrapping
import ../debate { Claim, Letter }
import ../history { Event, Evidence, Report, Troop }

const line_width = 79

// Returns the text as whole lines. The first begins with the label, and the rest line up after it.
pub fn paragraph(text: Str, label: Str = "") -> Text {
  var lines = ""
  rows = wrapping.at_spaces(text, F64(line_width - label.size), word => F64(word.char_count()))
  for at, row in rows {
    lines.add(if at == 0 { "{label}{row}\n" } else { "{" ".repeat(label.size)}{row}\n" })
  }

  lines
}

pub fn capitalized(text: Str) -> Text {
  first = text.first_bytes(1)
  first.upper_ascii() + text[first.size..]
}

// Joins items as in "A, B and C".
pub fn listed(items: [Text]) -> Text {
  if items.size <= 1 { return items.join("") }
  "{items[..items.size - 1].join(", ")} and {items[items.size - 1]}"
}

// Returns a variation that's always the same for the same number.
pub fn one_of(variations: [Str], number: Int) -> Text {
  variations[number.floor_mod(variations.size)]
}

// After Z come AA, AB and so on.
pub fn letter_name(letter: Letter) -> Text {
  last = "{Char(u8(65 + letter % 26))}"
  if letter < 26 { last } else { letter_name(letter / 26 - 1) + last }
}

// Names a claim to the player, as in "your B" or "his C".
pub fn claim_name(made: Claim) -> Text { "{owner(made.report.troop)} {letter_name(made.letter)}" }

pub table owner(troop: Troop) -> Str {
  :capuchins => "your"
  :howlers   => "his"
}

// A weekday alone only names a day within a week. For one that may be older, use `past_day`.
pub fn weekday(day: Int) -> Text {
  one_of(["Sunday", "Monday", "Tuesday", "Wednesday", "Thursday", "Friday", "Saturday"], day)
}

// Names a day in mid-sentence, as "Friday" or, from a week on, as "Friday, 8 days ago,".
pub fn past_day(day: Int, today: Int) -> Text {
  age = i128(today) - i128(day)  // A saved game's days can be any Int.
  if age < 7 { weekday(day) } else { "{weekday(day)}, {age} days ago," }
}

table knowledge(evidence: Evidence) -> Str {
  :heard    => "heard of it"
  :glimpsed => "glimpsed it"
  :saw      => "saw it"
}

pub fn source(report: Report) -> Text { "{report.witness.name} {knowledge(report.evidence)}" }

data Pronouns { subject: Str, object: Str, possessive: Str }

// With no speaker, it's the narrator or the sloth who is talking to the player.
fn pronouns(troop: Troop, speaker: Troop?) -> Pronouns {
  if troop == speaker {
    return Pronouns { subject: "we", object: "us", possessive: "our" }
  }

  if speaker is none and troop == :howlers {
    return Pronouns { subject: "they", object: "them", possessive: "their" }
  }

  Pronouns { subject: "you", object: "you", possessive: "your" }
}

const dangers = ["an eagle", "an ocelot", "a boa", "army ants", "a flood"]
const far_places = ["the salt lick", "the waterfall", "the far ridge"]
const bribes = ["beetles", "honey", "mangoes", "grubs"]

// Picks a detail that's the same whenever a deed is told, and differs between the troops. A day can
// be any Int, so its remainder is taken first, or adding the troop could overflow.
fn detail(choices: [Str], day: Int, troop: Troop) -> Text {
  one_of(choices, day.floor_mod(choices.size) + Int(troop))
}

// Says what happened. A deed and its answers share a word, such as "favor", "promise" or "bribe",
// so that the player can tell which answers which.
pub fn deed_text(event: Event, speaker: Troop?) -> Text {
  day = event.day
  match event.deed {
    :visit(troop) => "{pronouns(troop, speaker).subject} made the first visit to the tree"
    :favor(troop) => {
      (doer, other) = both(troop, speaker)
      danger = detail(dangers, day, troop)
      "{doer.subject} did {other.object} a favor by warning of {danger}"
    }
    :promise(troop) => {
      (owed, other) = both(troop, speaker)
      "{other.subject} promised {owed.object} the tree"
    }
    :away(troop) => {
      place = detail(far_places, day, troop)
      "{pronouns(troop, speaker).subject} were away all day, alone at {place}"
    }
    :nearby(troop) => "{pronouns(troop, speaker).subject} weren't away, but near the tree"
    :bare => "the tree was bare, and not worth a visit"
    :ripe => "the tree was heavy with figs"
    :repaid(troop) => {
      (owed, other) = both(troop, speaker)
      "{other.subject} repaid {owed.possessive} favor with nuts"
    }
    :cheated(troop) => "the nuts that repaid {pronouns(troop, speaker).possessive} favor were wormy"
    :waived(troop) => {
      (owed, other) = both(troop, speaker)
      "{owed.subject} let {other.object} off {other.possessive} promise"
    }
    :bullied(troop) => {
      (owed, other) = both(troop, speaker)
      "{other.subject} threw sticks at {owed.object} to be let off a promise"
    }
    :asleep(witness) => "the {witness.name} slept from dawn to dusk"
    :awake(witness) => "the {witness.name} never slept a wink"
    :bribed(witness, troop) => {
      "the {witness.name} took {pronouns(troop, speaker).possessive} bribe of {one_of(bribes, day)}"
    }
    :refunded(witness, troop) =>
      "the {witness.name} gave {pronouns(troop, speaker).possessive} bribe back"
    :lied(witness) => "the {witness.name} was caught telling a tall tale"
    :vindicated(witness) => "the {witness.name}'s tall tale turned out to be true"
  }
}

fn both(troop: Troop, speaker: Troop?) -> (Pronouns, Pronouns) {
  (pronouns(troop, speaker), pronouns(troop.other(), speaker))
}

// A report as its own troop says it aloud.
pub fn spoken(report: Report) -> Text {
  "On {weekday(report.event.day)} {deed_text(report.event, report.troop)}. The {source(report)}."
}

// A report as an entry in a list.
pub fn noted(report: Report) -> Text {
  "{weekday(report.event.day)[..3]}: {capitalized(deed_text(report.event, none))} ({source(report)})."
}
