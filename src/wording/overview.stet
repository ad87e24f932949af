// Tells the player how things stand: the lists of reports and concessions, and the prompt.
import ../game { Game }
import ../history { Report }
import ./harvest
import ./prose { letter_name, paragraph, weekday }
import ./sloth

pub fn heading(current: Game) -> Text {
  morning = current.court.morning()
  "=== Morning {morning}, {weekday(morning)} ===\n"
}

// Lists the player's reports by number.
pub fn reports(current: Game) -> Text {
  var text = "What your troop has been told (* is a title to the tree):\n"
  for at, report in current.reports_of(:capuchins) {
    label = "{"{at + 1}".pad_start(3)}{if report.is_title() { "*" } else { " " }} "
    text.add(paragraph("{prose.noted(report)} {record_of(current, report)}", label))
  }

  text
}

fn record_of(current: Game, report: Report) -> Text {
  if current.court.claims.first_where(made => made.report == report) is some(made) {
    return "[said as {letter_name(made.letter)}]"
  }

  if current.court.concession_of(report) is some(concession) {
    lead = if concession.event == report.event { "" } else { "rests on what you " }
    return "[{lead}CONCEDED on {weekday(concession.morning)}]"
  }

  memory = current.memory_of(report) else return ""
  "[{sloth.fate_name(memory.fate)} on {weekday(memory.morning)}]"
}

// Reminds a returning player of how things stand.
pub fn recap(current: Game) -> Text {
  "{heading(current)}{reports(current)}\n{sloth.summary(current.court)}{prompt(current)}"
}

// Says what the player can do now, as a whole line. In a season, the figs come before it.
pub fn prompt(current: Game) -> Text {
  season = current.season else return next_step(current)
  harvest.score(season, current.court)
    + if season.is_over() {
      "-- The season is over. {harvest.outcome(season)} Type quit.\n"
    } else {
      next_step(current)
    }
}

fn next_step(current: Game) -> Text {
  if current.court.ruling is not none { return "-- Type next for another dawn, or quit.\n" }
  yours = current.court.breath_of(:capuchins)
  his = current.court.breath_of(:howlers)
  choices = if yours > 0 {
    "Claim, attack, concede, share or rest."
  } else {
    "Concede, share or rest."
  }

  "-- You have {yours.with_noun("breath", "breaths")}, and he has {his}. {choices}\n"
}

pub fn concessions(current: Game) -> Text {
  if current.court.concessions.is_empty() { return "Nobody has conceded anything yet.\n" }
  var text = ""
  for concession in current.court.concessions {
    who = if concession.troop == :howlers { "he" } else { "you" }
    event = concession.event
    day = prose.past_day(event.day, today: current.court.morning())
    text.add(
      paragraph(
        "{who} gave up saying that on {day} {prose.deed_text(event, none)}.",
        "Morning {concession.morning}: ",
      )
    )
  }

  text
}
