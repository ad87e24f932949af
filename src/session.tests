import random
import ./driver { begin, enter, reply }
import ./player
import ./wording/overview { prompt }
import ./wording/prose { letter_name, weekday }

fn any_line(edit rng: random.Rng) -> Text {
  letter = letter_name(rng.below(7))
  number = rng.below(14)
  match rng.below(13) {
    0 => "claim {number}"
    1 => "concede {letter}"
    2 => prose.one_of(["rest", "next", "share", "share {rng.below(9)}"], number)
    3 => prose.one_of(["list", "hint", "sloth", "concessions", "figs", "help", "", "eek"], number)
    4 => "undo"
    else => "attack {letter} with {number}"
  }
}

test "every reply is whole lines that fit a terminal, and ends with a prompt" (seed: Int) {
  var sitting = begin(seed, is_season: each(false, true)), rng = random.new(seed)
  for _ in 0..150 {
    text = reply(edit sitting, any_line(edit rng))
    expect text.ends_with("\n") and text.lines().all(line => line.size <= 80)
    expect text.lines().last()?.starts_with("-- ") == true
  }
}

test "a title that was conceded is refused the next morning" {
  var sitting = begin(1)
  reports = sitting.game.reports_of(:capuchins)
  at = reports.find_last_where(report => report.is_title()) else panic("there are titles")
  expect reply(edit sitting, "concessions").starts_with("Nobody has conceded anything yet.")
  _ = reply(edit sitting, "claim {at + 1}")
  expect reply(edit sitting, "concede b").contains("You may never rely on it again.")
  while sitting.game.court.ruling is none { _ = reply(edit sitting, "rest") }
  _ = reply(edit sitting, "next")

  now_at = sitting.game.reports_of(:capuchins).find(reports[at]) else panic("it hasn't faded yet")
  expect reply(edit sitting, "claim {now_at + 1}").contains("You conceded that on Monday")
  expect reply(edit sitting, "concessions").starts_with("Morning 1: you gave up saying that on")
}

test "a hint numbers the player's own reports, and shows nothing of the howler's" {
  var sitting = begin(4)
  expect reply(edit sitting, "hint").lines() == [
    "4 attacks the witness of A.",
    "5 attacks the relevance of A.",
    "6 attacks the witness of A.",
    "Titles that you could claim: 1, 2 and 7.",
    "-- You have 4 breaths, and he has 3. Claim, attack, concede, share or rest.",
  ]
}

test "a blank line only repeats the prompt" {
  var sitting = begin(4)
  expect reply(edit sitting, each("", "  ")) == prompt(sitting.game)
}

test "the sequel to a conceded favor is marked, and refused at once" {
  var sitting = begin(58)
  enter(edit sitting, ["claim 4", "concede b"])
  expect reply(edit sitting, "attack c with 6").starts_with("The howler hoots. That rests on")
  expect reply(edit sitting, "list").contains("[rests on what you CONCEDED on Monday]")
  expect not reply(edit sitting, "hint").contains("6 attacks")
}

test "after the ruling, a hint offers no moves" {
  var sitting = begin(4)
  _ = reply(edit sitting, "rest")
  expect reply(edit sitting, "hint").lines()
    == ["The sloth has ruled on this morning.", "-- Type next for another dawn, or quit."]
}

test "after Sunday, the prompt says who will last, and the player can only look" {
  var sitting = begin(4, is_season: true)
  for _ in 0..7 { enter(edit sitting, ["rest", "next"]) }

  ending = """
    Figs: 0 on the tree, 0 yours, 153 theirs. Each troop needs 48.
    -- The season is over. Only their troop will last the dry months. Type quit.

    """
  expect reply(edit sitting, "next") == "There are no more mornings.\n" + ending
  for move in ["1", "concede a", "rest", "share", "undo"] {
    expect reply(edit sitting, move) == "The sloth has ruled on this morning.\n" + ending
  }

  for look in ["", "list", "hint", "sloth", "concessions", "figs", "help"] {
    expect reply(edit sitting, look).ends_with(ending)
  }
}

test "an offer that would leave a troop no fig is refused, however far out it is" {
  var sitting = begin(4, is_season: true)
  line = "share {each("0", "15", "-1", "99999999999999999999", "-99999999999999999999")}"
  expect reply(edit sitting, line).starts_with("Ask for at least one fig, and leave him at least")
  _ = reply(edit sitting, "rest")
  expect reply(edit sitting, line).starts_with("The sloth has ruled on this morning.")
}

test "a move can be made and taken back any number of times" {
  var sitting = begin(4, is_season: each(false, true))
  dawn = copy sitting
  answer = reply(edit sitting, "attack A with 5")
  for _ in 0..100 {
    expect reply(edit sitting, "undo").starts_with("The sloth wasn't listening anyway.")
    expect sitting == dawn
    expect reply(edit sitting, "attack A with 5") == answer
  }
}

test "undo gives no concession back, and says why" {
  var sitting = begin(4)
  enter(edit sitting, ["claim 7", "concede b"])
  refusal = "That move brought a concession, and a concession can't be taken back.\n"
  for _ in 0..2 {
    expect reply(edit sitting, "undo") == refusal + prompt(sitting.game)
  }

  expect reply(edit sitting, "claim 7").contains("You conceded that on Monday")
}

test "undo doesn't give the howler back what he conceded for breath" {
  var sitting = begin(2)
  enter(edit sitting, ["a 8", "c 6", "c 9"])
  expect reply(edit sitting, "g 4").contains("He may never rely on it again.")
  conceded = copy sitting
  expect reply(edit sitting, "undo").starts_with("That move brought a concession")
  expect sitting == conceded
}

// Returns the most recent day that a player could take an entry of `concessions` to mean.
fn day_meant(entry: Str, today: Int) -> Int {
  words = (entry.cut_text(" that on ").1 else panic("it names a day")).words().list()
  if words is [name, count, "days", "ago,", ..] {
    age = count.to_int() else panic("it's a number")
    expect age >= 7 and name == "{weekday(today - age)},"
    return today - age
  }

  week = List.filled_by(7, age => today - age)
  week.first_where(day => weekday(day) == words[0]) else panic("it's a weekday")
}

// Reads the concessions after every move of a random game, and returns the last reading.
fn read_concessions(seed: Int, is_season: Bool, actions: Int) -> Text {
  var sitting = begin(seed, is_season: is_season), rng = random.new(seed), text = ""
  for _ in 0..actions {
    _ = sitting.play(player.any_action(sitting.game, edit rng)) catch _ { [] }
    text = reply(edit sitting, "concessions").words().list().join(" ")
    court = sitting.game.court
    entries = text.split_text("Morning ").list()
    expect entries[1..].map(entry => day_meant(entry, court.morning()))
      == court.concessions.map(concession => concession.event.day)
  }

  text
}

test "no concession reads as if its event were more recent than it is" (seed: Int) {
  _ = read_concessions(seed, is_season: each(false, true), actions: 80)
}

test "in a long game, both troops' concessions from earlier weeks read as old as they are" {
  entries = read_concessions(4, is_season: false, actions: 400).split_text("Morning ").list()
  for who in ["he", "you"] {
    expect entries.any(entry => entry.contains(": {who} gave up") and entry.contains(" days ago,"))
  }
}
