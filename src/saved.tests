import random
import ./driver { begin, enter, reply }
import ./sitting { Sitting }

fn load(contents: [u8]) -> Game? {
  SaveFile { path: "game", seen: Snapshot { bytes: copy contents } }.load()
}

fn play_on(edit sitting: Sitting) {
  enter(edit sitting, [
    "a 1", "2", "hint", "b 3", "concede b", "4", "c 5", "rest", "sloth", "rest", "next",
  ])
}

test "a saved game with one digit changed is refused, or can be played on" (seed: u8, choice: Int) {
  var sitting = begin(seed, is_season: each(false, true)), rng = random.new(choice)
  for _ in 0..2 { play_on(edit sitting) }
  var contents = json.encode(sitting.game).into_bytes()
  expect load(contents) == sitting.game

  digits = List.filled_by(contents.size, at => at).filter(at => contents[at].is_digit())
  contents[rng.choice(digits) else panic("a game has numbers")] = u8('0' + rng.below(10))
  loaded = (load(contents) catch _ { return }) else panic("the file isn't missing")
  var damaged = Sitting(loaded)
  for _ in 0..3 { play_on(edit damaged) }
  expect damaged.game.is_sound()
}

test "a saved claim that relies on a concession is refused" {
  var sitting = begin(4)
  enter(edit sitting, ["7"])
  saved = json.encode(sitting.game)
  enter(edit sitting, ["concede b"])
  concessions =
    json.encode(json.parse(json.encode(sitting.game)).at("court").at("concessions").tree())
  forged = saved.replace(`"concessions":[]`, `"concessions":` + concessions)
  expect load(forged) fails NotAGame { .. }
}

// Returns the file for a morning on which he has claimed A, and the player has conceded B.
fn saved_morning() -> Text {
  var sitting = begin(4)
  enter(edit sitting, ["7", "concede b"])
  json.encode(sitting.game)
}

test "a saved concession is dated, however long ago its event was" {
  (lead, rest) = saved_morning().cut_text(`"day":`)
  after_day = rest?.cut(',').1 else panic("the first day in the file is the concession's")
  var sitting =
    Sitting(load("{lead}\"day\":{Int.min_value()},{after_day}") else panic("it's there"))
  expect reply(edit sitting, "concessions").contains(" 9223372036854775809 days")
}

test "a saved game that no play could have led to is refused" {
  saved = saved_morning()
  expect load(saved) is not none
  (honest, forged) = each(
    (`"is_truce":false`, `"is_truce":true`),
    (`"letter":2`, `"letter":3`),
    (`"morning":1`, `"morning":2`),
    (
      `"known":[`,
      `"known":[{"event":{"day":1,"deed":"bare"},"witness":"coati","evidence":"saw","troop":"howlers"},`,
    ),
  )
  expect saved.contains(honest)
  expect load(saved.replace(honest, forged)) fails NotAGame {
    reason: "no play could have led to it",
  }
}

// Returns the file for a season in which he has won Monday, and then Tuesday.
fn saved_season() -> Text {
  var sitting = begin(4, is_season: true)
  enter(edit sitting, ["rest", "next", "rest"])
  json.encode(sitting.game)
}

const monday = `{"capuchins":0,"howlers":15,"bats":1,"sloth":0}`
const tuesday = `{"capuchins":0,"howlers":19,"bats":1,"sloth":0}`
const wednesday = `{"capuchins":0,"howlers":23,"bats":1,"sloth":0}`

test "a saved season whose figs or mornings don't add up is refused" {
  saved = saved_season()
  expect load(saved)?.season is not none
  (honest, forged) = each(
    // The portions aren't the crop, or one is negative or huge.
    (monday, `{"capuchins":0,"howlers":16,"bats":1,"sloth":0}`),
    (monday, `{"capuchins":0,"howlers":17,"bats":-1,"sloth":0}`),
    (monday, `{"capuchins":9223372036854775807,"howlers":15,"bats":1,"sloth":0}`),
    // They don't go with the verdict, or with today's claims.
    (monday, `{"capuchins":15,"howlers":0,"bats":1,"sloth":0}`),
    (monday, `{"capuchins":0,"howlers":14,"bats":1,"sloth":1}`),
    (tuesday, `{"capuchins":0,"howlers":18,"bats":2,"sloth":0}`),
    // A morning that has ended is unpaid, or one that hasn't is paid.
    (`,` + tuesday, ""),
    (tuesday, tuesday + `,` + wednesday),
    (`"ruling":{"won":"howlers"},`, ""),
  )
  expect saved.contains(honest)
  expect load(saved.replace(honest, forged)) fails NotAGame { .. }
}

test "a saved season has no eighth morning" {
  var sitting = begin(4, is_season: true)
  for _ in 0..7 { enter(edit sitting, ["rest", "next"]) }

  saved = json.encode(sitting.game)
  expect load(saved) == sitting.game
  forged = saved
    .replace(`"ruling":{"won":"howlers"},`, "")
    .replace(`"earlier":[`, `"earlier":[{"won":"howlers"},`)
  expect load(forged) fails NotAGame { .. }
}

test "an endless game's file has no season, like those from before there were any" {
  saved = saved_morning()
  expect not saved.contains("season")
  expect load(saved) is some(loaded) and loaded.season is none
}

test "a saved division is only uneven if the troops could have agreed on it" {
  var sitting = begin(4, is_season: true)
  enter(edit sitting, each(["share 4", ""], ["share 4", "next"]))
  saved = json.encode(sitting.game)
  expect load(saved) == sitting.game
  honest = `{"capuchins":4,"howlers":11,"bats":1,"sloth":0}`
  forged = each(monday, `{"capuchins":4,"howlers":10,"bats":1,"sloth":1}`)
  expect saved.contains(honest)
  expect load(saved.replace(honest, forged)) fails NotAGame { .. }
}
