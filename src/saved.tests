import random
import ./session

fn load(contents: [u8]) -> Game? {
  SaveFile { path: "game", seen: Snapshot { bytes: copy contents } }.load()
}

fn play_on(edit current: Game) {
  for line in [
    "a 1", "2", "hint", "b 3", "concede b", "4", "c 5", "rest", "sloth", "rest", "next",
  ] {
    _ = session.respond(edit current, line)
  }
}

test "a saved game with one digit changed is refused, or can be played on" (seed: u8, choice: Int) {
  var current = game.start(seed).0, rng = random.new(choice)
  for _ in 0..2 { play_on(edit current) }
  var contents = json.encode(current).into_bytes()
  expect load(contents) == current

  digits = List.filled_by(contents.size, at => at).filter(at => contents[at].is_digit())
  contents[rng.choice(digits) else panic("a game has numbers")] = u8('0' + rng.below(10))
  var damaged = (load(contents) catch _ { return }) else panic("the file isn't missing")
  for _ in 0..3 { play_on(edit damaged) }
  expect damaged.is_sound()
}

test "a saved claim that relies on a concession is refused" {
  var current = game.start(4).0
  _ = session.respond(edit current, "7")
  saved = json.encode(current)
  _ = session.respond(edit current, "concede b")
  concessions = json.encode(json.parse(json.encode(current)).at("court").at("concessions").tree())
  forged = saved.replace(`"concessions":[]`, `"concessions":` + concessions)
  expect load(forged) fails NotAGame { .. }
}

// Returns the file for a morning on which he has claimed A, and the player has conceded B.
fn saved_morning() -> Text {
  var current = game.start(4).0
  for line in ["7", "concede b"] { _ = session.respond(edit current, line) }
  json.encode(current)
}

test "a saved game that no play could have led to is refused" {
  saved = saved_morning()
  expect load(saved) is not none
  (honest, forged) = each(
    (`"is_truce":false`, `"is_truce":true`),
    (`"letter":2`, `"letter":3`),
    (`"morning":1`, `"morning":2`),
    (
      `"known":[`,
      `"known":[{"event":{"day":1,"deed":"bare"},"witness":"coati","evidence":"saw","troop":"howlers"},`,
    ),
  )
  expect saved.contains(honest)
  expect load(saved.replace(honest, forged)) fails NotAGame {
    reason: "no play could have led to it",
  }
}
