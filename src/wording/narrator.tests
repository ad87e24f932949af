import ../samples { ours, theirs }

const promise = Claim { letter: 0, report: theirs(:promise(:howlers), :toucan) }
const nap = Claim { letter: 1, report: ours(:asleep(:toucan), :coati, :heard) }

test "an attack says where it hits, and what it changes" {
  changes = [
    Change { made: promise, was: :stands, now: :knocked_down },
    Change { made: nap, was: none, now: :stands },
  ]
  expect claimed(game.start(1).0, nap, promise, changes).lines() == [
    "You:     The toucan, of all creatures! On Sunday the toucan slept from dawn to",
    "         dusk. The coati heard of it.",
    "         [B attacks the witness of his A. His A is knocked down.]",
  ]
}

test "a visit, favor or promise that's told as an attack is a title just if it's the teller's own" {
  (teller, doer) = (each(Troop.all), each(Troop.all))
  deed = each(history.Deed.visit(doer), :favor(doer), :promise(doer))
  made = Claim { letter: 1, report: Report { ..ours(deed, :coati), troop: teller } }
  absence = Claim {
    letter: 0,
    report: Report { ..ours(:away(doer), :macaw), troop: teller.other() },
  }

  note = claimed(game.start(1).0, made, absence, []).cut('[').1 else panic("it has a note")
  expect note.contains("title") == (teller == doer)
}

test "claims with the same new fate share a sentence" {
  changes = [
    Change { made: promise, was: :stands, now: :undecided },
    Change { made: nap, was: none, now: :undecided },
  ]
  expect effects(changes) == " His A and your B are undecided."
}

test "the howler remembers what has fallen, and what he has rescued" {
  current = game.start(1).0
  rescue = Change { made: promise, was: :knocked_down, now: :rescued }
  expect taunt(current, nap, []) == "B hangs by a rumor."
  expect taunt(current, nap, [rescue]) == "You thought A was down?"
  expect taunt(current, Claim { ..nap, has_fallen: true }, []).starts_with("I saw B fall once")
}
