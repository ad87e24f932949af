// Compares how the claims fare before a move and after it.
import ./debate { Claim, Debate, Fate, Letter }

// `was` is none for a claim that has just been made.
pub data Change { made: Claim, was: Fate?, now: Fate }

// A concession shifts the claims' positions, but they keep their letters.
pub fn by_letter(court: Debate) -> Map<Letter, Fate> {
  var fates = Map<Letter, Fate>()
  for at, fate in court.fates() { fates[court.claims[at].letter] = fate }
  fates
}

// Returns a change for each claim that's new, or whose fate isn't what it was.
pub fn changes(before: Map<Letter, Fate>, court: Debate) -> List<Change> {
  var found = List<Change>()
  for at, now in court.fates() {
    made = court.claims[at]
    was = before.get(made.letter)
    if was != now { found.push(Change { made, was, now }) }
  }

  found
}
