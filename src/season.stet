// A season's figs: what each morning's crop is, and who has eaten it. It reads the dispute, and has
// no say in it.
import json { Json }
import ./debate { Debate, Verdict }
import ./history { Troop }

// No crop is larger than Thursday's.
pub type Figs = Int where 0 <= it <= 32

// From Monday to Sunday.
pub const crops: [Figs; 7] = [16, 20, 24, 32, 28, 24, 16]

// What a troop needs to last the dry months.
pub const needed = 48

// Who ate one morning's crop.
pub data Division { capuchins: Figs, howlers: Figs, bats: Figs, sloth: Figs }

pub type Season {
  pub readonly divisions: List<Division>,  // One for each morning that has ended.
}
  // Every fig is accounted for.
  claim @divisions.size <= crops.size and every at, eaten in @divisions {
    eaten.capuchins + eaten.howlers + eaten.bats + eaten.sloth == crops[at]
  }

pub Season is Json

// Whether a season is still a season and an endless game still endless, and each morning that had
// been paid is still paid the same.
pub spec fn keeps_payments(before: Season?, now: Season?) -> Bool {
  earlier = before else return now is none
  now is some(later)
    and earlier.divisions.size <= later.divisions.size
    and every at, eaten in earlier.divisions { later.divisions[at] == eaten }
}

// Whether the morning's crop went where the rules say. `asked` is the player's part, if the troops
// agreed on one.
pub spec fn is_due(eaten: Division, court: Debate, asked: Int?) -> Bool {
  crop = crops.get(court.earlier.size) else return false
  eaten.bats == min(court.claims_made(), crop)
    and eaten.capuchins + eaten.howlers + eaten.bats + eaten.sloth == crop
    and match asked {
      some(part) => eaten.capuchins == part and eaten.sloth == 0
      none => match court.ruling {
        some(:won(:capuchins)) => eaten.howlers == 0 and eaten.sloth == 0
        some(:won(:howlers)) => eaten.capuchins == 0 and eaten.sloth == 0
        some(:sharing) => eaten.capuchins == eaten.howlers and eaten.sloth <= 1
        none => false
      }
    }
}

pub fn Season.new() -> Season { Season { divisions: [] } }

pub fn Season.is_over(self) -> Bool { @divisions.size == crops.size }

pub fn Season.figs_of(self, troop: Troop) -> Int {
  @divisions.sum(eaten => if troop == :capuchins { Int(eaten.capuchins) } else { eaten.howlers })
}

pub fn Season.will_last(self, troop: Troop) -> Bool { @figs_of(troop) >= needed }

// The bats take a fig for each claim that has been made this morning, while any are left.
fn taken_by_bats(court: Debate) -> Figs { min(court.claims_made(), crops[court.morning() - 1]) }

// Returns what the bats have left of this morning's crop.
pub fn figs_left(court: Debate) -> Figs {
  claim result == max(crops[court.earlier.size] - court.claims_made(), 0)

  crops[court.morning() - 1] - taken_by_bats(court)
}

// A winner gets all that's left. Otherwise each troop gets half, and the sloth any odd fig.
fn by_verdict(verdict: Verdict, left: Figs, bats: Figs) -> Division {
  match verdict {
    :won(:capuchins) => Division { capuchins: left, howlers: 0, bats, sloth: 0 }
    :won(:howlers) => Division { capuchins: 0, howlers: left, bats, sloth: 0 }
    :sharing => Division { capuchins: left / 2, howlers: left / 2, bats, sloth: left % 2 }
  }
}

// An offer has to leave each troop at least one fig.
pub fn can_ask(asked: Int, left: Figs) -> Bool { 1 <= asked < left }

fn as_offered(asked: Figs, left: Figs, bats: Figs) -> Division {
  Division { capuchins: asked, howlers: left - asked, bats, sloth: 0 }
}

// Divides the crop of the morning that has just ended. `asked` is the player's part, if the troops
// have agreed on one.
pub fn Season.divide(edit self, court: Debate, asked: Figs? = none) {
  require @divisions.size == court.earlier.size

  verdict = court.ruling else panic("the morning has ended")
  left = figs_left(court)
  bats = taken_by_bats(court)
  @divisions.push(
    if asked is some(part) { as_offered(part, left, bats) } else { by_verdict(verdict, left, bats) }
  )
}

// Whether each division could have followed from its morning's dispute. It's for a saved game,
// which may have been damaged.
pub fn Season.fits(self, court: Debate) -> Bool {
  var verdicts = copy court.earlier
  if court.ruling is some(verdict) { verdicts.push(verdict) }
  for at, eaten in @divisions {
    left = crops[at] - eaten.bats

    // The dispute doesn't record which of the earlier mornings were shared by agreement.
    may_be_agreed = if at < court.earlier.size { verdicts[at] == :sharing } else { court.is_truce }
    is_bargain = may_be_agreed and can_ask(eaten.capuchins, left) and eaten.sloth == 0
    if not is_bargain and eaten != by_verdict(verdicts[at], left, eaten.bats) { return false }
  }

  court.ruling is none or @divisions.last()?.bats == taken_by_bats(court)
}
