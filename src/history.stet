// What the forest says has happened, and which report tells against which.
import ./standing { Attacks }

// The player speaks for the capuchins.
pub type Troop = capuchins | howlers

pub table Troop.other(self) -> Troop {
  :capuchins => :howlers
  :howlers   => :capuchins
}

pub type Witness = toucan | coati | agouti | macaw | iguana | kinkajou

// How well a witness knows what it reports, from the weakest to the firmest.
pub type Evidence = heard | glimpsed | saw

// A deed that answers another is always about the same day as that one.
pub type Deed =
  | visit(Troop)              // It reached the tree first.
  | favor(Troop)              // It did the other troop a favor.
  | promise(Troop)            // It was promised the tree.
  | away(Troop)               // It was far off and alone all day.
  | nearby(Troop)             // It was seen near the tree.
  | bare                      // The tree had no fruit.
  | ripe                      // The tree had fruit.
  | repaid(Troop)             // Its favor was paid back.
  | cheated(Troop)            // What it was paid back with was worthless.
  | waived(Troop)             // It let the other troop off its promise.
  | bullied(Troop)            // It only did so under threat.
  | asleep(Witness)           // The witness slept all day.
  | awake(Witness)            // The witness was up and about.
  | bribed(Witness, Troop)    // The witness took a gift to speak for the troop.
  | refunded(Witness, Troop)  // The witness gave that gift back.
  | lied(Witness)             // The witness told a tall tale.
  | vindicated(Witness)       // That tale proved true.

// Day 1 is the day of the first dispute, so the history begins on days before it.
pub data Event { day: Int, deed: Deed }

// One witness's account of an event, which only the troop that it was told to can use.
pub data Report { event: Event, witness: Witness, evidence: Evidence, troop: Troop }

// What an attack is aimed at.
pub type Angle = fact | witness | relevance

// A title is a reason for the report's troop to have the tree.
pub fn Report.is_title(self) -> Bool {
  match @event.deed {
    :visit(troop) | :favor(troop) | :promise(troop) => troop == @troop
    else => false
  }
}

// Whether the troop must have been near the tree for this to happen.
fn Deed.involves(self, troop: Troop) -> Bool {
  match self {
    :visit(doer) | :nearby(doer) | :bribed(_, doer) | :refunded(_, doer) => doer == troop
    :favor(_) | :promise(_) | :repaid(_) | :cheated(_) | :waived(_) | :bullied(_) => true
    :away(_) | :bare | :ripe | :asleep(_) | :awake(_) | :lied(_) | :vindicated(_) => false
  }
}

fn Deed.rules_out(self, other: Deed) -> Bool {
  match self {
    :away(troop) => other.involves(troop)
    :visit(troop) => other == :visit(troop.other())
    :bare => other == :ripe
    :asleep(witness) => other == :awake(witness)
    else => false
  }
}

// Whether the two events can't both have happened.
pub fn Event.contradicts(self, other: Event) -> Bool {
  @day == other.day and (@deed.rules_out(other.deed) or other.deed.rules_out(@deed))
}

// Whether this event is a reason not to believe the report's witness. A liar is doubted whichever
// troop quotes it, so that attack can come back on the troop that makes it.
fn Event.discredits(self, report: Report) -> Bool {
  match @deed {
    :asleep(witness) => witness == report.witness and @day == report.event.day
    :bribed(witness, troop) => witness == report.witness and troop == report.troop
    :lied(witness) => witness == report.witness
    else => false
  }
}

// Returns the deed that this one is the sequel to. If a story gets a fourth deed, `Event.rests_on`
// has to look further back.
fn Deed.follows(self) -> Deed? {
  match self {
    :repaid(troop) => :favor(troop)
    :cheated(troop) => :repaid(troop)
    :waived(troop) => :promise(troop)
    :bullied(troop) => :waived(troop)
    :refunded(witness, troop) => :bribed(witness, troop)
    :vindicated(witness) => :lied(witness)
    else => none
  }
}

// Whether the other event counts for nothing after this one, even if it happened.
fn Event.voids(self, other: Event) -> Bool {
  @day == other.day
    and (@deed.follows() == other.deed or (@deed == :bare and other.deed is :visit(_)))
}

// Whether telling this event takes the other for granted, as "the nuts that repaid our favor were
// wormy" does both the repayment and the favor. An event rests on itself too.
pub fn Event.rests_on(self, other: Event) -> Bool {
  // Two steps back are enough, since no story in `Deed.follows` has more than three deeds.
  @day == other.day
    and (@deed == other.deed
      or (@deed.follows() is some(earlier)
        and (earlier == other.deed or earlier.follows() == other.deed)))
}

// Returns how this report attacks the target, if it does. Of two reports that contradict each
// other, the firmer attacks the weaker, and equals attack each other.
pub fn Report.angle_on(self, target: Report) -> Angle? {
  if @event.contradicts(target.event) and Int(@evidence) >= Int(target.evidence) { return :fact }
  if @event.discredits(target) { return :witness }
  if @event.voids(target.event) { return :relevance }
  none
}

pub fn Report.attacks(self, target: Report) -> Bool { @angle_on(target) is not none }

// A report attacks all that it tells against, whichever claim it was aimed at.
pub fn attacks_among(reports: [Report]) -> Attacks {
  claim result.rows.size == reports.size
  claim every from in 0..reports.size {
    every target in 0..reports.size {
      result.rows[from][target] == reports[from].attacks(reports[target])
    }
  }

  Attacks { rows: reports.map(from => reports.map(target => from.attacks(target))) }
}
