// Decides which claims stand, given only who attacks whom. In argumentation theory, this is the
// grounded labeling.

pub type Status = stands | knocked_down | undecided

// `rows[a][b]` says whether claim a attacks claim b.
pub data Attacks { rows: List<List<Bool>> } where every row in rows { row.size == rows.size }

// Whether these statuses obey the rule: a claim stands exactly when all of its attackers are
// knocked down, and is knocked down exactly when one of them stands.
pub spec fn obeys_rule(attacks: Attacks, statuses: [Status]) -> Bool {
  statuses.size == attacks.rows.size and every target in 0..statuses.size {
    (statuses[target] == :stands) == (every from in 0..statuses.size {
      if attacks.rows[from][target] { statuses[from] == :knocked_down }
    })
      and (statuses[target] == :knocked_down) == (any from in 0..statuses.size {
        attacks.rows[from][target] and statuses[from] == :stands
      })
  }
}

// Whether `other` agrees with everything that `statuses` has decided.
pub spec fn agrees(statuses: [Status], other: [Status]) -> Bool {
  statuses.size == other.size
    and every at in 0..statuses.size { statuses[at] == :undecided or statuses[at] == other[at] }
}

// Whether each of these claims is attacked by one of them, as in one circle or several.
pub spec fn go_round(attacks: Attacks, members: [Bool]) -> Bool {
  members.size == attacks.rows.size and every target in 0..members.size {
    if members[target] {
      any from in 0..members.size { members[from] and attacks.rows[from][target] }
    }
  }
}

// Whether a standing claim that isn't one of these attacks one of them.
pub spec fn is_broken_into(attacks: Attacks, members: [Bool], statuses: [Status]) -> Bool {
  members.size == attacks.rows.size
    and statuses.size == members.size
    and any from in 0..members.size {
      not members[from]
        and statuses[from] == :stands
        and any target in 0..members.size { members[target] and attacks.rows[from][target] }
    }
}

// Whether claims that go round in a circle are all undecided, unless a standing claim breaks in.
pub spec fn leaves_circles_undecided(attacks: Attacks, statuses: [Status]) -> Bool {
  statuses.size == attacks.rows.size and every members: [Bool] {
    if go_round(attacks, members) and not is_broken_into(attacks, members, statuses) {
      every at in 0..members.size {
        if members[at] { statuses[at] == :undecided }
      }
    }
  }
}

// All that's promised of a judgment, for the functions that pass one on.
pub spec fn is_fair(attacks: Attacks, statuses: [Status]) -> Bool {
  obeys_rule(attacks, statuses)
    and leaves_circles_undecided(attacks, statuses)
    and every other: [Status] {
      if obeys_rule(attacks, other) { agrees(statuses, other) }
    }
}

// Returns what follows for one claim from the statuses that are known so far.
fn Attacks.status_of(self, target: Int, known: [Status]) -> Status {
  require known.size == @rows.size, 0 <= target < known.size
  claim (result == :stands) == every from in 0..known.size {
    if @rows[from][target] { known[from] == :knocked_down }
  }

  claim (result == :knocked_down)
    == any from in 0..known.size { @rows[from][target] and known[from] == :stands }

  var status = Status.stands
  for from in 0..known.size {
    if not @rows[from][target] { continue }
    match known[from] {
      :stands => return :knocked_down
      :undecided => status = :undecided
      :knocked_down => {}
    }
  }

  status
}

// Returns an undecided claim that can now be decided, if there is one.
fn Attacks.next_to_decide(self, known: [Status]) -> Int? {
  require known.size == @rows.size

  for target in 0..known.size {
    if known[target] == :undecided and @status_of(target, known) != :undecided { return target }
  }

  none
}

pub fn Attacks.judge(self) -> List<Status> {
  claim obeys_rule(self, result)

  // A circle can be read in several ways that all obey the rule. Only what every reading agrees on
  // is decided, so no claim stands by propping itself up.
  claim every other: [Status] {
    if obeys_rule(self, other) { agrees(result, other) }
  }

  claim leaves_circles_undecided(self, result)
  claim terminates

  var statuses = List.filled(@rows.size, Status.undecided)
  loop {
    invariant statuses.size == @rows.size
    invariant every target in 0..statuses.size {
      if statuses[target] == :stands {
        every from in 0..statuses.size {
          if @rows[from][target] { statuses[from] == :knocked_down }
        }
      }
    }

    invariant every target in 0..statuses.size {
      if statuses[target] == :knocked_down {
        any from in 0..statuses.size { @rows[from][target] and statuses[from] == :stands }
      }
    }

    invariant every other: [Status] {
      if obeys_rule(self, other) { agrees(statuses, other) }
    }

    invariant leaves_circles_undecided(self, statuses)
    decreases statuses.count(status => status == :undecided)

    target = @next_to_decide(statuses) else return statuses
    statuses[target] = @status_of(target, statuses)
  }
}

// Returns the undecided claims that a chain of undecided attackers leads to from this one.
fn Attacks.reached_from(self, start: Int, statuses: [Status]) -> Set<Int> {
  var reached = Set<Int>(), waiting: List<Int> = [start]
  while waiting.pop() is some(from) {
    for target, is_attacked in @rows[from] {
      if is_attacked and statuses[target] == :undecided and not reached.has(target) {
        reached.add(target)
        waiting.push(target)
      }
    }
  }

  reached
}

// Returns the undecided claims that go round in a circle with this one, including itself. It's
// empty for a claim that's decided, or that only waits on a circle of others.
pub fn Attacks.circle_of(self, member: Int) -> List<Int> {
  statuses = @judge()
  reached = @reached_from(member, statuses).keys().sorted()
  reached.filter(other => @reached_from(other, statuses).has(member))
}
