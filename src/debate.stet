// The rules of the dispute, which bind both troops alike.
import json { Json }
import ./history { Event, Report, Troop }
import ./standing { Status }

// How many claims a troop has the breath to keep up at once.
pub const breaths = 4

// Each morning's claims are lettered in the order that they're made, from 0 for A.
pub type Letter = Size

// `has_fallen` says whether the claim has been knocked down at any time this morning.
pub data Claim { letter: Letter, report: Report, has_fallen: Bool = false }

// A claim is rescued if it stands now, and was knocked down earlier in the morning.
pub type Fate = stands | rescued | knocked_down | undecided

pub data Concession { troop: Troop, event: Event, morning: Int }

pub type Verdict = won(Troop) | sharing

pub type Refusal =
  | morning_over
  | conceded(Concession)
  | rests_on_conceded(Concession)
  | already_said(Letter)
  | not_a_title
  | no_such_claim(Letter)
  | own_claim(Letter)
  | other_troops_claim(Letter)
  | too_weak(Letter)
  | beside_the_point(Letter)
  | out_of_breath

pub type Debate {
  pub readonly earlier: List<Verdict> = [],  // One for each morning before this one.
  pub readonly concessions: List<Concession> = [],
  pub readonly claims: List<Claim> = [],  // This morning's, without those that were conceded.
  pub readonly ruling: Verdict? = none,   // None while this morning's dispute goes on.
  pub readonly is_truce: Bool = false,    // Whether it ended because the troops agreed to share.
}
  // Neither troop keeps a claim of an event that it has conceded.
  // allow(slow-guard): a morning has only a few claims, and the file is the player's own
  claim every made in @claims {
    every concession in @concessions {
      concession.troop != made.report.troop or concession.event != made.report.event
    }
  }
  // No concession is ever forgotten.
  claim every method {
    every concession in old @concessions { @concessions.has(concession) }
  }
  // Neither troop keeps up more claims than it has the breath for.
  claim every method {
    if is_within_breath(old self) { is_within_breath(self) }
  }

pub Debate is Json

// Whether the report's troop has given up its event, on any morning and by any witness.
pub spec fn is_conceded(court: Debate, report: Report) -> Bool {
  any concession in court.concessions {
    concession.troop == report.troop and concession.event == report.event
  }
}

// Whether telling the report would take for granted something that its troop has given up.
pub spec fn is_barred(court: Debate, report: Report) -> Bool {
  any concession in court.concessions {
    concession.troop == report.troop and report.event.rests_on(concession.event)
  }
}

// Whether all that had been conceded before is still on record, and nothing that rests on it has
// been said since, or carried over to another morning.
pub spec fn honors_concessions(before: Debate, now: Debate) -> Bool {
  (every concession in before.concessions { now.concessions.has(concession) })
    and every made in now.claims {
      not is_barred(before, made.report)
        or (is_said(before, made.report) and now.earlier.size == before.earlier.size)
    }
}

pub spec fn is_said(court: Debate, report: Report) -> Bool {
  any made in court.claims { made.report == report }
}

pub spec fn is_within_breath(court: Debate) -> Bool {
  every troop: Troop {
    court.claims.count(made => made.report.troop == troop) <= breaths
  }
}

// Whether the letter names a claim of this troop's.
pub spec fn owns(court: Debate, troop: Troop, letter: Letter) -> Bool {
  court.claims.first_where(made => made.letter == letter) is some(made)
    and made.report.troop == troop
}

// Whether the rules let the report be told now, as an attack on the target or as a title.
pub spec fn may_tell(court: Debate, report: Report, target: Letter?) -> Bool {
  court.ruling is none
    and not is_barred(court, report)
    and not is_said(court, report)
    and court.claims.count(made => made.report.troop == report.troop) < breaths
    and match target {
      none => report.is_title()
      some(letter) => court.claims.first_where(made => made.letter == letter) is some(opposed)
        and opposed.report.troop != report.troop
        and report.attacks(opposed.report)
    }
}

pub fn Debate.new() -> Debate { Debate {} }

pub fn Debate.morning(self) -> Int { @earlier.size + 1 }

pub fn Debate.reports(self) -> List<Report> { @claims.map(made => made.report) }

// Returns what would have been said if this report were told next.
pub fn Debate.reports_with(self, report: Report) -> List<Report> { @reports() + [report] }

pub fn Debate.breath_of(self, troop: Troop) -> Int {
  breaths - @claims.count(made => made.report.troop == troop)
}

pub fn Debate.position_of(self, letter: Letter) -> Int? {
  @claims.find_where(made => made.letter == letter)
}

// Returns the concession that bars the report, which is of its event or of one that it rests on.
pub fn Debate.concession_of(self, report: Report) -> Concession? {
  @concessions.first_where(
    each_one => each_one.troop == report.troop and report.event.rests_on(each_one.event)
  )
}

// Whether the report has been neither told this morning nor barred by a concession.
pub fn Debate.is_unused(self, report: Report) -> Bool {
  claim result == (not is_said(self, report) and not is_barred(self, report))

  not @claims.any(made => made.report == report) and @concession_of(report) is none
}

// Returns each claim's status, in the order of `claims`.
pub fn Debate.statuses(self) -> List<Status> {
  claim standing.is_fair(history.attacks_among(@reports()), result)

  judge(@reports())
}

// Returns each claim's fate, in the order of `claims`.
pub fn Debate.fates(self) -> List<Fate> {
  claim result.map(fate => status_of(fate)) == @statuses()
  claim standing.is_fair(history.attacks_among(@reports()), result.map(fate => status_of(fate)))
  claim every at, made in @claims {
    (result[at] == :rescued) == (status_of(result[at]) == :stands and made.has_fallen)
  }

  statuses = @statuses()
  List.filled_by(@claims.size, at => fate_of(statuses[at], @claims[at].has_fallen))
}

spec fn status_of(fate: Fate) -> Status {
  match fate {
    :stands | :rescued => :stands
    :knocked_down => :knocked_down
    :undecided => :undecided
  }
}

table fate_of(status: Status, has_fallen: Bool) -> Fate {
  :stands       | false => :stands
  :stands       | true  => :rescued
  :knocked_down | _     => :knocked_down
  :undecided    | _     => :undecided
}

pub fn judge(reports: [Report]) -> List<Status> {
  claim result.size == reports.size
  claim every target in 0..reports.size {
    (result[target] == :stands) == every from in 0..reports.size {
      if reports[from].attacks(reports[target]) { result[from] == :knocked_down }
    }
  }

  claim every target in 0..reports.size {
    (result[target] == :knocked_down) == any from in 0..reports.size {
      reports[from].attacks(reports[target]) and result[from] == :stands
    }
  }

  claim standing.is_fair(history.attacks_among(reports), result)

  history.attacks_among(reports).judge()
}

spec fn has_standing_title(troop: Troop, reports: [Report], statuses: [Status]) -> Bool {
  any at in 0..reports.size {
    reports[at].troop == troop and reports[at].is_title() and statuses.get(at) == :stands
  }
}

// Returns who may eat if these reports are all that's said.
pub fn verdict_on(reports: [Report]) -> Verdict {
  claim every troop: Troop {
    (result == :won(troop))
      == (has_standing_title(troop, reports, judge(reports))
        and not has_standing_title(troop.other(), reports, judge(reports)))
  }

  statuses = judge(reports)
  capuchins = holds_title(:capuchins, reports, statuses)
  howlers = holds_title(:howlers, reports, statuses)
  if capuchins == howlers {
    :sharing
  } else if capuchins {
    :won(:capuchins)
  } else {
    :won(:howlers)
  }
}

fn holds_title(troop: Troop, reports: [Report], statuses: [Status]) -> Bool {
  require statuses.size == reports.size
  claim result == has_standing_title(troop, reports, statuses)

  for at, report in reports {
    if report.troop == troop and report.is_title() and statuses[at] == :stands { return true }
  }

  false
}

// Returns who would eat if the dispute ended now.
pub fn Debate.verdict(self) -> Verdict {
  claim every troop: Troop {
    (result == :won(troop))
      == (has_standing_title(troop, @reports(), @statuses())
        and not has_standing_title(troop.other(), @reports(), @statuses()))
  }

  verdict_on(@reports())
}

// Fails if this morning's dispute has ended.
pub fn Debate.check_open(self) {
  if @ruling is not none { fail Refusal.morning_over }
}

// Returns why the report can't be told now, as an attack on the target or, with none, as a title.
pub fn Debate.refusal(self, report: Report, target: Letter?) -> Refusal? {
  claim (result is none) == may_tell(self, report, target)

  if @ruling is not none { return :morning_over }
  if @concession_of(report) is some(concession) {
    return if concession.event == report.event {
      :conceded(concession)
    } else {
      :rests_on_conceded(concession)
    }
  }

  if @claims.first_where(made => made.report == report) is some(made) {
    return :already_said(made.letter)
  }

  if @misfit(report, target) is some(refusal) { return refusal }
  if @breath_of(report.troop) <= 0 { return :out_of_breath }
  none
}

fn Debate.misfit(self, report: Report, target: Letter?) -> Refusal? {
  letter = target else return if report.is_title() { none } else { :not_a_title }
  opposed = @claims[@position_of(letter) else return :no_such_claim(letter)].report
  if opposed.troop == report.troop { return :own_claim(letter) }
  if report.attacks(opposed) { return none }
  if report.event.contradicts(opposed.event) {
    :too_weak(letter)
  } else {
    :beside_the_point(letter)
  }
}

// Adds a claim to the end of `claims`.
pub fn Debate.make_claim(edit self, report: Report, target: Letter?) {
  claim fails == ((old self).refusal(report, target) is not none)
  claim if fails { self == old self }
  claim if succeeds { @reports() == (old self).reports() + [report] }

  if @refusal(report, target) is some(refusal) { fail refusal }
  letter = @claims_made()
  @claims = marking_fallen(@claims + [Claim { letter, report }])
}

// Counts this morning's claims, with those that have since been conceded.
pub fn Debate.claims_made(self) -> Size {
  @claims.size + @concessions.count(concession => concession.morning == @morning())
}

// Whether play could have led here, as far as later play depends on it. It's for a saved game,
// which may have been damaged.
pub fn Debate.is_sound(self) -> Bool {
  letters = @claims.map(made => made.letter)
  Set.of(letters).size == letters.size
    and letters.all(letter => letter < @claims_made())
    and Set.of(@reports().map(report => report.event)).size == letters.size
    and Troop.all.all(troop => @breath_of(troop) >= 0)
    and @concessions.all(concession => concession.event.day < concession.morning <= @morning())
    and @claims.all(made => made.report.event.day < @morning())
    and (@ruling is none or @ruling == if @is_truce { :sharing } else { @verdict() })
    and (@ruling is not none or not @is_truce)
}

// Withdraws one of the troop's claims for good, which gives the troop its breath back.
pub fn Debate.concede(edit self, troop: Troop, letter: Letter) -> Claim {
  claim succeeds == ((old @ruling) is none and owns(old self, troop, letter))
  claim if fails { self == old self }
  claim if succeeds {
    result.letter == letter
      and (old @claims).has(result)
      and @concessions.has(Concession { troop, event: result.report.event, morning: @morning() })
  }

  // Only claims of the conceded event itself are withdrawn.
  claim if succeeds {
    every report: Report {
      is_said(self, report)
        == (is_said(old self, report)
          and (report.troop != troop or report.event != result.report.event))
    }
  }

  @check_open()
  conceded = copy @claims[@position_of(letter) else fail Refusal.no_such_claim(letter)]
  if conceded.report.troop != troop { fail Refusal.other_troops_claim(letter) }

  event = conceded.report.event
  @claims =
    marking_fallen(@claims.filter(made => made.report.troop != troop or made.report.event != event))
  @concessions.push(Concession { troop, event, morning: @morning() })
  conceded
}

fn marking_fallen(take claims: List<Claim>) -> List<Claim> {
  claim result.size == (old claims).size
  claim every at in 0..result.size { result[at].report == (old claims)[at].report }
  claim every troop: Troop {
    result.count(made => made.report.troop == troop)
      == (old claims).count(made => made.report.troop == troop)
  }

  claim every at in 0..result.size {
    result[at].letter == (old claims)[at].letter
      and result[at].has_fallen
        == ((old claims)[at].has_fallen
          or judge((old claims).map(made => made.report))[at] == :knocked_down)
  }

  statuses = judge(claims.map(made => made.report))
  for at in 0..claims.size {
    if statuses[at] == :knocked_down { claims[at].has_fallen = true }
  }

  claims
}

// Ends this morning's dispute on what stands.
pub fn Debate.close(edit self) {
  claim @ruling == ((old @ruling) else (old self).verdict())

  if @ruling is none { @ruling = @verdict() }
}

// Ends this morning's dispute by agreement, whatever stands.
pub fn Debate.agree_to_share(edit self) {
  require @ruling is none
  claim @ruling == :sharing

  @ruling = :sharing
  @is_truce = true
}

// Begins the next morning, once this one has been ruled on.
pub fn Debate.next_morning(edit self) {
  require @ruling is not none

  @earlier.push(@ruling.take() else panic("the morning has been ruled on"))
  @claims.clear()
  @is_truce = false
}
