// Follows a game by what's said aloud, and holds both troops and the sloth to the plain rules.
import ./debate { Claim, Fate, Letter, Verdict }
import ./game { Happening }
import ./history { Event, Report, Troop }
import ./memory { Memory }
import ./plain { Reply }

pub data Listener {
  said: List<Claim> = [],
  conceded: List<(Troop, Event)> = [],
  spent: List<Event> = [],
  fell: List<Letter> = [],
  verdicts: List<Verdict> = [],
  memories: List<Memory> = [],  // It forgets nothing, unlike the game.
  replies: List<Reply> = [],    // All that the howler has made.
}

pub fn Listener.reports(self) -> List<Report> { @said.map(made => made.report) }

pub fn Listener.fates(self) -> List<Fate> {
  standing = plain.standing_among(@reports())
  @said.map(made => {
    if standing.any(report => report.attacks(made.report)) { return Fate.knocked_down }
    if not standing.has(made.report) { return Fate.undecided }
    if @fell.has(made.letter) { Fate.rescued } else { Fate.stands }
  })
}

// Whether the report relies on anything that its troop has conceded.
pub fn Listener.has_conceded(self, report: Report) -> Bool {
  @conceded.any(((troop, event)) => troop == report.troop and plain.relies_on(report.event, event))
}

pub fn Listener.hear(edit self, happening: Happening) {
  match happening {
    :dawn => {
      @said.clear()
      @fell.clear()
    }
    :claimed(made, target, _) => {
      report = made.report
      expect not @has_conceded(report) and not @spent.has(report.event)
      expect if target is some(opposed) {
        report.attacks(opposed.report) and opposed.report.troop != report.troop
      } else {
        report.is_title()
      }

      @said.push(made)
      expect @reports().count(other => other.troop == report.troop) <= 4
    }
    :conceded(made, _) => {
      @conceded.push((made.report.troop, made.report.event))
      @said.retain(other => other.letter != made.letter)
    }
    :howler_silent | :truce_offered(false) | :bargained(_, _, _, false) => {}
    :truce_offered(true) | :bargained(_, _, _, true) => @end_morning(:sharing, spends_titles: false)
    :ruled(verdict) => {
      expect verdict == plain.verdict(@reports())
      @end_morning(verdict, spends_titles: true)
    }
  }

  for at, fate in @fates() {
    if fate == :knocked_down { @fell.push(@said[at].letter) }
  }
}

fn Listener.end_morning(edit self, verdict: Verdict, spends_titles: Bool) {
  @verdicts.push(verdict)
  for at, fate in @fates() {
    report = @said[at].report
    is_spent = spends_titles and report.is_title() and fate is :stands | :rescued
    if is_spent { @spent.push(report.event) }
    @memories.push(Memory { report, morning: @verdicts.size, fate, is_spent })
  }
}

// Hears all that one action led to, and checks the howler's part in it. `his` is his reports.
pub fn Listener.follow(edit self, happenings: [Happening], his: [Report]) {
  is_players = match happenings[0] {
    :claimed(made, _, _) | :conceded(made, _) => made.report.troop == :capuchins
    :dawn => true
    else => false
  }

  if is_players { @hear(happenings[0]) }
  if is_players and happenings[0] is :conceded(_, _) {
    expect happenings.size == 1
    return
  }

  response = happenings[Int(is_players)..]
  @check_response(response, his, is_rest: not is_players)
  for happening in response { @hear(happening) }
}

fn Listener.check_response(edit self, response: [Happening], his: [Report], is_rest: Bool) {
  said = @reports()
  unused = his.filter(report => not said.has(report) and not @has_conceded(report))
  fell = @memories.filter(one => one.fate == :knocked_down).map(one => one.report.event)
  allowed = plain.replies(said, unused, fell)
  conceded: Report? = match response {
    [_] => none
    [:conceded(made, _), _] => made.report
    else => panic("he concedes at most one claim, and then replies once")
  }

  match response[response.size - 1] {
    :claimed(made, target, _) => {
      reply = Reply { report: made.report, target: target?.report, conceded }
      expect allowed.has(reply)
      @replies.push(reply)
    }
    :howler_silent => {
      expect allowed.is_empty() and conceded is none and not is_rest
    }
    :truce_offered(is_accepted) => {
      expect is_accepted == plain.would_share(said, allowed) and conceded is none
    }
    :bargained(asked, left, price, is_accepted) => {
      expect plain.prices(said, allowed, left).has(price) and conceded is none
      expect is_accepted == (left - asked >= price)
    }
    :ruled(verdict) => {
      // What he concedes in parting doesn't change the ruling.
      expect is_rest and allowed.is_empty() and verdict == plain.verdict(said)
      fallen_title = plain.his_fallen(said).first_where(report => report.is_title())
      expect conceded == if verdict == :won(:capuchins) { fallen_title } else { none }
    }
    :dawn | :conceded(_, _) => panic("that's no reply")
  }
}
