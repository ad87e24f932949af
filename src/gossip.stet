// Generates the history. Each night, old news fades and each troop hears new reports.
import random
import ./history { Deed, Event, Evidence, Report, Troop, Witness }

// Reports and memories fade within a week, so a weekday is enough to date them. Concessions never
// fade, which is why their list uses `prose.past_day`.
pub const days_remembered = 6

// What a troop knows is topped up to these numbers. Conceded reports count toward them until they
// fade, which is what makes a concession costly.
const titles_known = 3
const reports_known = 11

// However much it has conceded, a troop starts each morning with this many titles that it may use.
pub const usable_titles = 2

// However much it already knows, a troop listens for this many new answers each night.
const fresh_answers = 2

// What earlier mornings have used up. A spent event is a title that stood at a ruling.
pub data UsedUp { conceded: List<Event> = [], spent: List<Event> = [] }

type Night { today: Int, used_up: UsedUp, reports: List<Report>, rng: random.Rng }

// Returns what the troops know at dawn, oldest event first, given what they knew the day before.
pub fn overnight(known: [Report], used_up: UsedUp, today: Int, seed: Int) -> List<Report> {
  recent = known.filter(report => {
    today - days_remembered <= report.event.day < today and not used_up.spent.has(report.event)
  })

  reports = still_relevant(recent, used_up.conceded)
  var night = Night { today, used_up, reports, rng: random.stream(seed, today) }
  for troop in Troop.all {
    while night.needs_title(troop) { night.hear_title(troop) }
  }

  // The troops take turns, so that each can hear answers to the other's answers.
  for turn in 0..reports_known {
    for troop in Troop.all {
      if turn < fresh_answers or night.known_by(troop).size < reports_known {
        night.hear_answer(troop)
      }
    }
  }

  // Otherwise the order of a day's reports would hint at which answers which.
  night.rng.shuffle(edit night.reports)
  night.reports.sorted_by(report => report.event.day)
}

// Leaves out the answers to things that nobody can claim any more.
fn still_relevant(reports: [Report], conceded: [Event]) -> List<Report> {
  var kept = reports.filter(report => report.is_title() or conceded.has(report.event))
  loop {
    answers = reports.filter(report => {
      not kept.has(report) and kept.any(target => {
        target.troop != report.troop and not conceded.has(target.event) and report.attacks(target)
      })
    })

    if answers.is_empty() { return kept }
    kept.append(answers)
  }
}

fn Night.known_by(self, troop: Troop) -> List<Report> {
  @reports.filter(report => report.troop == troop)
}

fn Night.usable_by(self, troop: Troop) -> List<Report> {
  @known_by(troop).filter(report => not @used_up.conceded.has(report.event))
}

fn Night.needs_title(self, troop: Troop) -> Bool {
  @known_by(troop).count(report => report.is_title()) < titles_known
    or @usable_by(troop).count(report => report.is_title()) < usable_titles
}

fn Night.is_news(self, event: Event) -> Bool {
  not @reports.any(report => report.event == event) and not @used_up.spent.has(event)
}

fn Night.hear_title(edit self, troop: Troop) {
  var events = List<Event>()
  for deed in [Deed.visit(troop), :favor(troop), :promise(troop)] {
    for age in 1..days_remembered { events.push(Event { day: @today - age, deed }) }
  }

  // The best title is one that the troop's own stories don't contradict, of a kind that it lacks.
  var news = events.filter(event => @is_news(event))
  @rng.shuffle(edit news)
  own = @usable_by(troop)
  event = news.min_by(title => {
    (
      own.any(report => report.event.contradicts(title)),
      own.count(report => report.event.deed == title.deed),
    )
  }) else panic("yesterday's titles are all news")

  witnesses = Witness.all.filter(witness => @can_tell(witness, event))
  witness = @rng.choice(witnesses) else panic("at most two events contradict a title")
  @reports.push(Report { event, witness, evidence: @draw_evidence(), troop })
}

// Tells the troop an answer to one of the other troop's reports, if there's a new one to tell.
fn Night.hear_answer(edit self, troop: Troop) {
  var targets = @usable_by(troop.other())
  @rng.shuffle(edit targets)
  own = @usable_by(troop)

  // Looking at only a few leaves some reports with no answer, and some with several.
  targets.truncate(3)
  targets.sort_by(target => own.count(report => report.attacks(target)))
  for target in targets {
    if @draw_answer(target) is some(answer) { return @reports.push(answer) }
  }
}

fn Night.draw_answer(edit self, target: Report) -> Report? {
  troop = target.troop.other()
  candidates = answers_to(target, @today - 1 - @rng.below(days_remembered - 1))
  news = candidates.filter(event => @is_news(event))
  event = try @rng.choice(news)
  witnesses = Witness.all.filter(witness => witness != target.witness and @can_tell(witness, event))
  witness = try @rng.choice(witnesses)

  // A denial is no use unless it's as firm as what it denies.
  drawn = @draw_evidence()
  is_too_weak = event.contradicts(target.event) and Int(drawn) < Int(target.evidence)
  Report { event, witness, evidence: if is_too_weak { target.evidence } else { drawn }, troop }
}

fn Night.draw_evidence(edit self) -> Evidence {
  @rng.choice(Evidence.all) else panic("there are kinds of evidence")
}

// Witnesses don't report on themselves, or contradict what they've said already.
fn Night.can_tell(self, witness: Witness, event: Event) -> Bool {
  subject_of(event.deed) != witness
    and not @reports.any(report => report.witness == witness and report.event.contradicts(event))
}

fn subject_of(deed: Deed) -> Witness? {
  match deed {
    :asleep(witness) | :awake(witness) | :lied(witness) | :vindicated(witness) => witness
    :bribed(witness, _) | :refunded(witness, _) => witness
    else => none
  }
}

// Returns events that tell against the target. Those about its fact or relevance are listed several
// times, since a dispute that's all about witnesses is dull.
fn answers_to(target: Report, some_day: Int) -> List<Event> {
  day = target.event.day
  direct = direct_answers_to(target.event.deed).map(deed => Event { day, deed })
  direct + direct + direct + [
    Event { day, deed: :asleep(target.witness) },
    Event { day: some_day, deed: :bribed(target.witness, target.troop) },
    Event { day: some_day, deed: :lied(target.witness) },
  ]
}

fn direct_answers_to(deed: Deed) -> List<Deed> {
  match deed {
    :visit(troop) => [:away(troop), :bare]
    :favor(troop) => [:away(troop), :repaid(troop)]
    :promise(troop) => [:away(troop.other()), :waived(troop)]
    :away(troop) => [:nearby(troop)]
    :nearby(troop) => [:away(troop)]
    :bare => [:ripe]
    :ripe => [:bare]
    :repaid(troop) => [:cheated(troop)]
    :waived(troop) => [:bullied(troop)]
    :asleep(witness) => [:awake(witness)]
    :awake(witness) => [:asleep(witness)]
    :bribed(witness, troop) => [:refunded(witness, troop)]
    :lied(witness) => [:vindicated(witness)]
    :cheated(_) | :bullied(_) | :refunded(_, _) | :vindicated(_) => []
  }
}
