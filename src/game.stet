// Runs the mornings: whose turn it is, when the sloth rules, and what carries over to the next
// dawn.
import json { Json }
import ./debate { Claim, Debate, Letter, Verdict }
import ./fates { Change }
import ./history { Event, Report, Troop }
import ./memory { Memory, fallen_events, known_at_dawn, remember }
import ./rival
import ./season { Figs, Season, can_ask, crops, figs_left, is_due, keeps_payments }

// These parts are only for the prover.
part game/rules, game/resting, game/alike

pub type Game {
  pub readonly seed: Int,
  pub readonly court: Debate,
  known: List<Report> = [],             // Both troops' reports, which stay the same all morning.
  memories: List<Memory> = [],          // Oldest first.
  pub readonly season: Season? = none,  // None in an endless game.
}
  // A concession binds its troop through every move, and from one morning to the next.
  claim every method { debate.honors_concessions(old @court, @court) }
  // The howler has no more breath than the player.
  claim every method {
    if debate.is_within_breath(old @court) { debate.is_within_breath(@court) }
  }
  // Each morning that has ended has been paid once, and no other has. There's no eighth.
  claim if @season is some(season) {
    @court.earlier.size < crops.size
      and season.divisions.size == @court.earlier.size + if @court.ruling is none { 0 } else { 1 }
  }
  // A morning's figs never change once it has been paid.
  claim every method { keeps_payments(old @season, @season) }

pub Game is Json { is_saved = true }

// The player's reports are numbered from 1.
pub type Action =
  | tell(number: Int, target: Letter?)
  | concede(Letter)
  | rest
  | offer_truce
  | ask_for_figs(Int)
  | next_morning

// What an action led to, for the narrator. `target` is as it was before the attack, and `changes`
// are what became of the claims as a result.
pub type Happening =
  | dawn
  | claimed(made: Claim, target: Claim?, changes: List<Change>)
  | conceded(made: Claim, changes: List<Change>)
  | howler_silent
  | truce_offered(is_accepted: Bool)
  | bargained(asked: Figs, left: Figs, price: Figs, is_accepted: Bool)
  | ruled(Verdict)

// Why an action was refused, if it wasn't for a rule of the debate.
pub type Mistake =
  | no_such_report(Int)
  | morning_not_over
  | season_over
  | not_a_season
  | lopsided_offer

pub fn start(seed: Int, is_season: Bool = false) -> (Game, List<Happening>) {
  var game = Game { seed, court: Debate.new(), season: if is_season { Season.new() } else { none } }
  happenings = game.dawn()
  (game, happenings)
}

pub fn Game.reports_of(self, troop: Troop) -> List<Report> {
  @known.filter(report => report.troop == troop)
}

// Whether a game that was read from a file is safe to go on with.
pub fn Game.is_sound(self) -> Bool {
  reports = @known + @memories.map(memory => memory.report)
  @court.is_sound()
    and reports.all(report => report.event.day < @court.morning())
    and Set.of(@known.map(report => report.event)).size == @known.size
    and @court.claims.all(made => @known.has(made.report))
    and (@season?.fits(@court) else true)
}

pub fn Game.is_season_over(self) -> Bool { @season is some(season) and season.is_over() }

// Returns how this report fared the last time that it was told, before this morning.
pub fn Game.memory_of(self, report: Report) -> Memory? {
  @memories.last_where(memory => memory.report == report)
}

// Returns who would eat if both troops told everything that no concession bars.
pub fn Game.verdict_if_all_told(self) -> Verdict {
  debate.verdict_on(@known.filter(report => @court.concession_of(report) is none))
}

// Takes the player's action, and the howler's reply to it. A concession gives him no turn, and nor
// does an offer.
pub fn Game.play(edit self, action: Action) -> List<Happening> {
  claim succeeds == is_allowed(old self, action)
  claim if fails { self == old self }
  claim if succeeds { heed_concessions(result, old @court, @court) }
  claim if succeeds { makes_move_asked_for(action, result, old self, self) }
  claim if succeeds { rules_on_what_stands(action, result, @court) }
  claim if succeeds { pays_what_is_due(action, self) } by { cases action }
  claim if succeeds and action == :rest { nears_ruling(old self, self) }

  // He gets his turn after each claim, rest and dawn, and lets it go only if he has no move.
  claim if succeeds and action is :tell(_, _) | :next_morning {
    ends_with_his_claim(result) or @howlers_move() is none
  }

  claim if succeeds and action == :rest {
    ends_with_his_claim(result) or (old self).howlers_move() is none
  }

  // His price goes by the verdict that his next move would bring.
  claim if succeeds and action is :ask_for_figs(asked) {
    foreseen = rival.verdict_after(old @court, (old self).howlers_move())
    answers_by_price(asked, foreseen, result, old self, self)
  }

  match action {
    :tell(number, target) => @tell_report(number, target)
    :concede(letter) => [concede(edit @court, :capuchins, letter)]
    :rest => @rest()
    :offer_truce => [@offer_truce()]
    :ask_for_figs(asked) => [@ask_for_figs(asked)]
    :next_morning => @next_morning()
  }
}

fn Game.tell_report(edit self, number: Int, target: Letter?) -> List<Happening> {
  reports = @reports_of(:capuchins)
  if not (1 <= number <= reports.size) { fail Mistake.no_such_report(number) }
  said = tell(edit @court, reports[number - 1], target)
  [said] + (@howlers_turn() else [:howler_silent])
}

fn Game.rest(edit self) -> List<Happening> {
  claim if succeeds { rules_on_what_stands(:rest, result, @court) }

  @court.check_open()
  @howlers_turn() else @close()
}

fn Game.offer_truce(edit self) -> Happening {
  @court.check_open()
  is_accepted = rival.accepts_truce(@court, @howlers_move())
  if is_accepted { @end_morning(:truce) }
  :truce_offered(is_accepted)
}

fn Game.ask_for_figs(edit self, asked: Int) -> Happening {
  if @season is none { fail Mistake.not_a_season }
  @court.check_open()
  left = figs_left(@court)
  if not can_ask(asked, left) { fail Mistake.lopsided_offer }

  price = rival.price(@court, @howlers_move(), left)
  is_accepted = left - asked >= price
  if is_accepted { @end_morning(:bargain(asked)) }
  :bargained(asked, left, price, is_accepted)
}

fn Game.next_morning(edit self) -> List<Happening> {
  if @court.ruling is none { fail Mistake.morning_not_over }
  if @is_season_over() { fail Mistake.season_over }
  remember(edit @memories, @court)
  @court.next_morning()
  @dawn()
}

fn tell(edit court: Debate, report: Report, target: Letter?) -> Happening {
  claim if succeeds {
    result is :claimed(made, _, _)
      and made.report == report
      and debate.is_said(court, report)
      and not debate.is_barred(old court, report)
  }

  claim every other: Report {
    if is_used(old court, other) { is_used(court, other) }
  }

  before = fates.by_letter(court)
  opposed: Claim? = court.claims.first_where(other => other.letter == target)
  court.make_claim(report, target)
  made = court.claims.last() else panic("a claim has just been made")
  :claimed(made, opposed, fates.changes(before, court))
}

fn concede(edit court: Debate, troop: Troop, letter: Letter) -> Happening {
  claim if debate.is_within_breath(old court) { debate.is_within_breath(court) }
  claim every other: Report {
    if is_used(old court, other) { is_used(court, other) }
  }

  before = fates.by_letter(court)
  made = court.concede(troop, letter)
  :conceded(made, fates.changes(before, court))
}

fn Game.howlers_move(self) -> rival.Move? {
  // He has all of his own reports to choose from, and no others.
  claim any fell_before: [Event] {
    result == rival.choose(@court, @known.filter(report => report.troop == :howlers), fell_before)
  }

  rival.choose(@court, @reports_of(:howlers), fallen_events(@memories))
}

// Returns none if he has nothing to say.
fn Game.howlers_turn(edit self) -> List<Happening>? {
  claim (result is none) == ((old self).howlers_move() is none)
  claim if result is some(happenings) {
    ends_with_his_claim(happenings)
  } else {
    identical(self, old self)
  }

  // He makes the move that he chose, and only if the player would have been allowed it.
  claim if result is some(happenings) and (old self).howlers_move() is some(move) {
    now = rival.conceding(old @court, move.concession)
    debate.may_tell(now, move.report, move.target?.letter)
      and @court.reports() == now.reports_with(move.report)
      and happenings.last() is some(:claimed(made, target, _))
      and made.report == move.report
      and target?.letter == move.target?.letter
  }

  claim if result is some(happenings) { heed_concessions(happenings, old @court, @court) }
  claim @known == old @known
  claim if result is not none {
    unused_count(@court, @known) < unused_count(old @court, @known)
  }

  move = try @howlers_move()
  var happenings = List<Happening>()
  {
    if move.concession is some(letter) { happenings.push(concede(edit @court, :howlers, letter)) }
    happenings.push(tell(edit @court, move.report, move.target?.letter))
  } catch _ {
    panic("the howler only chooses moves that the rules allow")
  }

  prove @known.has(move.report)
  proof fewer_unused(old @court, @court, @known)
  happenings
}

// The sloth rules, after any parting concession of the howler's.
fn Game.close(edit self) -> List<Happening> {
  claim if (old @court).ruling is none { rules_on_what_stands(:rest, result, @court) }

  // If he has lost, and a title of his is knocked down, he concedes it.
  claim if rival.parting_concession(old @court) is some(letter) {
    result.first() is some(:conceded(made, _))
      and made.letter == letter
      and debate.is_conceded(@court, made.report)
  } else {
    @court.concessions == old @court.concessions
  }

  var happenings = List<Happening>()
  if rival.parting_concession(@court) is some(letter) {
    conceded = concede(edit @court, :howlers, letter) catch _ { panic("the claim is his own") }
    happenings.push(conceded)
  }

  @end_morning(:ruling)
  happenings + [:ruled(@court.verdict())]
}

// A truce is an agreement to take half each. In a bargain, the player gets the figs asked for.
type Ending = ruling | truce | bargain(asked: Figs)

// Ends the dispute and, in a season, divides the morning's crop.
fn Game.end_morning(edit self, ending: Ending) {
  claim if @season is some(season) {
    season.divisions.last() is some(eaten)
      and is_due(eaten, @court, if ending is :bargain(asked) { asked } else { none })
  }

  match ending {
    :ruling => @court.close()
    :truce | :bargain(_) => @court.agree_to_share()
  }

  if edit @season is some(season) {
    season.divide(@court, if ending is :bargain(asked) { asked } else { none })
  }
}

// The night's news arrives, and the howler opens the dispute.
fn Game.dawn(edit self) -> List<Happening> {
  @known = known_at_dawn(@known, @memories, @court, @seed)
  [Happening.dawn] + (@howlers_turn() else [:howler_silent])
}
