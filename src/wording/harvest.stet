// Puts a season's figs into words.
import ../debate { Debate }
import ../season { Season, crops, figs_left, needed }
import ./prose { weekday }

// The line that comes before every prompt.
pub fn score(season: Season, court: Debate) -> Text {
  on_tree = if court.ruling is none { figs_left(court) } else { 0 }
  stores = "{season.figs_of(:capuchins)} yours, {season.figs_of(:howlers)} theirs"
  "Figs: {on_tree} on the tree, {stores}. Each troop needs {needed}.\n"
}

// Gives a morning's crop, and who ate it if that morning has ended.
pub fn crop(season: Season, morning: Int) -> Text {
  lead = "{weekday(morning)}: {crops[morning - 1]} figs."
  eaten = season.divisions.get(morning - 1) else return "{lead}\n"
  "{lead} You {eaten.capuchins}, they {eaten.howlers}, bats {eaten.bats}, sloth {eaten.sloth}.\n"
}

pub fn all_crops(season: Season) -> Text {
  List.filled_by(crops.size, at => crop(season, at + 1)).join("")
}

pub fn outcome(season: Season) -> Text {
  "{survivors(season.will_last(:capuchins), season.will_last(:howlers))} will last the dry months."
}

table survivors(yours: Bool, theirs: Bool) -> Str {
  true  | true  => "Both troops"
  true  | false => "Only your troop"
  false | true  => "Only their troop"
  false | false => "Neither troop"
}
