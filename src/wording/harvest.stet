// Puts a season's figs into words.
import ../debate { Debate }
import ../season { Season }
import ./prose { weekday }

// The line that comes before every prompt.
pub fn score(figs: Season, court: Debate) -> Text {
  on_tree = if court.ruling is none { season.figs_left(court) } else { 0 }
  stores = "{figs.figs_of(:capuchins)} yours, {figs.figs_of(:howlers)} theirs"
  "Figs: {on_tree} on the tree, {stores}. Each troop needs {season.needed}.\n"
}

// Gives a morning's crop, and who ate it if that morning has ended.
pub fn crop(figs: Season, morning: Int) -> Text {
  lead = "{weekday(morning)}: {season.crops[morning - 1]} figs."
  eaten = figs.divisions.get(morning - 1) else return "{lead}\n"
  "{lead} You {eaten.capuchins}, they {eaten.howlers}, bats {eaten.bats}, sloth {eaten.sloth}.\n"
}

pub fn all_crops(figs: Season) -> Text {
  List.filled_by(season.crops.size, at => crop(figs, at + 1)).join("")
}

pub fn outcome(figs: Season) -> Text {
  "{survivors(figs.will_last(:capuchins), figs.will_last(:howlers))} will last the dry months."
}

table survivors(yours: Bool, theirs: Bool) -> Str {
  true  | true  => "Both troops"
  true  | false => "Only your troop"
  false | true  => "Only their troop"
  false | false => "Neither troop"
}
