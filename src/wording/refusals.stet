// Tells the player why a line wasn't obeyed.
import ../command { Unclear }
import ../debate { Refusal }
import ../game { Mistake }
import ../sitting { UndoRefusal }
import ./prose { letter_name, weekday }

pub const already_ruled = "The sloth has ruled on this morning."

pub fn explain_unclear(unclear: Unclear) -> Text {
  match unclear {
    :unknown => "The sloth blinks slowly. Type `help` to see what you can say."
    :usage(example) => "Say it like this: {example}"
  }
}

pub fn explain_refusal(refusal: Refusal) -> Text {
  match refusal {
    :morning_over => already_ruled
    :conceded(concession) =>
      "The howler hoots. You conceded that on {weekday(concession.morning)}, and can't rely on it."
    :rests_on_conceded(concession) => "The howler hoots. That rests on something that you conceded on {weekday(concession.morning)}."
    :already_said(letter) =>
      "You've said that as {letter_name(letter)}. It already attacks all that it can."
    :not_a_title => "That's no title to the tree, as those marked * are. Attack a claim with it."
    :no_such_claim(letter) => "There's no claim {letter_name(letter)} before the sloth."
    :own_claim(letter) => "{letter_name(letter)} is your own claim."
    :other_troops_claim(letter) =>
      "{letter_name(letter)} is his claim. To grant it, concede the claim of yours that it attacks."
    :too_weak(letter) =>
      "That contradicts {letter_name(letter)}, but his evidence is firmer than yours."
    :beside_the_point(letter) =>
      "That doesn't touch the fact, the witness or the relevance of {letter_name(letter)}."
    :out_of_breath => "You're out of breath. Concede a claim to get some back, or rest."
  }
}

pub fn explain_mistake(mistake: Mistake) -> Text {
  match mistake {
    :no_such_report(number) => "You have no report {number}. Type `list` to see them."
    :morning_not_over => "The sloth hasn't ruled yet. Type `rest` if you've no more to say."
    :season_over => "There are no more mornings."
    :not_a_season => "Figs are only counted in a season."
    :lopsided_offer => "Ask for at least one fig, and leave him at least one."
  }
}

pub fn explain_undo_refusal(refusal: UndoRefusal) -> Text {
  match refusal {
    :no_move => "There's nothing to take back."
    :concession_made => "That move brought a concession, and a concession can't be taken back."
  }
}
