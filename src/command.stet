// Reads a line that the player has typed.
import ./debate { Letter }
import ./game { Action }

pub type Command = act(Action) | undo | list | hint | sum_up | concessions | figs | help | quit

// `usage` shows how the command that the player seems to have meant is written.
pub type Unclear = unknown | usage(Text)

// Words that make a command read well, and that mean nothing to the game.
const fillers = ["with", "using", "on"]

pub fn parse(line: Str, is_season: Bool = false) -> Command {
  lowered = line.lower_ascii()
  var words = lowered.words().list()
  is_one_word = words.size == 1
  words.retain(word => not fillers.has(word))
  [verb, ..] = words else fail Unclear.unknown
  operands = words[1..]
  match verb {
    "claim" => :act(parse_title(operands) else fail Unclear.usage("claim 3"))
    "attack" => :act(parse_attack(operands) else fail Unclear.usage("attack A with 3"))
    "concede" => :act(parse_concession(operands) else fail Unclear.usage("concede B"))
    // Unlike the other commands, it allows no filler.
    "undo" => if is_one_word { :undo } else { fail Unclear.usage("undo") }
    "share" if is_season and not operands.is_empty() =>
      :act(parse_offer(operands) else fail Unclear.usage("share 5"))
    _ if single_word(verb, is_season) is some(command) => {
      if not operands.is_empty() { fail Unclear.usage(verb) }
      command
    }
    else => :act(parse_shorthand(words) else fail Unclear.unknown)
  }
}

fn single_word(word: Str, is_season: Bool) -> Command? {
  match word {
    "rest" | "pass" => :act(:rest)
    "share" => :act(:offer_truce)
    "next" => :act(:next_morning)
    "list" | "history" => :list
    "hint" => :hint
    "sloth" => :sum_up
    "concessions" => :concessions
    "figs" if is_season => :figs
    "help" | "?" => :help
    "quit" | "exit" => :quit
    else => none
  }
}

// A claim can leave out its verb: `3` is a title, and `a 3` is an attack.
fn parse_shorthand(words: [Str]) -> Action? {
  if words.size == 1 { parse_title(words) } else { parse_attack(words) }
}

fn parse_title(words: [Str]) -> Action? {
  [number] = words else return none
  :tell(try number.to_int(), none)
}

// The letter and the number may come in either order.
fn parse_attack(words: [Str]) -> Action? {
  [first, second] = words else return none
  if first.to_int() is some(number) { return :tell(number, try parse_letter(second)) }
  :tell(try second.to_int(), try parse_letter(first))
}

fn parse_concession(words: [Str]) -> Action? {
  [letter] = words else return none
  :concede(try parse_letter(letter))
}

// A whole number that's too long for an Int is still an offer, and is refused as any other would be
// that's outside the crop.
fn parse_offer(words: [Str]) -> Action? {
  [number] = words else return none
  if number.to_int() is some(asked) { return :ask_for_figs(asked) }
  digits = number.strip_prefix("-") else number.trim_prefix("+")
  if digits.is_empty() or not digits.bytes.all(byte => byte.is_digit()) { return none }
  :ask_for_figs(if number.starts_with("-") { Int.min_value() } else { Int.max_value() })
}

// A morning has far fewer claims than two letters can name, so a longer word is a mistyped command.
fn parse_letter(word: Str) -> Letter? {
  if not word.bytes.all(byte => byte is 'a'..='z') { return none }
  match word.bytes {
    [only] => Int(only) - 'a'
    [first, second] => (Int(first) - 'a' + 1) * 26 + Int(second) - 'a'
    else => none
  }
}
