// What a player can type.
import ./board { Move }
import ./dial { Value }
import ./wall { Brick }

pub type MoveNumber = Int where 0 <= it <= 99

pub type Command =
  | play(Move)
  | try_out(Move)
  | why(Brick)
  | hint
  | review
  | undo(MoveNumber?)
  | change(MoveNumber, Move)
  | board
  | next
  | help
  | quit

// Case and extra spaces don't matter, and a move may be written "b2 5" or "b2=5".
pub fn parse(line: Str) -> Command? {
  plain = line.lower_ascii()
  if plain.cut('=') is (start, some(number)) {
    return parse_move(start.words().list(), number.trim())
  }

  words = plain.words().list()
  match words {
    ["why", name] => :why(try Brick.from_name(name))
    ["hint"] => :hint
    ["review"] => :review
    ["undo"] => :undo(none)
    ["undo", digits] => :undo(try parse_move_number(digits))
    ["board"] => :board
    ["next"] | [] => :next
    ["help"] | ["?"] => :help
    ["quit"] | ["q"] | ["exit"] => :quit
    [.., number] => parse_move(words[..words.size - 1], number)
  }
}

// `start` is the words before the card's number.
fn parse_move(start: [Str], number: Str) -> Command? {
  card = try Value.of(try number.parse_digits(10))
  match start {
    [name] => :play(Move { brick: try Brick.from_name(name), card })
    ["try", name] => :try_out(Move { brick: try Brick.from_name(name), card })
    ["change", digits, name] =>
      :change(try parse_move_number(digits), Move { brick: try Brick.from_name(name), card })
    else => none
  }
}

fn parse_move_number(digits: Str) -> MoveNumber? {
  if digits.size <= 2 { MoveNumber.of(try digits.parse_digits(10)) } else { none }
}
