// What a player can type.
import ./board { Fact }
import ./dial { Value }
import ./wall { Brick }

pub type Command = play(Fact) | why(Brick) | hint | board | next | help | quit

// Case and extra spaces don't matter, and a move may be written "b2 5" or "b2=5".
pub fn parse(line: Str) -> Command? {
  plain = line.lower_ascii()
  if plain.cut('=') is (name, some(number)) { return parse_move(name.trim(), number.trim()) }
  match plain.words().list() {
    ["why", name] => :why(try Brick.from_name(name))
    ["hint"] => :hint
    ["board"] => :board
    ["next"] | [] => :next
    ["help"] | ["?"] => :help
    ["quit"] | ["q"] | ["exit"] => :quit
    [name, number] => parse_move(name, number)
    else => none
  }
}

fn parse_move(name: Str, number: Str) -> Command? {
  :play(Fact { brick: try Brick.from_name(name), value: try Value.of(try number.parse_digits(10)) })
}
