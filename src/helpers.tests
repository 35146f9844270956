// What several modules' tests share.
import random
import ./board { Board, Move }
import ./dial { Dial, Hours, Value }
import ./round { Round }
import ./wall { Brick, Width, bricks }

pub fn dial_of(hours: Hours) -> Dial { Dial.of(hours) else panic("{hours} isn't prime") }

pub fn named(name: Str) -> Brick { Brick.from_name(name) else panic("no brick is named {name}") }

pub fn move_of(name: Str, card: Value) -> Move { Move { brick: named(name), card } }

// A move as a player would type it. This is the tests' own spelling, and not the view's.
pub fn spelled(move: Move) -> Text { "{move.brick.name()} {move.card}" }

// Returns the words, with single spaces between them.
pub fn squeezed(text: Str) -> Text { text.words().list().join(" ") }

pub fn board_with(width: Width, hours: Hours, moves: [Move]) -> Board {
  var board = Board(width, dial_of(hours))
  for move in moves { board = board.with_move(move) }
  board
}

// A triangle that's small enough to list every way of filling it.
pub table Small | width: Width | hours: Hours {
  tiny          | 2            | 11
  wide          | 8            | 2
  middle        | 5            | 3
  narrow        | 4            | 5
}

// A filled triangle, as its rows.
pub type Rows = List<List<Int>>

// Lists every triangle that satisfies the sums, by trying every top row.
pub fn all_triangles(width: Int, hours: Int) -> List<Rows> {
  List.filled_by(hours.pow(width), number => {
    var rows: Rows = [List.filled_by(width, place => number / hours.pow(place) % hours)]
    for row in 1..width {
      rows.push(
        List.filled_by(width - row, at => (rows[row - 1][at] + rows[row - 1][at + 1]) % hours)
      )
    }

    rows
  })
}

// Returns the value that all of these triangles give the brick, if they agree.
pub fn common_value(triangles: [Rows], brick: Brick) -> Int? {
  value = triangles[0][brick.row][brick.column]
  if triangles.all(rows => rows[brick.row][brick.column] == value) { value } else { none }
}

// Red and Blue play these moves in turn.
pub fn round_with(width: Width, hours: Hours, moves: [Move]) -> Round {
  var round = Round(width, dial_of(hours), moves.map(move => move.card), :red)
  for move in moves { round.play(move) }
  round
}

// Small clocks make the most coincidences, and large ones the longest numbers.
pub fn random_dial(edit rng: random.Rng) -> Dial {
  dial_of(rng.choice([Hours(2), 3, 5, 7, 11, 97]) else panic("no clock"))
}

// Tries every card on every brick, in the order that breaks ties, and keeps what the rules allow.
pub fn allowed_moves(round: Round) -> List<Move> {
  bricks(round.board.width)
    .flat_map(brick => List.filled_by(round.board.dial.hours, card => Move { brick, card }))
    .filter(move => round.refusal(move) is none)
}

pub fn random_move(round: Round, edit rng: random.Rng) -> Move {
  open = bricks(round.board.width).filter(brick => round.capture_of(brick) is none)
  hand = round.hand(round.mover())
  Move { brick: open[rng.below(open.size)], card: hand[rng.below(hand.size)] }
}

// Adds the third brick of any sum that has two known ones, for as long as there is one.
pub fn reached_by_single_sums(start: [Brick], width: Width) -> Set<Brick> {
  var known = Set.of(start)
  loop {
    count = known.size
    for Brick { row, column } in bricks(width).filter(brick => brick.row > 0) {
      sum = [
        Brick { row, column },
        Brick { row: row - 1, column },
        Brick { row: row - 1, column: column + 1 },
      ]
      if sum.count(brick => known.has(brick)) == 2 { known.extend(sum) }
    }

    if known.size == count { return known }
  }
}

// Returns a round as it stood after each of its cards, which are played at random.
pub fn random_history(width: Width, seed: u64) -> List<Round> {
  var rng = random.new(seed)
  dial = random_dial(edit rng)
  var round = Round(width, dial, List.filled_by(5, _ => Value(rng.below(dial.hours))), :red)
  List.filled_by(width, _ => {
    round.play(random_move(round, edit rng))
    copy round
  })
}
