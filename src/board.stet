// The cards that have been played on a triangle, and what follows from them.
//
// This is Gaussian elimination, kept up to date one card at a time. Any completion is fixed by its
// values on `width` well-chosen bricks, which start as the top row. Each of those has a lever,
// which says how every other brick moves with it. Playing a card trades a free lever for one on the
// card's brick, and holds that one still. A brick is decided when no free lever moves it.
part proofs/board

import ./dial { Dial, Hours, Value }
import ./remainders
import ./wall { Brick, Wall, Width, on_the_clock, one_runs_down, top_row_fixes, zeros_add_up }

// A card that's played on a brick.
pub data Move { brick: Brick, card: Value }

// A brick whose value is known, because a card was played on it or because it was worked out.
pub data Fact { brick: Brick, value: Value }

pub fn Move.fact(self) -> Fact { Fact { brick: @brick, value: @card } }

// A value on the clock, or -1 for a brick that's subtracted.
pub type Multiplier = Int where -1 <= it <= 98

// A multiple of a brick whose value is known.
pub data Term { times: Multiplier, known: Fact }

// Raising `brick` by 1, while the other levers' bricks stay put, raises the whole wall by `effect`.
data Lever { brick: Brick, effect: Wall }

pub type Board {
  pub readonly width: Width,
  pub readonly dial: Dial,
  pub readonly played: List<Move>,
  pub readonly example: Wall,
  levers: List<Lever>,  // The played bricks' come first, and the rest are free.
}
  // The cards never contradict each other: there's always a way to finish the triangle.
  claim completes(@example, @played, @width, @dial.hours)
  claim @played.size <= @width and @levers.size == @width
  claim every at, move in @played { @levers[at].brick == move.brick }
  claim are_independent(@levers, @width, @dial.hours)
  claim fix_every_brick(@levers, @width, @dial.hours)

// The wall satisfies every sum, and has each card's value on the card's brick.
pub spec fn completes(wall: Wall, moves: [Move], width: Width, hours: Hours) -> Bool {
  wall.adds_up(width, hours) and every move in moves { wall.at(move.brick) == move.card }
}

pub spec fn Board.is_completion(self, wall: Wall) -> Bool {
  completes(wall, @played, @width, @dial.hours)
}

// All completions of the triangle give the brick this value.
pub spec fn Board.forces(self, brick: Brick, value: Value) -> Bool {
  every wall: Wall {
    if @is_completion(wall) { wall.at(brick) == value }
  }
}

// The same, if only the first `count` cards had been played.
pub spec fn Board.first_cards_force(self, count: Int, brick: Brick, value: Value) -> Bool {
  every wall: Wall {
    if @fits_first_cards(count, wall) { wall.at(brick) == value }
  }
}

pub spec fn Board.fits_first_cards(self, count: Int, wall: Wall) -> Bool {
  wall.adds_up(@width, @dial.hours) and every at, move in @played {
    if at < count { wall.at(move.brick) == move.card }
  }
}

pub fn Board.new(width: Width, dial: Dial) -> Board {
  claim result.width == width and result.dial == dial and result.played.is_empty()
  claim every brick: Brick {
    if brick.is_in(width) { result.value(brick) is none }
  }

  var levers = List<Lever>()
  for column in 0..width {
    effect = Wall.from_one(column, width, dial.hours)
    levers.push(Lever { brick: Brick { row: 0, column }, effect })
  }

  proof top_row_fixes_every_brick(levers, width, dial.hours)
  prove every brick: Brick {
    if brick.is_in(width) { levers[brick.column].effect.at(brick) == 1 }
  } by {
    one_runs_down(levers[brick.column].effect, brick.column, brick, width, dial.hours)
  }

  Board { width, dial, played: [], example: Wall {}, levers }
}

// Finds a free lever that moves the brick.
fn Board.find_lever(self, brick: Brick) -> Size? {
  claim if result is some(at) {
    @played.size <= at < @width and @levers[at].effect.at(brick) != 0
  }

  claim if result is none {
    every at in @played.size..@width { @levers[at].effect.at(brick) == 0 }
  }

  for at in @played.size..@width {
    if @levers[at].effect.at(brick) != 0 { return at }
  }

  none
}

// Returns the value that the brick must have, or none if it's undecided.
pub fn Board.value(self, brick: Brick) -> Value? {
  require brick.is_in(@width)
  claim every value: Value { (result == value) == @forces(brick, value) }

  proof value_is_exact(self, brick)
  if @find_lever(brick) is none { @example.at(brick) } else { none }
}

// Returns a completion that differs from `example` on an undecided brick.
pub fn Board.other_example(self, brick: Brick) -> Wall {
  require brick.is_in(@width), @value(brick) is none
  claim @is_completion(result) and result.at(brick) != @example.at(brick)

  free = @find_lever(brick) else panic("an undecided brick has a free lever")
  @example.plus(1, @levers[free].effect, @width, @dial.hours)
}

// Writes a decided brick as a sum of multiples of the played bricks, some of them 0.
pub fn Board.formula(self, brick: Brick) -> List<Term> {
  require brick.is_in(@width), @value(brick) is not none
  claim result.size == @played.size
    and every at, term in result { term.known == @played[at].fact() }

  // The formula follows from the sums alone, so it would hold whatever the cards had been.
  claim every wall: Wall {
    if wall.adds_up(@width, @dial.hours) {
      wall.at(brick) == result.sum(term => term.times * wall.at(term.known.brick)) % @dial.hours
    }
  } by {
    levers_give_every_brick(@levers, wall, brick, @width, @dial.hours)
    terms_give_total_effect(@levers, result, wall, brick)
  }

  // It makes no use of a card that was played after the brick became forced.
  claim every at, term in result {
    if @first_cards_force(at, brick, @example.at(brick)) { term.times == 0 }
  } by {
    if term.times != 0 { later_lever_leaves_it_open(self, at, brick) }
  }

  List.filled_by(@played.size, at => Term {
    times: @levers[at].effect.at(brick),
    known: @played[at].fact(),
  })
}

// Every brick is decided once a card has been played for each row.
pub fn Board.is_finished(self) -> Bool {
  claim result == every brick: Brick {
    if brick.is_in(@width) { @value(brick) is not none }
  }

  // Until then there's a free lever, and its own brick is undecided.
  prove if @played.size < @width { @value(@levers[@played.size].brick) is none }
  @played.size == @width
}

// Returns the board after a card is played on an undecided brick. Any value will do.
pub fn Board.with_move(self, move: Move) -> Board {
  require move.brick.is_in(@width), move.card < @dial.hours, @value(move.brick) is none
  claim result.width == @width and result.dial == @dial and result.played == @played + [move]

  hours = @dial.hours
  slot = @played.size
  var levers = copy @levers
  found = @find_lever(move.brick) else panic("an undecided brick has a free lever")
  levers.swap(slot, found)
  traded = trade(levers, slot, move.brick, @width, @dial)

  // The new lever moves no brick that was played before, so it can set this one to any value.
  prove @example.is_right_at(move.brick, hours)
  gap = (move.card + hours - @example.at(move.brick)) % hours
  example = @example.plus(gap, traded[slot].effect, @width, hours)
  proof remainders.gap_closes(@example.at(move.brick), move.card, hours)
  prove every at, earlier in @played { example.at(earlier.brick) == earlier.card } by {
    prove traded[at].brick == earlier.brick and traded[slot].effect.at(traded[at].brick) == 0
    on_the_clock(@example, earlier.brick, @width, hours)
  }

  Board { width: @width, dial: @dial, played: @played + [move], example, levers: traded }
}

// A brick that's decided keeps its value when another card is played.
pub proof fn decided_bricks_stay(before: Board, after: Board, move: Move) {
  require after.width == before.width,
    after.dial == before.dial,
    after.played == before.played + [move]
  claim every brick: Brick {
    if brick.is_in(before.width) and before.value(brick) is some(value) {
      after.value(brick) == value
    }
  } by {
    prove before.forces(brick, before.example.at(brick))
  }
}

// Playing a card doesn't change what the cards before it force.
pub proof fn history_stays(before: Board, after: Board, move: Move, count: Int, fact: Fact) {
  require after.width == before.width,
    after.dial == before.dial,
    after.played == before.played + [move]
  require count <= before.played.size
  claim after.first_cards_force(count, fact.brick, fact.value)
    == before.first_cards_force(count, fact.brick, fact.value)
}

// Counting every card that has been played gives the plain `forces`.
pub proof fn all_cards_force(board: Board, fact: Fact) {
  claim board.first_cards_force(board.played.size, fact.brick, fact.value)
    == board.forces(fact.brick, fact.value)
}

// Each card went on a brick that the cards before it left open.
pub proof fn no_card_was_forced(board: Board, at: Size) {
  require at < board.played.size
  claim board.played[at].brick.is_in(board.width)
  claim not board.first_cards_force(at, board.played[at].brick, board.played[at].card)

  later_lever_leaves_it_open(board, at, board.played[at].brick)
}

// Replaces the lever in `slot` with one on `brick`, and eliminates that brick from all the others.
fn trade(levers: [Lever], slot: Size, brick: Brick, width: Width, dial: Dial) -> List<Lever> {
  proved require slot < levers.size and brick.is_in(width) and levers[slot].effect.at(brick) != 0
  proved require are_independent(levers, width, dial.hours)
  proved require fix_every_brick(levers, width, dial.hours)
  claim moves_one_lever(levers, result, slot, brick)
  claim are_independent(result, width, dial.hours) and fix_every_brick(result, width, dial.hours)

  hours = dial.hours
  moved = levers[slot].effect
  inverse = dial.inverse(moved.at(brick))
  proof zeros_add_up(width, hours)
  unit = Lever { brick, effect: Wall {}.plus(inverse, moved, width, hours) }
  prove unit.effect.at(brick) == 1
  traded = List.filled_by(levers.size, at => {
    if at == slot { unit } else { levers[at].eliminate(unit, width, hours) }
  })

  proof trade_fixes_every_brick(levers, traded, slot, brick, inverse, width, hours)
  traded
}

// Takes away enough of `unit` that this lever no longer moves its brick.
fn Lever.eliminate(self, unit: Lever, width: Width, hours: Hours) -> Lever {
  proved require unit.brick.is_in(width) and unit.effect.at(unit.brick) == 1
  proved require @effect.adds_up(width, hours) and unit.effect.adds_up(width, hours)
  claim result.brick == @brick and result.effect.adds_up(width, hours)
  claim result.effect.at(unit.brick) == 0
  claim every brick: Brick {
    if brick.is_in(width) and unit.effect.at(brick) == 0 {
      result.effect.at(brick) == @effect.at(brick)
    }
  }

  times = (hours - @effect.at(unit.brick)) % hours
  Lever { brick: @brick, effect: @effect.plus(times, unit.effect, width, hours) }
}
