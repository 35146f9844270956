// Why each brick was captured, as a chain of equations that a person can check.
part proofs/reasons

import ./board { Board, Fact, Term }
import ./dial { Hours }
import ./remainders
import ./round { Capture, Round, card_captures_its_brick }
import ./wall { Brick, Wall, Width, on_the_clock }

// The terms add up to the fact's value, on the clock. A distant step comes from elimination, and
// any other is one of the triangle's own sums, rearranged.
pub data Step { found: Fact, terms: List<Term>, is_distant: Bool }

// The equation follows from the sums alone, so it holds however the triangle is filled.
pub spec fn Step.follows_from_sums(self, width: Width, hours: Hours) -> Bool {
  every wall: Wall {
    if wall.adds_up(width, hours) {
      wall.at(@found.brick)
        == @terms.sum(term => term.times * wall.at(term.known.brick)).floor_mod(hours)
    }
  }
}

// The fact is that turn's card, or had been captured before it.
pub spec fn was_known(round: Round, turn: Int, fact: Fact) -> Bool {
  round.board.played.get(turn) == fact
    or any capture in round.captures { capture.turn < turn and capture.fact() == fact }
}

// Works out each brick that a turn's card forced, other than its own. A step uses only that card,
// earlier captures and earlier steps, and is distant only if no single sum gives any more bricks.
pub fn steps(round: Round, turn: Size) -> List<Step> {
  card = round.board.played[turn]
  var known = round.captures.filter(capture => capture.turn < turn).map(capture => capture.fact())
  known.push(card)
  var waiting = round.captures
    .filter(capture => capture.turn == turn and capture.brick != card.brick)
    .map(capture => capture.fact())

  var chain = List<Step>()
  while not waiting.is_empty() {
    var wave = waiting.filter_map(fact => by_one_sum(fact, known, round.board.width))
    if wave.is_empty() {
      distant = waiting.map(fact => by_elimination(fact, round))
      wave.push(distant.min_by(step => step.terms.size) else panic("a brick is waiting"))
    }

    for step in wave { known.push(step.found) }
    waiting.retain(fact => not known.has(fact))
    chain += wave
  }

  chain
}

// Returns just the steps that lead to this capture. There are none if a card was played there.
pub fn steps_to(round: Round, capture: Capture) -> List<Step> {
  var needed = Set.of([capture.brick]), kept = List<Step>()
  for step in steps(round, capture.turn).reversed() {
    if not needed.has(step.found.brick) { continue }
    for term in step.terms { needed.add(term.known.brick) }
    kept.push(step)
  }

  kept.reversed()
}

fn by_one_sum(found: Fact, known: [Fact], width: Width) -> Step? {
  require found.brick.is_in(width)
  claim if result is some(step) {
    step.found == found
      and (every term in step.terms { known.has(term.known) })
      and every hours: Hours { step.follows_from_sums(width, hours) }
  }

  for (first, sign, second) in sums_for(found.brick, width) {
    left = known.first_where(fact => fact.brick == first) else continue
    right = known.first_where(fact => fact.brick == second) else continue
    terms: List<Term> = [Term { times: 1, known: left }, Term { times: sign, known: right }]
    step = Step { found, terms, is_distant: false }
    prove every hours: Hours { step.follows_from_sums(width, hours) } by {
      one_sum_follows(step, width, hours)
    }

    return step
  }

  none
}

// Lists each way to write the brick as one neighbor plus or minus another.
fn sums_for(brick: Brick, width: Width) -> List<(Brick, Int, Brick)> {
  require brick.is_in(width)
  claim every (first, sign, second) in result { is_sum_for(brick, first, sign, second, width) }

  Brick { row, column } = brick
  var sums = List<(Brick, Int, Brick)>()
  if row > 0 {
    sums.push((Brick { row: row - 1, column }, 1, Brick { row: row - 1, column: column + 1 }))
  }

  if column > 0 {
    sums.push((Brick { row: row + 1, column: column - 1 }, -1, Brick { row, column: column - 1 }))
  }

  if row + column + 1 < width {
    sums.push((Brick { row: row + 1, column }, -1, Brick { row, column: column + 1 }))
  }

  sums
}

// A brick has only one formula, so the cards that came after its capture drop out as zeros.
fn by_elimination(found: Fact, round: Round) -> Step {
  require found.brick.is_in(round.board.width), round.board.value(found.brick) is not none
  claim result.found == found
    and result.follows_from_sums(round.board.width, round.board.dial.hours)
  claim every capture in round.captures {
    if capture.fact() == found {
      every term in result.terms { was_known(round, capture.turn, term.known) }
    }
  } by {
    prove every term in result.terms { was_known(round, capture.turn, term.known) } by {
      formula_was_known(round, capture, term)
    }
  }

  terms = round.board.formula(found.brick).filter(term => term.times != 0)
  prove every wall: Wall {
    terms.sum(term => term.times * wall.at(term.known.brick))
      == round.board.formula(found.brick).sum(term => term.times * wall.at(term.known.brick))
  } by {
    zeros_drop_out(round.board.formula(found.brick), wall)
  }

  Step { found, terms, is_distant: true }
}
