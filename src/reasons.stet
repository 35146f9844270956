// Why each brick was captured, as a chain of equations that a person can check.
import ./board { Fact, Term }
import ./round { Capture, Round }
import ./wall { Brick, Width }

// The terms add up to the fact's value, on the clock. A distant step comes from elimination, and
// any other is one of the triangle's own sums, rearranged.
pub data Step { found: Fact, terms: List<Term>, is_distant: Bool }

// Works out each brick that a turn's card forced, other than its own. A step uses only that card,
// earlier captures and earlier steps, and is distant only if no single sum gives any more bricks.
pub fn steps(round: Round, turn: Size) -> List<Step> {
  card = round.board.played[turn]
  var known = round.captures.filter(capture => capture.turn < turn).map(capture => capture.fact())
  known.push(card)
  var waiting = round.captures
    .filter(capture => capture.turn == turn and capture.brick != card.brick)
    .map(capture => capture.fact())

  var chain = List<Step>()
  while not waiting.is_empty() {
    var wave = waiting.filter_map(fact => by_one_sum(fact, known, round.board.width))
    if wave.is_empty() {
      distant = waiting.map(fact => by_elimination(fact, round))
      wave.push(distant.min_by(step => step.terms.size) else panic("a brick is waiting"))
    }

    for step in wave { known.push(step.found) }
    waiting.retain(fact => not known.has(fact))
    chain += wave
  }

  chain
}

// Returns just the steps that lead to this capture. There are none if a card was played there.
pub fn steps_to(round: Round, capture: Capture) -> List<Step> {
  var needed = Set.of([capture.brick]), kept = List<Step>()
  for step in steps(round, capture.turn).reversed() {
    if not needed.has(step.found.brick) { continue }
    for term in step.terms { needed.add(term.known.brick) }
    kept.push(step)
  }

  kept.reversed()
}

fn by_one_sum(found: Fact, known: [Fact], width: Width) -> Step? {
  sums_for(found.brick, width)
    .filter_map(((first, sign, second)) => {
      terms: List<Term> = [
        Term { times: 1, known: try known.first_where(fact => fact.brick == first) },
        Term { times: sign, known: try known.first_where(fact => fact.brick == second) },
      ]
      Step { found, terms, is_distant: false }
    })
    .first()
}

// Lists each way to write the brick as one neighbor plus or minus another.
fn sums_for(brick: Brick, width: Width) -> List<(Brick, Int, Brick)> {
  Brick { row, column } = brick
  var sums = List<(Brick, Int, Brick)>()
  if row > 0 {
    sums.push((Brick { row: row - 1, column }, 1, Brick { row: row - 1, column: column + 1 }))
  }

  if column > 0 {
    sums.push((Brick { row: row + 1, column: column - 1 }, -1, Brick { row, column: column - 1 }))
  }

  if row + column + 1 < width {
    sums.push((Brick { row: row + 1, column }, -1, Brick { row, column: column + 1 }))
  }

  sums
}

// A brick has only one formula, so the cards that came after its capture drop out as zeros.
fn by_elimination(found: Fact, round: Round) -> Step {
  terms = round.board.formula(found.brick).filter(term => term.times != 0)
  Step { found, terms, is_distant: true }
}
