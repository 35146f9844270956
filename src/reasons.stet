// Why each brick was captured, as a chain of equations that a person can check.
part proofs/reasons

import ./board { Fact, Term }
import ./dial { Hours }
import ./round { Capture, Round, card_captures_its_brick }
import ./wall { Brick, Wall, Width }

// The terms add up to the fact's value, on the clock. A distant step comes from elimination, and
// any other is one of the triangle's own sums, rearranged.
pub data Step { found: Fact, terms: List<Term>, is_distant: Bool }

// The equation follows from the sums alone, so it holds however the triangle is filled.
pub spec fn Step.follows_from_sums(self, width: Width, hours: Hours) -> Bool {
  every wall: Wall {
    if wall.adds_up(width, hours) {
      wall.at(@found.brick)
        == @terms.sum(term => term.times * wall.at(term.known.brick)).floor_mod(hours)
    }
  }
}

// The fact is that turn's card, or had been captured before it.
pub spec fn was_known(round: Round, turn: Int, fact: Fact) -> Bool {
  round.board.played.get(turn)?.fact() == fact
    or any capture in round.captures { capture.turn < turn and capture.fact() == fact }
}

// The step finds one of that turn's captures, by an equation that always holds.
pub spec fn Step.finds_a_capture(self, round: Round, turn: Int) -> Bool {
  is_captured_on(round, turn, @found)
    and @follows_from_sums(round.board.width, round.board.dial.hours)
}

pub spec fn is_captured_on(round: Round, turn: Int, fact: Fact) -> Bool {
  any capture in round.captures { capture.turn == turn and capture.fact() == fact }
}

pub spec fn finds(chain: [Step], fact: Fact) -> Bool {
  any step in chain { step.found == fact }
}

// Each step uses only what was known on that turn, and what the steps before it found.
pub spec fn is_grounded(chain: [Step], round: Round, turn: Int) -> Bool {
  every at, step in chain {
    every term in step.terms {
      was_known(round, turn, term.known)
        or any earlier in 0..at { chain[earlier].found == term.known }
    }
  }
}

// `below` is the brick under `left` and `right`.
pub spec fn is_sum_of(below: Brick, left: Brick, right: Brick, width: Width) -> Bool {
  below.is_in(width)
    and left.row + 1 == below.row
    and right.row == left.row
    and left.column == below.column
    and right.column == left.column + 1
}

// One of the triangle's sums says that brick = first + sign × second.
pub spec fn is_sum_for(brick: Brick, first: Brick, sign: Int, second: Brick, width: Width) -> Bool {
  (sign == 1 and is_sum_of(brick, first, second, width))
    or (sign == -1
      and (is_sum_of(first, second, brick, width) or is_sum_of(first, brick, second, width)))
}

// No sum has a distant step's brick beside two that were known, or had been found, before it.
pub spec fn is_distant_only_if_needed(chain: [Step], round: Round, turn: Int) -> Bool {
  every at, step in chain {
    every first: Fact {
      every second: Fact {
        if step.is_distant
            and (was_known(round, turn, first) or finds(chain[..at], first))
            and (was_known(round, turn, second) or finds(chain[..at], second)) {
          not share_a_sum(step.found.brick, first.brick, second.brick, round.board.width)
        }
      }
    }
  }
}

pub spec fn share_a_sum(brick: Brick, first: Brick, second: Brick, width: Width) -> Bool {
  is_sum_for(brick, first, 1, second, width) or is_sum_for(brick, first, -1, second, width)
}

spec fn one_sum_gives(brick: Brick, known: [Fact], width: Width) -> Bool {
  any first in known {
    any second in known { share_a_sum(brick, first.brick, second.brick, width) }
  }
}

// Works out each brick that a turn's card forced, other than its own. A step uses only that card,
// earlier captures and earlier steps, and is distant only if no single sum gives any more bricks.
pub fn steps(round: Round, turn: Size) -> List<Step> {
  require turn < round.board.played.size
  claim every step in result { step.finds_a_capture(round, turn) }
  claim is_grounded(result, round, turn) and is_distant_only_if_needed(result, round, turn)

  // No capture is left without a step.
  claim every capture in round.captures {
    if capture.turn == turn and capture.brick != round.board.played[turn].brick {
      finds(result, capture.fact())
    }
  }

  claim never panics
  claim terminates

  move = round.board.played[turn]
  var known = round.captures.filter(capture => capture.turn < turn).map(capture => capture.fact())
  known.push(move.fact())
  var waiting = round.captures
    .filter(capture => capture.turn == turn and capture.brick != move.brick)
    .map(capture => capture.fact())

  var chain = List<Step>()
  while not waiting.is_empty() {
    // `known` has exactly what was known when the card was played, and what's been found since.
    invariant every fact in known { was_known(round, turn, fact) or finds(chain, fact) }
    invariant every fact: Fact {
      if was_known(round, turn, fact) or finds(chain, fact) { known.has(fact) }
    }

    invariant is_distant_only_if_needed(chain, round, turn)
    invariant every fact in waiting { is_captured_on(round, turn, fact) }
    invariant every step in chain { step.finds_a_capture(round, turn) }
    invariant is_grounded(chain, round, turn)
    invariant every capture in round.captures {
      if capture.turn == turn and capture.brick != move.brick {
        waiting.has(capture.fact()) or finds(chain, capture.fact())
      }
    }

    decreases waiting.size

    wave = next_wave(waiting, known, round, turn)
    proof wave_extends_chain(chain, wave, known, round, turn)
    proof wave_stays_distant(chain, wave, known, round, turn)
    spec before = waiting
    known += wave.map(step => step.found)
    prove waiting.has(wave[0].found)
    waiting.retain(fact => not wave.any(step => step.found == fact))
    proof count_range(before, fact => wave.any(step => step.found == fact))
    prove waiting.size < before.size
    chain += wave
  }

  chain
}

// Finds every waiting brick that a single sum gives, or else the one with the shortest formula.
fn next_wave(waiting: [Fact], known: [Fact], round: Round, turn: Size) -> List<Step> {
  proved require not waiting.is_empty()
  proved require every fact in waiting { is_captured_on(round, turn, fact) }
  claim not result.is_empty()
  claim every step in result {
    waiting.has(step.found) and step.finds_a_capture(round, turn)
  }

  claim every step in result {
    every term in step.terms { known.has(term.known) or was_known(round, turn, term.known) }
  }

  claim every step in result {
    if step.is_distant {
      result.size == 1 and not one_sum_gives(step.found.brick, known, round.board.width)
    }
  }

  near = waiting.filter_map(fact => by_one_sum(fact, known, round.board.width))
  if not near.is_empty() { return near }
  distant = waiting.map(fact => by_elimination(fact, round))
  [distant.min_by(step => step.terms.size) else panic("a brick is waiting")]
}

// Returns just the steps that lead to this capture. There are none if a card was played there.
pub fn steps_to(round: Round, capture: Capture) -> List<Step> {
  require round.captures.has(capture)
  claim every step in result { step.finds_a_capture(round, capture.turn) }
  claim is_grounded(result, round, capture.turn)
  claim is_distant_only_if_needed(result, round, capture.turn)
  claim capture.brick == round.board.played[capture.turn].brick
    or result.last()?.found == capture.fact()
  claim never panics
  claim terminates

  all = steps(round, capture.turn)
  var needed: List<Fact> = [capture.fact()], kept = List<Step>()
  for at, step in reverse all {
    invariant is_distant_only_if_needed(all[..at] + kept, round, capture.turn)

    // The first step that's kept is the one that finds the capture.
    invariant if kept.is_empty() {
      needed == [capture.fact()] and every i in at..all.size { all[i].found != capture.fact() }
    } else {
      kept[kept.size - 1].found == capture.fact()
    }

    // What a kept step uses was known, or is found by a step that's kept or still to be looked at.
    invariant every i, later in kept {
      every term in later.terms {
        was_known(round, capture.turn, term.known)
          or (any earlier in 0..i { kept[earlier].found == term.known })
          or (needed.has(term.known) and any earlier in 0..at { all[earlier].found == term.known })
      }
    }

    proof fewer_steps_stay_distant(all[..at + 1] + kept, at, round, capture.turn)
    if not needed.has(step.found) { continue }
    needed += step.terms.map(term => term.known)
    kept.insert(0, step)
  }

  kept
}

fn by_one_sum(found: Fact, known: [Fact], width: Width) -> Step? {
  require found.brick.is_in(width)
  claim if result is none { not one_sum_gives(found.brick, known, width) }
  claim if result is some(step) {
    step.found == found
      and not step.is_distant
      and (every term in step.terms { known.has(term.known) })
      and every hours: Hours { step.follows_from_sums(width, hours) }
  }

  for (first, sign, second) in sums_for(found.brick, width) {
    left = known.first_where(fact => fact.brick == first) else continue
    right = known.first_where(fact => fact.brick == second) else continue
    terms: List<Term> = [Term { times: 1, known: left }, Term { times: sign, known: right }]
    step = Step { found, terms, is_distant: false }
    prove every hours: Hours { step.follows_from_sums(width, hours) } by {
      one_sum_follows(step, width, hours)
    }

    return step
  }

  none
}

// Lists each way to write the brick as one neighbor plus or minus another.
fn sums_for(brick: Brick, width: Width) -> List<(Brick, Int, Brick)> {
  require brick.is_in(width)
  claim every (first, sign, second) in result { is_sum_for(brick, first, sign, second, width) }
  claim every first: Brick {
    every second: Brick {
      if share_a_sum(brick, first, second, width) {
        any sum in result { sum.0 == first and sum.2 == second }
      }
    }
  }

  Brick { row, column } = brick
  var sums = List<(Brick, Int, Brick)>()
  if row > 0 {
    sums.push((Brick { row: row - 1, column }, 1, Brick { row: row - 1, column: column + 1 }))
  }

  if column > 0 {
    sums.push((Brick { row: row + 1, column: column - 1 }, -1, Brick { row, column: column - 1 }))
  }

  if row + column + 1 < width {
    sums.push((Brick { row: row + 1, column }, -1, Brick { row, column: column + 1 }))
  }

  sums
}

// A brick has only one formula, so the cards that came after its capture drop out as zeros.
fn by_elimination(found: Fact, round: Round) -> Step {
  require found.brick.is_in(round.board.width), round.board.value(found.brick) is not none
  claim result.found == found
    and result.follows_from_sums(round.board.width, round.board.dial.hours)
  claim every capture in round.captures {
    if capture.fact() == found {
      every term in result.terms { was_known(round, capture.turn, term.known) }
    }
  } by {
    prove every term in result.terms { was_known(round, capture.turn, term.known) } by {
      formula_was_known(round, capture, term)
    }
  }

  terms = round.board.formula(found.brick).filter(term => term.times != 0)
  Step { found, terms, is_distant: true }
}

// With the values that it shows, a step's arithmetic comes out right.
pub proof fn steps_add_up(round: Round, turn: Size, chain: [Step], at: Size) {
  require turn < round.board.played.size, at < chain.size, is_grounded(chain, round, turn)
  require every step in chain { step.finds_a_capture(round, turn) }
  claim chain[at].found.value
    == chain[at].terms.sum(term => term.times * term.known.value).floor_mod(round.board.dial.hours)

  example = round.board.example
  prove every term in chain[at].terms { example.at(term.known.brick) == term.known.value }
}
