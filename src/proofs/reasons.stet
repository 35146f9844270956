// Why each step of an explanation is true, and uses only what was known at the time.
part of reasons

proof fn one_sum_follows(step: Step, width: Width, hours: Hours) {
  require step.terms.size == 2, step.terms[0].times == 1
  require is_sum_for(
    step.found.brick,
    step.terms[0].known.brick,
    step.terms[1].times,
    step.terms[1].known.brick,
    width,
  )
  claim step.follows_from_sums(width, hours)
}

// A captured brick's formula has only the card that captured it, and the cards before that.
proof fn formula_was_known(round: Round, capture: Capture, term: Term) {
  require round.captures.has(capture), round.board.formula(capture.brick).has(term), term.times != 0
  claim was_known(round, capture.turn, term.known)

  board = round.board
  if board.formula(capture.brick).find(term) is some(at) {
    prove not board.first_cards_force(at, capture.brick, capture.value)
    prove at <= capture.turn
    card_captures_its_brick(round, at)
  }
}

// A wave uses only `known`, so it keeps the chain grounded.
proof fn wave_extends_chain(chain: [Step], wave: [Step], known: [Fact], round: Round, turn: Int) {
  require is_grounded(chain, round, turn)
  require every fact in known { was_known(round, turn, fact) or finds(chain, fact) }
  require every step in wave {
    every term in step.terms { known.has(term.known) or was_known(round, turn, term.known) }
  }

  claim is_grounded(chain + wave, round, turn)
  claim every fact: Fact {
    finds(chain + wave, fact) == (finds(chain, fact) or finds(wave, fact))
  }
}

// A step that's new in the chain had all of `known` before it, and nothing else.
proof fn wave_stays_distant(chain: [Step], wave: [Step], known: [Fact], round: Round, turn: Int) {
  require is_distant_only_if_needed(chain, round, turn)
  require every fact: Fact {
    if was_known(round, turn, fact) or finds(chain, fact) { known.has(fact) }
  }

  require every step in wave {
    if step.is_distant {
      wave.size == 1 and not one_sum_gives(step.found.brick, known, round.board.width)
    }
  }

  claim is_distant_only_if_needed(chain + wave, round, turn)
}

// Leaving a step out only leaves less for single sums to work from.
proof fn fewer_steps_stay_distant(chain: [Step], gone: Int, round: Round, turn: Int) {
  require 0 <= gone < chain.size, is_distant_only_if_needed(chain, round, turn)
  claim is_distant_only_if_needed(chain.without(gone), round, turn)
}
