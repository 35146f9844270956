// Why each step of an explanation is true, and uses only what was known at the time.
part of reasons

proof fn one_sum_follows(step: Step, width: Width, hours: Hours) {
  require step.terms.size == 2, step.terms[0].times == 1
  require is_sum_for(
    step.found.brick,
    step.terms[0].known.brick,
    step.terms[1].times,
    step.terms[1].known.brick,
    width,
  )
  claim step.follows_from_sums(width, hours)

  brick = step.found.brick
  first = step.terms[0].known.brick
  second = step.terms[1].known.brick
  sign = step.terms[1].times
  prove every wall: Wall {
    if wall.adds_up(width, hours) {
      wall.at(brick)
        == step.terms.sum(term => term.times * wall.at(term.known.brick)).floor_mod(hours)
    }
  } by {
    prove step.terms.sum(term => term.times * wall.at(term.known.brick))
      == wall.at(first) + sign * wall.at(second)
    on_the_clock(wall, brick, width, hours)
    on_the_clock(wall, second, width, hours)
    if sign == 1 {
      prove wall.is_right_at(brick, hours)
      prove wall.at(brick) == (wall.at(first) + wall.at(second)) % hours
    } else {
      prove wall.is_right_at(first, hours)
      prove wall.at(first) == (wall.at(brick) + wall.at(second)) % hours
      remainders.difference_undoes_sum(wall.at(brick), wall.at(second), hours)
    }
  }
}

proof fn zeros_drop_out(terms: [Term], wall: Wall) {
  claim terms.filter(term => term.times != 0).sum(term => term.times * wall.at(term.known.brick))
    == terms.sum(term => term.times * wall.at(term.known.brick))
}

// A captured brick's formula has only the card that captured it, and the cards before that.
proof fn formula_was_known(round: Round, capture: Capture, term: Term) {
  require round.captures.has(capture), round.board.formula(capture.brick).has(term), term.times != 0
  claim was_known(round, capture.turn, term.known)

  board = round.board
  prove capture.value == board.example.at(capture.brick)
  if board.formula(capture.brick).find(term) is some(at) {
    prove not board.first_cards_force(at, capture.brick, capture.value)
    prove at <= capture.turn
    card_captures_its_brick(round, at)
  }
}

proof fn wave_extends_chain(chain: [Step], wave: [Step], known: [Fact], round: Round, turn: Int) {
  require is_grounded(chain, round, turn)
  require every fact in known { was_known(round, turn, fact) or finds(chain, fact) }
  require every step in wave {
    every term in step.terms { known.has(term.known) or was_known(round, turn, term.known) }
  }

  claim is_grounded(chain + wave, round, turn)
  claim every fact: Fact {
    finds(chain + wave, fact) == (finds(chain, fact) or finds(wave, fact))
  }
}

// A step that's new in the chain had all of `known` before it, and nothing else.
proof fn wave_stays_distant(chain: [Step], wave: [Step], known: [Fact], round: Round, turn: Int) {
  require is_distant_only_if_needed(chain, round, turn)
  require every fact: Fact {
    if was_known(round, turn, fact) or finds(chain, fact) { known.has(fact) }
  }

  require every step in wave {
    if step.is_distant {
      wave.size == 1 and not one_sum_gives(step.found.brick, known, round.board.width)
    }
  }

  claim is_distant_only_if_needed(chain + wave, round, turn)

  longer = chain + wave
  prove every at in 0..=chain.size { longer[..at] == chain[..at] }
}

// Leaving a step out only leaves less for single sums to work from.
proof fn fewer_steps_stay_distant(chain: [Step], gone: Int, round: Round, turn: Int) {
  require 0 <= gone < chain.size, is_distant_only_if_needed(chain, round, turn)
  claim is_distant_only_if_needed(chain.without(gone), round, turn)

  shorter = chain.without(gone)
  prove every at in 0..shorter.size {
    shorter[at] == chain[if at < gone { at } else { at + 1 }] and every fact: Fact {
      if finds(shorter[..at], fact) {
        finds(chain[..if at < gone { at } else { at + 1 }], fact)
      }
    }
  }
}
