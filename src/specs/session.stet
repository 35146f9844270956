// The terms that a session's claims use. Some resemble the code on purpose, and are kept apart from
// it so that one slip can't change both.
part of session

pub spec fn Session.seat_to_move(self) -> Seat {
  if @duel.round.mover() == :red { @red } else { @blue }
}

pub spec fn Session.awaits_a_line(self) -> Bool {
  @duel.round.is_over() or @seat_to_move() == :human
}

// The earlier session's moves stand, and are followed by this one, played in that session's duel.
spec fn Session.has_recorded(self, move: Move, earlier: Session) -> Bool {
  @moves.last() is some(recorded)
    and identical(@moves, earlier.moves + [recorded])
    and recorded.move == move
    and identical(recorded.before, earlier.duel)
    and identical(recorded.rng, @rng)
}

// If the earlier session's moves are all legal with this one in place of that number, then this
// session has just those. Otherwise it has the same moves and the same duel as the earlier one.
spec fn Session.has_changed(self, number: Int, move: Move, earlier: Session) -> Bool {
  (history.is_changed(@moves, @duel, earlier.moves, earlier.duel, number, move)
      or (identical(@moves, earlier.moves) and identical(@duel, earlier.duel)))
    and every moves: List<RecordedMove> {
      every duel: Duel {
        if history.is_changed(moves, duel, earlier.moves, earlier.duel, number, move) {
          identical(@moves, moves) and identical(@duel, duel)
        }
      }
    }
}

spec fn Session.is_by_a_person(self, recorded: RecordedMove) -> Bool {
  (if recorded.before.round.mover() == :red { @red } else { @blue }) == :human
}

spec fn Session.is_a_persons_number(self, number: Int) -> Bool {
  1 <= number <= @moves.size and @is_by_a_person(@moves[number - 1])
}

// The number of the first move that a command takes back, or none if it takes back nothing.
spec fn Session.undone_by(self, typed: Command?) -> Int? {
  match typed {
    some(:undo(none))
      if @moves.find_last_where(recorded => @is_by_a_person(recorded)) is some(at) => at + 1
    some(:undo(some(number))) if @is_a_persons_number(number) => number
    else => none
  }
}

// This is the earlier session as it was just before that move, and it's a person's turn.
spec fn Session.has_gone_back_to(self, number: Int, earlier: Session) -> Bool {
  at = number - 1
  0 <= at < earlier.moves.size
    and identical(@duel, earlier.moves[at].before)
    and identical(@rng, earlier.moves[at].rng)
    and identical(@moves, earlier.moves[..at])
    and not @duel.round.is_over()
    and @seat_to_move() == :human
}
