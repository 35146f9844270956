// The rules of undo and change. Each fails with an Objection, and then alters nothing.
part of session

// Takes back a person's move and all after it, and returns that move's number.
fn Session.take_back(edit self, wanted: MoveNumber?) -> Size {
  RecordedMove { number, before, rng, .. } = @persons_move(wanted)
  @duel = before
  @rng = rng
  history.erase_from(edit @moves, number)
  number
}

// Replaces a person's move and keeps all the later ones, unless one of them would be illegal.
// Returns the move as it was.
fn Session.replace_move(edit self, number: MoveNumber, move: Move) -> RecordedMove {
  claim identical(self, Session { ..old self, moves: @moves, duel: @duel })
  claim if (old self).is_a_persons_number(number) {
    @has_changed(number, move, old self)
  } else {
    identical(self, old self)
  }

  was = copy @persons_move(number)
  round = was.before.round
  if round.refusal(move) is some(reason) { fail Objection.illegal_then(round, reason, move) }
  (moves, duel) = history.replay(@moves, @duel, number, move) catch later {
    fail Objection.illegal_later(later)
  }

  @moves = moves
  @duel = duel
  was
}

// Only a move that a person has played can be taken back or changed. With no number, this finds
// the latest of them.
fn Session.persons_move(self, wanted: MoveNumber?) -> read RecordedMove {
  number = wanted else {
    return @moves.last_where(recorded => @was_a_persons(recorded))
      else fail Objection.no_persons_move
  }

  recorded = history.find(@moves, number) else fail Objection.not_played(number)
  if not @was_a_persons(recorded) { fail Objection.computers_move(number) }
  recorded
}

fn Session.was_a_persons(self, recorded: RecordedMove) -> Bool {
  @mover_seat(recorded.before) == :human
}
