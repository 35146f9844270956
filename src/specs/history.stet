// The terms that the claims about recorded moves use.
part of history

// Playing the move gives `next`, either at once or when round 2 is then started.
pub spec fn RecordedMove.leads_to(self, next: Duel) -> Bool {
  if not (after_move(@before, @move) returns _) { return false }
  played = after_move(@before, @move)
  identical(next, played)
    or (played.is_between_rounds()
      and after_break(played) returns _
      and identical(next, after_break(played)))
}

// The duel once this many of the moves that led to `now` had been played, and just before the next.
pub spec fn duel_at(moves: [RecordedMove], now: Duel, count: Int) -> Duel {
  if 0 <= count < moves.size { moves[count].before } else { now }
}

// The moves are numbered in order. Each, played by the rules, gives the duel of the next one, and
// the last gives `now`.
pub spec fn is_record_of(moves: [RecordedMove], now: Duel) -> Bool {
  every at, recorded in moves {
    recorded.number == at + 1 and recorded.leads_to(duel_at(moves, now, at + 1))
  }
}

// It's the same player's turn, at the same point in the same round.
pub spec fn is_same_turn(a: Duel, b: Duel) -> Bool {
  a.round_number() == b.round_number()
    and a.round.mover() == b.round.mover()
    and a.round.board.width == b.round.board.width
    and a.round.board.played.size == b.round.board.played.size
}

// `new_moves` are legal and lead to `new_now`. They're all of `moves`, with just that one changed.
pub spec fn is_changed(
  new_moves: [RecordedMove],
  new_now: Duel,
  moves: [RecordedMove],
  now: Duel,
  changed: Int,
  move: Move,
) -> Bool {
  new_moves.size == moves.size
    and is_record_of(new_moves, new_now)
    and is_same_turn(new_now, now)
    and differs_only_at(new_moves, moves, changed, move)
}

// As far as they go, `new_moves` are `moves`, but with this as move number `changed`.
pub spec fn differs_only_at(
  new_moves: [RecordedMove],
  moves: [RecordedMove],
  changed: Int,
  move: Move,
) -> Bool {
  new_moves.size <= moves.size and every at, recorded in new_moves {
    recorded.move == (if recorded.number == changed { move } else { moves[at].move })
      and is_same_turn(recorded.before, moves[at].before)
      and identical(recorded.rng, moves[at].rng)
      and (recorded.number > changed or identical(recorded.before, moves[at].before))
  }
}

// This and `after_break` are a duel's two steps, as functions that a claim can call.
fn after_move(duel: Duel, move: Move) -> Duel {
  proved require duel.round.refusal(move) is none
  claim never panics
  claim terminates
  claim result.round.board.width == duel.round.board.width
  claim result.round.board.played.size == duel.round.board.played.size + 1
  claim result.round_number() == duel.round_number()

  var next = copy duel
  next.play(move) catch _ { panic("the move is legal") }
  next
}

fn after_break(duel: Duel) -> Duel {
  proved require duel.is_between_rounds()
  claim never panics
  claim terminates
  claim result.round.board.width == duel.round.board.width
  claim result.round.board.played.is_empty() and result.round_number() == 2

  var next = copy duel
  next.start_second_round()
  next
}
