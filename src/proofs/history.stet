// Why a replay finds the one legal way to keep the later moves, if there is one.
part of history

// The replay has kept each move so far, and has come to the turn that the old moves had by then.
spec fn keeps_the_moves(
  replayed: [RecordedMove],
  duel: Duel,
  moves: [RecordedMove],
  now: Duel,
  changed: Int,
  new_move: Move,
) -> Bool {
  count = replayed.size
  1 <= changed <= moves.size
    and changed - 1 <= count <= moves.size
    and is_record_of(replayed, duel)
    and is_same_turn(duel, duel_at(moves, now, count))
    and (count >= changed or identical(duel, moves[count].before))
    and differs_only_at(replayed, moves, changed, new_move)
    // Any legal way to keep the moves agrees with the replay so far, since each move has one
    // result.
    and every others: List<RecordedMove> {
      every end: Duel {
        if is_changed(others, end, moves, now, changed, new_move) {
          identical(duel, duel_at(others, end, count)) and identical(replayed, others[..count])
        }
      }
    }
}

// Any legal way to keep the moves plays this one next, and it leads to the turn that it did before.
proof fn next_move_is_forced(
  replayed: [RecordedMove],
  duel: Duel,
  moves: [RecordedMove],
  now: Duel,
  changed: Int,
  new_move: Move,
) {
  require replayed.size < moves.size, is_record_of(moves, now)
  require keeps_the_moves(replayed, duel, moves, now, changed, new_move)

  spec at = replayed.size
  spec move = if at + 1 == changed { new_move } else { moves[at].move }
  claim moves[at].leads_to(duel_at(moves, now, at + 1))
  claim every others: List<RecordedMove> {
    every end: Duel {
      if is_changed(others, end, moves, now, changed, new_move) {
        others[at].move == move
          and identical(others[at].before, duel)
          and others[at].leads_to(duel_at(others, end, at + 1))
          and is_same_turn(duel_at(others, end, at + 1), duel_at(moves, now, at + 1))
      }
    }
  }
}

// The same turn, with a card played in each, gives the same turn again. So a round ends in the
// replay just where it did before.
proof fn turns_stay_in_step(
  old_move: RecordedMove,
  was_next: Duel,
  before: Duel,
  move: Move,
  duel: Duel,
) {
  require old_move.leads_to(was_next), is_same_turn(before, old_move.before)
  require before.round.refusal(move) is none, identical(duel, after_move(before, move))
  claim if duel.round_number() < was_next.round_number() {
    duel.is_between_rounds() and is_same_turn(after_break(duel), was_next)
  } else {
    is_same_turn(duel, was_next)
  }
}
