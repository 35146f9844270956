// What's kept of each move, so that it can be reviewed, taken back or changed.
part proofs/history

import random
import ./board { Move }
import ./duel { Duel }
import ./round { Player, Refusal }

pub type RecordedMove {
  pub readonly move: Move,
  pub readonly before: Duel,
  pub readonly rng: random.Rng,  // This is the computer's generator, as the card was played.
}
  claim @before.round.refusal(@move) is none

pub fn RecordedMove.new(move: Move, before: Duel, rng: random.Rng) -> RecordedMove {
  proved require before.round.refusal(move) is none

  RecordedMove { move, before, rng }
}

pub fn RecordedMove.player(self) -> Player { @before.round.mover() }

// Playing the move gives `next`, either at once or when round 2 is then started.
pub spec fn RecordedMove.leads_to(self, next: Duel) -> Bool {
  if not (after_card(@before, @move) returns _) { return false }
  played = after_card(@before, @move)
  identical(next, played)
    or (played.is_between_rounds()
      and after_break(played) returns _
      and identical(next, after_break(played)))
}

// The duel once this many of the moves that led to `now` had been played, and just before the next.
pub spec fn duel_at(moves: [RecordedMove], now: Duel, count: Int) -> Duel {
  if 0 <= count < moves.size { moves[count].before } else { now }
}

// Each move, played by the rules, gives the duel of the next one, and the last gives `now`.
pub spec fn is_record_of(moves: [RecordedMove], now: Duel) -> Bool {
  every at, recorded in moves { recorded.leads_to(duel_at(moves, now, at + 1)) }
}

// It's the same player's turn, at the same point in the same round.
pub spec fn is_same_turn(a: Duel, b: Duel) -> Bool {
  a.round_number() == b.round_number()
    and a.round.mover() == b.round.mover()
    and a.round.board.width == b.round.board.width
    and a.round.board.played.size == b.round.board.played.size
}

// `new_moves` are legal and lead to `new_now`. They're `moves`, but with this move at `changed`.
pub spec fn is_changed(
  new_moves: [RecordedMove],
  new_now: Duel,
  moves: [RecordedMove],
  now: Duel,
  changed: Int,
  move: Move,
) -> Bool {
  new_moves.size == moves.size
    and is_record_of(new_moves, new_now)
    and is_same_turn(new_now, now)
    and every at, recorded in new_moves {
      recorded.move == (if at == changed { move } else { moves[at].move })
        and is_same_turn(recorded.before, moves[at].before)
        and identical(recorded.rng, moves[at].rng)
        and (at > changed or identical(recorded.before, moves[at].before))
    }
}

// The move at this position couldn't be played again.
pub data IllegalMove { at: Size, player: Player, move: Move, reason: Refusal }

// Plays the moves that led to `now` again, with another in place of the one at `changed`. Returns
// the new moves, and the duel that they lead to.
pub fn replay(
  moves: [RecordedMove],
  now: Duel,
  changed: Size,
  new_move: Move,
) -> (List<RecordedMove>, Duel) {
  proved require changed < moves.size and is_record_of(moves, now)
  claim never panics
  claim if succeeds {
    is_changed(result.0, result.1, moves, now, changed, new_move)
  }

  // It fails only if there's no legal way to keep the later moves, and there's never more than one.
  claim every others: List<RecordedMove> {
    every end: Duel {
      if is_changed(others, end, moves, now, changed, new_move) {
        succeeds and identical(result.0, others) and identical(result.1, end)
      }
    }
  }

  var replayed = copy moves[..changed], duel = copy moves[changed].before
  for at in changed..moves.size {
    invariant replayed.size == at and is_record_of(replayed, duel)
    invariant is_same_turn(duel, duel_at(moves, now, at))
    invariant if at == changed { identical(duel, moves[changed].before) }

    // Any legal way to keep the moves agrees with the replay so far, since each move has one
    // result.
    invariant every others: List<RecordedMove> {
      every end: Duel {
        if is_changed(others, end, moves, now, changed, new_move) {
          identical(duel, duel_at(others, end, at)) and identical(replayed, others[..at])
        }
      }
    }

    move = if at == changed { new_move } else { moves[at].move }
    prove moves[at].leads_to(duel_at(moves, now, at + 1))
    prove every others: List<RecordedMove> {
      every end: Duel {
        if is_changed(others, end, moves, now, changed, new_move) {
          others[at].move == move
            and identical(others[at].before, duel)
            and others[at].leads_to(duel_at(others, end, at + 1))
            and is_same_turn(duel_at(others, end, at + 1), duel_at(moves, now, at + 1))
        }
      }
    }

    before = copy duel
    duel.play(move) catch reason {
      fail IllegalMove { at, player: before.round.mover(), move, reason }
    }

    replayed.push(RecordedMove(move, before, moves[at].rng))

    prove identical(duel, after_card(before, move))
    prove is_same_turn(duel, after_card(moves[at].before, moves[at].move))

    // Round 2 starts where it did before, even if it has no move yet.
    was_next = if at + 1 < moves.size { moves[at + 1].before } else { now }
    if duel.round_number() < was_next.round_number() { duel.start_second_round() }
    prove replayed[at].leads_to(duel)
  }

  (replayed, duel)
}
