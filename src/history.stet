// What's kept of each move, so that it can be reviewed, taken back or changed.
//
// Moves are numbered from 1, through both rounds. Other modules know a move by its number, and
// leave its place in the list to this one.
part proofs/history

import random
import ./board { Move }
import ./duel { Duel }
import ./round { Player, Refusal, Round }

pub type RecordedMove {
  pub readonly number: Size,
  pub readonly move: Move,
  pub readonly before: Duel,
  pub readonly rng: random.Rng,  // This is the computer's generator, as the card was played.
}
  claim @before.round.refusal(@move) is none

pub fn RecordedMove.player(self) -> Player { @before.round.mover() }

fn place_of(number: Size) -> Int { number - 1 }

// Adds a move that was played in the duel `before`, and gives it the next number.
pub fn record(edit moves: List<RecordedMove>, move: Move, take before: Duel, rng: random.Rng) {
  proved require before.round.refusal(move) is none

  moves.push(RecordedMove { number: moves.size + 1, move, before, rng })
}

// Returns none if that move hasn't been played.
pub fn find(moves: [RecordedMove], number: Size) -> read RecordedMove? {
  moves.get(place_of(number))
}

// Removes this move, and all after it.
pub fn erase_from(edit moves: List<RecordedMove>, number: Size) { moves.truncate(place_of(number)) }

// Playing the move gives `next`, either at once or when round 2 is then started.
pub spec fn RecordedMove.leads_to(self, next: Duel) -> Bool {
  if not (after_card(@before, @move) returns _) { return false }
  played = after_card(@before, @move)
  identical(next, played)
    or (played.is_between_rounds()
      and after_break(played) returns _
      and identical(next, after_break(played)))
}

// The duel once this many of the moves that led to `now` had been played, and just before the next.
pub spec fn duel_at(moves: [RecordedMove], now: Duel, count: Int) -> Duel {
  if 0 <= count < moves.size { moves[count].before } else { now }
}

// The moves are numbered in order. Each, played by the rules, gives the duel of the next one, and
// the last gives `now`.
pub spec fn is_record_of(moves: [RecordedMove], now: Duel) -> Bool {
  every at, recorded in moves {
    recorded.number == at + 1 and recorded.leads_to(duel_at(moves, now, at + 1))
  }
}

// It's the same player's turn, at the same point in the same round.
pub spec fn is_same_turn(a: Duel, b: Duel) -> Bool {
  a.round_number() == b.round_number()
    and a.round.mover() == b.round.mover()
    and a.round.board.width == b.round.board.width
    and a.round.board.played.size == b.round.board.played.size
}

// `new_moves` are legal and lead to `new_now`. They're `moves`, but with this as move number
// `changed`.
pub spec fn is_changed(
  new_moves: [RecordedMove],
  new_now: Duel,
  moves: [RecordedMove],
  now: Duel,
  changed: Int,
  move: Move,
) -> Bool {
  new_moves.size == moves.size
    and is_record_of(new_moves, new_now)
    and is_same_turn(new_now, now)
    and every at, recorded in new_moves {
      recorded.move == (if recorded.number == changed { move } else { moves[at].move })
        and is_same_turn(recorded.before, moves[at].before)
        and identical(recorded.rng, moves[at].rng)
        and (recorded.number > changed or identical(recorded.before, moves[at].before))
    }
}

// Why a move can't be taken back or changed.
pub type Objection =
  | no_persons_move
  | not_played(number: Size)
  | computers_move(number: Size)
  // The new move was illegal in its time.
  | illegal_then(round: Round, reason: Refusal, move: Move)
  | illegal_later(IllegalMove)

// The move with this number couldn't be played again.
pub data IllegalMove { number: Size, player: Player, move: Move, reason: Refusal }

// Plays the moves that led to `now` again, with another in place of move number `changed`. Returns
// the new moves, and the duel that they lead to.
pub fn replay(
  moves: [RecordedMove],
  now: Duel,
  changed: Size,
  new_move: Move,
) -> (List<RecordedMove>, Duel) {
  proved require 1 <= changed <= moves.size and is_record_of(moves, now)
  claim never panics
  claim if succeeds {
    is_changed(result.0, result.1, moves, now, changed, new_move)
  }

  // It fails only if there's no legal way to keep the later moves, and there's never more than one.
  claim every others: List<RecordedMove> {
    every end: Duel {
      if is_changed(others, end, moves, now, changed, new_move) {
        succeeds and identical(result.0, others) and identical(result.1, end)
      }
    }
  }

  start = place_of(changed)
  var replayed = copy moves[..start], duel = copy moves[start].before
  replayed.reserve(moves.size - start)
  for at in start..moves.size {
    invariant replayed.size == at and is_record_of(replayed, duel)
    invariant is_same_turn(duel, duel_at(moves, now, at))
    invariant if at == start { identical(duel, moves[start].before) }

    // Any legal way to keep the moves agrees with the replay so far, since each move has one
    // result.
    invariant every others: List<RecordedMove> {
      every end: Duel {
        if is_changed(others, end, moves, now, changed, new_move) {
          identical(duel, duel_at(others, end, at)) and identical(replayed, others[..at])
        }
      }
    }

    move = if at == start { new_move } else { moves[at].move }
    prove moves[at].leads_to(duel_at(moves, now, at + 1))
    prove every others: List<RecordedMove> {
      every end: Duel {
        if is_changed(others, end, moves, now, changed, new_move) {
          others[at].move == move
            and identical(others[at].before, duel)
            and others[at].leads_to(duel_at(others, end, at + 1))
            and is_same_turn(duel_at(others, end, at + 1), duel_at(moves, now, at + 1))
        }
      }
    }

    before = copy duel
    duel.play(move) catch reason {
      fail IllegalMove { number: moves[at].number, player: before.round.mover(), move, reason }
    }

    prove identical(duel, after_card(before, move))
    record(edit replayed, move, before, moves[at].rng)

    prove is_same_turn(duel, after_card(moves[at].before, moves[at].move))

    // Round 2 starts where it did before, even if it has no move yet.
    was_next = if at + 1 < moves.size { moves[at + 1].before } else { now }
    if duel.round_number() < was_next.round_number() { duel.start_second_round() }
    prove replayed[at].leads_to(duel)
  }

  (replayed, duel)
}
