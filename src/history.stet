// What's kept of each move, so that it can be reviewed, taken back or changed.
//
// Moves are numbered from 1, through both rounds. Other modules know a move by its number, and
// leave its place in the list to this one.
part specs/history, proofs/history

import random
import ./board { Move }
import ./duel { Duel }
import ./round { Player, Refusal, Round }

pub type RecordedMove {
  pub readonly number: Size,
  pub readonly move: Move,
  pub readonly before: Duel,
  pub readonly rng: random.Rng,  // This is the computer's generator, as the card was played.
}
  claim @before.round.refusal(@move) is none

pub fn RecordedMove.player(self) -> Player { @before.round.mover() }

fn place_of(number: Size) -> Int { number - 1 }

// Adds a move that was played in the duel `before`, and gives it the next number.
pub fn record(edit moves: List<RecordedMove>, move: Move, take before: Duel, rng: random.Rng) {
  proved require before.round.refusal(move) is none

  moves.push(RecordedMove { number: moves.size + 1, move, before, rng })
}

// Returns none if that move hasn't been played.
pub fn find(moves: [RecordedMove], number: Size) -> read RecordedMove? {
  moves.get(place_of(number))
}

// Removes this move, and all after it.
pub fn erase_from(edit moves: List<RecordedMove>, number: Size) { moves.truncate(place_of(number)) }

// Why a move can't be taken back or changed.
pub type Objection =
  | no_persons_move
  | not_played(number: Size)
  | computers_move(number: Size)
  // The new move was illegal in its time.
  | illegal_then(round: Round, reason: Refusal, move: Move)
  | illegal_later(IllegalMove)

// The move with this number couldn't be played again.
pub data IllegalMove { number: Size, player: Player, move: Move, reason: Refusal }

// Plays the moves that led to `now` again, with another in place of move number `changed`. Returns
// the new moves, and the duel that they lead to.
pub fn replay(
  moves: [RecordedMove],
  now: Duel,
  changed: Size,
  new_move: Move,
) -> (List<RecordedMove>, Duel) {
  proved require 1 <= changed <= moves.size and is_record_of(moves, now)
  claim never panics
  claim if succeeds {
    is_changed(result.0, result.1, moves, now, changed, new_move)
  }

  // It fails only if there's no legal way to keep the later moves, and there's never more than one.
  claim every others: List<RecordedMove> {
    every end: Duel {
      if is_changed(others, end, moves, now, changed, new_move) {
        succeeds and identical(result.0, others) and identical(result.1, end)
      }
    }
  }

  start = place_of(changed)
  var replayed = copy moves[..start], duel = copy moves[start].before
  replayed.reserve(moves.size - start)
  for at in start..moves.size {
    invariant replayed.size == at and keeps_the_moves(replayed, duel, moves, now, changed, new_move)

    proof next_move_is_forced(replayed, duel, moves, now, changed, new_move)
    move = if at == start { new_move } else { moves[at].move }
    before = copy duel
    duel.play(move) catch reason {
      fail IllegalMove { number: moves[at].number, player: before.round.mover(), move, reason }
    }

    record(edit replayed, move, before, moves[at].rng)

    // Round 2 starts where it did before, even if it has no move yet.
    was_next = if at + 1 < moves.size { moves[at + 1].before } else { now }
    proof turns_stay_in_step(moves[at], was_next, replayed[at].before, move, duel)
    if duel.round_number() < was_next.round_number() { duel.start_second_round() }
    prove replayed[at].leads_to(duel)
  }

  (replayed, duel)
}
