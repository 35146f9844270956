// What's kept of each move, so that it can be reviewed, taken back or changed.
import random
import ./board { Fact }
import ./duel { Duel }
import ./round { Player, Refusal }

pub type Move {
  pub readonly card: Fact,
  pub readonly before: Duel,
  pub readonly rng: random.Rng,  // This is the computer's generator, as the card was played.
}
  claim @before.round.refusal(@card) is none

pub fn Move.new(card: Fact, before: Duel, rng: random.Rng) -> Move {
  proved require before.round.refusal(card) is none

  Move { card, before, rng }
}

pub fn Move.player(self) -> Player { @before.round.mover() }

// The move at this position couldn't be played again.
pub data IllegalMove { at: Size, player: Player, card: Fact, reason: Refusal }

// Plays the moves that led to `now` again, with another card for the one at `changed`. Returns the
// new moves, and the duel that they lead to.
pub fn replay(moves: [Move], now: Duel, changed: Size, new_card: Fact) -> (List<Move>, Duel) {
  require changed < moves.size

  var replayed = copy moves[..changed], duel = copy moves[changed].before
  for at in changed..moves.size {
    card = if at == changed { new_card } else { moves[at].card }
    before = copy duel
    duel.play(card) catch reason {
      fail IllegalMove { at, player: before.round.mover(), card, reason }
    }

    replayed.push(Move(card, before, moves[at].rng))

    // Round 2 starts where it did before, even if it has no move yet.
    was_next = if at + 1 < moves.size { moves[at + 1].before } else { now }
    if duel.round_number() < was_next.round_number() { duel.start_second_round() }
  }

  (replayed, duel)
}
