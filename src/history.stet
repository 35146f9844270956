// What's kept of each move, so that it can be reviewed or taken back.
import random
import ./board { Fact }
import ./duel { Duel }
import ./round { Player }

pub type Move {
  pub readonly card: Fact,
  pub readonly before: Duel,
  pub readonly rng: random.Rng,  // This is the computer's generator, as the card was played.
}
  claim @before.round.refusal(@card) is none

pub fn Move.new(card: Fact, before: Duel, rng: random.Rng) -> Move {
  proved require before.round.refusal(card) is none

  Move { card, before, rng }
}

pub fn Move.player(self) -> Player { @before.round.mover() }
