// A duel is two rounds with the same cards. Red opens the first, and Blue the second, so each
// player gets to play a round's last card, which is worth the most.
import random
import ./board { Fact }
import ./dial { Dial, Hours, Value }
import ./round { Player, Round }
import ./wall { Width }

pub type Duel {
  pub readonly round: Round,
  pub readonly first_round: Round?,  // This is none until the second round begins.
  cards: List<Value>,
}

pub fn Duel.new(width: Width, dial: Dial, edit rng: random.Rng) -> Duel {
  cards = deal(width, dial.hours, edit rng)
  Duel { round: Round(width, dial, cards, :red), first_round: none, cards }
}

// Deals one card more than the opener needs, so that there's always a choice. A value only comes up
// twice if the clock has too few.
fn deal(width: Width, hours: Hours, edit rng: random.Rng) -> List<Value> {
  size = width.ceil_div(2) + 1
  pack = List.filled_by(hours, value => Value(value))
  var cards = List<Value>()
  while cards.size < size { cards += rng.sample(pack, size - cards.size) }
  cards.sorted()
}

pub fn Duel.play(edit self, card: Fact) {
  claim if fails { identical(self, old self) }

  @round.play(card)
}

pub fn Duel.is_between_rounds(self) -> Bool { @round.is_over() and @first_round is none }

pub fn Duel.is_over(self) -> Bool { @round.is_over() and @first_round is not none }

pub fn Duel.start_second_round(edit self) {
  require @is_between_rounds()
  claim @total(:red) == (old self).total(:red) and @total(:blue) == (old self).total(:blue)
  claim @round.mover() == :blue

  fresh = Round(@round.board.width, @round.board.dial, @cards, :blue)
  @first_round = replace(edit @round, fresh)
}

pub fn Duel.total(self, player: Player) -> Int {
  @round.score(player) + (@first_round?.score(player) else 0)
}

// Returns none if the totals are level.
pub fn Duel.leader(self) -> Player? {
  claim every player: Player {
    (result == player) == (@total(player) > @total(player.other()))
  }

  lead = @total(:red) - @total(:blue)
  if lead > 0 { :red } else if lead < 0 { :blue } else { none }
}
