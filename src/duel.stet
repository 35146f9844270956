// A duel is two rounds with the same cards. Red opens the first, and Blue the second, so each
// player gets to play a round's last card, which is worth the most.
import random
import ./board { Move }
import ./dial { Dial, Hours, Value }
import ./round { Player, Round }
import ./wall { Width }

pub type Duel {
  pub readonly round: Round,
  pub readonly first_round: Round?,  // This is none until the second round begins.
  cards: List<Value>,
}
  claim @round.opener == if @first_round is none { Player.red } else { Player.blue }
  claim if @first_round is some(first) {
    first.is_over()
      and first.board.width == @round.board.width
      and first.board.dial == @round.board.dial
  }
  claim every card in @cards { card < @round.board.dial.hours }
  // Nobody runs out: each hand always has a card more than its player has yet to play.
  claim 2 * (@cards.size - 1) >= @round.board.width
  claim @round.has_spare_cards(1)

pub fn Duel.new(width: Width, dial: Dial, edit rng: random.Rng) -> Duel {
  claim result.round.board.width == width and result.round.board.dial == dial
  claim result.round.mover() == :red
    and result.round.board.played.is_empty()
    and result.first_round is none
  claim result.total(:red) == 0 and result.total(:blue) == 0
  claim result.round.hand(:red) == result.cards and result.round.hand(:blue) == result.cards

  cards = deal(width, dial.hours, edit rng)
  Duel { round: Round(width, dial, cards, :red), first_round: none, cards }
}

// Deals one card more than the opener needs, so that there's always a choice. A value only comes up
// twice if the clock has too few.
fn deal(width: Width, hours: Hours, edit rng: random.Rng) -> List<Value> {
  claim result.size == (width + 1) / 2 + 1 and every card in result { card < hours }

  size = width.ceil_div(2) + 1
  pack = List.filled_by(hours, value => Value(value))
  var cards = List<Value>()
  while cards.size < size { cards += rng.sample(pack, size - cards.size) }
  cards.sorted()
}

pub fn Duel.play(edit self, move: Move) {
  claim fails == ((old @round).refusal(move) is not none)
  claim if fails { identical(self, old self) }
  claim @first_round == old @first_round and @cards == old @cards
  claim if succeeds { @round.board.played == (old @round).board.played + [move] }

  // The mover's total goes up by what the card captured, and the other total stays as it was.
  claim if succeeds {
    every player: Player {
      @total(player) - (old self).total(player)
        == if player == (old @round).mover() {
          @round.latest_captures().sum(capture => capture.value)
        } else {
          0
        }
    }
  }

  @round.play(move)
}

pub fn Duel.round_number(self) -> Int {
  if @first_round is none { 1 } else { 2 }
}

pub fn Duel.is_between_rounds(self) -> Bool { @round.is_over() and @first_round is none }

pub fn Duel.is_over(self) -> Bool { @round.is_over() and @first_round is not none }

pub fn Duel.start_second_round(edit self) {
  require @is_between_rounds()
  claim @total(:red) == (old self).total(:red) and @total(:blue) == (old self).total(:blue)
  claim @round.mover() == :blue and @round.board.played.is_empty() and @first_round == old @round
  claim @cards == old @cards and @round.hand(:red) == @cards and @round.hand(:blue) == @cards

  fresh = Round(@round.board.width, @round.board.dial, @cards, :blue)
  @first_round = replace(edit @round, fresh)
}

pub fn Duel.total(self, player: Player) -> Int {
  @round.score(player) + (@first_round?.score(player) else 0)
}

// Returns none if the totals are level.
pub fn Duel.leader(self) -> Player? {
  claim every player: Player {
    (result == player) == (@total(player) > @total(player.other()))
  }

  lead = @total(:red) - @total(:blue)
  if lead > 0 { :red } else if lead < 0 { :blue } else { none }
}
