// Looking at moves without making them.
import ./board { Fact }
import ./computer { after, best_above, legal_moves, worth }
import ./history { Move }
import ./round { Player, Round }

// A move is judged only if at most this many can follow it in its round.
const max_moves_after = 3

// `better` has the move that was worth the most, and how many points more.
pub type Verdict = unjudged | best | better(card: Fact, gain: Int)

pub data Reviewed { move: Move, verdict: Verdict }

// What a card scores at once.
pub fn points(round: Round, card: Fact) -> Int {
  proved require round.refusal(card) is none

  after(round, card).score(round.mover()) - round.score(round.mover())
}

// Returns the move that scores the most at once, and the first of equals.
pub fn richest_move(round: Round) -> Fact {
  proved require not round.is_over() and round.has_spare_cards(0)

  legal_moves(round).max_by(card => points(round, card)) else panic("there's a legal move")
}

// Compares a card with every other that could have been played, by what it's worth in the end.
pub fn judge(round: Round, card: Fact) -> Verdict {
  proved require round.refusal(card) is none and round.has_spare_cards(0)

  if round.cards_left() - 1 > max_moves_after { return :unjudged }
  played = worth(round, card)
  best = best_above(round, played) else return :best
  :better(best.card, best.lead - played)
}

pub fn review(moves: [Move]) -> List<Reviewed> {
  moves.map(move => Reviewed { move, verdict: judge(move.before.round, move.card) })
}

// How many points this move cost this player.
fn Reviewed.cost(self, player: Player) -> Int {
  if @move.player() == player and @verdict is :better(_, gain) { gain } else { 0 }
}

// Finds the earliest of the moves that cost a player the most, if any cost them anything.
pub fn costliest(reviewed: [Reviewed], player: Player) -> Int? {
  at = try reviewed.find_max_by(entry => entry.cost(player))
  if reviewed[at].cost(player) > 0 { at } else { none }
}
