// Looking at moves without making them.
import ./board { Fact }
import ./computer { after, legal_moves }
import ./round { Round }

// What a card scores at once.
pub fn points(round: Round, card: Fact) -> Int {
  proved require round.refusal(card) is none

  after(round, card).score(round.mover()) - round.score(round.mover())
}

// Returns the move that scores the most at once, and the first of equals.
pub fn richest_move(round: Round) -> Fact {
  proved require not round.is_over() and round.has_spare_cards(0)

  legal_moves(round).max_by(card => points(round, card)) else panic("there's a legal move")
}
