// The computer's choice of move. It plays moves out by the real rules, a few cards ahead.
import random
import ./board { Fact }
import ./dial { Value }
import ./round { Round }
import ./wall { Brick, bricks }

// `depth` is how many cards it looks ahead, counting its own.
pub table Level | depth: Int {
  easy          | 1
  normal        | 2
  hard          | 4
}

// More than any lead, since a triangle has under 100 bricks, each worth under 100.
const unreachable_lead = 10_000

// A move, and how far ahead it leaves its player at the end of the search.
data Choice { card: Fact, lead: Int }

// Returns a move that does best against the best replies. `rng` decides between equals.
pub fn choose(round: Round, level: Level, edit rng: random.Rng) -> Fact {
  require not round.is_over(), not round.hand(round.mover()).is_empty()
  claim round.refusal(result) is none

  var cards = legal_moves(round)
  rng.shuffle(edit cards)
  search(round, cards, level.depth, -unreachable_lead, unreachable_lead).card
}

fn legal_moves(round: Round) -> List<Fact> {
  // The computer considers the very moves that a person may make.
  claim every card: Fact { result.has(card) == (round.refusal(card) is none) }

  var values = round.hand(round.mover()).sorted()
  values.dedup()
  open = bricks(round.board.width).filter(brick => round.board.value(brick) is none)
  moves = open.flat_map(brick => values.map(value => Fact { brick, value }))
  prove every value: Value { values.has(value) == round.hand(round.mover()).has(value) }
  prove every brick: Brick {
    open.has(brick) == (brick.is_in(round.board.width) and round.board.value(brick) is none)
  }

  prove every card in moves { open.has(card.brick) and values.has(card.value) }
  prove every brick in open {
    every value in values { moves.has(Fact { brick, value }) }
  }

  moves
}

fn after(round: Round, card: Fact) -> Round {
  var next = copy round
  next.play(card) catch _ { panic("the computer only tries legal moves") }
  next
}

// An alpha-beta search. The mover can already get a lead of `floor` some other way, and the
// opponent can hold them to `ceiling`, so the lead is only exact if it's between the two.
fn search(round: Round, take cards: List<Fact>, depth: Int, floor: Int, ceiling: Int) -> Choice {
  claim (old cards).has(result.card)

  mover = round.mover()
  if depth > 1 {
    // Trying the greediest moves first lets the search skip more of the rest.
    cards.sort_by_int(card => -after(round, card).score(mover))
  }

  var best = Choice { card: cards[0], lead: -unreachable_lead }
  for card in cards {
    next = after(round, card)
    lead = if depth == 1 or next.is_over() {
      next.score(mover) - next.score(mover.other())
    } else {
      -search(next, legal_moves(next), depth - 1, -ceiling, -max(floor, best.lead)).lead
    }

    if lead > best.lead { best = Choice { card, lead } }
    if lead >= ceiling { break }
  }

  best
}
