// The computer's choice of move. It plays moves out by the real rules, a few cards ahead.
import random
import ./board { Fact }
import ./dial { Value }
import ./round { Round, max_score }
import ./wall { Brick, bricks }

// `depth` is how many cards it looks ahead, counting its own.
pub table Level | depth: Int {
  easy          | 1
  normal        | 2
  hard          | 4
}

const unreachable_lead = max_score + 1

// A move, and how far ahead it leaves its player at the end of the search.
data Choice { card: Fact, lead: Int }

// Returns a move that does best against the best replies. `rng` decides between equals.
pub fn choose(round: Round, level: Level, edit rng: random.Rng) -> Fact {
  require not round.is_over(), not round.hand(round.mover()).is_empty()
  proved require round.has_spare_cards(0)
  claim round.refusal(result) is none
  claim never panics except ["deep recursion"]
  claim terminates

  var cards = legal_moves(round)
  rng.shuffle(edit cards)
  search(round, cards, level.depth, -unreachable_lead, unreachable_lead).card
}

fn legal_moves(round: Round) -> List<Fact> {
  // The computer considers the very moves that a person may make.
  claim every card: Fact { result.has(card) == (round.refusal(card) is none) }
  claim if round.has_spare_cards(0) and not round.is_over() { not result.is_empty() }

  var values = round.hand(round.mover()).sorted()
  values.dedup()
  open = bricks(round.board.width).filter(brick => round.board.value(brick) is none)
  moves = open.flat_map(brick => values.map(value => Fact { brick, value }))
  prove every value: Value { values.has(value) == round.hand(round.mover()).has(value) }
  prove every brick: Brick {
    open.has(brick) == (brick.is_in(round.board.width) and round.board.value(brick) is none)
  }

  prove every card in moves { open.has(card.brick) and values.has(card.value) }
  prove every brick in open {
    every value in values { moves.has(Fact { brick, value }) }
  }

  moves
}

fn after(round: Round, card: Fact) -> Round {
  proved require round.refusal(card) is none
  claim never panics
  claim terminates
  claim if round.has_spare_cards(0) { result.has_spare_cards(0) }

  var next = copy round
  next.play(card) catch _ { panic("the computer only tries legal moves") }
  next
}

// Trying the moves in this order lets the search skip more of them.
fn greediest_first(round: Round, cards: [Fact]) -> List<Fact> {
  proved require every card in cards { round.refusal(card) is none }
  claim result.size == cards.size and every card: Fact { result.has(card) == cards.has(card) }

  var ranked = cards.map(card => (-after(round, card).score(round.mover()), card))
  ranked.sort_by_int(entry => entry.0)
  ranked.map(entry => entry.1)
}

// An alpha-beta search. The mover can already get a lead of `floor` some other way, and the
// opponent can hold them to `ceiling`, so the lead is only exact if it's between the two.
fn search(round: Round, take cards: List<Fact>, depth: Int, floor: Int, ceiling: Int) -> Choice {
  proved require depth >= 1 and round.has_spare_cards(0) and not cards.is_empty()
  proved require every card in cards { round.refusal(card) is none }
  proved require -unreachable_lead <= floor < ceiling <= unreachable_lead
  decreases depth
  claim (old cards).has(result.card)
  claim -unreachable_lead < result.lead < unreachable_lead
  claim never panics except ["deep recursion"]
  claim terminates

  mover = round.mover()
  if depth > 1 { cards = greediest_first(round, cards) }
  var best = Choice { card: cards[0], lead: -unreachable_lead }
  for card in cards {
    next = after(round, card)
    lead = if depth == 1 or next.is_over() {
      next.score(mover) - next.score(mover.other())
    } else {
      -search(next, legal_moves(next), depth - 1, -ceiling, -max(floor, best.lead)).lead
    }

    if lead > best.lead { best = Choice { card, lead } }
    if lead >= ceiling { break }
  }

  best
}
