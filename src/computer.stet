// The computer's choice of move. It plays moves out by the real rules, a few cards ahead.
part proofs/computer

import random
import ./board { Move }
import ./round { Round, max_score }

// `depth` is how many cards it looks ahead, counting its own.
pub table Level | depth: Int {
  easy          | 1
  normal        | 2
  hard          | 4
}

const unreachable_lead = max_score + 1

// A move, and how far ahead it leaves its player at the end of the search.
pub data Choice { move: Move, lead: Int }

// After this move, its player is at least `lead` ahead `depth` cards from now, or when the round
// ends, however well the opponent plays.
pub spec fn secures(round: Round, move: Move, depth: Int, lead: Int) -> Bool {
  decreases max(depth, 0)

  if round.refusal(move) is not none { return false }

  // `after` never panics and always ends, so this only leaves out running out of memory.
  if not (round.after(move) returns _) { return false }
  next = round.after(move)
  if depth <= 1 or next.is_over() {
    return next.score(round.mover()) - next.score(round.mover().other()) >= lead
  }

  every reply: Move { not secures(next, reply, depth - 1, 1 - lead) }
}

// No other move secures a lead that this one doesn't.
pub spec fn is_best(round: Round, move: Move, depth: Int) -> Bool {
  every other: Move {
    every lead: Int {
      if secures(round, other, depth, lead) { secures(round, move, depth, lead) }
    }
  }
}

// With perfect play after this move, its player ends the round just this far ahead.
pub spec fn is_worth(round: Round, move: Move, lead: Int) -> Bool {
  secures(round, move, round.moves_left(), lead)
    and not secures(round, move, round.moves_left(), lead + 1)
}

// No move is worth more than this.
pub spec fn nothing_beats(round: Round, lead: Int) -> Bool {
  every move: Move { not secures(round, move, round.moves_left(), lead + 1) }
}

// Returns a move that does best against the best replies. `rng` decides between equals.
pub fn choose(round: Round, level: Level, edit rng: random.Rng) -> Move {
  require not round.is_over(), not round.hand(round.mover()).is_empty()
  proved require round.has_spare_cards(0)
  claim round.refusal(result) is none and is_best(round, result, level.depth)
  claim never panics except ["deep recursion"]
  claim terminates

  var moves = round.legal_moves()
  rng.shuffle(edit moves)
  if level.depth > 1 { moves = greediest_first(round, moves) }
  best = search(round, moves, level.depth, -unreachable_lead, unreachable_lead)
  proof exact_lead_is_best(round, best, level.depth)
  best.move
}

// Returns the mover's lead at the round's end, if both play perfectly after this move.
pub fn worth(round: Round, move: Move) -> Int {
  proved require round.refusal(move) is none and round.has_spare_cards(0)
  claim is_worth(round, move, result) and -unreachable_lead < result < unreachable_lead

  next = round.after(move)
  if next.is_over() {
    return next.score(round.mover()) - next.score(round.mover().other())
  }

  -search(next, next.legal_moves(), next.moves_left(), -unreachable_lead, unreachable_lead).lead
}

// Returns the first of the moves that are worth the most, unless that's no more than `floor`.
pub fn best_above(round: Round, floor: Int) -> Choice? {
  proved require not round.is_over() and round.has_spare_cards(0)
  proved require -unreachable_lead <= floor < unreachable_lead
  claim if result is some(best) {
    best.lead > floor and is_worth(round, best.move, best.lead) and nothing_beats(round, best.lead)
  } else {
    nothing_beats(round, floor)
  }

  best = search(round, round.legal_moves(), round.moves_left(), floor, unreachable_lead)
  proof less_is_secured(round, round.moves_left(), best.lead + 1, max(best.lead, floor) + 1)
  if best.lead > floor { best } else { none }
}

// Trying the moves in this order lets the search skip more of them.
fn greediest_first(round: Round, moves: [Move]) -> List<Move> {
  proved require every move in moves { round.refusal(move) is none }
  claim result.size == moves.size and every move: Move { result.has(move) == moves.has(move) }

  var ranked = moves.map(move => (-round.after(move).score(round.mover()), move))
  ranked.sort_by_int(entry => entry.0)
  ranked.map(entry => entry.1)
}

// Lists every legal move, after those of `answers` that are legal. Ranking the rest means playing
// each of them, which only pays if there's a deep search to save.
fn replies_to_try(round: Round, answers: [Move], depth: Int) -> List<Move> {
  claim every move: Move { result.has(move) == (round.refusal(move) is none) }
  claim if round.has_spare_cards(0) and not round.is_over() { not result.is_empty() }

  moves = round.legal_moves()
  answers.filter(move => round.refusal(move) is none)
    + if depth > 2 { greediest_first(round, moves) } else { moves }
}

// An alpha-beta search. The mover can already get a lead of `floor` some other way, and the
// opponent can hold them to `ceiling`, so the lead is only exact if it's between the two. Of moves
// that tie, it returns the first in `moves`.
fn search(round: Round, moves: [Move], depth: Int, floor: Int, ceiling: Int) -> Choice {
  proved require depth >= 1 and round.has_spare_cards(0) and not moves.is_empty()
  proved require every move: Move { moves.has(move) == (round.refusal(move) is none) }
  proved require -unreachable_lead <= floor < ceiling <= unreachable_lead
  decreases depth
  claim moves.has(result.move)
  claim -unreachable_lead < result.lead < unreachable_lead
  claim never panics except ["deep recursion"]
  claim terminates
  claim if result.lead > floor { secures(round, result.move, depth, result.lead) }
  claim if result.lead < ceiling {
    every move: Move { not secures(round, move, depth, result.lead + 1) }
  }

  mover = round.mover()
  var best = Choice { move: moves[0], lead: -unreachable_lead }

  // A good answer to one move tends to answer others too, so these are tried first, newest first.
  var answers = List<Move>()
  for at, move in moves {
    // The best move so far secures its lead, if that's above the floor, and none has secured more.
    invariant if best.lead > floor { secures(round, best.move, depth, best.lead) }
    invariant every tried in moves[..at] { not secures(round, tried, depth, best.lead + 1) }

    next = round.after(move)
    lead = if depth == 1 or next.is_over() {
      next.score(mover) - next.score(mover.other())
    } else {
      replies = replies_to_try(next, answers, depth - 1)
      answer = search(next, replies, depth - 1, -ceiling, -max(floor, best.lead))
      answers = [answer.move] + answers.filter(reply => reply != answer.move)
      -answer.lead
    }

    proof less_is_secured(round, depth, min(lead, best.lead) + 1, max(lead, best.lead) + 1)
    if lead > best.lead { best = Choice { move, lead } }
    if lead >= ceiling { break }
  }

  best
}
