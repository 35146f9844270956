// Looking at moves without making them.
import ./board { Move }
import ./computer { best_above, is_worth, nothing_beats, worth }
import ./history { RecordedMove }
import ./round { Player, Round, ScoredMove }

// A move is judged only if at most this many can follow it in its round.
const max_moves_after = 3

// `better` has the move that was worth the most, and how many points more.
pub type Verdict = unjudged | best | better(move: Move, gain: Int)

pub data Reviewed { recorded: RecordedMove, scored: ScoredMove, verdict: Verdict }

// `costliest` has the number of Red's costliest move and then of Blue's, if they have one.
pub data Review { moves: List<Reviewed>, costliest: List<(Player, Size)> }

// A move that would end the round has no answer.
pub data Trial { tried: ScoredMove, richest_answer: ScoredMove? }

// The move is legal, and no other scores more at once.
spec fn is_richest(round: Round, move: Move) -> Bool {
  round.refusal(move) is none and every other: Move {
    if round.refusal(other) is none {
      round.after(other).latest_points() <= round.after(move).latest_points()
    }
  }
}

// Works out what a move would capture, and which answer would then score the most.
pub fn try_out(round: Round, move: Move) -> Trial {
  proved require round.refusal(move) is none and round.has_spare_cards(0)
  claim if result.richest_answer is some(answer) {
    is_richest(round.after(move), answer.move)
  } else {
    round.after(move).is_over()
  }

  next = round.after(move)
  tried = next.latest_move()
  if next.is_over() { return Trial { tried, richest_answer: none } }
  Trial { tried, richest_answer: next.after(richest_move(next)).latest_move() }
}

// Returns the move that scores the most at once, and the first of equals.
fn richest_move(round: Round) -> Move {
  proved require not round.is_over() and round.has_spare_cards(0)
  claim is_richest(round, result)

  round.legal_moves().max_by(move => round.after(move).latest_points())
    else panic("there's a legal move")
}

// Nothing beats a best move. A better one is legal, better by just that much, and can't be beaten.
pub spec fn is_exact(verdict: Verdict, round: Round, move: Move) -> Bool {
  can_follow = round.board.width - round.board.played.size - 1
  match verdict {
    :unjudged => can_follow > 3
    :best => can_follow <= 3
      and any lead: Int { is_worth(round, move, lead) and nothing_beats(round, lead) }
    :better(other, gain) => can_follow <= 3
      and gain > 0
      and round.refusal(other) is none
      and any lead: Int {
        is_worth(round, move, lead)
          and is_worth(round, other, lead + gain)
          and nothing_beats(round, lead + gain)
      }
  }
}

// Compares a move with every other that could have been played, by what it's worth in the end.
pub fn judge(round: Round, move: Move) -> Verdict {
  proved require round.refusal(move) is none and round.has_spare_cards(0)
  claim is_exact(result, round, move)

  if round.moves_left() - 1 > max_moves_after { return :unjudged }
  played = worth(round, move)
  best = best_above(round, played) else return :best
  :better(best.move, best.lead - played)
}

pub fn review(moves: [RecordedMove]) -> Review {
  claim result.moves.size == moves.size
  claim every at, entry in result.moves {
    identical(entry.recorded, moves[at])
      and is_exact(entry.verdict, moves[at].before.round, moves[at].move)
  }

  reviewed = moves.map(recorded => {
    round = recorded.before.round
    scored = round.after(recorded.move).latest_move()
    Reviewed { recorded, scored, verdict: judge(round, recorded.move) }
  })

  costly = Player.all.filter_map(player => {
    at = try costliest(reviewed, player)
    (player, reviewed[at].recorded.number)
  })

  Review { moves: reviewed, costliest: costly }
}

// How many points this move cost this player.
fn Reviewed.cost(self, player: Player) -> Int {
  if @recorded.player() == player and @verdict is :better(_, gain) { gain } else { 0 }
}

// Finds the earliest of the moves that cost a player the most, if any cost them anything.
fn costliest(reviewed: [Reviewed], player: Player) -> Int? {
  claim if result is some(found) {
    0 <= found < reviewed.size
      and reviewed[found].recorded.player() == player
      and reviewed[found].verdict is :better(_, most)
      and every at, entry in reviewed {
        if entry.recorded.player() == player and entry.verdict is :better(_, gain) {
          gain < most or (gain == most and at >= found)
        }
      }
  } else {
    every entry in reviewed {
      if entry.recorded.player() == player and entry.verdict is :better(_, gain) { gain <= 0 }
    }
  }

  at = try reviewed.find_max_by(entry => entry.cost(player))
  if reviewed[at].cost(player) > 0 { at } else { none }
}
