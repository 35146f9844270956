import random
import ./dial { Dial, Value }
import ./helpers { allowed_moves, dial_of, move_of, random_dial, random_move }
import ./duel { Duel }
import ./wall { Width }

// The mover's lead at the round's end, with every way of getting there played out.
fn plain_worth(round: Round, move: Move) -> Int {
  var next = copy round
  next.play(move)
  if next.is_over() { return next.score(round.mover()) - next.score(next.mover()) }
  -(allowed_moves(next).map(reply => plain_worth(next, reply)).max() else panic("no move"))
}

// Checks the verdict on every move that could be made here.
fn expect_plain_verdicts(round: Round) {
  moves = allowed_moves(round)
  worths = moves.map(move => plain_worth(round, move))
  most = worths.max() else panic("no move")
  best = moves[worths.find(most) else panic("no move")]
  for at, move in moves {
    expect judge(round, move)
      == if worths[at] == most { :best } else { :better(best, most - worths[at]) }
  }
}

// Returns a round with this many cards still to come, in which the hands have come to differ.
fn random_round(width: Width, dial: Dial, left: Int, edit rng: random.Rng) -> Round {
  cards = List.filled_by((width + 1) / 2 + 1, _ => Value(rng.below(dial.hours)))
  var round = Round(width, dial, cards, if rng.chance(0.5) { :red } else { :blue })
  for _ in 0..width - left { round.play(random_move(round, edit rng)) }
  round
}

test "a verdict on one of a round's last two moves is a full search's" (width: Width, seed: u64) {
  var rng = random.new(seed)
  dial = random_dial(edit rng)
  expect_plain_verdicts(random_round(width, dial, rng.between(1, 2), edit rng))
}

test "so is one on an earlier move, where a full search is affordable" {
  (width, hours, left) = each((3, 97, 3), (6, 7, 3), (4, 3, 4), (4, 97, 4), (5, 2, 4))
  var rng = random.new(each(0..2))
  expect_plain_verdicts(random_round(width, dial_of(hours), left, edit rng))
}

test "a move isn't judged if more than three can follow it" (seed: u64) {
  var rng = random.new(seed)
  width = rng.between(5, 9)
  round = random_round(width, random_dial(edit rng), rng.between(5, width), edit rng)
  expect judge(round, random_move(round, edit rng)) == :unjudged
}

// Red and Blue take turns, and each move could have been better by this much.
fn reviewed_with(gains: [Int]) -> List<Reviewed> {
  var rng = random.new(0)
  var duel = Duel(9, dial_of(7), edit rng)
  var moves = List<RecordedMove>()
  gains.map(gain => {
    history.record(edit moves, random_move(duel.round, edit rng), duel, random.new(0))
    recorded = moves[moves.size - 1]
    duel.play(recorded.move)
    verdict = if gain == 0 { Verdict.best } else { :better(move_of("a1", 0), gain) }
    Reviewed { recorded, scored: duel.round.latest_move(), verdict }
  })
}

test "a player's costliest move is their own largest difference, and the earliest of equals" {
  reviewed = reviewed_with([2, 9, 5, 0, 5, 9, 1])
  expect costliest(reviewed, :red) == 2 and costliest(reviewed, :blue) == 1
  expect costliest(reviewed_with([0, 1, 0]), :red) is none and costliest([], :blue) is none
}
