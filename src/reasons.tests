import ./board { Move }
import ./dial { Value }
import ./helpers {
  Small, all_triangles, dial_of, move_of, named, random_history, reached_by_single_sums, round_with,
}
import ./wall { bricks }

// Names the bricks on the way to this one, with a ! after each distant step.
fn route(round: Round, name: Str) -> Text {
  capture = round.capture_of(named(name)) else panic("{name} isn't captured")
  steps_to(round, capture)
    .map(step => step.found.brick.name() + if step.is_distant { "!" } else { "" })
    .join(" ")
}

test "a chain of single sums is followed, and leaves out what it doesn't need" {
  round = round_with(3, 7, [move_of("a1", 3), move_of("a3", 4), move_of("a2", 5)])
  expect route(round, "a2") == ""
  expect route(round, "b2") == "b2"
  expect route(round, "c1") == "b1 b2 c1"
}

test "elimination takes over where single sums run out, and then hands back" {
  round = round_with(3, 7, [move_of("a1", 3), move_of("a3", 4), move_of("c1", 5)])
  expect route(round, "a2") == "a2!"
  expect route(round, "b2") == "a2! b2"
}

test "every step follows from the sums, and from what was known at the time" (
  small: Small,
  picks: [(u8, u8); 8],
) {
  cards = List.filled_by(5, at => Value(at % small.hours))
  var round = Round(small.width, dial_of(small.hours), cards, :red)
  for (place, choice) in picks[..small.width] {
    open = bricks(small.width).filter(brick => round.capture_of(brick) is none)
    hand = copy round.hand(round.mover())
    round.play(Move { brick: open[Int(place) % open.size], card: hand[Int(choice) % hand.size] })
  }

  triangles = all_triangles(small.width, small.hours)
  for capture in round.captures {
    var known = round.captures.filter(other => other.turn < capture.turn).map(other => other.fact())
    known.push(round.board.played[capture.turn].fact())
    for step in steps_to(round, capture) {
      expect step.terms.all(term => known.has(term.known))
      expect step.terms.sum(term => term.times * term.known.value).floor_mod(small.hours)
        == step.found.value
      for rows in triangles {
        total =
          step.terms.sum(term => term.times * rows[term.known.brick.row][term.known.brick.column])
        expect total.floor_mod(small.hours) == rows[step.found.brick.row][step.found.brick.column]
      }

      known.push(step.found)
    }

    expect known.last() == capture.fact()
  }
}

test "elimination waits for single sums to run out, and takes the shortest formula" (
  width: Width,
  seed: u64,
) {
  history = random_history(width, seed)
  finished = history[width - 1]
  for turn, round in history {
    var known: List<Brick> = [round.board.played[turn].brick]
    if turn > 0 {
      known += history[turn - 1].captures.map(capture => capture.brick)
    }

    for step in steps(finished, turn) {
      waiting = round.captures.map(capture => capture.brick).filter(brick => not known.has(brick))
      expect waiting.has(step.found.brick)
      if step.is_distant {
        expect reached_by_single_sums(known, width).size == known.size
        lengths = waiting.map(brick => round.board.formula(brick).count(term => term.times != 0))
        expect step.terms.size == lengths.min()
      }

      known.push(step.found.brick)
    }

    expect known.size == round.captures.size
  }
}
