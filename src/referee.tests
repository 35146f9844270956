// Random duels, in which all that's printed is compared with what a referee expects.
import random
import ./board { Board, Move }
import ./explain
import ./helpers { random_dial, random_move, reached_by_single_sums, spelled, squeezed }
import ./round { Player }
import ./session { Session }
import ./session_helpers { seated_session }
import ./wall { Brick, Width, bricks }

// Someone who watches a duel and keeps their own score. They rely on Board for what's decided, and
// on nothing in Round, Duel or the view.
type Referee { board: Board, owners: Map<Brick, Player>, hands: [List<Int>; 2], totals: [Int; 2] }

fn points_text(points: Int) -> Text {
  if points == 1 { "1 point" } else { "{points.with_commas()} points" }
}

// Returns the position with single spaces. view.tests has the layout.
fn Referee.position(self) -> Text {
  labels = bricks(@board.width).map(brick => {
    value = @board.value(brick) else return brick.name()
    if @owners.get(brick) == :red { "[{value}]" } else { "({value})" }
  })

  standings = [(0, "[Red]"), (1, "(Blue)")].map(((side, name)) => {
    "{name} {points_text(@totals[side])} cards: {@hands[side].map(card => "{card}").join(" ")}"
  })

  (labels + standings).join(" ")
}

// Returns what has to be announced for the move, before any notice and the position.
fn Referee.record(edit self, player: Player, move: Move) -> Text {
  @board = @board.with_move(move)
  edit hand = @hands[Int(player)]
  _ = hand.remove(hand.find(move.card) else panic("the card isn't held"))
  var points = 0, forced = ""
  for brick in bricks(@board.width) {
    if not @owners.has(brick) and @board.value(brick) is some(value) {
      @owners[brick] = player
      points += value
      if brick != move.brick { forced.add(" {brick.name()}={value}") }
    }
  }

  @totals[Int(player)] += points
  headline = "{player.title} plays {move.card} on {move.brick.name()} for {points_text(points)}."
  if forced.is_empty() { headline } else { "{headline} It forces{forced}" }
}

// Returns what a try has to say. It plays every answer, and keeps the first of the richest.
fn Referee.trial(self, player: Player, move: Move) -> Text {
  var tried = copy self
  report = tried.record(player, move).replace(" plays ", " would play ")
  opponent = player.other()
  var most = -1, answer = ""
  for brick in bricks(@board.width).filter(brick => not tried.owners.has(brick)) {
    for card in tried.hands[Int(opponent)].sorted() {
      var answered = copy tried
      reply = Move { brick, card }
      _ = answered.record(opponent, reply)
      points = answered.totals[Int(opponent)] - tried.totals[Int(opponent)]
      if points > most {
        most = points
        answer =
          " {opponent.title}'s richest answer is {spelled(reply)}, for {points_text(points)}."
      }
    }
  }

  report + answer
}

// Returns the notice that's due if single sums don't lead from these bricks to all the decided
// ones.
fn Referee.notice(self, known: [Brick]) -> Text {
  near = reached_by_single_sums(known, @board.width)
  distant = @owners.keys().filter(brick => not near.has(brick))
  brick =
    distant.min_by(brick => @board.formula(brick).count(term => term.times != 0)) else return ""
  "No single sum gives {brick.name()}. Type `why {brick.name()}` to see how it follows."
}

fn Referee.outcome(self) -> Text {
  [red, blue] = @totals
  if red > blue {
    return "Red wins the duel, {red.with_commas()} to {blue.with_commas()}."
  }

  if blue > red {
    return "Blue wins the duel, {blue.with_commas()} to {red.with_commas()}."
  }

  "The duel is a draw, at {red.with_commas()} each."
}

// Has the computer move, or else types a move at random. Returns what's printed.
fn Session.take_turn(edit self, player: Player, is_computer: Bool, edit rng: random.Rng) -> Text {
  report = @computer_turn()
  expect (report is not none) == is_computer
  if report is some(text) { return text }

  expect @prompt() == "{player.title} to play."
  move = random_move(@duel.round, edit rng)
  typed = @answer(spelled(move))
  expect @duel.round.board.played.last() == move
  typed
}

test "a referee agrees with all that's printed in a duel of any size" (
  width: Width,
  is_computer: [Bool; 2],
  seed: u64,
) {
  var rng = random.new(seed)
  dial = random_dial(edit rng)
  var session = seated_session(width, dial, is_computer, seed)
  dealt = session.duel.round.hand(:red).map(card => Int(card))
  var totals = [0, 0]
  for (number, order) in [(1, [Player.red, :blue]), (2, [Player.blue, :red])] {
    var referee = Referee {
      board: Board(width, dial),
      owners: Map(),
      hands: [dealt, dealt],
      totals,
    }

    opening = squeezed(if number == 1 { session.opening() } else { session.answer("next") })
    closer = order[(width - 1) % 2]
    last = if closer == order[0] { "also" } else { closer.title }
    expect opening.ends_with(
      "Round {number} of 2 takes {width} cards. {order[0].title} plays the first, and {last} the last. {referee.position()}"
    )

    for turn in 0..width {
      player = order[turn % 2]
      if not is_computer[Int(player)] {
        tried = random_move(session.duel.round, edit rng)
        expect squeezed(session.answer("try {spelled(tried)}")) == referee.trial(player, tried)
      }

      report = session.take_turn(player, is_computer[Int(player)], edit rng)
      move = session.duel.round.board.played[turn]
      known = referee.owners.keys() + [move.brick]
      announced = referee.record(player, move)
      ending = if number == 2 and turn == width - 1 { referee.outcome() } else { "" }
      expect squeezed(report)
        == squeezed("{announced} {referee.notice(known)} {referee.position()} {ending}")

      // Questions have to wait while it's the computer's turn.
      if turn < width - 1 and is_computer[Int(player.other())] { continue }
      expect squeezed(session.answer("board")) == squeezed(referee.position())

      // explain.tests checks the answer itself.
      asked = rng.choice(bricks(width)) else panic("no brick")
      expect session.answer("why {asked.name()}") == explain.why(session.duel.round, asked)
    }

    expect session.prompt()
      .ends_with(if number == 1 { "next for round 2." } else { "quit to leave." })
    totals = referee.totals
  }
}
