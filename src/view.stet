// How the game looks. Other modules work things out, and this one words them.
//
// A reply's lines are joined by newlines, and main adds the last one. So a text that starts or ends
// with a newline, as `position` does, has a blank line there.
import ./board { Move }
import ./dial { Hours, Value }
import ./duel { Duel }
import ./history { IllegalMove, Objection, RecordedMove }
import ./round { Player, Refusal, Round, ScoredMove }
import ./study { Review, Reviewed, Trial, Verdict }
import ./wall { Brick, Width }

pub const not_a_command = "Type a move such as `a1 3`, a question such as `why a1`, or help."
pub const round_is_over = "Every brick has been captured."
pub const round_is_not_over = "This round isn't over yet."
pub const goodbye = "Goodbye."

pub fn help(hours: Hours) -> Text {
  top = hours - 1
  """
    BRICKS THAT MUST FOLLOW

    Each brick is the sum of the two above it, on a clock that runs from 0 to {top},
    so {top} + 1 = 0. Take turns to play a card on an undecided brick. You capture it,
    and every other brick that can now be worked out, and score their values.
    The higher total after two rounds wins.

      a2 1            play your 1 on brick a2
      try a2 1        show what that would capture, and the richest answer
      why a2          explain how a2 was captured, or why it hasn't been
      hint            suggest a move
      review          list the moves, and show better ones
      undo            take back your last move
      undo 3          go back to just before move 3
      change 3 a2 1   make that move 3, and keep the later moves
      board           draw the triangle again
      next            start round 2
      help            show this
      quit            leave
    """
}

pub fn opening(duel: Duel) -> Text {
  "{help(duel.round.board.dial.hours)}\n\n{round_opening(duel)}"
}

pub fn round_opening(duel: Duel) -> Text { "{round_heading(duel)}\n{position(duel)}" }

fn round_heading(duel: Duel) -> Text {
  opener = duel.round.opener
  width = duel.round.board.width
  closer = if width % 2 == 1 { "also" } else { opener.other().title }
  number = duel.round_number()
  "Round {number} of 2 takes {width} cards. {opener.title} plays the first, and {closer} the last."
}

pub fn prompt(duel: Duel) -> Text {
  if duel.is_over() { return "Ask why about any brick, or type quit to leave." }
  if duel.is_between_rounds() { return "Ask why about any brick, or type next for round 2." }
  "{duel.round.mover().title} to play."
}

// Draws the triangle, with each brick centered below the two that it's the sum of.
pub fn triangle(width: Width, label: fn(Brick) -> Text) -> Text {
  var lines = List<Text>()
  for row in 0..width {
    var line = " ".repeat(2 + 3 * row)
    for column in 0..width - row {
      line.add(label(Brick { row, column }).pad_start(3).pad_end(6))
    }

    lines.push(line.trim_end())
  }

  lines.join("\n")
}

// The brackets around a value say who captured it.
fn marked(player: Player, text: Str) -> Text {
  match player {
    :red => "[{text}]"
    :blue => "({text})"
  }
}

// An undecided brick shows its name.
fn brick_label(round: Round, brick: Brick) -> Text {
  capture = round.capture_of(brick) else return brick.name()
  marked(capture.player, "{capture.value}")
}

fn drawing(round: Round) -> Text {
  triangle(round.board.width, brick => brick_label(round, brick))
}

fn cards(hand: [Value]) -> Text { hand.map(card => "{card}").join(" ") }

fn standing(duel: Duel, player: Player) -> Text {
  name = marked(player, player.title).pad_end(6)
  total = as_points(duel.total(player)).pad_end(12)
  "  {name}  {total} cards: {cards(duel.round.hand(player))}"
}

// The triangle, and each player's points so far and cards.
pub fn position(duel: Duel) -> Text {
  "\n{drawing(duel.round)}\n\n{standing(duel, :red)}\n{standing(duel, :blue)}\n"
}

pub fn outcome(duel: Duel) -> Text {
  winner = duel.leader() else return "The duel is a draw, at {duel.total(:red).with_commas()} each."
  won = duel.total(winner).with_commas()
  lost = duel.total(winner.other()).with_commas()
  "{winner.title} wins the duel, {won} to {lost}."
}

fn position_and_any_outcome(duel: Duel) -> Text {
  if duel.is_over() { "{position(duel)}\n{outcome(duel)}" } else { position(duel) }
}

// `notice` points out a distant capture, and `duel` is as the move left it.
pub fn played_move(scored: ScoredMove, take notice: Text?, duel: Duel) -> Text {
  var lines = capture_lines(scored, "plays")
  if take notice is some(line) { lines.push(line) }
  lines.push(position_and_any_outcome(duel))
  lines.join("\n")
}

pub fn tried_move(trial: Trial) -> Text {
  var lines = capture_lines(trial.tried, "would play")
  if trial.richest_answer is some(ScoredMove { player, move, points, .. }) {
    lines.push("  {player.title}'s richest answer is {as_typed(move)}, for {as_points(points)}.")
  }

  lines.join("\n")
}

fn headline(scored: ScoredMove, verb: Str) -> Text {
  ScoredMove { player, move, points, .. } = scored
  "{player.title} {verb} {move.card} on {move.brick.name()} for {as_points(points)}."
}

// A move's headline, and then the other bricks that it forced, ten to a line.
fn capture_lines(scored: ScoredMove, verb: Str) -> List<Text> {
  var lines: List<Text> = [headline(scored, verb)]
  forced = scored.forced.map(capture => "{capture.brick.name()}={capture.value}")
  for at, bricks in forced.chunks(10) {
    label = if at == 0 { "It forces" } else { "" }
    lines.push("  {label.pad_end(9)} {bricks.join(" ")}")
  }

  lines
}

pub fn hint(move: Move) -> Text { "Try {as_typed(move)}." }

pub fn refused_move(round: Round, reason: Refusal, move: Move) -> Text {
  match reason {
    :no_such_brick => no_such_brick(move.brick)
    :already_captured =>
      "{move.brick.name()} is already captured. Choose a brick that shows its name."
    :card_not_held => "You have no {move.card}. Your cards are {cards(round.hand(round.mover()))}."
  }
}

pub fn no_such_brick(brick: Brick) -> Text { "This triangle has no brick {brick.name()}." }

// Lists every move under its round, and then each player's costliest.
pub fn review(studied: Review) -> Text {
  if studied.moves.is_empty() { return "No card has been played yet." }
  var lines = List<Text>()
  for Reviewed { recorded, scored, verdict } in studied.moves {
    if recorded.before.round.board.played.is_empty() {
      lines.push("Round {recorded.before.round_number()}")
    }

    number = "{recorded.number}".pad_start(4)
    lines.push("{number}. {headline(scored, "plays")}{remark(verdict)}")
  }

  for (player, number) in studied.costliest {
    lines.push("{player.title}'s costliest was move {number}.")
  }

  lines.join("\n")
}

fn remark(verdict: Verdict) -> Text {
  match verdict {
    :unjudged => ""
    :best => " Best."
    :better(move, gain) => " Better by {as_points(gain)}: {as_typed(move)}."
  }
}

pub fn undone_move(number: Int, duel: Duel) -> Text {
  "Back to move {number}, in round {duel.round_number()}.\n{position(duel)}"
}

// Says what a move now is, and how to put it back if it was something else.
pub fn changed_move(was: RecordedMove, move: Move, duel: Duel) -> Text {
  var lines: List<Text> = ["Move {was.number} is now {move.card} on {move.brick.name()}."]
  if move != was.move {
    lines.push("  To put it back, type `change {was.number} {as_typed(was.move)}`, not `undo`.")
  }

  // A position only shows the current round. So once round 2 has started, the bricks that a change
  // alters in round 1 would never be seen unless that round were drawn too.
  if was.before.round_number() == 1 and duel.first_round is some(first) {
    lines.push("\nRound 1 now ends like this:\n\n{drawing(first)}\n\nRound 2, and the totals:")
  }

  lines.push(position_and_any_outcome(duel))
  lines.join("\n")
}

// Says why an undo or a change wasn't made.
pub fn refused_revision(objection: Objection) -> Text {
  match objection {
    :no_persons_move => "There's no move to take back."
    :not_played(number) => "Move {number} hasn't been played."
    :computers_move(number) => "Move {number} was the computer's."
    :illegal_then(round, reason, move) => refused_move(round, reason, move)
    :illegal_later(later) => illegal_later_move(later)
  }
}

// The move was legal once, so its brick is in the triangle.
fn illegal_later_move(later: IllegalMove) -> Text {
  cause = if later.reason == :card_not_held {
    "{later.player.title} would have no {later.move.card} left"
  } else {
    "{later.move.brick.name()} would already be captured"
  }

  "That would make move {later.number} illegal: {cause}."
}

fn as_points(count: Int) -> Text { count.with_noun("point", "points") }

fn as_typed(move: Move) -> Text { "{move.brick.name()} {move.card}" }
