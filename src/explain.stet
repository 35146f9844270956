// The answers to `why`, in words.
import unicode
import ./board { Board, Multiplier, Term }
import ./reasons { Step }
import ./round { Capture, Round }
import ./view
import ./wall { Brick, Wall }

pub fn why(round: Round, brick: Brick) -> Text {
  require brick.is_in(round.board.width)
  claim never panics
  claim terminates

  capture = round.capture_of(brick) else return why_undecided(round.board, brick)
  why_captured(round, capture)
}

// Points out the latest card's first distant capture, if it made one.
pub fn distant_notice(round: Round) -> Text? {
  require not round.board.played.is_empty()
  claim never panics
  claim terminates

  steps = reasons.steps(round, round.board.played.size - 1)
  name = (try steps.first_where(step => step.is_distant)).found.brick.name()
  "  No single sum gives {name}. Type `why {name}` to see how it follows."
}

fn why_undecided(board: Board, brick: Brick) -> Text {
  drawings = [board.example, board.other_example(brick)].map(wall => {
    view.triangle(board.width, other => {
      if other == brick { "<{wall.at(other)}>" } else { "{wall.at(other)} " }
    })
  })

  "{brick.name()} is undecided, since the triangle could still end either way:\n\n{drawings.join("\n\n")}\n"
}

fn why_captured(round: Round, capture: Capture) -> Text {
  move = round.board.played[capture.turn]
  played = "{capture.player.title} played {move.card} on {move.brick.name()}"
  if move.brick == capture.brick { return "{played}." }

  var lines: List<Text> = ["{capture.brick.name()} had to be {capture.value} once {played}:"]
  for step in reasons.steps_to(round, capture) {
    if step.is_distant { lines.push(elimination_table(step, round.board)) }
    lines.push(equation(step))
  }

  lines.join("\n")
}

// As in "a2 = b1 - a1 = 2 - 5 = -3, which wraps to 4".
fn equation(step: Step) -> Text {
  names = sum_text(step.terms, term => term.known.brick.name())
  values = sum_text(step.terms, term => "{term.known.value}")
  total = step.terms.sum(term => term.times * term.known.value)
  ending = if total == step.found.value { "" } else { ", which wraps to {step.found.value}" }
  gap = if step.terms.size > 2 { "\n     " } else { " " }
  "  {step.found.brick.name()} = {names}{gap}= {values} = {total}{ending}"
}

// The first term is never negative.
fn sum_text(terms: [Term], label: fn(Term) -> Text) -> Text {
  var text = ""
  for at, term in terms {
    if at > 0 {
      text.add(if term.times < 0 { " - " } else { " + " })
    }

    text.add(multiple(term.times.abs(), label(term)))
  }

  text
}

fn multiple(times: Int, label: Str) -> Text {
  if times == 1 { label } else { "{times}×{label}" }
}

// Shows that a formula is right, by writing both of its sides in terms of the top row.
fn elimination_table(step: Step, board: Board) -> Text {
  name = step.found.brick.name()
  top_row = List.filled_by(board.width, column => Brick { row: 0, column }.name())
  var rows: List<List<Text>> = [[""] + top_row]
  for at, term in step.terms {
    label = (if at > 0 { "+ " } else { "" }) + multiple(term.times, term.known.brick.name())
    rows.push([label] + makeup(term.times, term.known.brick, board))
  }

  rows.push(["= {name}"] + makeup(1, step.found.brick, board))
  table = unicode.format_table(rows, List.filled(board.width + 1, unicode.Align.right))
  """
      No single sum gives {name}, so count how often each top brick goes into it,
      and into these multiples of played bricks. On the clock, each column adds up:
    {table.lines().map(line => "    {line}").join("\n")}
    """
}

// How many times each top brick goes into a multiple of this one, on the clock.
fn makeup(times: Multiplier, brick: Brick, board: Board) -> List<Text> {
  hours = board.dial.hours
  List.filled_by(board.width, column => {
    count = times * Wall.from_one(column, board.width, hours).at(brick) % hours
    if count == 0 { "." } else { "{count}" }
  })
}
