// Why the moves that the search skips can't be better than the one that it finds.
part of computer

// A move that secures a lead also secures any smaller one.
proof fn less_is_secured(round: Round, depth: Int, less: Int, more: Int) {
  require less <= more
  decreases max(depth, 0)
  claim every move: Move {
    if secures(round, move, depth, more) { secures(round, move, depth, less) }
  } by {
    if depth > 1 and round.refusal(move) is none and round.after(move) returns _ {
      less_is_secured(round.after(move), depth - 1, 1 - more, 1 - less)
    }
  }
}

// A move is the best if it secures some lead, and no move secures one point more.
proof fn exact_lead_is_best(round: Round, best: Choice, depth: Int) {
  require secures(round, best.move, depth, best.lead)
  require every move: Move { not secures(round, move, depth, best.lead + 1) }
  claim is_best(round, best.move, depth)

  prove every other: Move {
    every lead: Int {
      if secures(round, other, depth, lead) { secures(round, best.move, depth, lead) }
    }
  } by {
    if lead <= best.lead {
      less_is_secured(round, depth, lead, best.lead)
    } else {
      less_is_secured(round, depth, best.lead + 1, lead)
    }
  }
}

// A worth is about the round's end: looking any further than its last card would change nothing.
pub proof fn worth_looks_to_the_end(round: Round, depth: Int, lead: Int) {
  require depth >= round.moves_left()
  decreases max(depth, 0)
  claim every move: Move {
    secures(round, move, depth, lead) == secures(round, move, round.moves_left(), lead)
  } by {
    if depth > 1 and round.refusal(move) is none and round.after(move) returns _ {
      worth_looks_to_the_end(round.after(move), depth - 1, 1 - lead)
    }
  }
}
