// Why the moves that the search skips can't be better than the one that it finds.
part of computer

// A move that secures a lead also secures any smaller one.
proof fn less_is_secured(round: Round, depth: Int, less: Int, more: Int) {
  require less <= more
  decreases max(depth, 0)
  claim every card: Fact {
    if secures(round, card, depth, more) { secures(round, card, depth, less) }
  } by {
    if depth > 1 and round.refusal(card) is none and after(round, card) returns _ {
      less_is_secured(after(round, card), depth - 1, 1 - more, 1 - less)
    }
  }
}

// A move is the best if it secures some lead, and no move secures one point more.
proof fn exact_lead_is_best(round: Round, best: Choice, depth: Int) {
  require secures(round, best.card, depth, best.lead)
  require every card: Fact { not secures(round, card, depth, best.lead + 1) }
  claim is_best(round, best.card, depth)

  prove every other: Fact {
    every lead: Int {
      if secures(round, other, depth, lead) { secures(round, best.card, depth, lead) }
    }
  } by {
    if lead <= best.lead {
      less_is_secured(round, depth, lead, best.lead)
    } else {
      less_is_secured(round, depth, best.lead + 1, lead)
    }
  }
}

// A worth is about the round's end: looking any further than its last card would change nothing.
pub proof fn worth_looks_to_the_end(round: Round, depth: Int, lead: Int) {
  require depth >= round.moves_left()
  decreases max(depth, 0)
  claim every card: Fact {
    secures(round, card, depth, lead) == secures(round, card, round.moves_left(), lead)
  } by {
    if depth > 1 and round.refusal(card) is none and after(round, card) returns _ {
      worth_looks_to_the_end(after(round, card), depth - 1, 1 - lead)
    }
  }
}
