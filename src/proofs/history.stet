// A duel's two steps, as functions that a claim can call.
part of history

fn after_card(duel: Duel, move: Move) -> Duel {
  proved require duel.round.refusal(move) is none
  claim never panics
  claim terminates
  claim result.round.board.width == duel.round.board.width
  claim result.round.board.played.size == duel.round.board.played.size + 1
  claim result.round_number() == duel.round_number()

  var next = copy duel
  next.play(move) catch _ { panic("the move is legal") }
  next
}

fn after_break(duel: Duel) -> Duel {
  proved require duel.is_between_rounds()
  claim never panics
  claim terminates
  claim result.round.board.width == duel.round.board.width
  claim result.round.board.played.is_empty() and result.round_number() == 2

  var next = copy duel
  next.start_second_round()
  next
}
