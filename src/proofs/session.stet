// Why an undo or a second change puts everything back, and a change to the same move alters
// nothing.
part of session

// A person's move, the computer's reply if there is one, and an undo leave no trace in the session.
pub fn undo_leaves_no_trace(start: Session, move: Move) -> ProofOnly<Bool> {
  proved require start.seat_to_move() == :human and start.duel.round.refusal(move) is none
  claim succeeds and result

  var session = copy start
  _ = session.play(move)
  _ = session.computer_turn()
  _ = session.undo(none)
  proof_only(identical(session, start))
}

// Changing a move to what it already was leaves no trace, not even in the computer's generator.
pub fn same_move_leaves_no_trace(start: Session, number: MoveNumber) -> ProofOnly<Bool> {
  proved require 1 <= number <= start.moves.size
  claim succeeds and result

  move = start.moves[number - 1].move
  var session = copy start
  _ = session.change(number, move)
  proof_only(identical(session, start))
}

// After any change, the computer doesn't move, and changing the move back leaves no trace.
pub fn change_back_leaves_no_trace(
  start: Session,
  number: MoveNumber,
  move: Move,
) -> ProofOnly<Bool> {
  proved require 1 <= number <= start.moves.size and start.awaits_a_line()
  claim succeeds and result

  was = start.moves[number - 1].move
  var session = copy start
  _ = session.change(number, move)

  // The moves at the start are a legal way to put the old move back, and there's only one.
  prove history.is_changed(start.moves, start.duel, session.moves, session.duel, number, was)
  _ = session.computer_turn()
  _ = session.change(number, was)
  proof_only(identical(session, start))
}
