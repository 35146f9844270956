// Why an undo puts everything back.
part of session

// A person's move, the computer's reply if there is one, and an undo leave no trace in the session.
pub fn undo_leaves_no_trace(start: Session, card: Fact) -> ProofOnly<Bool> {
  proved require start.seat_to_move() == :human and start.duel.round.refusal(card) is none
  claim succeeds and result

  var session = copy start
  _ = session.play(card)
  _ = session.computer_turn()
  _ = session.undo(none)
  proof_only(identical(session, start))
}
