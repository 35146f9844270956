// What the tests of a session share.
import random
import ./dial { Dial }
import ./helpers { dial_of, random_move, spelled }
import ./session { Seat, Session }
import ./wall { Width, bricks }

// On a 3-hour clock, each hand has a 0, a 1 and a 2.
pub fn small_session(blue: Seat, lines: [Str]) -> Session {
  after_lines(Session(3, dial_of(3), :human, blue, 0), lines)
}

// Red's seat and then Blue's has a person, or else the computer at its quickest level.
pub fn seated_session(width: Width, dial: Dial, is_computer: [Bool; 2], seed: u64) -> Session {
  seats = is_computer.map(it_is => if it_is { Seat.easy } else { Seat.human })
  Session(width, dial, seats[0], seats[1], seed)
}

// Types a line, and returns all that's printed up to and including the next prompt.
pub fn exchange(edit session: Session, line: Str) -> Text {
  var printed = session.answer(line)
  while session.computer_turn() is some(report) { printed.add(report) }
  printed + session.prompt()
}

// Returns the session once these lines have been typed, and the computer has replied to each.
pub fn after_lines(start: Session, lines: [Str]) -> Session {
  var session = copy start
  for line in lines { _ = exchange(edit session, line) }
  session
}

// A hint, a try and a review search, which is slow on a wide triangle in a test.
pub fn is_quick_to_search(session: Session) -> Bool { session.duel.round.board.width <= 4 }

// These ask for the position, and about a brick at random.
pub fn quick_questions(session: Session, edit rng: random.Rng) -> List<Text> {
  asked = rng.choice(bricks(session.duel.round.board.width)) else panic("no brick")
  ["board", "why {asked.name()}"]
}

// Returns a line that takes the duel forward.
pub fn random_line(session: Session, edit rng: random.Rng) -> Text {
  if session.duel.round.is_over() { return "next" }
  spelled(random_move(session.duel.round, edit rng))
}

pub fn cards_played(session: Session) -> Int {
  session.duel.round.board.played.size + (session.duel.first_round?.board.played.size else 0)
}

// Returns all that's printed if the duel is played out at random, with questions on the way.
pub fn printed_to_the_end(start: Session, seed: u64) -> List<Text> {
  var session = copy start, rng = random.new(seed), printed = List<Text>()
  if is_quick_to_search(session) {
    printed += [session.answer("hint"), session.answer("review")]
  }

  loop {
    for line in quick_questions(session, edit rng) { printed.push(exchange(edit session, line)) }
    if session.duel.is_over() { break }
    printed.push(exchange(edit session, random_line(session, edit rng)))
  }

  // This shows which moves stand.
  printed + List.filled_by(session.duel.round.board.width, _ => exchange(edit session, "undo"))
}
