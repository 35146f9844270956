// Changing a move, and keeping the later ones.
import random
import ./board { Move }
import ./helpers { dial_of, random_dial, random_move, spelled, squeezed }
import ./session { Session }
import ./session_helpers {
  after_lines, cards_played, exchange, is_quick_to_search, printed_to_the_end, quick_questions,
  random_line, seated_session, small_session,
}
import ./wall { Width, bricks }

test "a change works out the captures afresh, and keeps the round and the turn" {
  var session = small_session(:human, ["a1 1", "a3 2", "a2 0", "next"])
  expect session.answer("change 2 b2 0") == """
    Move 2 is now 0 on b2.
      To put it back, type `change 2 a3 2`, not `undo`.

    Round 1 now ends like this:

      [1]   [0]   [0]
         [1]   (0)
            [1]

    Round 2, and the totals:

       a1    a2    a3
          b1    b2
             c1

      [Red]   3 points     cards: 0 1 2
      (Blue)  0 points     cards: 0 1 2

    """
  expect session.prompt() == "Blue to play."
  expect session.answer("undo").contains("[1]    a2    a3\n      b1   (0)\n")
}

test "a change to round 1, made in round 2, draws round 1" {
  var session =
    after_lines(Session(3, dial_of(7), :human, :human, 1), ["a1 4", "a2 1", "a3 1", "next"])
  expect session.answer("change 2 a2 0") == """
    Move 2 is now 0 on a2.
      To put it back, type `change 2 a2 1`, not `undo`.

    Round 1 now ends like this:

      [4]   (0)   [1]
         (4)   [1]
            [5]

    Round 2, and the totals:

       a1    a2    a3
          b1    b2
             c1

      [Red]   11 points    cards: 0 1 4
      (Blue)  4 points     cards: 0 1 4

    """
}

// These follow a1 1, a3 2 and a2 0 in round 1, and the same in round 2.
table BadChange | line: Str        | reply: Str {
  unplayed      | "change 7 d1 9"  | "Move 7 hasn't been played."
  zero          | "change 00 a1 1" | "Move 0 hasn't been played."
  outside       | "change 1 b3 1"  | "This triangle has no brick b3."
  taken         | "change 2 a1 0"  | "a1 is already captured. Choose a brick that shows its name."
  spent         | "change 3 a2 1"  | "You have no 1. Your cards are 0 2."
  later_brick   | "change 1 a3 2"  | "That would make move 2 illegal: a3 would already be captured."
  later_forced  | "change 2 b1 2"  | "That would make move 3 illegal: a2 would already be captured."
  same_value    | "change 2 b1 1"  | "That would make move 3 illegal: a2 would already be captured."
  later_card    | "change 1 a1 0"  | "That would make move 3 illegal: Red would have no 0 left."
  in_round_2    | "change 4 a1 0"  | "That would make move 6 illegal: Blue would have no 0 left."
}

test "a refused change is explained, and alters nothing" {
  bad = each(BadChange.all)
  var session = small_session(:human, ["a1 1", "a3 2", "a2 0", "next", "a1 1", "a3 2", "a2 0"])
  before = session
  expect session.answer(bad.line) == bad.reply
  expect session.duel == before.duel
    and printed_to_the_end(session, 0) == printed_to_the_end(before, 0)
}

test "the computer's move can't be changed, or made illegal" {
  var session = small_session(:easy, [])
  _ = exchange(edit session, "a1 1")
  name = session.moves[1].move.brick.name()
  expect session.answer("change 2 c1 0") == "Move 2 was the computer's."
  expect session.answer("change 1 {name} 1")
    == "That would make move 2 illegal: {name} would already be captured."
}

// The rest of this file makes changes in random duels.

// Types these moves into a session of two people, and goes on into `last_round`. Unlike
// `after_lines`, it stops at a move that's refused.
fn retyped_until_refused(two_people: Session, moves: [Move], last_round: Int) -> Session {
  var session = copy two_people
  for at, move in moves {
    _ = session.answer(spelled(move))
    if cards_played(session) == at { break }
    if last_round == 2 and session.duel.is_between_rounds() { _ = session.answer("next") }
  }

  session
}

// Returns the answers to some questions about the duel as it stands. Nobody moves, so these don't
// depend on who has each seat.
fn Session.answers_without_moving(self, seed: u64) -> List<Text> {
  var session = copy self, rng = random.new(seed)
  var lines = quick_questions(self, edit rng)
  if is_quick_to_search(self) { lines += ["try {random_line(self, edit rng)}", "review"] }
  lines.map(line => session.answer(line))
}

// Types up to this many lines, each of which takes the duel forward.
fn Session.play_on(edit self, count: Int, edit rng: random.Rng) {
  while @computer_turn() is not none {}
  for _ in 0..count { _ = exchange(edit self, random_line(self, edit rng)) }
}

fn Session.random_human_move(self, edit rng: random.Rng) -> Int? {
  rng.choice(List.filled_by(@moves.size, at => at).filter(at => {
    (if @moves[at].player() == :red { @red } else { @blue }) == :human
  }))
}

// Returns a change to a person's move, with a card that was legal at the time.
fn Session.random_change(self, edit rng: random.Rng) -> Text? {
  at = try @random_human_move(edit rng)
  move = random_move(@moves[at].before.round, edit rng)
  "change {at + 1} {spelled(move)}"
}

// Each round so far, with single spaces, as its captures say that it should look.
fn Session.triangles(self) -> List<Text> {
  [@duel.first_round, some(@duel.round)].filter_map(started => {
    round = try started
    labels = bricks(round.board.width).map(brick => {
      capture = round.capture_of(brick) else return brick.name()
      if capture.player == :red { "[{capture.value}]" } else { "({capture.value})" }
    })

    labels.join(" ")
  })
}

test "a change gives the duel that typing every move again would, or else alters nothing" (
  width: Width,
  is_computer: [Bool; 2],
  seed: u64,
) {
  var rng = random.new(seed)
  dial = random_dial(edit rng)
  two_people = seated_session(width, dial, [false, false], seed)
  var session = seated_session(width, dial, is_computer, seed)
  for _ in 0..3 {
    session.play_on(rng.below(width + 2), edit rng)
    at = session.random_human_move(edit rng) else continue
    move = random_move(session.moves[at].before.round, edit rng)
    var moves = session.moves.map(recorded => recorded.move)
    was = replace(edit moves[at], move)
    var afresh = retyped_until_refused(two_people, moves, session.duel.round_number())

    before = copy session
    reply = session.answer("change {at + 1} {spelled(move)}")
    expect session.prompt() == before.prompt()
    if cards_played(afresh) < moves.size {
      expect reply.starts_with("That would make move {cards_played(afresh) + 1} illegal: ")
      expect session.duel == before.duel
        and printed_to_the_end(session, seed) == printed_to_the_end(before, seed)
      continue
    }

    var expected = "Move {at + 1} is now {move.card} on {move.brick.name()}.\n"
    if move != was {
      way_back = "change {at + 1} {spelled(was)}"
      expected.add("  To put it back, type `{way_back}`, not `undo`.\n")
    }

    if at < width and afresh.duel.round_number() == 2 {
      var ended = retyped_until_refused(two_people, moves[..width], 1)
      board = ended.answer("board")
      (triangle, _) = board.cut_text("\n\n")
      expected.add("\nRound 1 now ends like this:\n{triangle}\n\nRound 2, and the totals:\n")
    }

    expected.add(afresh.answer("board"))
    if afresh.duel.is_over() { expected.add("\n{afresh.answer("next")}") }
    expect reply == expected
    expect session.duel == afresh.duel
      and session.answers_without_moving(seed) == afresh.answers_without_moving(seed)

    // An undo may be for a move before the changed one, that very one or a later one.
    var undone = copy session
    number = (session.random_human_move(edit rng) else panic("a person has moved")) + 1
    expect undone.answer("undo {number}") == afresh.answer("undo {number}")
    expect undone.duel == afresh.duel
      and undone.answers_without_moving(seed) == afresh.answers_without_moving(seed)
  }
}

test "changing a move to what it was, or changing it and back, leaves no trace" (
  width: Width,
  is_red_a_person: Bool,
  seed: u64,
) {
  var rng = random.new(seed)
  is_computer = [not is_red_a_person, is_red_a_person]
  var session = seated_session(width, random_dial(edit rng), is_computer, seed)
  session.play_on(1 + rng.below(width + 1), edit rng)
  at = session.random_human_move(edit rng) else panic("a person has moved")
  move = session.moves[at].move
  other = random_move(session.moves[at].before.round, edit rng)
  unchanged = printed_to_the_end(session, seed)
  for moves in [[move, move], [other, move]] {
    for typed in moves { _ = session.answer("change {at + 1} {spelled(typed)}") }
    expect printed_to_the_end(session, seed) == unchanged
  }
}

test "whatever a line does to a brick of either round, that round is drawn as it now is" (
  width: Width,
  is_computer: [Bool; 2],
  seed: u64,
) {
  var rng = random.new(seed)
  var session = seated_session(width, random_dial(edit rng), is_computer, seed)
  session.play_on(rng.below(2 * width + 2), edit rng)
  for _ in 0..12 {
    line = match rng.below(6) {
      0 => "undo"
      1 | 2 => random_line(session, edit rng)
      else => session.random_change(edit rng) else "board"
    }

    before = session.triangles()
    printed = squeezed(exchange(edit session, line))
    for at, triangle in session.triangles() {
      if before.get(at) != triangle { expect printed.contains(triangle) }
    }
  }
}

test "whatever a change alters, typing the command that it offers puts everything back" (
  width: Width,
  is_computer: [Bool; 2],
  seed: u64,
) {
  var rng = random.new(seed)
  var session = seated_session(width, random_dial(edit rng), is_computer, seed)
  for _ in 0..3 {
    session.play_on(rng.below(width + 2), edit rng)
    line = session.random_change(edit rng) else continue
    before = copy session
    reply = exchange(edit session, line)
    was_altered = session.duel != before.duel
    expect reply.has('`') == was_altered
    offered = reply.split('`').get(1) else continue

    // The mistake stays in `session`, so that the next change may come on top of it.
    var restored = copy session
    expect exchange(edit restored, offered).contains(" is now ")
    expect restored.duel == before.duel
      and printed_to_the_end(restored, seed) == printed_to_the_end(before, seed)
  }
}
