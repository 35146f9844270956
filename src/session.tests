import ./board { Board }
import ./dial { Hours }
import ./helpers { dial_of, named, random_dial, random_move, reached_by_single_sums, spelled }
import ./round { Player }
import ./wall { bricks }

// Returns the session once these lines have been typed, and the computer has replied to each.
fn after_lines(start: Session, lines: [Str]) -> Session {
  var session = copy start
  for line in lines { _ = session.exchange(line) }
  session
}

// On a 3-hour clock, each hand has a 0, a 1 and a 2.
fn small_session(blue: Seat, lines: [Str]) -> Session {
  after_lines(Session(3, dial_of(3), :human, blue, 0), lines)
}

// Red's seat and then Blue's has a person, or else the computer at its quickest level.
fn seated_session(width: Width, dial: Dial, is_computer: [Bool; 2], seed: u64) -> Session {
  seats = is_computer.map(it_is => if it_is { Seat.easy } else { Seat.human })
  Session(width, dial, seats[0], seats[1], seed)
}

table Mistake | line: Str | reply: Str {
  outside     | "b3 1"    | "This triangle has no brick b3."
  taken       | "a1 0"    | "a1 is already captured. Choose a brick that shows its name."
  spent       | "a2 1"    | "You have no 1. Your cards are 0 2."
  too_high    | "a2 3"    | "You have no 3. Your cards are 0 2."
  unknown     | "why d1"  | "This triangle has no brick d1."
  early       | "next"    | "This round isn't over yet."
  unplayed    | "undo 3"  | "Move 3 hasn't been played."
  zero        | "undo 00" | "Move 0 hasn't been played."
  nonsense    | "a2 x"    | "Type a move such as `a1 3`, a question such as `why a1`, or help."
}

test "a mistake is explained, and costs nothing" {
  mistake = each(Mistake.all)
  var session = small_session(:human, ["a1 1", "a3 2"])
  before = session.duel
  expect session.answer(mistake.line) == mistake.reply
  expect session.duel == before and session.prompt() == "Red to play."
}

test "an illegal try gets the refusal that the move would" {
  mistake = each(Mistake.outside, :taken, :spent, :too_high, :nonsense)
  var session = small_session(:human, ["a1 1", "a3 2"])
  expect session.answer("try {mistake.line}") == mistake.reply
}

test "a refusal names the brick that was typed, and the cards of the player who typed it" {
  var session = small_session(:human, ["a1 1"])
  expect session.answer("a4 1") == "This triangle has no brick a4."
  expect session.answer("a2 5") == "You have no 5. Your cards are 0 1 2."
}

test "help describes this duel's clock" {
  var session = small_session(:human, [])
  expect session.answer("help").contains("runs from 0 to 2,\nso 2 + 1 = 0.")
}

test "two people play a whole duel" {
  var session = small_session(:human, ["a1 1", "a3 2", "a2 0"])
  expect session.prompt().contains("next for round 2")
  expect session.answer(each("a1 2", "try a1 2", "hint")) == "Every brick has been captured."
  expect session.answer("next").starts_with("Round 2 of 2 takes 3 cards. Blue plays the first")

  (reply, outcome) =
    each(("a2 0", "The duel is a draw, at 6 each."), ("a2 1", "Blue wins the duel, 9 to 5."))
  _ = session.answer("a1 2")
  _ = session.answer(reply)
  expect session.answer("a3 1").ends_with(outcome)
  expect session.answer("next") == outcome
  expect session.answer("quit") == "Goodbye." and session.has_quit
}

test "a stray = between the rounds leaves round 1 on the screen" {
  var session = small_session(:human, ["a1 1", "a3 2", "a2 0"])
  expect session.answer("=") == Mistake.nonsense.reply
  expect session.answer("why a1") == "Red played 1 on a1."
}

test "the computer moves only for its own side" {
  var session = small_session(each(Seat.easy, Seat.normal, Seat.hard), [])
  expect session.computer_turn() is none

  _ = session.answer("a1 1")
  expect session.computer_turn()?.starts_with("Blue plays") == true
  expect session.computer_turn() is none
}

// Lists the first moves that a seat makes on a triangle 5 bricks wide, with one deal and several
// ways of breaking ties.
fn openings(seat: Seat, hours: Hours, deal: u64, tries: Size) -> Set<Text> {
  Set.of(List.filled_by(tries, seed => {
    var session = Session(5, dial_of(hours), seat, :human, deal)
    session.rng = random.new(seed)
    _ = session.computer_turn()
    spelled(session.duel.round.board.played[0])
  }))
}

// The best moves in these two deals were found by a separate full search, at each depth:
//
//   hours  cards     1 ahead   2 ahead  3 ahead     4 ahead               5 ahead
//   3      0 1 1 2   any 2     e1       b2, b3, c2  a3, b2, b3, c1 to c3  a1 to a5
//   5      0 2 3 4   any 4     e1       e1          c2                    a1, a5, d1, d2, e1
test "the easy, normal and hard seats look exactly 1, 2 and 4 cards ahead" {
  expect openings(:easy, 3, 0, 200)
    == Set.of(bricks(5).map(brick => spelled(Fact { brick, value: 2 })))
  expect openings(:normal, 3, 0, 5) == Set.of<Text>(["e1 2"])
  expect openings(:hard, 5, 2, 2) == Set.of<Text>(["c2 4"])
}

test "a hint is the normal level's move, and changes nothing" {
  (hours, deal, hint) = each((3, 0, "Try e1 2."), (5, 2, "Try e1 4."))
  var session = Session(5, dial_of(hours), :human, :hard, u64(deal))
  var before = copy session
  expect session.answer("hint") == hint
  expect session.duel == before.duel and session.rng.below(1 << 40) == before.rng.below(1 << 40)
}

test "a hint can be played as it's written" {
  var session = small_session(:human, ["a1 1"])
  hint = session.answer("hint")
  expect session.answer(hint.trim_prefix("Try ").trim_suffix(".")).starts_with("Blue plays")
}

type Typed =
  | move(u8, u8)
  | try_out(u8, u8)
  | why(u8)
  | undo(u8)
  | change(u8, u8, u8)
  | word(u8)
  | anything(Text)

fn Typed.line(self) -> Text {
  words = ["hint", "review", "undo", "board", "next", "help"]
  match self {
    :move(place, number) => spelled(Fact { brick: bricks(4)[place % 10], value: number % 4 })
    :try_out(place, number) => "try {Typed.move(place, number).line()}"
    :why(place) => "why {bricks(4)[place % 10].name()}"
    :undo(number) => "undo {number % 8}"
    :change(move, place, number) => "change {move % 8} {Typed.move(place, number).line()}"
    :word(at) => words[Int(at) % words.size]
    :anything(text) => text
  }
}

test "every line gets an answer" (blue: Seat, script: List<Typed>) {
  var session = small_session(blue, [])
  for typed in script {
    expect not session.answer(typed.line()).is_blank()
    while session.computer_turn() is not none {}
  }
}

test "a move that needs elimination is pointed out, and the totals carry into round 2" {
  var session = small_session(:human, ["a1 1", "a3 2"])
  expect session.answer("c1 2") == """
    Red plays 2 on c1 for 5 points.
      It forces a2=1 b1=2 b2=0
      No single sum gives a2. Type `why a2` to see how it follows.

      [1]   [1]   (2)
         [2]   [0]
            [2]

      [Red]   6 points     cards: 0
      (Blue)  2 points     cards: 0 1

    """
  expect session.answer("next") == """
    Round 2 of 2 takes 3 cards. Blue plays the first, and also the last.

       a1    a2    a3
          b1    b2
             c1

      [Red]   6 points     cards: 0 1 2
      (Blue)  2 points     cards: 0 1 2

    """
}

test "a try lists the forced bricks with no notice, and names no answer to a round's last card" {
  var session = small_session(:human, ["a1 1"])

  // b2 2 would score 4 too, but a3 comes first.
  expect session.answer("try a2 1") == """
    Blue would play 1 on a2 for 3 points.
      It forces b1=2
      Red's richest answer is a3 2, for 4 points.
    """

  _ = session.answer("a3 2")
  expect session.answer("try c1 2")
    == "Red would play 2 on c1 for 5 points.\n  It forces a2=1 b1=2 b2=0"
}

test "a review lists each round that has a move, and then each player's costliest" {
  var session = small_session(:human, [])
  expect session.answer("review") == "No card has been played yet."

  session = after_lines(session, ["a1 1", "a3 2", "a2 0", "next"])
  first_round = """
    Round 1
       1. Red plays 1 on a1 for 1 point. Better by 2 points: a1 2.
       2. Blue plays 2 on a3 for 2 points. Better by 2 points: a2 1.
       3. Red plays 0 on a2 for 3 points. Better by 2 points: b1 2.
    """
  summary = "Red's costliest was move 1.\nBlue's costliest was move 2."
  expect session.answer("review") == "{first_round}\n{summary}"

  _ = session.answer("a1 2")
  expect session.answer("review")
    == "{first_round}\nRound 2\n   4. Blue plays 2 on a1 for 2 points. Best.\n{summary}"
}

// Someone who watches a duel and keeps their own score. They rely on Board for what's decided, and
// on nothing in Round, Duel or the view.
type Referee { board: Board, owners: Map<Brick, Player>, hands: [List<Int>; 2], totals: [Int; 2] }

fn points_text(points: Int) -> Text {
  if points == 1 { "1 point" } else { "{points.with_commas()} points" }
}

fn squeezed(text: Str) -> Text { text.words().list().join(" ") }

// Returns the position with single spaces. view.tests has the layout.
fn Referee.position(self) -> Text {
  labels = bricks(@board.width).map(brick => {
    value = @board.value(brick) else return brick.name()
    if @owners.get(brick) == :red { "[{value}]" } else { "({value})" }
  })

  standings = [(0, "[Red]"), (1, "(Blue)")].map(((side, name)) => {
    "{name} {points_text(@totals[side])} cards: {@hands[side].map(card => "{card}").join(" ")}"
  })

  (labels + standings).join(" ")
}

// Returns what has to be announced for the move, before any notice and the position.
fn Referee.record(edit self, player: Player, card: Fact) -> Text {
  @board = @board.with_card(card)
  edit hand = @hands[Int(player)]
  _ = hand.remove(hand.find(card.value) else panic("the card isn't held"))
  var points = 0, forced = ""
  for brick in bricks(@board.width) {
    if not @owners.has(brick) and @board.value(brick) is some(value) {
      @owners[brick] = player
      points += value
      if brick != card.brick { forced.add(" {brick.name()}={value}") }
    }
  }

  @totals[Int(player)] += points
  headline = "{player.title} plays {card.value} on {card.brick.name()} for {points_text(points)}."
  if forced.is_empty() { headline } else { "{headline} It forces{forced}" }
}

// Returns what a try has to say. It plays every answer, and keeps the first of the richest.
fn Referee.trial(self, player: Player, card: Fact) -> Text {
  var tried = copy self
  report = tried.record(player, card).replace(" plays ", " would play ")
  opponent = player.other()
  var most = -1, answer = ""
  for brick in bricks(@board.width).filter(brick => not tried.owners.has(brick)) {
    for value in tried.hands[Int(opponent)].sorted() {
      var answered = copy tried
      reply = Fact { brick, value }
      _ = answered.record(opponent, reply)
      points = answered.totals[Int(opponent)] - tried.totals[Int(opponent)]
      if points > most {
        most = points
        answer =
          " {opponent.title}'s richest answer is {spelled(reply)}, for {points_text(points)}."
      }
    }
  }

  report + answer
}

// Returns the notice that's due if single sums don't lead from these bricks to all the decided
// ones.
fn Referee.notice(self, known: [Brick]) -> Text {
  near = reached_by_single_sums(known, @board.width)
  distant = @owners.keys().filter(brick => not near.has(brick))
  brick =
    distant.min_by(brick => @board.formula(brick).count(term => term.times != 0)) else return ""
  "No single sum gives {brick.name()}. Type `why {brick.name()}` to see how it follows."
}

fn Referee.outcome(self) -> Text {
  [red, blue] = @totals
  if red > blue {
    return "Red wins the duel, {red.with_commas()} to {blue.with_commas()}."
  }

  if blue > red {
    return "Blue wins the duel, {blue.with_commas()} to {red.with_commas()}."
  }

  "The duel is a draw, at {red.with_commas()} each."
}

// Has the computer move, or else types a move at random. Returns what's printed.
fn Session.take_turn(edit self, player: Player, is_computer: Bool, edit rng: random.Rng) -> Text {
  report = @computer_turn()
  expect (report is not none) == is_computer
  if report is some(text) { return text }

  expect @prompt() == "{player.title} to play."
  card = random_move(@duel.round, edit rng)
  typed = @answer(spelled(card))
  expect @duel.round.board.played.last() == card
  typed
}

test "a referee agrees with all that's printed in a duel of any size" (
  width: Width,
  is_computer: [Bool; 2],
  seed: u64,
) {
  var rng = random.new(seed)
  dial = random_dial(edit rng)
  var session = seated_session(width, dial, is_computer, seed)
  dealt = session.duel.round.hand(:red).map(card => Int(card))
  var totals = [0, 0]
  for (number, order) in [(1, [Player.red, :blue]), (2, [Player.blue, :red])] {
    var referee = Referee {
      board: Board(width, dial),
      owners: Map(),
      hands: [dealt, dealt],
      totals,
    }

    opening = squeezed(if number == 1 { session.opening() } else { session.answer("next") })
    closer = order[(width - 1) % 2]
    last = if closer == order[0] { "also" } else { closer.title }
    expect opening.ends_with(
      "Round {number} of 2 takes {width} cards. {order[0].title} plays the first, and {last} the last. {referee.position()}"
    )

    for turn in 0..width {
      player = order[turn % 2]
      if not is_computer[Int(player)] {
        tried = random_move(session.duel.round, edit rng)
        expect squeezed(session.answer("try {spelled(tried)}")) == referee.trial(player, tried)
      }

      report = session.take_turn(player, is_computer[Int(player)], edit rng)
      card = session.duel.round.board.played[turn]
      known = referee.owners.keys() + [card.brick]
      announced = referee.record(player, card)
      ending = if number == 2 and turn == width - 1 { referee.outcome() } else { "" }
      expect squeezed(report)
        == squeezed("{announced} {referee.notice(known)} {referee.position()} {ending}")

      // Questions have to wait while it's the computer's turn.
      if turn < width - 1 and is_computer[Int(player.other())] { continue }
      expect squeezed(session.answer("board")) == squeezed(referee.position())

      // explain.tests checks the answer itself.
      asked = rng.choice(bricks(width)) else panic("no brick")
      expect session.answer("why {asked.name()}") == explain.why(session.duel.round, asked)
    }

    expect session.prompt()
      .ends_with(if number == 1 { "next for round 2." } else { "quit to leave." })
    totals = referee.totals
  }
}

// Types a line, and returns all that's printed up to and including the next prompt.
fn Session.exchange(edit self, line: Str) -> Text {
  var printed = @answer(line)
  while @computer_turn() is some(report) { printed.add(report) }
  printed + @prompt()
}

test "the computer's move can't be taken back by itself" {
  var session = small_session(:easy, [])
  expect session.answer("undo") == "There's no move to take back."

  _ = session.exchange("a1 1")
  before = session.duel
  expect session.answer("undo 2") == "Move 2 was the computer's." and session.duel == before
}

test "going back to round 2's first move stays in it, and going further discards it" {
  var session = small_session(:human, ["a1 1", "a3 2", "a2 0", "next", "a1 2", "a2 0", "a3 1"])
  expect session.answer("undo").starts_with("Back to move 6, in round 2.\n")
  expect session.answer("undo 4").starts_with("Back to move 4, in round 2.\n")
  expect session.prompt() == "Blue to play."
  expect session.answer("undo").starts_with("Back to move 3, in round 1.\n")

  _ = session.answer("a2 0")
  expect session.prompt().contains("next for round 2")
}

// A line that took the duel forward, with the move's number if it was a move.
data Kept { line: Text, number: Int? }

// A hint, a try and a review search, which is slow on a wide triangle in a test.
fn Session.is_quick_to_search(self) -> Bool { @duel.round.board.width <= 4 }

// These ask for the position, and about a brick at random.
fn Session.quick_questions(self, edit rng: random.Rng) -> List<Text> {
  asked = rng.choice(bricks(@duel.round.board.width)) else panic("no brick")
  ["board", "why {asked.name()}"]
}

// Returns all that's printed if the duel is played out at random, with questions on the way.
fn Session.printed_to_the_end(self, seed: u64) -> List<Text> {
  var session = copy self, rng = random.new(seed), printed = List<Text>()

  if @is_quick_to_search() {
    printed += [session.answer("hint"), session.answer("review")]
  }

  loop {
    for line in @quick_questions(edit rng) { printed.push(session.exchange(line)) }
    if session.duel.is_over() { break }
    printed.push(session.exchange(session.random_line(edit rng)))
  }

  // This shows which moves stand.
  printed + List.filled_by(@duel.round.board.width, _ => session.exchange("undo"))
}

// Returns a line that takes the duel forward.
fn Session.random_line(self, edit rng: random.Rng) -> Text {
  if @duel.round.is_over() { return "next" }
  spelled(random_move(@duel.round, edit rng))
}

fn Session.cards_played(self) -> Int {
  @duel.round.board.played.size + (@duel.first_round?.board.played.size else 0)
}

test "after any undos, a duel goes on as one in which those moves were never played" (
  width: Width,
  is_computer: [Bool; 2],
  seed: u64,
) {
  var rng = random.new(seed)
  var start = seated_session(width, random_dial(edit rng), is_computer, seed)
  while start.computer_turn() is not none {}
  var session = copy start, kept = List<Kept>()
  for _ in 0..3 {
    for _ in 0..rng.below(2 * width + 2) {
      line = session.random_line(edit rng)
      kept.push(Kept {
        line,
        number: if line == "next" { none } else { session.cards_played() + 1 },
      })

      _ = session.answer("try {line}")
      _ = session.exchange(line)
    }

    if session.is_quick_to_search() { _ = session.answer("review") }
    asked = if rng.chance(0.3) { none } else { some(rng.below(session.cards_played() + 2)) }
    at = kept.find_last_where(
      step => step.number is not none and (asked is none or step.number == asked)
    )
    reply = session.answer(if asked is some(number) { "undo {number}" } else { "undo" })
    if at is some(found) and kept[found].number is some(number) {
      round = if number <= width { 1 } else { 2 }
      expect reply == "Back to move {number}, in round {round}.\n{session.answer("board")}"
      kept.truncate(found)
    } else if asked is some(number) {
      was_played = 1 <= number <= session.cards_played()
      expect reply
        == "Move {number} {if was_played { "was the computer's" } else { "hasn't been played" }}."
    } else {
      expect reply == "There's no move to take back."
    }

    never_undone = after_lines(start, kept.map(step => step.line[..]))
    expect session.printed_to_the_end(seed) == never_undone.printed_to_the_end(seed)
  }
}

test "a change works out the captures afresh, and keeps the round and the turn" {
  var session = small_session(:human, ["a1 1", "a3 2", "a2 0", "next"])
  expect session.answer("change 2 b2 0") == """
    Move 2 is now 0 on b2.
      To put it back, type `change 2 a3 2`, not `undo`.

    Round 1 now ends like this:

      [1]   [0]   [0]
         [1]   (0)
            [1]

    Round 2, and the totals:

       a1    a2    a3
          b1    b2
             c1

      [Red]   3 points     cards: 0 1 2
      (Blue)  0 points     cards: 0 1 2

    """
  expect session.prompt() == "Blue to play."
  expect session.answer("undo").contains("[1]    a2    a3\n      b1   (0)\n")
}

test "a change to round 1, made in round 2, draws round 1" {
  var session =
    after_lines(Session(3, dial_of(7), :human, :human, 1), ["a1 4", "a2 1", "a3 1", "next"])
  expect session.answer("change 2 a2 0") == """
    Move 2 is now 0 on a2.
      To put it back, type `change 2 a2 1`, not `undo`.

    Round 1 now ends like this:

      [4]   (0)   [1]
         (4)   [1]
            [5]

    Round 2, and the totals:

       a1    a2    a3
          b1    b2
             c1

      [Red]   11 points    cards: 0 1 4
      (Blue)  4 points     cards: 0 1 4

    """
}

// These follow a1 1, a3 2 and a2 0 in round 1, and the same in round 2.
table BadChange | line: Str        | reply: Str {
  unplayed      | "change 7 d1 9"  | "Move 7 hasn't been played."
  zero          | "change 00 a1 1" | "Move 0 hasn't been played."
  outside       | "change 1 b3 1"  | "This triangle has no brick b3."
  taken         | "change 2 a1 0"  | "a1 is already captured. Choose a brick that shows its name."
  spent         | "change 3 a2 1"  | "You have no 1. Your cards are 0 2."
  later_brick   | "change 1 a3 2"  | "That would make move 2 illegal: a3 would already be captured."
  later_forced  | "change 2 b1 2"  | "That would make move 3 illegal: a2 would already be captured."
  same_value    | "change 2 b1 1"  | "That would make move 3 illegal: a2 would already be captured."
  later_card    | "change 1 a1 0"  | "That would make move 3 illegal: Red would have no 0 left."
  in_round_2    | "change 4 a1 0"  | "That would make move 6 illegal: Blue would have no 0 left."
}

test "a refused change is explained, and alters nothing" {
  bad = each(BadChange.all)
  var session = small_session(:human, ["a1 1", "a3 2", "a2 0", "next", "a1 1", "a3 2", "a2 0"])
  before = session
  expect session.answer(bad.line) == bad.reply
  expect session.duel == before.duel
    and session.printed_to_the_end(0) == before.printed_to_the_end(0)
}

test "the computer's move can't be changed, or made illegal" {
  var session = small_session(:easy, [])
  _ = session.exchange("a1 1")
  name = session.moves[1].card.brick.name()
  expect session.answer("change 2 c1 0") == "Move 2 was the computer's."
  expect session.answer("change 1 {name} 1")
    == "That would make move 2 illegal: {name} would already be captured."
}

// Has two people type these cards from the start, and go on into `last_round`. If one of the cards
// is refused, it stops there.
fn retyped_by_two_people(start: Session, cards: [Fact], last_round: Int) -> Session {
  var session = Session { ..start, red: :human, blue: :human }
  for at, card in cards {
    _ = session.answer(spelled(card))
    if session.cards_played() == at { break }
    if last_round == 2 and session.duel.is_between_rounds() { _ = session.answer("next") }
  }

  session
}

// Returns the answers to some questions about the duel as it stands. Nobody moves, so these don't
// depend on who has each seat.
fn Session.answers_without_moving(self, seed: u64) -> List<Text> {
  var session = copy self, rng = random.new(seed)
  var lines = @quick_questions(edit rng)
  if @is_quick_to_search() { lines += ["try {@random_line(edit rng)}", "review"] }
  lines.map(line => session.answer(line))
}

// Types up to this many lines, each of which takes the duel forward.
fn Session.play_on(edit self, count: Int, edit rng: random.Rng) {
  while @computer_turn() is not none {}
  for _ in 0..count { _ = @exchange(@random_line(edit rng)) }
}

fn Session.random_human_move(self, edit rng: random.Rng) -> Int? {
  rng.choice(List
    .filled_by(@moves.size, at => at)
    .filter(at => { @mover_seat(@moves[at].before) == :human }))
}

test "a change gives the duel that typing every move again would, or else alters nothing" (
  width: Width,
  is_computer: [Bool; 2],
  seed: u64,
) {
  var rng = random.new(seed)
  start = seated_session(width, random_dial(edit rng), is_computer, seed)
  var session = copy start
  for _ in 0..3 {
    session.play_on(rng.below(width + 2), edit rng)
    at = session.random_human_move(edit rng) else continue
    card = random_move(session.moves[at].before.round, edit rng)
    var cards = session.moves.map(move => move.card)
    was = replace(edit cards[at], card)
    var afresh = retyped_by_two_people(start, cards, session.duel.round_number())

    before = copy session
    reply = session.answer("change {at + 1} {spelled(card)}")
    expect session.prompt() == before.prompt()
    if afresh.cards_played() < cards.size {
      expect reply.starts_with("That would make move {afresh.cards_played() + 1} illegal: ")
      expect session.duel == before.duel
        and session.printed_to_the_end(seed) == before.printed_to_the_end(seed)
      continue
    }

    var expected = "Move {at + 1} is now {card.value} on {card.brick.name()}.\n"
    if card != was {
      way_back = "change {at + 1} {spelled(was)}"
      expected.add("  To put it back, type `{way_back}`, not `undo`.\n")
    }

    if at < width and afresh.duel.round_number() == 2 {
      var ended = retyped_by_two_people(start, cards[..width], 1)
      board = ended.answer("board")
      (triangle, _) = board.cut_text("\n\n")
      expected.add("\nRound 1 now ends like this:\n{triangle}\n\nRound 2, and the totals:\n")
    }

    expected.add(afresh.answer("board"))
    if afresh.duel.is_over() { expected.add("\n{afresh.answer("next")}") }
    expect reply == expected
    expect session.duel == afresh.duel
      and session.answers_without_moving(seed) == afresh.answers_without_moving(seed)

    // An undo may be for a move before the changed one, that very one or a later one.
    var undone = copy session
    number = (session.random_human_move(edit rng) else panic("a person has moved")) + 1
    expect undone.answer("undo {number}") == afresh.answer("undo {number}")
    expect undone.duel == afresh.duel
      and undone.answers_without_moving(seed) == afresh.answers_without_moving(seed)
  }
}

test "changing a move to what it was, or changing it and back, leaves no trace" (
  width: Width,
  is_red_a_person: Bool,
  seed: u64,
) {
  var rng = random.new(seed)
  is_computer = [not is_red_a_person, is_red_a_person]
  var session = seated_session(width, random_dial(edit rng), is_computer, seed)
  session.play_on(1 + rng.below(width + 1), edit rng)
  at = session.random_human_move(edit rng) else panic("a person has moved")
  card = session.moves[at].card
  other = random_move(session.moves[at].before.round, edit rng)
  unchanged = session.printed_to_the_end(seed)
  for cards in [[card, card], [other, card]] {
    for typed in cards { _ = session.answer("change {at + 1} {spelled(typed)}") }

    expect session.printed_to_the_end(seed) == unchanged
  }
}

// Returns a change to a person's move, with a card that was legal at the time.
fn Session.random_change(self, edit rng: random.Rng) -> Text? {
  at = try @random_human_move(edit rng)
  card = random_move(@moves[at].before.round, edit rng)
  "change {at + 1} {spelled(card)}"
}

// Each round so far, with single spaces, as its captures say that it should look.
fn Session.triangles(self) -> List<Text> {
  [@duel.first_round, some(@duel.round)].filter_map(started => {
    round = try started
    labels = bricks(round.board.width).map(brick => {
      capture = round.capture_of(brick) else return brick.name()
      if capture.player == :red { "[{capture.value}]" } else { "({capture.value})" }
    })

    labels.join(" ")
  })
}

test "whatever a line does to a brick of either round, that round is drawn as it now is" (
  width: Width,
  is_computer: [Bool; 2],
  seed: u64,
) {
  var rng = random.new(seed)
  var session = seated_session(width, random_dial(edit rng), is_computer, seed)
  session.play_on(rng.below(2 * width + 2), edit rng)
  for _ in 0..12 {
    line = match rng.below(6) {
      0 => "undo"
      1 | 2 => session.random_line(edit rng)
      else => session.random_change(edit rng) else "board"
    }

    before = session.triangles()
    printed = squeezed(session.exchange(line))
    for at, triangle in session.triangles() {
      if before.get(at) != triangle { expect printed.contains(triangle) }
    }
  }
}

test "whatever a change alters, typing the command that it offers puts everything back" (
  width: Width,
  is_computer: [Bool; 2],
  seed: u64,
) {
  var rng = random.new(seed)
  var session = seated_session(width, random_dial(edit rng), is_computer, seed)
  for _ in 0..3 {
    session.play_on(rng.below(width + 2), edit rng)
    line = session.random_change(edit rng) else continue
    before = copy session
    reply = session.exchange(line)
    was_altered = session.duel != before.duel
    expect reply.has('`') == was_altered
    offered = reply.split('`').get(1) else continue

    // The mistake stays in `session`, so that the next change may come on top of it.
    var restored = copy session
    expect restored.exchange(offered).contains(" is now ")
    expect restored.duel == before.duel
      and restored.printed_to_the_end(seed) == before.printed_to_the_end(seed)
  }
}
