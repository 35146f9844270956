// A duel as a conversation: each line that's typed gets some lines in reply.
part proofs/session

import random
import ./board { Move }
import ./command { Command, MoveNumber }
import ./computer { Level }
import ./dial { Dial }
import ./duel { Duel }
import ./explain
import ./history { Objection, RecordedMove }
import ./study
import ./view
import ./wall { Width }

// Who plays a side.
pub table Seat | level: Level? {
  human        | none
  easy         | :easy
  normal       | :normal
  hard         | :hard
}

pub type Session {
  pub readonly duel: Duel,
  pub readonly moves: List<RecordedMove> = [],
  pub readonly red: Seat,
  pub readonly blue: Seat,
  rng: random.Rng,
  pub readonly has_quit: Bool = false,
}
  // Whatever was changed or taken back, the duel is just what playing the recorded moves gives.
  claim history.is_record_of(@moves, @duel)

pub fn Session.new(width: Width, dial: Dial, red: Seat, blue: Seat, seed: u64) -> Session {
  claim result.red == red and result.blue == blue and not result.has_quit
  claim result.moves.is_empty()
  claim result.duel.round.board.width == width and result.duel.round.board.dial == dial

  var rng = random.new(seed)
  duel = Duel(width, dial, edit rng)
  Session { duel, red, blue, rng }
}

pub fn Session.opening(self) -> Text { view.opening(@duel) }

fn Session.mover_seat(self, duel: Duel) -> Seat {
  if duel.round.mover() == :red { @red } else { @blue }
}

pub spec fn Session.seat_to_move(self) -> Seat {
  if @duel.round.mover() == :red { @red } else { @blue }
}

pub spec fn Session.awaits_a_line(self) -> Bool {
  @duel.round.is_over() or @seat_to_move() == :human
}

// The earlier session's moves stand, and are followed by this one, played in that session's duel.
spec fn Session.has_recorded(self, move: Move, earlier: Session) -> Bool {
  @moves.last() is some(recorded)
    and identical(@moves, earlier.moves + [recorded])
    and recorded.move == move
    and identical(recorded.before, earlier.duel)
    and identical(recorded.rng, @rng)
}

// If the earlier session's moves are all legal with this one in place of that number, then this
// session has just those. Otherwise it has the same moves and the same duel as the earlier one.
spec fn Session.has_changed(self, number: Int, move: Move, earlier: Session) -> Bool {
  (history.is_changed(@moves, @duel, earlier.moves, earlier.duel, number, move)
      or (identical(@moves, earlier.moves) and identical(@duel, earlier.duel)))
    and every moves: List<RecordedMove> {
      every duel: Duel {
        if history.is_changed(moves, duel, earlier.moves, earlier.duel, number, move) {
          identical(@moves, moves) and identical(@duel, duel)
        }
      }
    }
}

spec fn Session.is_by_a_person(self, recorded: RecordedMove) -> Bool {
  (if recorded.before.round.mover() == :red { @red } else { @blue }) == :human
}

spec fn Session.is_a_persons_number(self, number: Int) -> Bool {
  1 <= number <= @moves.size and @is_by_a_person(@moves[number - 1])
}

// The number of the first move that a command takes back, or none if it takes back nothing.
spec fn Session.undone_by(self, typed: Command?) -> Int? {
  match typed {
    some(:undo(none))
      if @moves.find_last_where(recorded => @is_by_a_person(recorded)) is some(at) => at + 1
    some(:undo(some(number))) if @is_a_persons_number(number) => number
    else => none
  }
}

// This is the earlier session as it was just before that move, and it's a person's turn.
spec fn Session.has_gone_back_to(self, number: Int, earlier: Session) -> Bool {
  at = number - 1
  0 <= at < earlier.moves.size
    and identical(@duel, earlier.moves[at].before)
    and identical(@rng, earlier.moves[at].rng)
    and identical(@moves, earlier.moves[..at])
    and not @duel.round.is_over()
    and @seat_to_move() == :human
}

// Makes a move if it's the computer's turn, and returns none if it isn't.
pub fn Session.computer_turn(edit self) -> Text? {
  claim (result is none) == (old self).awaits_a_line()
  claim if result is none { identical(self, old self) }
  claim @red == old @red and @blue == old @blue and @has_quit == old @has_quit

  // It makes one move, which a person could have made, and which is the best at that seat's level.
  claim if result is not none {
    @duel.round.board.played.last() is some(move)
      and (old @duel).round.refusal(move) is none
      and (old self).seat_to_move().level is some(level)
      and computer.is_best((old @duel).round, move, level.depth)
      and @duel.round.board.played == (old @duel).round.board.played + [move]
      and @has_recorded(move, old self)
  }

  if @duel.round.is_over() { return none }
  move = computer.choose(@duel.round, try @mover_seat(@duel).level, edit @rng)
  @play(move) catch _ { panic("the computer only chooses legal moves") }
}

pub fn Session.prompt(self) -> Text { view.prompt(@duel) }

pub fn Session.answer(edit self, line: Str) -> Text {
  // Nobody can type a move for the computer's seat.
  proved require @awaits_a_line()

  // Only `quit` ends the game.
  claim @has_quit == (old @has_quit or command.parse(line) == :quit)

  // No line changes who plays, and only an undo changes how the computer will break its ties.
  claim @red == old @red and @blue == old @blue
  claim if (old self).undone_by(command.parse(line)) is none { identical(@rng, old @rng) }

  // A legal move is always played, and so is an undo of a person's move, or a change to one that
  // leaves every move legal. Any other line costs nothing, though `next` starts round 2.
  claim match command.parse(line) {
    some(:play(move)) if (old @duel).round.refusal(move) is none => @duel.round.board.played
        == (old @duel).round.board.played + [move]
      and @has_recorded(move, old self)
    some(:next) if (old @duel).is_between_rounds() =>
      @duel.first_round == (old @duel).round and identical(@moves, old @moves)
    some(:change(number, move)) if (old self).is_a_persons_number(number) =>
      @has_changed(number, move, old self)
    typed if (old self).undone_by(typed) is some(number) => @has_gone_back_to(number, old self)
    else => identical(@duel, old @duel) and identical(@moves, old @moves)
  }

  typed = command.parse(line) else return view.not_a_command

  match typed {
    :play(_) | :try_out(_) | :hint if @duel.round.is_over() => view.round_is_over
    :play(move) => @play(move) catch reason { view.refused_move(@duel.round, reason, move) }
    :try_out(move) => @try_out(move)
    :why(brick) if not brick.is_in(@duel.round.board.width) => view.no_such_brick(brick)
    :why(brick) => explain.why(@duel.round, brick)
    :hint => @hint()
    :review => view.review(study.review(@moves))
    :undo(number) => @undo(number)
    :change(number, move) => @change(number, move)
    :board => view.position(@duel)
    :next => @next_round()
    :help => view.help(@duel.round.board.dial.hours)
    :quit => {
      @has_quit = true
      view.goodbye
    }
  }
}

fn Session.play(edit self, move: Move) -> Text {
  before = @duel
  @duel.play(move)
  history.record(edit @moves, move, before, @rng)
  view.played_move(@duel.round.latest_move(), explain.distant_notice(@duel.round), @duel)
}

fn Session.try_out(self, move: Move) -> Text {
  if @duel.round.refusal(move) is some(reason) {
    return view.refused_move(@duel.round, reason, move)
  }

  view.tried_move(study.try_out(@duel.round, move))
}

// A hint has its own generator, so asking for one doesn't change how the computer plays.
fn Session.hint(self) -> Text {
  claim before computer.choose(round, level, _) { round == @duel.round and level == :normal }

  var rng = random.new(0)
  view.hint(computer.choose(@duel.round, :normal, edit rng))
}

fn Session.was_a_persons(self, recorded: RecordedMove) -> Bool {
  @mover_seat(recorded.before) == :human
}

// Only a move that a person has played can be taken back or changed. With no number, this finds
// the latest of them.
fn Session.persons_move(self, wanted: MoveNumber?) -> RecordedMove {
  number = wanted else {
    return @moves.last_where(recorded => @was_a_persons(recorded))
      else fail Objection.no_persons_move
  }

  recorded = history.find(@moves, number) else fail Objection.not_played(number)
  if not @was_a_persons(recorded) { fail Objection.computers_move(number) }
  recorded
}

// Takes back a person's move and all after it.
fn Session.undo(edit self, number: MoveNumber?) -> Text {
  undone = @persons_move(number) catch objection { return view.refused_revision(objection) }
  @duel = undone.before
  @rng = undone.rng
  history.erase_from(edit @moves, undone.number)
  view.undone_move(undone.number, @duel)
}

// Replaces a person's move and keeps all the later ones, unless one of them would be illegal.
fn Session.change(edit self, number: MoveNumber, move: Move) -> Text {
  claim identical(self, Session { ..old self, moves: @moves, duel: @duel })
  claim if (old self).is_a_persons_number(number) {
    @has_changed(number, move, old self)
  } else {
    identical(self, old self)
  }

  recorded = @persons_move(number) catch objection { return view.refused_revision(objection) }
  round = recorded.before.round
  if round.refusal(move) is some(reason) { return view.refused_move(round, reason, move) }
  (moves, duel) = history.replay(@moves, @duel, number, move) catch later {
    return view.illegal_later_move(later)
  }

  @moves = moves
  @duel = duel
  view.changed_move(recorded, move, @duel)
}

fn Session.next_round(edit self) -> Text {
  if @duel.is_over() { return view.outcome(@duel) }
  if not @duel.is_between_rounds() { return view.round_is_not_over }
  @duel.start_second_round()
  view.round_opening(@duel)
}
