// A duel as a conversation: each line that's typed gets some lines in reply. The rules of undo and
// change are in revise.stet, and the words are in view.stet.
part revise, specs/session, proofs/session

import random
import ./board { Move }
import ./command { Command, MoveNumber }
import ./computer { Level }
import ./dial { Dial }
import ./duel { Duel }
import ./explain
import ./history { Objection, RecordedMove }
import ./study
import ./view
import ./wall { Width }

// Who plays a side.
pub table Seat | level: Level? {
  human        | none
  easy         | :easy
  normal       | :normal
  hard         | :hard
}

pub type Session {
  pub readonly duel: Duel,
  pub readonly moves: List<RecordedMove> = [],
  pub readonly red: Seat,
  pub readonly blue: Seat,
  rng: random.Rng,
  pub readonly has_quit: Bool = false,
}
  // Whatever was changed or taken back, the duel is just what playing the recorded moves gives.
  claim history.is_record_of(@moves, @duel)

pub fn Session.new(width: Width, dial: Dial, red: Seat, blue: Seat, seed: u64) -> Session {
  claim result.red == red and result.blue == blue and not result.has_quit
  claim result.moves.is_empty()
  claim result.duel.round.board.width == width and result.duel.round.board.dial == dial

  var rng = random.new(seed)
  duel = Duel(width, dial, edit rng)
  Session { duel, red, blue, rng }
}

pub fn Session.opening(self) -> Text { view.opening(@duel) }

fn Session.mover_seat(self, duel: Duel) -> Seat {
  if duel.round.mover() == :red { @red } else { @blue }
}

// Makes a move if it's the computer's turn, and returns none if it isn't.
pub fn Session.computer_turn(edit self) -> Text? {
  claim (result is none) == (old self).awaits_a_line()
  claim if result is none { identical(self, old self) }
  claim @red == old @red and @blue == old @blue and @has_quit == old @has_quit

  // It makes one move, which a person could have made, and which is the best at that seat's level.
  claim if result is not none {
    @duel.round.board.played.last() is some(move)
      and (old @duel).round.refusal(move) is none
      and (old self).seat_to_move().level is some(level)
      and computer.is_best((old @duel).round, move, level.depth)
      and @duel.round.board.played == (old @duel).round.board.played + [move]
      and @has_recorded(move, old self)
  }

  if @duel.round.is_over() { return none }
  move = computer.choose(@duel.round, try @mover_seat(@duel).level, edit @rng)
  @play(move) catch _ { panic("the computer only chooses legal moves") }
}

pub fn Session.prompt(self) -> Text { view.prompt(@duel) }

pub fn Session.answer(edit self, line: Str) -> Text {
  // Nobody can type a move for the computer's seat.
  proved require @awaits_a_line()

  // Only `quit` ends the game.
  claim @has_quit == (old @has_quit or command.parse(line) == :quit)

  // No line changes who plays, and only an undo changes how the computer will break its ties.
  claim @red == old @red and @blue == old @blue
  claim if (old self).undone_by(command.parse(line)) is none { identical(@rng, old @rng) }

  // A legal move is always played, and so is an undo of a person's move, or a change to one that
  // leaves every move legal. Any other line costs nothing, though `next` starts round 2.
  claim match command.parse(line) {
    some(:play(move)) if (old @duel).round.refusal(move) is none => @duel.round.board.played
        == (old @duel).round.board.played + [move]
      and @has_recorded(move, old self)
    some(:next) if (old @duel).is_between_rounds() =>
      @duel.first_round == (old @duel).round and identical(@moves, old @moves)
    some(:change(number, move)) if (old self).is_a_persons_number(number) =>
      @has_changed(number, move, old self)
    typed if (old self).undone_by(typed) is some(number) => @has_gone_back_to(number, old self)
    else => identical(@duel, old @duel) and identical(@moves, old @moves)
  }

  typed = command.parse(line) else return view.not_a_command

  match typed {
    :play(_) | :try_out(_) | :hint if @duel.round.is_over() => view.round_is_over
    :play(move) => @play(move) catch reason { view.refused_move(@duel.round, reason, move) }
    :try_out(move) => @try_out(move)
    :why(brick) if not brick.is_in(@duel.round.board.width) => view.no_such_brick(brick)
    :why(brick) => explain.why(@duel.round, brick)
    :hint => @hint()
    :review => view.review(study.review(@moves))
    :undo(number) => @undo(number)
    :change(number, move) => @change(number, move)
    :board => view.position(@duel)
    :next => @next_round()
    :help => view.help(@duel.round.board.dial.hours)
    :quit => {
      @has_quit = true
      view.goodbye
    }
  }
}

fn Session.play(edit self, move: Move) -> Text {
  before = @duel
  @duel.play(move)
  history.record(edit @moves, move, before, @rng)
  view.played_move(@duel.round.latest_move(), explain.distant_notice(@duel.round), @duel)
}

fn Session.try_out(self, move: Move) -> Text {
  if @duel.round.refusal(move) is some(reason) {
    return view.refused_move(@duel.round, reason, move)
  }

  view.tried_move(study.try_out(@duel.round, move))
}

// A hint has its own generator, so asking for one doesn't change how the computer plays.
fn Session.hint(self) -> Text {
  claim before computer.choose(round, level, _) { round == @duel.round and level == :normal }

  var rng = random.new(0)
  view.hint(computer.choose(@duel.round, :normal, edit rng))
}

fn Session.undo(edit self, number: MoveNumber?) -> Text {
  undone = @take_back(number) catch objection { return view.refused_revision(objection) }
  view.undone_move(undone, @duel)
}

fn Session.change(edit self, number: MoveNumber, move: Move) -> Text {
  was = @replace_move(number, move) catch objection { return view.refused_revision(objection) }
  view.changed_move(was, move, @duel)
}

fn Session.next_round(edit self) -> Text {
  if @duel.is_over() { return view.outcome(@duel) }
  if not @duel.is_between_rounds() { return view.round_is_not_over }
  @duel.start_second_round()
  view.round_opening(@duel)
}
