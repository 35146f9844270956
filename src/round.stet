// One round of the duel: whose turn it is, the cards in hand, and who has captured what.
import ./board {
  Board, Fact, Move, all_cards_force, decided_bricks_stay, history_stays, no_card_was_forced,
}
import ./dial { Dial, Value }
import ./wall { Brick, Width, bricks, max_width }

pub table Player | title: Str {
  red            | "Red"
  blue           | "Blue"
}

pub fn Player.other(self) -> Player {
  if self == :red { :blue } else { :red }
}

// `turn` is the position, among the cards played, of the one that forced the brick.
pub data Capture { brick: Brick, value: Value, player: Player, turn: Size }

pub fn Capture.fact(self) -> Fact { Fact { brick: @brick, value: @value } }

// What a move did. `forced` has the bricks that it captured, other than its own.
pub data ScoredMove { player: Player, move: Move, points: Int, forced: List<Capture> }

// No score is above this, since each cell of a wall is captured at most once.
pub const max_score = 98 * max_width * max_width

pub type Refusal = no_such_brick | already_captured | card_not_held

pub type Round {
  pub readonly board: Board,
  pub readonly opener: Player,
  pub readonly captures: List<Capture>,
  red_hand: List<Value>,
  blue_hand: List<Value>,
}
  // A brick has been captured, once, if it's decided, and otherwise not at all.
  claim every brick: Brick {
    @captures.count(capture => capture.brick == brick)
      == if is_decided(@board, brick) { 1 } else { 0 }
  }
  claim every capture in @captures {
    capture.brick.is_in(@board.width) and @board.value(capture.brick) == capture.value
  }
  // A capture's turn is when its brick became forced, and it belongs to whoever played then.
  claim every capture in @captures { was_forced_on_its_turn(@board, capture) }
  claim every capture in @captures { (capture.player == @opener) == (capture.turn % 2 == 0) }
  claim every card in @red_hand { card < @board.dial.hours }
  claim every card in @blue_hand { card < @board.dial.hours }

spec fn is_decided(board: Board, brick: Brick) -> Bool {
  brick.is_in(board.width) and board.value(brick) is not none
}

// The cards up to and including that turn's force the brick, and the cards before it don't.
pub spec fn was_forced_on_its_turn(board: Board, capture: Capture) -> Bool {
  capture.turn < board.played.size
    and board.first_cards_force(capture.turn + 1, capture.brick, capture.value)
    and not board.first_cards_force(capture.turn, capture.brick, capture.value)
}

// Both players start with these cards.
pub fn Round.new(width: Width, dial: Dial, cards: [Value], opener: Player) -> Round {
  require cards.all(card => card < dial.hours)
  claim result.board.width == width and result.board.dial == dial and result.board.played.is_empty()
  claim result.captures.is_empty() and result.opener == opener and result.mover() == opener
  claim result.hand(:red) == cards and result.hand(:blue) == cards

  Round { board: Board(width, dial), opener, captures: [], red_hand: cards, blue_hand: cards }
}

pub fn Round.hand(self, player: Player) -> [Value] {
  if player == :red { @red_hand } else { @blue_hand }
}

pub fn Round.mover(self) -> Player {
  if @board.played.size % 2 == 0 { @opener } else { @opener.other() }
}

// How many more moves the round takes.
pub fn Round.moves_left(self) -> Int { @board.width - @board.played.size }

// Each player could play out the round, and still have this many cards.
pub spec fn Round.has_spare_cards(self, spare: Int) -> Bool {
  turns_left = @board.width - @board.played.size
  @hand(@mover()).size >= (turns_left + 1) / 2 + spare
    and @hand(@mover().other()).size >= turns_left / 2 + spare
}

pub fn Round.is_over(self) -> Bool {
  // A round ends as soon as every brick is captured, and no sooner.
  claim result == every brick: Brick {
    if brick.is_in(@board.width) { @capture_of(brick) is not none }
  }

  @board.is_finished()
}

pub fn Round.capture_of(self, brick: Brick) -> Capture? {
  @captures.first_where(capture => capture.brick == brick)
}

// Lists what the latest card captured.
pub fn Round.latest_captures(self) -> List<Capture> {
  @captures.filter(capture => capture.turn == @board.played.size - 1)
}

// What the latest card scored. It builds no list, since a try asks this of every answer.
pub fn Round.latest_points(self) -> Int {
  claim result == @latest_captures().sum(capture => capture.value)

  @captures.sum(capture => if capture.turn == @board.played.size - 1 { capture.value } else { 0 })
}

pub fn Round.latest_move(self) -> ScoredMove {
  require not @board.played.is_empty()

  move = @board.played[@board.played.size - 1]
  var forced = @latest_captures()
  forced.retain(capture => capture.brick != move.brick)
  ScoredMove { player: @mover().other(), move, points: @latest_points(), forced }
}

pub fn Round.score(self, player: Player) -> Int {
  claim result
    == @captures.filter(capture => capture.player == player).sum(capture => capture.value)
  claim 0 <= result <= max_score

  proof pigeonhole_in_range(
    @captures,
    capture => capture.brick.row * max_width + capture.brick.column,
    0,
    max_width * max_width,
  )
  @captures.sum(capture => if capture.player == player { capture.value } else { 0 })
}

pub fn Round.refusal(self, move: Move) -> Refusal? {
  // Any card in hand may go on any brick that isn't forced.
  claim (result is none)
    == (move.brick.is_in(@board.width)
      and @hand(@mover()).has(move.card)
      and not any value: Value { @board.forces(move.brick, value) })

  if not move.brick.is_in(@board.width) { return :no_such_brick }
  if @board.value(move.brick) is not none { return :already_captured }
  if not @hand(@mover()).has(move.card) { return :card_not_held }
  none
}

// Plays one of the mover's cards, and captures every brick that it forces.
pub fn Round.play(edit self, move: Move) {
  claim never panics
  claim fails == ((old self).refusal(move) is not none)
  claim if fails { identical(self, old self) }

  // Earlier captures stand, and the new ones all go to the player who moved.
  claim (old @captures).is_prefix_of(@captures)
  claim every capture in @captures[(old @captures).size..] { capture.player == (old self).mover() }

  // The latest captures, which are announced, are just those new ones, and are all that's scored.
  claim if succeeds { @captures == old @captures + @latest_captures() }
  claim if succeeds {
    @score((old self).mover())
        == (old self).score((old self).mover()) + @latest_captures().sum(capture => capture.value)
      and @score(@mover()) == (old self).score(@mover())
  }

  // The card goes from that player's hand to the board, and the turn passes.
  claim if succeeds {
    @board.played == (old @board).played + [move]
      and @mover() == (old self).mover().other()
      and @board.width == (old @board).width
      and @board.dial == (old @board).dial
      and @opener == old @opener
      and is_permutation(
        (old self).hand((old self).mover()),
        @hand((old self).mover()) + [move.card],
      )
      and @hand(@mover()) == (old self).hand(@mover())
  }

  if @refusal(move) is some(reason) { fail reason }
  player = @mover()
  new_board = @board.with_move(move)
  proof decided_bricks_stay(@board, new_board, move)
  taken = new_captures(@board, new_board, player)
  prove every capture in @captures { was_forced_on_its_turn(new_board, capture) } by {
    history_stays(@board, new_board, move, capture.turn, capture.fact())
    history_stays(@board, new_board, move, capture.turn + 1, capture.fact())
  }

  prove every capture in taken { was_forced_on_its_turn(new_board, capture) } by {
    history_stays(@board, new_board, move, capture.turn, capture.fact())
    all_cards_force(@board, capture.fact())
    all_cards_force(new_board, capture.fact())
  }

  proof filter_none(@captures, capture => capture.turn == new_board.played.size - 1)
  proof filter_all(taken, capture => capture.turn == new_board.played.size - 1)
  @captures += taken
  @board = new_board
  edit hand = if player == :red { @red_hand } else { @blue_hand }
  _ = hand.remove(hand.find(move.card) else panic("the card is in the hand"))
}

// Lists the moves by brick, in reading order, and then from the lowest card up.
pub fn Round.legal_moves(self) -> List<Move> {
  // These are the very moves that a person may make.
  claim every move: Move { result.has(move) == (@refusal(move) is none) }
  claim if @has_spare_cards(0) and not @is_over() { not result.is_empty() }

  var cards = @hand(@mover()).sorted()
  cards.dedup()
  open = bricks(@board.width).filter(brick => @board.value(brick) is none)
  moves = open.flat_map(brick => cards.map(card => Move { brick, card }))
  prove every card: Value { cards.has(card) == @hand(@mover()).has(card) }
  prove every brick: Brick {
    open.has(brick) == (brick.is_in(@board.width) and @board.value(brick) is none)
  }

  prove every move in moves { open.has(move.brick) and cards.has(move.card) }
  prove every brick in open {
    every card in cards { moves.has(Move { brick, card }) }
  }

  moves
}

// Returns the round that this move would lead to.
pub fn Round.after(self, move: Move) -> Round {
  proved require @refusal(move) is none
  claim never panics
  claim terminates
  claim if @has_spare_cards(0) { result.has_spare_cards(0) }
  claim result.board.played == @board.played + [move]
  claim result.score(@mover()) == @score(@mover()) + result.latest_points()

  var next = copy self
  next.play(move) catch _ { panic("the move is legal") }
  next
}

// Lists the bricks that are decided after a move and weren't before it, in reading order.
fn new_captures(old_board: Board, new_board: Board, player: Player) -> List<Capture> {
  require old_board.width == new_board.width
  claim every brick: Brick {
    result.count(capture => capture.brick == brick)
      == if is_decided(new_board, brick) and not is_decided(old_board, brick) { 1 } else { 0 }
  }

  claim every capture in result {
    capture.brick.is_in(new_board.width)
      and new_board.value(capture.brick) == capture.value
      and old_board.value(capture.brick) is none
      and capture.player == player
      and capture.turn == old_board.played.size
  }

  var found = List<Capture>()
  all = bricks(new_board.width)
  for at, brick in all {
    invariant every other: Brick {
      found.count(capture => capture.brick == other)
        == if is_decided(new_board, other) and not is_decided(old_board, other) {
          all[..at].count_of(other)
        } else {
          0
        }
    }

    if old_board.value(brick) is none and new_board.value(brick) is some(value) {
      found.push(Capture { brick, value, player, turn: old_board.played.size })
    }
  }

  found
}

// A brick is captured, at some value, exactly when all completions give it that value.
pub proof fn captured_exactly_when_forced(round: Round, brick: Brick, value: Value) {
  require brick.is_in(round.board.width)
  claim (round.capture_of(brick)?.value == value) == round.board.forces(brick, value)
}

// A card captures its own brick, at its own value, on its own turn.
pub proof fn card_captures_its_brick(round: Round, turn: Size) {
  require turn < round.board.played.size
  claim round.capture_of(round.board.played[turn].brick) is some(capture)
    and capture.value == round.board.played[turn].card
    and capture.turn == turn

  move = round.board.played[turn]
  no_card_was_forced(round.board, turn)
  captured_exactly_when_forced(round, move.brick, move.card)
}

// When the round is over, every brick is captured, and each is the sum of the two above it.
pub proof fn finished_triangle_adds_up(round: Round, brick: Brick) {
  require round.is_over(), brick.is_in(round.board.width)
  claim round.capture_of(brick) is not none
  claim if brick.row > 0 {
    round.capture_of(Brick { row: brick.row - 1, column: brick.column }) is some(left)
      and round.capture_of(Brick { row: brick.row - 1, column: brick.column + 1 }) is some(right)
      and round.capture_of(brick)?.value == (left.value + right.value) % round.board.dial.hours
  }
}

// No points are lost or made up: the two scores add up to the values of the captured bricks.
pub proof fn scores_share_the_captures(round: Round) {
  claim round.score(:red) + round.score(:blue) == round.captures.sum(capture => capture.value)
}
