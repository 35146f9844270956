// Why elimination finds exactly the forced bricks.
part of board

// Each lever keeps every sum true, raises its own brick by 1, and leaves the others' bricks alone.
spec fn are_independent(levers: [Lever], width: Width, hours: Hours) -> Bool {
  (every lever in levers {
    lever.brick.is_in(width) and lever.effect.adds_up(width, hours)
  })
    and every i in 0..levers.size {
      every j in 0..levers.size {
        levers[i].effect.at(levers[j].brick) == if i == j { 1 } else { 0 }
      }
    }
}

spec fn agree_on(levers: [Lever], a: Wall, b: Wall) -> Bool {
  every lever in levers { a.at(lever.brick) == b.at(lever.brick) }
}

spec fn are_alike(a: Wall, b: Wall, width: Width) -> Bool {
  every brick: Brick {
    if brick.is_in(width) { a.at(brick) == b.at(brick) }
  }
}

// No lever is missing: the values on their bricks leave only one way to fill the triangle.
spec fn fix_every_brick(levers: [Lever], width: Width, hours: Hours) -> Bool {
  every a: Wall {
    every b: Wall {
      if a.adds_up(width, hours) and b.adds_up(width, hours) and agree_on(levers, a, b) {
        are_alike(a, b, width)
      }
    }
  }
}

spec fn are_top_row(levers: [Lever], width: Width, hours: Hours) -> Bool {
  every at, lever in levers {
    lever.brick.row == 0
      and lever.brick.column == at
      and lever.effect.adds_up(width, hours)
      and every column in 0..width {
        lever.effect.cells[0][column] == if column == at { 1 } else { 0 }
      }
  }
}

proof fn top_row_fixes_every_brick(levers: [Lever], width: Width, hours: Hours) {
  require levers.size == width, are_top_row(levers, width, hours)
  claim are_independent(levers, width, hours) and fix_every_brick(levers, width, hours)

  prove every a: Wall {
    every b: Wall {
      if a.adds_up(width, hours) and b.adds_up(width, hours) and agree_on(levers, a, b) {
        are_alike(a, b, width)
      }
    }
  } by {
    prove every brick: Brick {
      if brick.is_in(width) { a.at(brick) == b.at(brick) }
    } by {
      top_row_fixes(a, b, brick, width, hours)
    }
  }
}

// The levers are on the same bricks as before, except that the one in `slot` is now on `brick`.
spec fn moves_one_lever(before: [Lever], after: [Lever], slot: Int, brick: Brick) -> Bool {
  after.size == before.size and every at in 0..after.size {
    after[at].brick == if at == slot { brick } else { before[at].brick }
  }
}

// Two walls that agree on the new levers' bricks can only differ by pulls of the lever that was
// traded away. That one moves `brick`, on which they agree, so it wasn't pulled.
proof fn trade_fixes_every_brick(
  levers: [Lever],
  traded: [Lever],
  slot: Int,
  brick: Brick,
  inverse: Value,
  width: Width,
  hours: Hours,
) {
  require 0 <= slot < levers.size, brick.is_in(width), moves_one_lever(levers, traded, slot, brick)
  require are_independent(levers, width, hours), fix_every_brick(levers, width, hours)
  require inverse * levers[slot].effect.at(brick) % hours == 1
  claim fix_every_brick(traded, width, hours)

  gone = levers[slot]
  prove every a: Wall {
    every b: Wall {
      if a.adds_up(width, hours) and b.adds_up(width, hours) and agree_on(traded, a, b) {
        are_alike(a, b, width)
      }
    }
  } by {
    gap = (b.at(gone.brick) + hours - a.at(gone.brick)) % hours
    pulled = a.plus(gap, gone.effect, width, hours)
    remainders.gap_closes(a.at(gone.brick), b.at(gone.brick), hours)

    prove every at, lever in levers { pulled.at(lever.brick) == b.at(lever.brick) }

    // So the two agree on all of the old levers' bricks, which fix every brick.
    prove are_alike(pulled, b, width)

    // The pulls brought `brick` back to where it started, which takes none at all on a prime clock.
    prove pulled.at(brick) == a.at(brick)
    remainders.no_early_return(a.at(brick), gap, gone.effect.at(brick), inverse, hours)
  }
}

// How far these levers raise `brick` from 0, if each is pulled to its value in `wall`.
spec fn total_effect(levers: [Lever], wall: Wall, brick: Brick) -> Int {
  claim result >= 0

  levers.sum(lever => lever.effect.at(brick) * wall.at(lever.brick))
}

// The wall that those pulls make.
spec fn rebuilt(levers: [Lever], wall: Wall, width: Width, hours: Hours) -> Wall {
  last = levers.last() else return Wall {}
  rebuilt(levers[..levers.size - 1], wall, width, hours)
    .plus(wall.at(last.brick), last.effect, width, hours)
}

proof fn rebuilt_has_total_effect(
  levers: [Lever],
  wall: Wall,
  brick: Brick,
  width: Width,
  hours: Hours,
) {
  require brick.is_in(width), every lever in levers { lever.effect.adds_up(width, hours) }
  claim rebuilt(levers, wall, width, hours).adds_up(width, hours)
  claim rebuilt(levers, wall, width, hours).at(brick) == total_effect(levers, wall, brick) % hours

  if levers.last() is some(last) {
    rest = levers[..levers.size - 1]
    rebuilt_has_total_effect(rest, wall, brick, width, hours)
  }
}

// In any wall that adds up, every brick is the total effect of the levers.
proof fn levers_give_every_brick(
  levers: [Lever],
  wall: Wall,
  brick: Brick,
  width: Width,
  hours: Hours,
) {
  require are_independent(levers, width, hours), fix_every_brick(levers, width, hours)
  require wall.adds_up(width, hours), brick.is_in(width)
  claim wall.at(brick) == total_effect(levers, wall, brick) % hours

  again = rebuilt(levers, wall, width, hours)
  rebuilt_has_total_effect(levers, wall, brick, width, hours)
  prove every at, own in levers { again.at(own.brick) == wall.at(own.brick) } by {
    rebuilt_has_total_effect(levers, wall, own.brick, width, hours)
    sum_differs_at(levers, at, lever => lever.effect.at(own.brick) * wall.at(lever.brick), _ => 0)
  }
}

proof fn free_lever_gives_a_completion(board: Board, free: Int, brick: Brick) {
  require board.played.size <= free < board.width, brick.is_in(board.width)
  require board.levers[free].effect.at(brick) != 0
  claim board.is_completion(
    board.example.plus(1, board.levers[free].effect, board.width, board.dial.hours)
  )
  claim board.example.plus(1, board.levers[free].effect, board.width, board.dial.hours).at(brick)
    != board.example.at(brick)
}

// Pulling a lever leaves the cards before it alone, so they don't force any brick that it moves.
proof fn later_lever_leaves_it_open(board: Board, at: Size, brick: Brick) {
  require at < board.width, brick.is_in(board.width), board.levers[at].effect.at(brick) != 0
  claim not board.first_cards_force(at, brick, board.example.at(brick))

  pulled = board.example.plus(1, board.levers[at].effect, board.width, board.dial.hours)
  on_the_clock(board.example, brick, board.width, board.dial.hours)
  on_the_clock(board.levers[at].effect, brick, board.width, board.dial.hours)
  prove pulled.at(brick) != board.example.at(brick)
  prove every earlier, move in board.played {
    if earlier < at { pulled.at(move.brick) == move.card }
  } by {
    prove board.levers[at].effect.at(board.levers[earlier].brick) == 0
    on_the_clock(board.example, move.brick, board.width, board.dial.hours)
  }

  prove board.fits_first_cards(at, pulled)
}

// If a free lever moves the brick, pulling it gives a second completion that differs there. If none
// does, the brick depends only on the cards.
proof fn value_is_exact(board: Board, brick: Brick) {
  require brick.is_in(board.width)
  claim every value: Value {
    board.forces(brick, value)
      == (board.find_lever(brick) is none and value == board.example.at(brick))
  }

  levers = board.levers
  width = board.width
  hours = board.dial.hours
  if board.find_lever(brick) is some(free) {
    free_lever_gives_a_completion(board, free, brick)
  } else {
    prove every wall: Wall {
      if board.is_completion(wall) { wall.at(brick) == board.example.at(brick) }
    } by {
      levers_give_every_brick(levers, wall, brick, width, hours)
      levers_give_every_brick(levers, board.example, brick, width, hours)
      prove every at, lever in levers {
        lever.effect.at(brick) == 0 or wall.at(lever.brick) == board.example.at(lever.brick)
      }
    }
  }
}

// Levers that don't move a brick can be left out of its formula.
proof fn terms_give_total_effect(levers: [Lever], terms: [Term], wall: Wall, brick: Brick) {
  require terms.size <= levers.size
  require every at, term in terms {
    term.times == levers[at].effect.at(brick) and term.known.brick == levers[at].brick
  }

  require every at in terms.size..levers.size { levers[at].effect.at(brick) == 0 }
  decreases levers.size
  claim total_effect(levers, wall, brick)
    == terms.sum(term => term.times * wall.at(term.known.brick))

  if levers.size > 0 {
    rest = levers.size - 1
    terms_give_total_effect(levers[..rest], terms[..min(rest, terms.size)], wall, brick)
  }
}
