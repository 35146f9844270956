// These tests run the real main on a simulated machine.
import server/scenarios { CommandResult, run_command, start_command }

fn with_game(scene: fn()) { scenarios.run(main, autostart: false, scene) }

test "a setting that can't be played is refused" with scenarios {
  with_game(() => {
    expect run_command("--hours 9") == CommandResult {
      exit_code: 2,
      stderr: "bricks: --hours has to be a prime, such as 5, 7 or 11 (see --help)\n",
    }

    for arguments in ["--hours 1", "--hours 101", "--width 1", "--width 10", "--blue clever"] {
      (option, _) = arguments.cut(' ')
      refused = run_command(arguments)
      expect refused.exit_code == 2 and refused.stdout == "" and refused.stderr.contains(option)
    }
  })
}

test "--help lists the options, and doesn't start a game" with scenarios {
  with_game(() => {
    usage = """
      usage: bricks [options]
      A number duel on a triangle of sums.
        --width N    bricks in the top row (2 to 9) (6 by default)
        --hours N    hours on the clock, which has to be prime (2 to 99) (7 by default)
        --red NAME   who plays Red (one of human, easy, normal, hard) (human by default)
        --blue NAME  who plays Blue (one of human, easy, normal, hard) (normal by default)
        --seed N     repeats a deal, and the computer's choices
        -h, --help

      """
    expect run_command("--help", input: each("", "quit\n"))
      == CommandResult { exit_code: 0, stdout: usage }
  })
}

test "the game ends at quit, or when the input does" with scenarios {
  with_game(() => {
    quit = run_command("", input: "quit\nhint\n")
    expect quit.exit_code == 0 and quit.stdout.ends_with("Red to play.\nGoodbye.\n")

    ended = run_command("", input: "")
    expect ended.exit_code == 0 and ended.stdout.ends_with("Red to play.\n")
  })
}

test "a seed repeats a duel" with scenarios {
  with_game(() => {
    first = run_command("--red easy --blue easy --seed 5", input: "next\n")
    expect first.stdout.contains(" the duel")
    expect run_command("--red easy --blue easy --seed 5", input: "next\n") == first
    expect run_command("--red easy --blue easy --seed 6", input: "next\n") != first
  })
}

test "without a seed, each game gets a deal of its own" with scenarios {
  with_game(() => {
    // Nobody moves, so only the cards can differ, and there are millions of hands.
    openings = List.filled_by(3, _ => run_command("--width 9 --hours 97", input: "").stdout)
    expect Set.of(openings).size == 3
  })
}

test "a reader that goes away ends the game with 141" with scenarios {
  with_game(() => {
    process = start_command("")
    process.close_output()
    expect process.wait_for_exit(1m) == 141
  })
}

test "the defaults are 6 bricks, 7 hours, and a person against the normal level" with scenarios {
  with_game(() => {
    moves = ["a1", "b2", "c3"].flat_map(name => List.filled_by(7, value => "{name} {value}\n"))
    input = moves.join("")
    plain = run_command("--seed 1", input: input)
    expect plain.stdout.contains("Blue plays") and not plain.stdout.contains("Blue to play")
    expect run_command("--seed 1 --width 6 --hours 7 --red human --blue normal", input: input)
      == plain
    for other in ["--width 5", "--hours 5", "--red easy", "--blue easy", "--blue human"] {
      expect run_command("--seed 1 {other}", input: input) != plain
    }
  })
}

test "each option reaches the game" with scenarios {
  with_game(() => {
    shown = run_command("--width 3 --hours 11 --red easy --blue human", input: "").stdout
    expect shown.contains("runs from 0 to 10,\nso 10 + 1 = 0.") and shown.contains("takes 3 cards")
    expect shown.contains("\nRed plays ") and shown.ends_with("Blue to play.\n")
  })
}

// Each of these files has all that a duel has to print.
const transcripts = embed "transcripts/"

fn expect_transcript(name: Str, arguments: Str, lines: [Str]) {
  expect_transcript_of_input(name, arguments, "{lines.join("\n")}\n")
}

fn expect_transcript_of_input(name: Str, arguments: Str, input: Str) {
  (_, bytes) = transcripts.first_where(file => file.0 == "{name}.txt") else panic("no {name}.txt")
  with_game(() => {
    expect run_command(arguments, input: input)
      == CommandResult { exit_code: 0, stdout: bytes.utf8_lossy() }
  })
}

test "a line at the edge of being a move, and the short commands" with scenarios {
  expect_transcript("edges_of_a_move", "--width 3 --blue human --seed 1", [
    "a1 98", "a1 99", "a9 0", "i2 0", "why d1", "why j1", "=", "next", "", "b1 = 04", "?", "q",
    "board",
  ])
}

test "a line may end with CR LF, and the last needs no ending" with scenarios {
  expect_transcript_of_input(
    "line_endings",
    "--width 2 --hours 3 --blue human --seed 1",
    "a1 2\r\nb1\t0\r\nhint\r\na2 0\r\ntry a2 0\r\n\r\na2 2\r\na1 2\r\n\r\nexit",
  )
}

test "a capture across eight rows is tried, played, explained and changed away" with scenarios {
  expect_transcript("distant_capture", "--width 8 --blue human --seed 1", [
    "a1 4", "try a8 6", "a8 6", "why h1", "change 2 a2 6", "why h1", "undo 1",
  ])
}

test "try shows a move and its richest answer, or the move's refusal" with scenarios {
  expect_transcript("try", "--width 3 --blue human --seed 1", [
    "review", "try c1 4", "c1 4", " TRY  b1=1", "try c1 0", "try a1 3", "try d1 0", "try b1",
    "b1 1", "try a3 1", "board", "a3 1", "try a1 0", "next", "review",
  ])
}

test "a review finds the costly move, and undo goes back to it" with scenarios {
  expect_transcript("review_and_undo", "--seed 1", [
    "f1 4", "a6 2", "a4 1", "next", "e2 2", "a2 4", "d2 0", "review", "undo 3", "try d1 1", "d1 1",
    "review",
  ])
}

test "an undo is refused or repeats the computer's reply" with scenarios {
  expect_transcript("undo_refusals", "--width 4 --seed 5", [
    "undo", "a1 5", "undo 2", "undo 3", "undo 0", "undo 100", "undo a1", "undo", "undo", "why a1",
    "b2 2", "UNDO  01", "a1 5", "review",
  ])
}

test "an undo into round 1 discards round 2" with scenarios {
  expect_transcript("undo_across_rounds", "--width 4 --hours 3 --blue human --seed 2", [
    "a1 1", "try a4 1", "a4 1", "a2 2", "a3 0", "next", "undo", "next", "a3 2", "undo 2", "why d1",
    "a2 1", "review",
  ])
}

test "an undo works after the duel, and at the start of round 2" with scenarios {
  expect_transcript("undo_after_the_duel", "--width 2 --hours 2 --red easy --blue human --seed 3", [
    "undo", "a1 0", "next", "b1 1", "review", "undo", "next", "undo", "review",
  ])
}

test "a duel between computers can be reviewed, but not taken back" with scenarios {
  expect_transcript("two_computers", "--width 5 --hours 11 --red easy --blue hard --seed 6", [
    "review", "next", "review", "undo", "undo 1", "undo 11", "try a1 4",
  ])
}

test "the largest triangle is reviewed" with scenarios {
  expect_transcript("largest_review", "--width 9 --hours 97 --blue human --seed 4", [
    "a1 94", "a2 88", "a3 61", "a4 44", "a5 88", "review", "a6 25", "a7 0", "try a8 94", "a8 94",
    "try a9 44", "a9 44", "review",
  ])
}

test "a change can move a card, and why and review follow it" with scenarios {
  expect_transcript("change", "--width 3 --blue human --seed 1", [
    "change 1 a1 4", "a1 4", "a2 1", "change 1 a1 1", "why b1", " CHANGE  01 b2=4", "why a3",
    "review", "help",
  ])
}

test "a change can make a distant capture, or get the refusal of its time" with scenarios {
  expect_transcript("change_captures", "--width 4 --hours 3 --blue human --seed 2", [
    "a1 1", "a2 1", "b2 2", "change 2 a4 1", "why d1", "change 2 b1 0", "change 3 a2 2",
    "change 3 d1 1", "review",
  ])
}

test "a change to round 1 keeps round 2, and stands after an undo" with scenarios {
  expect_transcript("change_after_the_duel", "--width 3 --hours 11 --blue human --seed 7", [
    "a1 3", "a2 7", "a3 9", "next", "c1 9", "b1 3", "a1 7", "change 2 b2 9", "why a3", "review",
    "undo 3", "why a2", "a3 7",
  ])
}

test "a change is refused, or keeps the computer's moves" with scenarios {
  expect_transcript("change_refusals", "--seed 1", [
    "f1 4", "a6 2", "change 2 a1 1", "change 5 a1 1", "change 0 a1 1", "change 3 e1 1",
    "change 3 a1 4", "change 3 a7 1", "change 3", "change a1 1", "change 100 a1 1", "change 1 a1 4",
    "a4 0", "review",
  ])
}

test "Blue changes moves of both rounds against the computer" with scenarios {
  expect_transcript("change_by_blue", "--width 3 --hours 5 --red normal --blue human --seed 2", [
    "hint", "a1 2", "next", "b1 3", "change 2 a3 0", "change 5 a1 0", "change 4 b1 2", "undo",
    "review",
  ])
}

test "changing a move to what it was leaves the computer's choices alone" with scenarios {
  expect_transcript("change_to_the_same", "--width 4 --seed 5", [
    "a1 5", "change 1 a1 5", "hint", "b2 2", "next", "a2 4", "change 6 a2 4", "c1 5",
  ])
}

test "a change works before and in round 2, and after the duel" with scenarios {
  expect_transcript("change_across_rounds", "--width 2 --hours 5 --blue human --seed 3", [
    "a1 3", "a2 3", "change 2 b1 0", "next", "change 1 a2 3", "b1 3", "a1 0", "change 4 a2 3",
    "review",
  ])
}

test "the first move on the largest triangle is changed" with scenarios {
  expect_transcript("largest_change", "--width 9 --hours 97 --blue human --seed 4", [
    "a1 94", "a2 88", "a3 61", "a4 44", "a5 88", "a6 25", "a7 0", "a8 94", "a9 44",
    "change 1 i1 25", "why a1", "review",
  ])
}

test "round 1 is drawn when it's changed, put back or left the same" with scenarios {
  expect_transcript("put_back_in_round_2", "--width 3 --blue human --seed 1", [
    "a1 4", "a2 1", "a3 1", "next", "change 2 a2 0", "why b1", "change 2 a2 1", "change 2 a2 1",
    "change 2 a1 1", "board",
  ])
}

test "a change says how to put it back, unless it's the same or refused" with scenarios {
  expect_transcript("put_back", "--seed 1", [
    "f1 4", "a6 2", "change 1 f1 0", "change 1 f1 4", "change 1 f1 4", "change 1 e2 4",
    "change 1 f1 2", "a4 1", "review",
  ])
}

test "the way back is written plainly, and undo doesn't take it" with scenarios {
  expect_transcript("put_back_not_undo", "--seed 1", [
    "f1 4", "a6 2", "a4 1", "next", " CHANGE  01 f1=0", "undo", "review",
  ])
}

test "each change offers the move that it replaced, in either round" with scenarios {
  expect_transcript("put_back_either_round", "--width 3 --hours 11 --blue human --seed 7", [
    "a1 3", "a2 7", "a3 9", "change 3 c1 9", "next", "c1 9", "b1 3", "change 4 a3 7",
    "change 1 b2 3", "a1 9", "change 3 b1 7", "change 6 a2 9", "review",
  ])
}

test "a win's totals have commas, each time that it's announced" with scenarios {
  expect_transcript("commas_in_a_win", "--width 9 --hours 97 --red easy --blue easy --seed 1", [
    "next", "next",
  ])
}

test "a draw's total has its comma" with scenarios {
  expect_transcript("commas_in_a_draw", "--width 8 --hours 97 --red easy --blue easy --seed 9", [
    "next",
  ])
}

test "the outcome has commas after a change, and an equation has none" with scenarios {
  expect_transcript("commas_after_a_change", "--width 6 --hours 97 --blue human --seed 4", [
    "c2 44", "c4 44", "a1 94", "b1 88", "f1 88", "b4 25", "next", "b4 88", "d2 44", "b2 44",
    "e1 88", "a4 25", "e2 25", "why b3", "change 6 a3 25",
  ])
}

test "a move, a try and a review have commas in their points too" with scenarios {
  moves = "a1 94\na2 88\na3 61\na4 44\na6 88\na7 25\na8 0\ntry a9 94\na9 94\ntry a5 44\na5 44\n"
  with_game(() => {
    shown =
      run_command("--width 9 --hours 97 --blue human --seed 4", input: "{moves}review\n").stdout
    for line in [
      "  Red's richest answer is d5 25, for 1,496 points.",
      "Red would play 44 on a5 for 1,435 points.",
      "Red plays 44 on a5 for 1,435 points.",
      "   8. Blue plays 94 on a9 for 273 points. Better by 1,918 points: e1 61.",
      "   9. Red plays 44 on a5 for 1,435 points. Better by 61 points: d5 25.",
    ] {
      expect shown.contains("\n{line}\n")
    }
  })
}
