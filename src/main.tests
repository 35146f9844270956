// These tests run the real main on a simulated machine.
import server/scenarios { CommandResult, run_command, start_command }

fn with_game(scene: fn()) { scenarios.run(main, autostart: false, scene) }

test "a setting that can't be played is refused" with scenarios {
  with_game(() => {
    expect run_command("--hours 9") == CommandResult {
      exit_code: 2,
      stderr: "bricks: --hours has to be a prime, such as 5, 7 or 11 (see --help)\n",
    }

    for arguments in ["--hours 1", "--hours 101", "--width 1", "--width 10", "--blue clever"] {
      expect run_command(arguments).exit_code == 2
    }
  })
}

test "--help lists the options, and doesn't start a game" with scenarios {
  with_game(() => {
    shown = run_command("--help", input: "quit\n")
    expect shown.exit_code == 0 and shown.stderr == ""
    expect shown.stdout.starts_with("usage: bricks [options]\n")
    expect shown.stdout.ends_with("\n  -h, --help\n")
    for option in ["--width", "--hours", "--red", "--blue", "--seed"] {
      expect shown.stdout.contains("\n  {option} ")
    }
  })
}

test "the game ends at quit, or when the input does" with scenarios {
  with_game(() => {
    quit = run_command("", input: "quit\nhint\n")
    expect quit.exit_code == 0 and quit.stdout.ends_with("Red to play.\nGoodbye.\n")

    ended = run_command("", input: "")
    expect ended.exit_code == 0 and ended.stdout.ends_with("Red to play.\n")
  })
}

test "a seed repeats a duel" with scenarios {
  with_game(() => {
    first = run_command("--red easy --blue easy --seed 5", input: "next\n")
    expect first.stdout.contains(" the duel")
    expect run_command("--red easy --blue easy --seed 5", input: "next\n") == first
    expect run_command("--red easy --blue easy --seed 6", input: "next\n") != first
  })
}

test "without a seed, each game gets a deal of its own" with scenarios {
  with_game(() => {
    // Nobody moves, so only the cards can differ, and there are millions of hands.
    openings = List.filled_by(3, _ => run_command("--width 9 --hours 97", input: "").stdout)
    expect Set.of(openings).size == 3
  })
}

test "a reader that goes away ends the game with 141" with scenarios {
  with_game(() => {
    process = start_command("")
    process.close_output()
    expect process.wait_for_exit(1m) == 141
  })
}

test "the defaults are 6 bricks, 7 hours, and a person against the normal level" with scenarios {
  with_game(() => {
    moves = ["a1", "b2", "c3"].flat_map(name => List.filled_by(7, value => "{name} {value}\n"))
    input = moves.join("")
    plain = run_command("--seed 1", input: input)
    expect plain.stdout.contains("Blue plays") and not plain.stdout.contains("Blue to play")
    expect run_command("--seed 1 --width 6 --hours 7 --red human --blue normal", input: input)
      == plain
    for other in ["--width 5", "--hours 5", "--red easy", "--blue easy", "--blue human"] {
      expect run_command("--seed 1 {other}", input: input) != plain
    }
  })
}

test "each option reaches the game" with scenarios {
  with_game(() => {
    shown = run_command("--width 3 --hours 11 --red easy --blue human", input: "").stdout
    expect shown.contains("runs from 0 to 10,\nso 10 + 1 = 0.") and shown.contains("takes 3 cards")
    expect shown.contains("\nRed plays ") and shown.ends_with("Blue to play.\n")
  })
}
