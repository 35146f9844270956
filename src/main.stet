// Bricks That Must Follow: a number duel on a triangle of sums.
import cli
import io
import ./dial { Dial, Hours }
import ./session { Seat, Session }
import ./wall { Width }

// A number duel on a triangle of sums.
data Options {
  width: Width = 6,      // bricks in the top row
  hours: Hours = 7,      // hours on the clock, which has to be prime
  red: Seat = :human,    // who plays Red
  blue: Seat = :normal,  // who plays Blue
  seed: u64?,            // repeats a deal, and the computer's choices
}

Options is cli.Cli { red as "--red", blue as "--blue" }

// This isn't buffered, so that a move shows before the computer starts to think about its reply.
fn say(lines: Str) { io.write_stdout("{lines}\n") }

// Plays until the player quits or the input ends.
fn converse(edit session: Session) {
  claim never panics except ["deep recursion"]

  var input = io.stdin()
  say(session.opening())
  while not session.has_quit {
    if session.computer_turn() is some(report) {
      say(report)
    } else {
      say(session.prompt())
      line = input.read_line() else return
      say(session.answer(line.utf8_lossy()))
    }
  }
}

fn run() -> u8 {
  options = cli.read<Options>("bricks", prints_help: false) catch e {
    if e.reason is not :help { return cli.report(e) }
    say(e.help.map(line => line.unquoted()).join("\n"))
    return 0
  }

  dial = Dial.of(options.hours)
    else return cli.report(cli.invalid("bricks", "--hours has to be a prime, such as 5, 7 or 11"))

  seed = options.seed else Random.bytes(8).load_le64(0)
  var session = Session(options.width, dial, options.red, options.blue, seed)
  converse(edit session)
  0
}

fn main() -> u8 {
  run() catch e {
    // A closed pipe, as after `| head`, ends the program quietly, as its signal would.
    if e.reason is :closed { 141 } else { io.report(1, "bricks: {e}") }
  }
}
