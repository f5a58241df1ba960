// barrier-drill [--verbose] FILE
//
// Runs the drill that a file describes.
import cli
import io
import system
import ./drill { Drill }
import ./drill_clock { DrillClock, Turns }
import ./gates { Gates }
import ./simulator { Simulator }
import ./timeline { Printer, Timeline }
import ./worker

const program: Literal = "barrier-drill"

// Practices closing a storm barrier's gates before the water arrives.
data Options {
  file: cli.FileOrDash,  // the drill, as JSON, or - for standard input
  verbose: Bool,         // show every order and report
}

Options is cli.Cli { file as "FILE", verbose as "-v --verbose" }

fn read_drill(file: cli.FileOrDash) -> Drill {
  source = io.reader_or_stdin(file.path()).read_all() catch e {
    fail drill.Invalid { message: "{e}" }
  }

  drill.parse(source)
}

fn main() -> u8 {
  options = cli.read<Options>(program) catch e { return cli.report(e) }
  exercise = read_drill(options.file) catch e {
    return io.report(2, "{program}: {system.unquoted_line(e.message)}")
  }

  names = exercise.barrier.gates.map(gate => gate.name)
  with DrillClock = Turns() {
    with Gates = Simulator(exercise),
        Timeline = (Printer { names, shows_movements: options.verbose }) {
      _ = worker.close_gates(exercise.barrier, exercise.water)
    }
  }

  0
}
