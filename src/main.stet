// barrier-drill [--rolling] [--verbose] [--speed N] FILE
//
// Runs the drill that a file describes. Exits with 0 if every gate closed in time, with 1 if not,
// and with 2 if the drill can't be run.
import cli
import io
import system
import ./drill { Drill }
import ./drill_clock { DrillClock, Pace, Speed, Turns }
import ./gates { Gates }
import ./report
import ./simulator { Instruments, Simulator }
import ./timeline { Printer, Timeline }
import ./worker { Closure }

const program: Literal = "barrier-drill"

// Practices closing a storm barrier's gates before the water arrives.
data Options {
  file: cli.FileOrDash,  // the drill, as JSON, or - for standard input
  rolling: Bool,         // close with no stages, moving each gate as soon as it can
  verbose: Bool,         // show every order and report
  speed: Speed?,         // play the drill at N times real time, and not all at once
}

Options is cli.Cli {
  file as "FILE", verbose as "-v --verbose", speed as "--speed N"
}

fn read_drill(file: cli.FileOrDash) -> Drill {
  source = io.reader_or_stdin(file.path()).read_all() catch e {
    fail drill.Invalid { message: "{e}" }
  }

  drill.parse(source)
}

// Prints the timeline and the report, and returns the exit code.
fn run(exercise: Drill, closure: Closure, shows_movements: Bool) -> u8 {
  // It's 0 just if every gate is shut, and said so by the time that the water arrived.
  claim any worker.close_gates(_, _) returned outcome {
    (result == 0) == every gate, state in outcome.barrier.gates {
      state.span.high == 0
        and outcome.closed_at[gate] is some(second)
        and second <= exercise.water.arrives_at_second
    }
  }

  printer = Printer(exercise.barrier, shows_movements)
  with Gates, Instruments = Simulator(exercise), Timeline = printer {
    outcome = worker.close_gates(exercise.barrier, exercise.water, closure)
    Console.print("\n{report.text(exercise, outcome, Instruments.measurements())}")
    verdict = report.verdict(outcome.closed_at, exercise.water.arrives_at_second)
    if verdict is :in_time(_) { 0 } else { 1 }
  }
}

fn main() -> u8 {
  // The drill that's run is the one that was read, and its exit code is the program's.
  claim before worker.close_gates(site, water) {
    any drill.parse(_) returned parsed { site == parsed.barrier and water == parsed.water }
  }

  claim every run(_, _) returned code { result == code }

  options = cli.read<Options>(program) catch e { return cli.report(e) }
  exercise = read_drill(options.file) catch e {
    return io.report(2, "{program}: {system.unquoted_line(e.message)}")
  }

  pace = options.speed.map(speed => Pace { speed, began_at: Clock.monotonic() })
  closure: Closure = if options.rolling { :rolling } else { :staged }
  with DrillClock = Turns(pace) { run(exercise, closure, options.verbose) }
}
