// barrier-drill FILE
//
// Runs the drill that a file describes.
import cli
import io
import system
import ./drill { Drill }

const program: Literal = "barrier-drill"

// Practices closing a storm barrier's gates before the water arrives.
data Options {
  file: cli.FileOrDash,  // the drill, as JSON, or - for standard input
}

Options is cli.Cli { file as "FILE" }

fn read_drill(file: cli.FileOrDash) -> Drill {
  source = io.reader_or_stdin(file.path()).read_all() catch e {
    fail drill.Invalid { message: "{e}" }
  }

  drill.parse(source)
}

fn main() -> u8 {
  options = cli.read<Options>(program) catch e { return cli.report(e) }
  exercise = read_drill(options.file) catch e {
    return io.report(2, "{program}: {system.unquoted_line(e.message)}")
  }

  Console.print("The drill has {exercise.barrier.gates.size.with_noun("gate", "gates")}.")
  0
}
