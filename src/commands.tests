// Helpers that run a drill through the real main, for the examples of what it prints.
import json
import server/scenarios { CommandResult, run_command }
import ./drill { Drill }
import ./main

// The file is on standard input if the arguments end with "-", and otherwise it's drill.json.
pub fn run_file(arguments: Str, file: Str) -> CommandResult {
  var outcome: CommandResult? = none
  scenarios.run(main.main, autostart: false, () => {
    if arguments.ends_with("-") {
      outcome = run_command(arguments, input: file)
    } else {
      scenarios.write_file("drill.json", file)
      outcome = run_command(arguments)
    }
  })

  outcome else panic("the scenario runs its scene")
}

pub fn expect_result(arguments: Str, drill: Drill, expected: CommandResult) {
  expect run_file(arguments, json.encode(drill)) == expected
}

fn verbose_output(option: Str, drill: Drill) -> Text {
  run_file("-v {option} -", json.encode(drill)).stdout
}

pub fn expect_closing(option: Str, drill: Drill, ends_at: Str, start_count: Int) {
  printed = verbose_output(option, drill)
  expect printed.contains("\nCLOSED ") and printed.count(" is ordered ") == start_count
  expect printed.cut_text("\n\n").0.lines().last()?.words().first() == ends_at
}

// Returns the orders that a drill prints, each like "0:27  East is ordered from 35 to 30".
pub fn orders(option: Str, drill: Drill) -> List<Text> {
  var found = List<Text>()
  for line in verbose_output(option, drill).lines() {
    if line.contains(" is ordered ") { found.push(line.trim().cut_text(" cm on its ").0) }
  }

  found
}
