// The example in README.md runs as it's shown.
import server/scenarios { CommandResult }
import ./commands { run_file }

const readme: Str = embed "../README.md"
const example: Str = embed "../drills/jam.json"

test "README.md shows its whole example, and all that it prints" with scenarios {
  expect readme.contains("```json\n{example}```")
  rest =
    readme.cut_text("$ out/barrier-drill drills/jam.json\n").1 else panic("it shows the command")
  stdout = rest.cut_text("```").0
  expect run_file("drill.json", example) == CommandResult { exit_code: 1, stdout }
}
