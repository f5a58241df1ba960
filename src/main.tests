// These tests run the real main on a simulated machine.
import server/scenarios { CommandResult, run_command }
import ./samples { two_gates }

fn with_tool(scene: fn()) {
  scenarios.run(main, autostart: false, files: [("drill.json", two_gates)], scene)
}

test "a drill is read from a file or from standard input" with scenarios {
  with_tool(() => {
    expect run_command("drill.json").exit_code == 0
    expect run_command("-", input: two_gates) == run_command("drill.json")
  })
}

test "a drill that can't be read or run exits with 2" with scenarios {
  with_tool(() => {
    expect run_command("x")
      == CommandResult { exit_code: 2, stderr: "barrier-drill: \"x\": no such file or folder\n" }
    expect run_command("-", input: two_gates.replace("East", "West"))
      == CommandResult { exit_code: 2, stderr: "barrier-drill: two gates are named West\n" }
    expect run_command("").exit_code == 2
  })
}

test "the timeline has a line for each stage, and with --verbose for each movement" with scenarios {
  with_tool(() => {
    expect run_command("drill.json").stdout.starts_with("  0:22  Stage 1 done:     40   30\n")
    expect run_command("drill.json --verbose").stdout.lines().first_items(4) == [
      "  0:00  West is ordered from 60 to 40 cm on its main drive.",
      "  0:02  East is ordered from 50 to 30 cm on its main drive.",
      "  0:14  East reports 30 cm.",
      "  0:22  West reports 40 cm.",
    ]
  })
}
