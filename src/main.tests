// These tests run the real main on a simulated machine.
import server/scenarios { CommandResult, run_command, start_command, wait }
import ./samples { sample_file, sample_file_with }

fn with_tool(scene: fn()) {
  scenarios.run(main, autostart: false, files: [("drill.json", sample_file)], scene)
}

test "a drill is read from a file or from standard input" with scenarios {
  with_tool(() => {
    expect run_command("drill.json").exit_code == 0
    expect run_command("-", input: sample_file) == run_command("drill.json")
  })
}

test "a drill that can't be read or run exits with 2" with scenarios {
  with_tool(() => {
    expect run_command("x")
      == CommandResult { exit_code: 2, stderr: "barrier-drill: \"x\": no such file or folder\n" }
    expect run_command("-", input: sample_file.replace("East", "West"))
      == CommandResult { exit_code: 2, stderr: "barrier-drill: two gates are named West\n" }
    expect run_command("").exit_code == 2
    expect run_command("drill.json --speed 0").exit_code == 2
  })
}

test "--verbose shows each movement" with scenarios {
  with_tool(() => {
    expect run_command("drill.json --verbose").stdout.lines()[2..6] == [
      "  0:00  West is ordered from 60 to 40 cm on its main drive.",
      "  0:02  East is ordered from 50 to 30 cm on its main drive.",
      "  0:14  East reports 30 cm.",
      "  0:22  West reports 40 cm.",
    ]
  })
}

test "a drill with no faults closes in time" with scenarios {
  expected = """
      0:00  Water at 300 cm is due at 2:00.
      0:00  Openings, cm:   60  50
      0:22  Stage 1 done:   40  30
      0:44  Stage 2 done:   20  10
      1:06  Stage 3 done:    0   0

    Gate  Open to the water  Opening left  Widest gap to next  State
    West               0 cm          0 cm         18 of 30 cm  closed at 1:06
    East               0 cm          0 cm                      closed at 0:53

    Peak load: 80 of 80 kW.
    CLOSED IN TIME, with 0:54 to spare.

    """
  with_tool(() => {
    expect run_command("drill.json") == CommandResult { stdout: expected }
  })
}

test "a gate that closes as the water arrives is in time, and a second later is late"
    with scenarios {
  with_tool(() => {
    due_at = `"arrives_at_second": `
    just = run_command("-", input: sample_file.replace(due_at + "120", due_at + "66"))
    expect just.exit_code == 0 and just.stdout.ends_with("CLOSED IN TIME, with 0:00 to spare.\n")

    late = run_command("-", input: sample_file.replace(due_at + "120", due_at + "65"))
    expect late.exit_code == 1
    expect late.stdout.contains("  1:05  The water arrives.\n")
    expect late.stdout.contains("West         0 to 20 cm          0 cm")
    expect late.stdout.ends_with("CLOSED LATE, 0:01 after the water arrived.\n")
  })
}

test "a gate that sticks holds its neighbor open" with scenarios {
  drill_file = sample_file_with(`{"type": "jam", "gate": "East", "drive": "main", "at_cm": 45}`)
  expected = """
      0:00  Water at 300 cm is due at 2:00.
      0:00  Openings, cm:   60  50
      0:12  East sticks at 45 cm, and has no backup drive.
      0:12  New plan, to:   15  45
      0:22  Stage 1 done:   40  45
      0:44  Stage 2 done:   20  45
      0:51  Stage 3 done:   15  45

    Gate  Open to the water  Opening left  Widest gap to next  State
    West              15 cm         15 cm         30 of 30 cm  held by a neighbor
    East              45 cm         45 cm                      stuck

    Peak load: 80 of 80 kW.
    NOT CLOSED: 2 gates may still be open.

    """
  with_tool(() => {
    expect run_command("-", input: drill_file) == CommandResult { exit_code: 1, stdout: expected }
  })
}

test "a gate that closed without saying so isn't reported as closed" with scenarios {
  drill_file = sample_file_with(`{"type": "silence", "gate": "East", "from_second": 50}`)
  with_tool(() => {
    ending = run_command("-", input: drill_file)
    expect ending.exit_code == 1
    expect ending.stdout.contains("East's sensor is silent. It may be anywhere from 0 to 10 cm.\n")
    expect ending.stdout.contains("Stage 3 done:    0  10?\n")
    expect ending.stdout.contains("0 to 10 cm                      sensor silent, really at 0 cm\n")
    expect ending.stdout.ends_with("NOT CLOSED: 1 gate may still be open.\n")
  })
}

// East is missed at 0:58.
test "a drill that ends with a sensor silent says so once, with or without --verbose"
    with scenarios {
  drill_file = sample_file_with(`{"type": "silence", "gate": "East", "from_second": 50}`)
  with_tool(() => {
    printed = run_command(each("-", "- --verbose"), input: drill_file).stdout
    expect printed.contains(
      "  2:00  The water arrives.\n  5:58  The wait for silent sensors is over.\n\n"
    )
    expect printed.count("The wait") == 1
  })
}

test "--speed prints the same timeline, as it happens" with scenarios {
  with_tool(() => {
    process = start_command("drill.json --speed 2")
    wait(10s)
    expect process.stdout().ends_with("Openings, cm:   60  50\n")
    wait(2s)
    expect process.stdout().ends_with("Stage 1 done:   40  30\n")
    expect process.wait_for_exit(20s) is none
    expect process.wait_for_exit(2s) == 0
    expect process.stdout() == run_command("drill.json").stdout
  })
}

test "--rolling works with standard input and with --speed" with scenarios {
  with_tool(() => {
    process = start_command("drill.json --rolling --speed 2")
    wait(29s)
    expect process.stdout().ends_with("  0:00  Openings, cm:   60  50\n")
    wait(2s)
    expect process.stdout().ends_with("  1:00  Openings, cm:   20v  0\n")
    expect process.wait_for_exit(1s) is none
    expect process.wait_for_exit(2s) == 0
    expect process.stdout() == run_command("- --rolling", input: sample_file).stdout
  })
}
