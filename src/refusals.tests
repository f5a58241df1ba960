// What the real main says of a drill that it refuses. drill.tests has all the reasons.
import server/scenarios { CommandResult }
import ./commands { run_file }
import ./samples { sample_file_setting }

fn refused(why: Str) -> CommandResult {
  CommandResult { exit_code: 2, stderr: "barrier-drill: {why}\n" }
}

test "a wait of more than a day is refused" with scenarios {
  expect run_file("drill.json", sample_file_setting("sensor_wait_seconds", "86401"))
    == refused(`"barrier.sensor_wait_seconds": must be 0 to 86400`)
}

test "a shortest order of 0, or of more than a step, is refused" with scenarios {
  expect run_file("-", sample_file_setting("shortest_order_cm", "21"))
    == refused(`"barrier": shortest_order_cm can't be more than step_cm`)
  expect run_file("--rolling -", sample_file_setting("shortest_order_cm", "0"))
    == refused(`"barrier.shortest_order_cm": must be 1 to 1000000000`)
}
