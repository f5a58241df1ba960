// What the real main says of a drill that it refuses. drill.tests has all the reasons.
import server/scenarios { CommandResult }
import ./commands { expect_result, run_file }
import ./samples { backup_drive, drill_with, sample_file_setting, site_named }
import ./site { Drive }

fn refused(why: Str) -> CommandResult {
  CommandResult { exit_code: 2, stderr: "barrier-drill: {why}\n" }
}

test "a wait of more than a day is refused" with scenarios {
  expect run_file("drill.json", sample_file_setting("sensor_wait_seconds", "86401"))
    == refused(`"barrier.sensor_wait_seconds": must be 0 to 86400`)
}

test "a shortest order of 0, or of more than a step, is refused" with scenarios {
  expect run_file("-", sample_file_setting("shortest_order_cm", "21"))
    == refused(`"barrier": shortest_order_cm can't be more than step_cm`)
  expect run_file("--rolling -", sample_file_setting("shortest_order_cm", "0"))
    == refused(`"barrier.shortest_order_cm": must be 1 to 1000000000`)
}

test "neighbors that begin further apart than their own limit are refused" with scenarios {
  var site = site_named(["West", "East"], [60, 50], available_kw: 200)
  site.gates[0].max_difference_to_next_cm = 9
  expect_result("drill.json", drill_with(site), refused("West and East begin more than 9 cm apart"))
}

test "a backup drive that could never get the power to start is refused" with scenarios {
  var site = site_named(["West"], [60], available_kw: 200)
  site.gates[0].backup = Drive { ..backup_drive, start_kw: 201 }
  why = "West's backup drive needs 201 kW to start, but only 200 kW is available"
  expect_result("drill.json", drill_with(site), refused(why))
}
