import ./samples { backup_drive, site_with }

test "a stage leaves out gates that are closed, or that have to wait for a neighbor" {
  expect next_stage(Barrier(site_with([0, 30, 60, 60]))) == [2, 3]
  expect next_stage(Barrier(site_with([0, 0]))).is_empty()
}

test "the longest movement gets power first, and a tie goes to the earlier gate" {
  var site = site_with([10, 20, 20, 20])
  site.gates[2].main = backup_drive
  expect next_stage(Barrier(site)) == [2, 1, 3, 0]
}

test "rolling, the gate that's furthest in time from the plan starts first" {
  barrier = Barrier(site_with([50, 60, 60, 40]))
  expect next_starts(barrier, [0, 0, 0, 0]) == [1, 2, 0, 3]
  expect next_starts(barrier, [0, 30, 0, 0]) == [2, 0, 3, 1]
}

// G1 needs 2 + 40 seconds, though that's two orders, and G2 needs 23 + 20.
test "rolling, the time that a gate needs counts one start" {
  var site = site_with([40, 20])
  site.gates[1].main.start_seconds = 23
  expect next_starts(Barrier(site), [0, 0]) == [1, 0]
}

// They travel for 1, 1.1 and 2 seconds.
test "rolling, travel is rounded up to a whole second before it's compared" {
  var site = site_with([10, 11, 20])
  for edit gate in site.gates { gate.main.cm_per_minute = 600 }
  expect next_starts(Barrier(site), [0, 0, 0]) == [1, 2, 0]
}

test "rolling, a motor that doesn't fit is passed over for one that just does" {
  var site = site_with([30, 20, 5], available_kw: 80)
  site.gates[2].main = backup_drive
  expect next_starts(Barrier(site), [0, 0, 0]) == [0, 2]
  site.available_kw = 79
  expect next_starts(Barrier(site), [0, 0, 0]) == [0]
}
