import ./samples { backup_drive, site_with }

test "a stage leaves out gates that are closed, or that have to wait for a neighbor" {
  expect next_stage(Barrier(site_with([0, 30, 60, 60]))) == [2, 3]
  expect next_stage(Barrier(site_with([0, 0]))).is_empty()
}

test "the longest movement gets power first, and a tie goes to the earlier gate" {
  var site = site_with([10, 20, 20, 20])
  site.gates[2].main = backup_drive
  expect next_stage(Barrier(site)) == [2, 1, 3, 0]
}
