import ./samples { site_with }

// Gives a gate its next order, and returns where it was sent.
fn Barrier.send(edit self, gate: Size) -> Cm? {
  if @start(gate) is :ordered(order) { order.to } else { none }
}

// Takes a gate through a whole movement that goes well.
fn Barrier.lower(edit self, gate: Size) {
  target = @send(gate) else panic("the test expects this gate to move")
  @motor_running(gate)
  @motor_stopped(gate)
  expect @report(gate, target) is :arrived
}

test "a gate moves one step at a time, and stops at the sill" {
  var barrier = Barrier(site_with([25]))
  expect barrier.next_target(0) == 5
  barrier.lower(0)
  expect barrier.next_target(0) == 0
  barrier.lower(0)
  expect barrier.send(0) is none
}

test "a gate stays within reach of both of its neighbors" {
  expect Barrier(site_with([115, 100, 100])).next_target(1) == 85
  expect Barrier(site_with([100, 100, 125])).next_target(1) == 95
  expect Barrier(site_with([100, 100, 130])).next_target(1) is none
}

test "a pair's own allowed difference applies in both directions" {
  var site = site_with([100, 100, 100])
  site.gates[0].max_difference_to_next_cm = 5
  barrier = Barrier(site)
  expect [0, 1, 2].map(gate => barrier.next_target(gate)) == [95, 95, 80]
}

test "a neighbor's order doesn't count until it has reported" {
  var barrier = Barrier(site_with([100, 70]))
  expect barrier.send(0) == 80
  expect barrier.next_target(1) is none

  barrier.motor_running(0)
  barrier.motor_stopped(0)
  expect barrier.gates[0].span == Span { low: 80, high: 100 }
  expect barrier.next_target(0) is none and barrier.next_target(1) is none

  expect barrier.report(0, 80) is :arrived
  expect barrier.next_target(1) == 50
}

// Each motor takes 50 kW to start, and 20 kW to run.
test "a motor waits until there's power to start it" {
  var barrier = Barrier(site_with([100, 100, 100], available_kw: 70))
  expect barrier.start(0) is :ordered(_)
  expect barrier.start(1) is :no_power

  barrier.motor_running(0)
  expect barrier.start(1) is :ordered(_)  // This takes all of the 70 kW.
  barrier.motor_running(1)
  expect barrier.start(2) is :no_power

  barrier.motor_stopped(0)
  expect barrier.start(2) is :ordered(_)
}
