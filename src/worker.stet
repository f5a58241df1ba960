// Closes the gates in stages. In a stage, every gate that can move has a task of its own, which
// waits for power, gives one short order and follows the gate's reports.
import ./barrier { Barrier, Order }
import ./drill_clock
import ./gates { Gates }
import ./planner
import ./site { Site }
import ./timeline { Timeline }

shared port Control = Barrier { snapshot, state, start, motor_running, motor_stopped, report }

// Returns what's known about the gates once none of them can move.
pub fn close_gates(site: Site) -> Barrier {
  with Control = Barrier(site) {
    var stage = 0
    loop {
      movers = planner.next_stage(Control.snapshot())
      if movers.is_empty() { return Control.snapshot() }
      stage += 1
      drill_clock.together(movers.size, task => move_gate(movers[task]))
      Timeline.record(:stage_ended(stage, Control.snapshot().spans()))
    }
  }
}

fn move_gate(gate: Size) {
  order = wait_for_order(gate)
  target = order.to
  Timeline.record(:ordered(gate, order.from, target))
  Gates.start(order)
  drill_clock.sleep(Control.state(gate).drive.start_seconds)
  Control.motor_running(gate)

  while Gates.position(gate) != target { drill_clock.tick() }
  Gates.stop(gate)
  Control.motor_stopped(gate)
  hear_from(gate)
}

fn wait_for_order(gate: Size) -> Order {
  loop {
    match take Control.start(gate) {
      :ordered(order) => return order
      :no_power => drill_clock.tick()
      :nowhere_to_go => panic("neighbors only go down, so a gate that could move still can")
    }
  }
}

// Asks a gate whose motor is off where it stopped.
fn hear_from(gate: Size) {
  opening = Gates.position(gate) else return
  Control.report(gate, opening)
  Timeline.record(:arrived(gate, opening))
}
