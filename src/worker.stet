// Closes the gates in stages. In a stage, every gate that can move has a task of its own, which
// waits for power, gives one short order and follows the gate's reports.
import ./barrier { Barrier, GateState, Order }
import ./drill_clock
import ./gates { Gates }
import ./planner
import ./site { Cm, Site }
import ./timeline { Timeline }

shared port Control = Barrier { snapshot, state, start, motor_running, motor_stopped, report }

// Returns what's known about the gates once none of them can move.
pub fn close_gates(site: Site) -> Barrier {
  with Control = Barrier(site) {
    var stage = 0
    loop {
      movers = planner.next_stage(Control.snapshot())
      if movers.is_empty() { return Control.snapshot() }
      stage += 1
      drill_clock.together(movers.size, task => move_gate(movers[task], site.patience_seconds))
      Timeline.record(:stage_ended(stage, Control.snapshot().spans()))
    }
  }
}

fn move_gate(gate: Size, patience_seconds: Int) {
  order = wait_for_order(gate)
  state = Control.state(gate)
  started_at = drill_clock.now()
  Timeline.record(:ordered(gate, order.role, order.from, order.to))
  Gates.start(order)
  drill_clock.sleep(state.drive.start_seconds)
  Control.motor_running(gate)

  while is_under_way(
    state,
    Gates.position(gate),
    drill_clock.now() - started_at,
    patience_seconds,
  ) {
    drill_clock.tick()
  }

  Gates.stop(gate)
  Control.motor_stopped(gate)
  hear_from(gate)
}

fn wait_for_order(gate: Size) -> Order {
  loop {
    match take Control.start(gate) {
      :ordered(order) => return order
      :no_power => drill_clock.tick()
      :nowhere_to_go => panic("neighbors only go down, so a gate that could move still can")
    }
  }
}

// Returns whether a motor that started `seconds` ago should be left on. It's stopped once its gate
// has arrived, or is too late in moving one more centimeter.
fn is_under_way(state: GateState, reported: Cm?, seconds: Int, patience_seconds: Int) -> Bool {
  if reported == state.span.low { return false }
  awaited = if reported is some(opening) { opening - 1 } else { state.span.low }
  seconds < state.drive.seconds_to_travel(state.span.high - awaited) + patience_seconds
}

// Asks a gate whose motor is off where it stopped.
fn hear_from(gate: Size) {
  opening = Gates.position(gate) else return
  match Control.report(gate, opening) {
    :arrived => Timeline.record(:arrived(gate, opening))
    :try_backup => Timeline.record(:trying_backup(gate, opening))
    :given_up => Timeline.record(:given_up(gate, Control.state(gate).role, opening))
  }
}
