// One gate's task, which waits for power, gives one short order and follows the gate's reports. A
// report that's still missing when the task ends is taken by `listen_to_silent_sensors`.
import ./barrier { GateState, Order }
import ./control { Control }
import ./drill_clock
import ./gates { Gates }
import ./site { Cm }
import ./timeline { Timeline }

pub fn move_gate(gate: Size) {
  // The order comes from the barrier that all the tasks share, and not from a copy of it.
  claim before Gates.start(sent) {
    any Control.start(asked) returned :ordered(granted) { asked == gate and sent == granted }
  }

  // Starting power is held from when the motor starts until its drive's whole start time has
  // passed.
  claim before Control.motor_running(running) {
    running == gate
      and Gates.start returned _
      and last Control.state(gate) returned known
      and after Gates.start(_) returned _ {
        drill_clock.sleep(known.drive.start_seconds) returned _
      }
  }

  // Power is only given back once the motor is off, and for the gate whose motor that was.
  claim before Control.motor_stopped(stopped) { stopped == gate and Gates.stop(gate) called }
  claim before Gates.stop(stopped) { stopped == gate and Gates.start returned _ }
  claim if succeeds { Gates.start.calls.size == 1 and Gates.stop(gate) called }

  // A span is only narrowed to what this gate's sensor said last, once its motor was off.
  claim before Control.report(_, _) {
    Gates.stop returned _ and after Gates.stop(_) returned _ { Gates.position(gate) returned _ }
  }

  claim before Control.report(reported, opening) {
    reported == gate and last Gates.position(gate) returned some(heard) and heard == opening
  }

  order = wait_for_order(gate)
  state = Control.state(gate)
  started_at = drill_clock.now()
  Timeline.record(:ordered(gate, order.role, order.from, order.to))
  Gates.start(order)
  drill_clock.sleep(state.drive.start_seconds)
  Control.motor_running(gate)

  patience = Control.patience_seconds()
  while is_under_way(state, Gates.position(gate), drill_clock.now() - started_at, patience) {
    drill_clock.tick()
  }

  Gates.stop(gate)
  Control.motor_stopped(gate)
  match Gates.position(gate) {
    some(opening) => {
      delay = report_delay(state, opening, drill_clock.now() - started_at)
      if delay is some(seconds) { Timeline.record(:report_delayed(gate, seconds)) }
      accept_report(gate, opening)
    }
    none => Timeline.record(:went_silent(gate, state.span))
  }
}

// A gate stays in its stage until it has the power, and any room that a moving neighbor is about to
// make (see `Barrier.is_room_coming`). The waiting gates ask in their stage's order, once the
// moving ones have given back all the power that they will in that second. A rolling closure only
// calls a gate that can start at once.
fn wait_for_order(gate: Size) -> Order {
  loop {
    match take Control.start(gate) {
      :ordered(order) => return order
      :no_power | :room_is_coming => drill_clock.tick_late()
      :nowhere_to_go => panic("neighbors only go down, so a gate that could move still can")
    }
  }
}

// Returns whether a motor that started `seconds` ago should be left on. It's stopped once its gate
// has arrived, or is too late in moving one more centimeter. With a silent sensor, the whole
// movement is given its time.
fn is_under_way(state: GateState, reported: Cm?, seconds: Int, patience_seconds: Int) -> Bool {
  if reported == state.span.low { return false }
  awaited = if reported is some(opening) { opening - 1 } else { state.span.low }
  seconds < state.drive.seconds_to_travel(state.span.high - awaited) + patience_seconds
}

// Returns how late a gate is in reporting its arrival, `seconds` after its motor started, or none
// if it's on time or has stuck. A drive either keeps its speed or jams, so only a sensor can be
// late.
fn report_delay(state: GateState, reported: Cm, seconds: Int) -> Size? {
  if reported != state.span.low { return none }
  delay = seconds - state.drive.seconds_to_travel(state.span.high - reported)
  if delay > 0 { delay } else { none }
}

pub fn listen_to_silent_sensors() {
  claim before Control.report(gate, opening) {
    last Gates.position(gate) returned some(heard) and heard == opening
  }

  for gate in Control.unreported_gates() {
    opening = Gates.position(gate) else continue
    Timeline.record(:heard_again(gate, opening))
    accept_report(gate, opening)
  }
}

fn accept_report(gate: Size, opening: Cm) {
  match Control.report(gate, opening) {
    :arrived => Timeline.record(:arrived(gate, opening))
    :try_backup => Timeline.record(:trying_backup(gate, opening))
    :given_up => Timeline.record(:given_up(gate, Control.state(gate).role, opening))
  }
}
