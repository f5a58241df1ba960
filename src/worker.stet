// Closes the gates, in stages or rolling. Each gate that moves has a task of its own, and one more
// task keeps watch.
import ./barrier { Barrier, Span }
import ./control { Control }
import ./drill { Water }
import ./drill_clock
import ./gate_task { listen_to_silent_sensors, move_gate }
import ./gates { Gates }
import ./planner
import ./power
import ./readiness
import ./site { Site }
import ./timeline { Timeline }
import ./watch { Watch, is_latest_plan }

pub type Closure = staged | rolling

pub data Outcome {
  barrier: Barrier,           // what's known about the gates in the end
  open_to_water: List<Span>,  // their openings when the water arrives
  closed_at: List<Size?>,     // the second at which each one reported that it was closed
  silent_since: List<Size?>,  // for each sensor that's still silent, the second that its wait began
} where open_to_water.size == barrier.gates.size and agrees_on_closed(barrier, closed_at)

fn agrees_on_closed(known: Barrier, closed_at: [Size?]) -> Bool {
  closed_at.size == known.gates.size
    and every gate, state in known.gates { (closed_at[gate] is not none) == (state.span.high == 0) }
}

// Gives orders until no gate can move. A silent sensor is waited for until the water has arrived
// and its own wait is over.
pub fn close_gates(site: Site, water: Water, closure: Closure) -> Outcome {
  claim never uses Gates.start except [move_gate]
  claim never uses Gates.stop except [move_gate]
  claim never uses Control.motor_running except [move_gate]
  claim never uses Control.motor_stopped except [move_gate]
  claim never uses Control.report except [move_gate, listen_to_silent_sensors]

  // The limits that it keeps to are the site's own.
  claim before Barrier.new(given) { given == site }

  // It only ends once no gate can move, and then each is where the last plan announced says, or
  // shut if there was none.
  claim planner.is_settled(result.barrier)
  claim is_latest_plan(planner.widest_openings(result.barrier), List.filled(site.gates.size, 0))
  claim has_waited_out(result.barrier, result.silent_since, site, water)

  var watch = Watch(site, water)
  with Control = watch.known.snapshot() {
    Timeline.record(:forecast(water))
    watch.show_openings()

    match closure {
      :staged => close_in_stages(edit watch)
      :rolling => close_rolling(edit watch)
    }

    if not watch.known.unreported_gates().is_empty() { Timeline.record(:wait_over) }
    Outcome {
      barrier: watch.known,
      open_to_water: watch.open_to_water else watch.known.spans(),
      closed_at: watch.closed_at,
      silent_since: watch.silent_since,
    }
  }
}

// A drill never ends with a sensor silent before the water has arrived and that sensor has had its
// whole wait. It ends in the second that it last asks whether to wait.
spec fn has_waited_out(known: Barrier, silent_since: [Size?], site: Site, water: Water) -> Bool {
  every gate, state in known.gates {
    state.phase is not :unreported
      or (last Watch.is_worth_waiting(_, ended_at) returned _
        and silent_since.get(gate) is some(some(since))
        and ended_at >= water.arrives_at_second
        and ended_at - since >= site.sensor_wait_seconds)
  }
}

// What else either closure has to leave true, for the claims of `close_gates`.
spec fn is_at_end(watch: Watch, start: Watch) -> Bool {
  is_latest_plan(watch.plan, start.plan)
    and has_waited_out(watch.known, watch.silent_since, start.site, start.water)
}

fn close_in_stages(edit watch: Watch) {
  proved require watch.known.is_still()
  claim planner.is_settled(watch.known)
  claim is_at_end(watch, old watch)

  var stage = 0
  loop {
    invariant is_latest_plan(watch.plan, (old watch).plan)

    movers = power.next_stage(watch.known)
    if movers.is_empty() and not watch.is_worth_waiting(drill_clock.now()) { break }
    drill_clock.together(
      movers.size,
      task => move_gate(movers[task]),
      () => watch_stage(edit watch),
    )

    if not movers.is_empty() {
      stage += 1
      Timeline.record(:stage_ended(stage, timeline.columns(watch.known)))
    }

    if not watch.known.is_still() { panic("every motor is off when a stage ends") }
  }
}

// Keeps watch until the stage ends, or for one second if no gate is moving.
fn watch_stage(edit watch: Watch) {
  loop {
    watch.see_next_second()
    if drill_clock.is_alone() { return }
  }
}

// Each gate's task stands by between orders, until it's called.
fn close_rolling(edit watch: Watch) {
  claim planner.is_settled(watch.known)
  claim is_at_end(watch, old watch)

  drill_clock.together(
    watch.known.gates.size,
    gate => while drill_clock.stand_by() { move_gate(gate) },
    () => call_gates_until_done(edit watch),
  )
}

// This has the last turn in each second, so its orders follow all else that happens in it.
fn call_gates_until_done(edit watch: Watch) {
  claim planner.is_settled(watch.known)
  claim is_at_end(watch, old watch)

  while not watch.known.is_still()
      or not readiness.movable_gates(watch.known).is_empty()
      or watch.is_worth_waiting(drill_clock.now()) {
    invariant is_latest_plan(watch.plan, (old watch).plan)

    for gate in power.next_starts(watch.known, watch.plan) { drill_clock.call(gate) }
    if drill_clock.now() > 0 and drill_clock.now() % 60 == 0 { watch.show_openings() }
    watch.see_next_second()
  }

  watch.show_openings()
}
