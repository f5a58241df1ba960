// Closes the gates, in stages or rolling. Each gate that moves has a task of its own, which waits
// for power, gives one short order and follows the gate's reports. One more task keeps watch. In a
// rolling closure, a gate's task stands by between orders, until the watch calls it.
import ./barrier { Barrier, Span }
import ./control { Control }
import ./drill { Water }
import ./drill_clock
import ./gate_task { listen_to_silent_sensors, move_gate }
import ./gates { Gates }
import ./planner
import ./power
import ./readiness
import ./site { Cm, Site, WaitSeconds }
import ./timeline { Column, Timeline }

pub type Closure = staged | rolling

pub data Outcome {
  barrier: Barrier,           // what's known about the gates in the end
  open_to_water: List<Span>,  // their openings when the water arrives
  closed_at: List<Size?>,     // the second at which each one reported that it was closed
  silent_since: List<Size?>,  // for each sensor that's still silent, the second that its wait began
} where open_to_water.size == barrier.gates.size and agrees_on_closed(barrier, closed_at)

fn agrees_on_closed(known: Barrier, closed_at: [Size?]) -> Bool {
  closed_at.size == known.gates.size
    and every gate, state in known.gates { (closed_at[gate] is not none) == (state.span.high == 0) }
}

// What the task that keeps watch has seen so far, and the plan and the openings that it last
// showed.
type Watch {
  water: Water,
  sensor_wait_seconds: WaitSeconds,
  known: Barrier,
  plan: List<Cm>,
  closed_at: List<Size?>,
  silent_since: List<Size?>,
  open_to_water: List<Span>? = none,
  shown: List<Column> = [],
}

// Gives orders until no gate can move. A silent sensor is waited for until the water has arrived
// and its own wait is over.
pub fn close_gates(site: Site, water: Water, closure: Closure) -> Outcome {
  claim never uses Gates.start except [move_gate]
  claim never uses Gates.stop except [move_gate]
  claim never uses Control.motor_running except [move_gate]
  claim never uses Control.motor_stopped except [move_gate]
  claim never uses Control.report except [move_gate, listen_to_silent_sensors]

  // The limits that it keeps to are the site's own.
  claim before Barrier.new(given) { given == site }

  // It only ends once no gate can move, and then each is where the last plan announced says.
  claim planner.is_settled(result.barrier)
  claim is_latest_plan(planner.widest_openings(result.barrier))

  // It never ends with a sensor silent before the water has arrived and that sensor has had its
  // whole wait.
  claim every gate, state in result.barrier.gates {
    state.phase is not :unreported
      or (last Watch.is_worth_waiting(_, ended_at) returned _
        and result.silent_since.get(gate) is some(some(since))
        and ended_at >= water.arrives_at_second
        and ended_at - since >= site.sensor_wait_seconds)
  }

  start = Barrier(site)
  proof planner.sound_gates_all_close(start)
  var watch = Watch {
    water,
    sensor_wait_seconds: site.sensor_wait_seconds,
    known: start,
    plan: List.filled(site.gates.size, 0),
    closed_at: List.filled(site.gates.size, none),
    silent_since: List.filled(site.gates.size, none),
  }

  with Control = take start {
    watch.note_closed_gates()
    Timeline.record(:forecast(water))
    watch.show_openings()

    match closure {
      :staged => watch.close_in_stages()
      :rolling => watch.close_rolling()
    }

    if not Control.unreported_gates().is_empty() { Timeline.record(:wait_over) }
    Outcome {
      barrier: watch.known,
      open_to_water: watch.open_to_water else Control.spans(),
      closed_at: watch.closed_at,
      silent_since: watch.silent_since,
    }
  }
}

fn Watch.close_in_stages(edit self) {
  proved require @known.is_still()
  claim planner.is_settled(@known)
  claim if (old self).is_up_to_date() { @is_at_end(old self) }

  var stage = 0
  loop {
    // Between stages, the watch has noted and announced all that it knows.
    invariant if (old self).is_up_to_date() { @is_up_to_date() }
    invariant @has_announced_plan(old self)

    movers = power.next_stage(@known)
    if movers.is_empty() and not @is_worth_waiting(drill_clock.now()) { break }
    drill_clock.together(movers.size, task => move_gate(movers[task]), () => @keep())

    if not movers.is_empty() {
      stage += 1
      Timeline.record(:stage_ended(stage, timeline.columns(@known)))
    }

    if not @known.is_still() { panic("every motor is off when a stage ends") }
  }
}

fn Watch.close_rolling(edit self) {
  claim planner.is_settled(@known)
  claim if (old self).is_up_to_date() { @is_at_end(old self) }

  drill_clock.together(
    @known.gates.size,
    gate => while drill_clock.stand_by() { move_gate(gate) },
    () => @keep_rolling(),
  )
}

// The watch has the last turn in each second, so its orders follow all else that happens in it.
fn Watch.keep_rolling(edit self) {
  claim planner.is_settled(@known)
  claim if (old self).is_up_to_date() { @is_at_end(old self) }

  while not @known.is_still()
      or not readiness.movable_gates(@known).is_empty()
      or @is_worth_waiting(drill_clock.now()) {
    invariant if (old self).is_up_to_date() { @is_up_to_date() }
    invariant @has_announced_plan(old self)

    for gate in power.next_starts(@known, @plan) { drill_clock.call(gate) }
    if drill_clock.now() > 0 and drill_clock.now() % 60 == 0 { @show_openings() }
    @see_next_second()
  }

  @show_openings()
}

// The plan and the waits agree with what's known about the gates.
spec fn Watch.is_up_to_date(self) -> Bool {
  (not planner.is_settled(@known) or @plan == planner.widest_openings(@known))
    and every gate, state in @known.gates {
      state.phase is not :unreported or @silent_since.get(gate) is some(some(_))
    }
}

spec fn Watch.has_announced_plan(self, start: Watch) -> Bool {
  (not announce called and @plan == start.plan)
    or (last announce(plan) returned _ and plan == @plan)
}

// What else either closure has to leave true, for the claims of `close_gates`.
spec fn Watch.is_at_end(self, start: Watch) -> Bool {
  @is_up_to_date() and @has_announced_plan(start) and every gate, state in @known.gates {
    state.phase is not :unreported
      or (last Watch.is_worth_waiting(_, ended_at) returned _
        and @silent_since.get(gate) is some(some(since))
        and ended_at >= start.water.arrives_at_second
        and ended_at - since >= start.sensor_wait_seconds)
  }
}

// Shows the openings, unless that would repeat the last ones shown.
fn Watch.show_openings(edit self) {
  columns = timeline.columns(Control.snapshot())
  if columns == @shown { return }
  @shown = columns
  Timeline.record(:openings(columns))
}

// Works out how far the gates may still go, and announces that if it has changed.
fn Watch.replan(edit self) {
  lowest = planner.lowest_openings(@known)
  if lowest == @plan { return }
  @plan = lowest
  announce(@plan)
}

fn announce(plan: [Cm]) { Timeline.record(:replanned(plan)) }

// Until a plan is announced, it's to close every gate.
spec fn is_latest_plan(openings: [Cm]) -> Bool {
  (not announce called and every opening in openings { opening == 0 })
    or (last announce(plan) returned _ and plan == openings)
}

fn Watch.is_worth_waiting(self, now: Size) -> Bool {
  // It stops being so as soon as the water has arrived and every wait is over.
  claim if result {
    any since in @silent_since {
      since is some(second) and now < max(@water.arrives_at_second, second + @sensor_wait_seconds)
    }
  }

  @silent_since.any(since => {
    since is some(second)
      and (now < @water.arrives_at_second or now < second + @sensor_wait_seconds)
  })
}

// Keeps watch until the stage ends, or for one second if no gate is moving.
fn Watch.keep(edit self) {
  loop {
    @see_next_second()
    if drill_clock.is_alone() { return }
  }
}

fn Watch.see_next_second(edit self) {
  claim @is_up_to_date()
  claim @has_announced_plan(old self)

  drill_clock.tick()
  listen_to_silent_sensors()
  @known = Control.snapshot()
  @replan()
  proof planner.orders_end_at_the_plan(@known)
  @note_closed_gates()
  @note_silent_sensors(drill_clock.now())
  if drill_clock.now() == @water.arrives_at_second {
    @open_to_water = Control.spans()
    Timeline.record(:water_arrived)
  }
}

fn Watch.note_closed_gates(edit self) {
  for gate, span in Control.spans() {
    if span.high == 0 and @closed_at[gate] is none { @closed_at[gate] = drill_clock.now() }
  }
}

// The watch has the last turn in each second, so it sees a sensor fall silent in that same second.
fn Watch.note_silent_sensors(edit self, now: Size) {
  // A wait begins when a sensor is first missed, isn't put off while it stays silent, and is
  // forgotten when it reports.
  claim every gate, state in @known.gates {
    @silent_since[gate] == match (state.phase, (old @silent_since)[gate]) {
      (:unreported, none) => some(now)
      (:unreported, since) => since
      else => none
    }
  }

  for gate, state in @known.gates {
    @silent_since[gate] = if state.phase is :unreported {
      @silent_since[gate] else now
    } else {
      none
    }
  }
}
