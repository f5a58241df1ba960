// Closes the gates, in stages or rolling. Each gate that moves has a task of its own, which waits
// for power, gives one short order and follows the gate's reports. One more task keeps watch. In a
// rolling closure, a gate's task stands by between orders, until the watch calls it.
import ./barrier { Barrier, GateState, Order, Span }
import ./drill { Water }
import ./drill_clock
import ./gates { Gates }
import ./planner
import ./site { Cm, Site, WaitSeconds }
import ./timeline { Column, Timeline }
import ./power
import ./readiness

shared port Control = Barrier {
  snapshot,
  spans,
  state,
  unreported_gates,
  start,
  motor_running,
  motor_stopped,
  report,
}

pub type Closure = staged | rolling

pub data Outcome {
  barrier: Barrier,           // what's known about the gates in the end
  open_to_water: List<Span>,  // their openings when the water arrives
  closed_at: List<Size?>,     // the second at which each one reported that it was closed
  silent_since: List<Size?>,  // for each sensor that's still silent, the second that its wait began
} where open_to_water.size == barrier.gates.size and agrees_on_closed(barrier, closed_at)

fn agrees_on_closed(known: Barrier, closed_at: [Size?]) -> Bool {
  closed_at.size == known.gates.size
    and every gate, state in known.gates { (closed_at[gate] is not none) == (state.span.high == 0) }
}

// What the task that keeps watch has seen so far, and the plan and the openings that it last
// showed.
type Watch {
  water: Water,
  sensor_wait_seconds: WaitSeconds,
  known: Barrier,
  plan: List<Cm>,
  closed_at: List<Size?>,
  silent_since: List<Size?>,
  open_to_water: List<Span>? = none,
  shown: List<Column> = [],
}

// Gives orders until no gate can move. A silent sensor is waited for until the water has arrived
// and its own wait is over.
pub fn close_gates(site: Site, water: Water, closure: Closure) -> Outcome {
  claim never uses Gates.start except [move_gate]
  claim never uses Gates.stop except [move_gate]
  claim never uses Control.motor_running except [move_gate]
  claim never uses Control.motor_stopped except [move_gate]
  claim never uses Control.report except [move_gate, listen_to_silent_sensors]

  // The limits that it keeps to are the site's own.
  claim before Barrier.new(given) { given == site }

  // It only ends once no gate can move, and then each is where the last plan announced says.
  claim planner.is_settled(result.barrier)
  claim is_latest_plan(planner.widest_openings(result.barrier))

  // It never ends with a sensor silent before the water has arrived and that sensor has had its
  // whole wait.
  claim every gate, state in result.barrier.gates {
    state.phase is not :unreported
      or (last Watch.is_worth_waiting(_, ended_at) returned _
        and result.silent_since.get(gate) is some(some(since))
        and ended_at >= water.arrives_at_second
        and ended_at - since >= site.sensor_wait_seconds)
  }

  start = Barrier(site)
  proof planner.sound_gates_all_close(start)
  var watch = Watch {
    water,
    sensor_wait_seconds: site.sensor_wait_seconds,
    known: start,
    plan: List.filled(site.gates.size, 0),
    closed_at: List.filled(site.gates.size, none),
    silent_since: List.filled(site.gates.size, none),
  }

  with Control = take start {
    watch.note_closed_gates()
    Timeline.record(:forecast(water))
    watch.show_openings()

    match closure {
      :staged => watch.close_in_stages(site.patience_seconds)
      :rolling => watch.close_rolling(site.patience_seconds)
    }

    if not Control.unreported_gates().is_empty() { Timeline.record(:wait_over) }
    Outcome {
      barrier: watch.known,
      open_to_water: watch.open_to_water else Control.spans(),
      closed_at: watch.closed_at,
      silent_since: watch.silent_since,
    }
  }
}

fn Watch.close_in_stages(edit self, patience_seconds: Int) {
  proved require @known.is_still()
  claim planner.is_settled(@known)
  claim if (old self).is_up_to_date() { @is_at_end(old self) }

  var stage = 0
  loop {
    // Between stages, the watch has noted and announced all that it knows.
    invariant if (old self).is_up_to_date() { @is_up_to_date() }
    invariant @has_announced_plan(old self)

    movers = power.next_stage(@known)
    if movers.is_empty() and not @is_worth_waiting(drill_clock.now()) { break }
    drill_clock.together(
      movers.size,
      task => move_gate(movers[task], patience_seconds),
      () => @keep(),
    )

    if not movers.is_empty() {
      stage += 1
      Timeline.record(:stage_ended(stage, timeline.columns(@known)))
    }

    if not @known.is_still() { panic("every motor is off when a stage ends") }
  }
}

fn Watch.close_rolling(edit self, patience_seconds: Int) {
  claim planner.is_settled(@known)
  claim if (old self).is_up_to_date() { @is_at_end(old self) }

  drill_clock.together(
    @known.gates.size,
    gate => while drill_clock.stand_by() { move_gate(gate, patience_seconds) },
    () => @keep_rolling(),
  )
}

// The watch has the last turn in each second, so its orders follow all else that happens in it.
fn Watch.keep_rolling(edit self) {
  claim planner.is_settled(@known)
  claim if (old self).is_up_to_date() { @is_at_end(old self) }

  while not @known.is_still()
      or not readiness.movable_gates(@known).is_empty()
      or @is_worth_waiting(drill_clock.now()) {
    invariant if (old self).is_up_to_date() { @is_up_to_date() }
    invariant @has_announced_plan(old self)

    for gate in power.next_starts(@known, @plan) { drill_clock.call(gate) }
    if drill_clock.now() > 0 and drill_clock.now() % 60 == 0 { @show_openings() }
    @see_next_second()
  }

  @show_openings()
}

// The plan and the waits agree with what's known about the gates.
spec fn Watch.is_up_to_date(self) -> Bool {
  (not planner.is_settled(@known) or @plan == planner.widest_openings(@known))
    and every gate, state in @known.gates {
      state.phase is not :unreported or @silent_since.get(gate) is some(some(_))
    }
}

spec fn Watch.has_announced_plan(self, start: Watch) -> Bool {
  (not announce called and @plan == start.plan)
    or (last announce(plan) returned _ and plan == @plan)
}

// What else either closure has to leave true, for the claims of `close_gates`.
spec fn Watch.is_at_end(self, start: Watch) -> Bool {
  @is_up_to_date() and @has_announced_plan(start) and every gate, state in @known.gates {
    state.phase is not :unreported
      or (last Watch.is_worth_waiting(_, ended_at) returned _
        and @silent_since.get(gate) is some(some(since))
        and ended_at >= start.water.arrives_at_second
        and ended_at - since >= start.sensor_wait_seconds)
  }
}

// Shows the openings, unless that would repeat the last ones shown.
fn Watch.show_openings(edit self) {
  columns = timeline.columns(Control.snapshot())
  if columns == @shown { return }
  @shown = columns
  Timeline.record(:openings(columns))
}

// Works out how far the gates may still go, and announces that if it has changed.
fn Watch.replan(edit self) {
  lowest = planner.lowest_openings(@known)
  if lowest == @plan { return }
  @plan = lowest
  announce(@plan)
}

fn announce(plan: [Cm]) { Timeline.record(:replanned(plan)) }

// Until a plan is announced, it's to close every gate.
spec fn is_latest_plan(openings: [Cm]) -> Bool {
  (not announce called and every opening in openings { opening == 0 })
    or (last announce(plan) returned _ and plan == openings)
}

fn Watch.is_worth_waiting(self, now: Size) -> Bool {
  // It stops being so as soon as the water has arrived and every wait is over.
  claim if result {
    any since in @silent_since {
      since is some(second) and now < max(@water.arrives_at_second, second + @sensor_wait_seconds)
    }
  }

  @silent_since.any(since => {
    since is some(second)
      and (now < @water.arrives_at_second or now < second + @sensor_wait_seconds)
  })
}

// Keeps watch until the stage ends, or for one second if no gate is moving.
fn Watch.keep(edit self) {
  loop {
    @see_next_second()
    if drill_clock.is_alone() { return }
  }
}

fn Watch.see_next_second(edit self) {
  claim @is_up_to_date()
  claim @has_announced_plan(old self)

  drill_clock.tick()
  listen_to_silent_sensors()
  @known = Control.snapshot()
  @replan()
  proof planner.orders_end_at_the_plan(@known)
  @note_closed_gates()
  @note_silent_sensors(drill_clock.now())
  if drill_clock.now() == @water.arrives_at_second {
    @open_to_water = Control.spans()
    Timeline.record(:water_arrived)
  }
}

fn Watch.note_closed_gates(edit self) {
  for gate, span in Control.spans() {
    if span.high == 0 and @closed_at[gate] is none { @closed_at[gate] = drill_clock.now() }
  }
}

// The watch has the last turn in each second, so it sees a sensor fall silent in that same second.
fn Watch.note_silent_sensors(edit self, now: Size) {
  // A wait begins when a sensor is first missed, isn't put off while it stays silent, and is
  // forgotten when it reports.
  claim every gate, state in @known.gates {
    @silent_since[gate] == match (state.phase, (old @silent_since)[gate]) {
      (:unreported, none) => some(now)
      (:unreported, since) => since
      else => none
    }
  }

  for gate, state in @known.gates {
    @silent_since[gate] = if state.phase is :unreported {
      @silent_since[gate] else now
    } else {
      none
    }
  }
}

fn listen_to_silent_sensors() {
  claim before Control.report(gate, opening) {
    last Gates.position(gate) returned some(heard) and heard == opening
  }

  for gate in Control.unreported_gates() {
    opening = Gates.position(gate) else continue
    Timeline.record(:heard_again(gate, opening))
    accept_report(gate, opening)
  }
}

fn move_gate(gate: Size, patience_seconds: Int) {
  // The order comes from the barrier that all the tasks share, and not from a copy of it.
  claim before Gates.start(sent) {
    any Control.start(asked) returned :ordered(granted) { asked == gate and sent == granted }
  }

  // Starting power is held from when the motor starts until its drive's whole start time has
  // passed.
  claim before Control.motor_running(running) {
    running == gate
      and Gates.start returned _
      and last Control.state(gate) returned known
      and after Gates.start(_) returned _ {
        drill_clock.sleep(known.drive.start_seconds) returned _
      }
  }

  // Power is only given back once the motor is off, and for the gate whose motor that was.
  claim before Control.motor_stopped(stopped) { stopped == gate and Gates.stop(gate) called }
  claim before Gates.stop(stopped) { stopped == gate and Gates.start returned _ }
  claim if succeeds { Gates.start.calls.size == 1 and Gates.stop(gate) called }

  // A span is only narrowed to what this gate's sensor said last, once its motor was off.
  claim before Control.report(_, _) {
    Gates.stop returned _ and after Gates.stop(_) returned _ { Gates.position(gate) returned _ }
  }

  claim before Control.report(reported, opening) {
    reported == gate and last Gates.position(gate) returned some(heard) and heard == opening
  }

  order = wait_for_order(gate)
  state = Control.state(gate)
  started_at = drill_clock.now()
  Timeline.record(:ordered(gate, order.role, order.from, order.to))
  Gates.start(order)
  drill_clock.sleep(state.drive.start_seconds)
  Control.motor_running(gate)

  while is_under_way(
    state,
    Gates.position(gate),
    drill_clock.now() - started_at,
    patience_seconds,
  ) {
    drill_clock.tick()
  }

  Gates.stop(gate)
  Control.motor_stopped(gate)
  match Gates.position(gate) {
    some(opening) => {
      delay = report_delay(state, opening, drill_clock.now() - started_at)
      if delay is some(seconds) { Timeline.record(:report_delayed(gate, seconds)) }
      accept_report(gate, opening)
    }
    none => Timeline.record(:went_silent(gate, state.span))
  }
}

// A gate stays in its stage until it has the power, and any room that a moving neighbor is about to
// make (see `Barrier.is_room_coming`). The waiting gates ask in their stage's order, once the
// moving ones have given back all the power that they will in that second. A rolling closure only
// calls a gate that can start at once.
fn wait_for_order(gate: Size) -> Order {
  loop {
    match take Control.start(gate) {
      :ordered(order) => return order
      :no_power | :room_is_coming => drill_clock.tick_late()
      :nowhere_to_go => panic("neighbors only go down, so a gate that could move still can")
    }
  }
}

// Returns whether a motor that started `seconds` ago should be left on. It's stopped once its gate
// has arrived, or is too late in moving one more centimeter. With a silent sensor, the whole
// movement is given its time.
fn is_under_way(state: GateState, reported: Cm?, seconds: Int, patience_seconds: Int) -> Bool {
  if reported == state.span.low { return false }
  awaited = if reported is some(opening) { opening - 1 } else { state.span.low }
  seconds < state.drive.seconds_to_travel(state.span.high - awaited) + patience_seconds
}

// Returns how late a gate is in reporting its arrival, `seconds` after its motor started, or none
// if it's on time or has stuck. A drive either keeps its speed or jams, so only a sensor can be
// late.
fn report_delay(state: GateState, reported: Cm, seconds: Int) -> Size? {
  if reported != state.span.low { return none }
  delay = seconds - state.drive.seconds_to_travel(state.span.high - reported)
  if delay > 0 { delay } else { none }
}

fn accept_report(gate: Size, opening: Cm) {
  match Control.report(gate, opening) {
    :arrived => Timeline.record(:arrived(gate, opening))
    :try_backup => Timeline.record(:trying_backup(gate, opening))
    :given_up => Timeline.record(:given_up(gate, Control.state(gate).role, opening))
  }
}
