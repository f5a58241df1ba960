// Keeps watch over a drill: the plan, the water, closing times and the waits for silent sensors.
// The watch has the last turn in each second, so it sees all that the gates' tasks did in it.
import ./barrier { Barrier, Span }
import ./control { Control }
import ./drill { Water }
import ./drill_clock
import ./gate_task
import ./planner
import ./site { Cm, Site }
import ./timeline { Column, Timeline }

// `known` is this second's snapshot of Control. The watch goes by that, because other tasks change
// Control, so nothing could be proved from two readings of it.
pub type Watch {
  pub readonly site: Site,
  pub readonly water: Water,
  pub readonly known: Barrier,
  pub readonly plan: List<Cm>,
  pub readonly closed_at: List<Size?>,
  pub readonly silent_since: List<Size?>,
  pub readonly open_to_water: List<Span>? = none,
  shown: List<Column> = [],  // the openings that were shown last
}
  // Once no gate can move, each is where the plan says.
  claim if planner.is_settled(@known) { @plan == planner.widest_openings(@known) }

  // Every silent sensor's wait has begun.
  claim every gate, state in @known.gates {
    if state.phase is :unreported { @silent_since.get(gate) is some(some(_)) }
  }

pub fn Watch.new(site: Site, water: Water) -> Watch {
  claim result.site == site and result.water == water and result.known.is_still()
  claim result.plan == List.filled(site.gates.size, 0)

  known = Barrier(site)
  proof planner.sound_gates_all_close(known)
  var watch = Watch {
    site,
    water,
    known,
    plan: List.filled(site.gates.size, 0),
    closed_at: List.filled(site.gates.size, none),
    silent_since: List.filled(site.gates.size, none),
  }

  watch.note_closed_gates()
  watch
}

pub fn Watch.see_next_second(edit self) {
  claim is_latest_plan(@plan, old @plan)

  drill_clock.tick()
  gate_task.listen_to_silent_sensors()

  // The Watch's claims don't hold between these steps, so the helpers take fields and not `self`.
  @known = Control.snapshot()
  replan(edit @plan, @known)
  proof planner.orders_end_at_the_plan(@known)
  note_silent_sensors(edit @silent_since, @known, drill_clock.now())

  @note_closed_gates()
  if drill_clock.now() == @water.arrives_at_second {
    @open_to_water = @known.spans()
    Timeline.record(:water_arrived)
  }
}

// Works out how far the gates may still go, and announces that if it has changed.
fn replan(edit plan: List<Cm>, known: Barrier) {
  lowest = planner.lowest_openings(known)
  if lowest == plan { return }
  plan = lowest
  announce(plan)
}

// This is a function so that a claim can name its last call. The last call of `Timeline.record`
// could be any event.
fn announce(plan: [Cm]) { Timeline.record(:replanned(plan)) }

// This is the last plan that was announced during a call, or else the one that the call began with.
pub spec fn is_latest_plan(plan: [Cm], initial: [Cm]) -> Bool {
  (not announce called and plan == initial)
    or (last announce(announced) returned _ and announced == plan)
}

fn note_silent_sensors(edit silent_since: List<Size?>, known: Barrier, now: Size) {
  // A wait begins when a sensor is first missed, isn't put off while it stays silent, and is
  // forgotten when it reports.
  claim every gate, state in known.gates {
    silent_since[gate] == match (state.phase, (old silent_since)[gate]) {
      (:unreported, none) => some(now)
      (:unreported, since) => since
      else => none
    }
  }

  for gate, state in known.gates {
    silent_since[gate] = if state.phase is :unreported { silent_since[gate] else now } else { none }
  }
}

fn Watch.note_closed_gates(edit self) {
  for gate, state in @known.gates {
    if state.span.high == 0 and @closed_at[gate] is none { @closed_at[gate] = drill_clock.now() }
  }
}

// Returns whether a silent sensor keeps the drill from ending in this second.
pub fn Watch.is_worth_waiting(self, now: Size) -> Bool {
  // It stops being so as soon as the water has arrived and every wait is over.
  claim if result {
    any since in @silent_since {
      since is some(second)
        and now < max(@water.arrives_at_second, second + @site.sensor_wait_seconds)
    }
  }

  @silent_since.any(since => {
    since is some(second)
      and (now < @water.arrives_at_second or now < second + @site.sensor_wait_seconds)
  })
}

// Shows the openings, unless that would repeat the last ones shown. This alone doesn't go by
// `known`, which lacks the orders that a rolling closure has just given.
pub fn Watch.show_openings(edit self) {
  columns = timeline.columns(Control.snapshot())
  if columns == @shown { return }
  @shown = columns
  Timeline.record(:openings(columns))
}
