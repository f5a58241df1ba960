// A slow and obvious model of a drill, which says what should happen. It's there to check the
// program, so it mustn't share any of the program's sums or decisions.
import ./barrier { Span }
import ./site { Cm, Drive, Role, Site }
import ./sketches { DrillSketch }
import ./timeline { Column, Event }
import ./worker { Closure }

// The slow and obvious way to close a barrier: lower any gate by 1 cm while that's possible.
pub fn lowered(sketch: DrillSketch, can_reach: fn(Size, Int) -> Bool) -> List<Cm> {
  var openings = sketch.drill().barrier.gates.map(gate => gate.opening_cm), has_moved = true
  while has_moved {
    has_moved = false
    for at in 0..openings.size {
      lower = openings[at] - 1
      fits_left = at == 0 or openings[at - 1] - lower <= sketch.allowed_cm(at - 1)
      fits_right = at == openings.size - 1 or openings[at + 1] - lower <= sketch.allowed_cm(at)
      if lower >= 0 and can_reach(at, lower) and fits_left and fits_right {
        openings[at] = lower
        has_moved = true
      }
    }
  }

  openings
}

// What the timeline has said of a gate.
pub data Observed {
  span: Span,
  role: Role = :main,
  motor_on_since: Int? = none,
  is_silent: Bool = false,
  missed_at: Int = 0,  // the second of its latest "sensor is silent" line
  is_given_up: Bool = false,
}

// Follows a drill's timeline, and says what should happen next.
pub data Model {
  sketch: DrillSketch,
  closure: Closure,
  site: Site,
  gates: List<Observed>,
  plan: List<Cm>,
  // the rest of this stage's gates, or none if no stage is under way
  unstarted: List<Size>? = none,
  last_order_at: Int? = none,
  shown: List<Column> = [],  // the last "Openings" line
}

pub fn Model.new(sketch: DrillSketch, closure: Closure) -> Model {
  site = sketch.drill().barrier
  row = site.gates
  gates = row.map(gate => Observed { span: Span { low: gate.opening_cm, high: gate.opening_cm } })
  Model { sketch, closure, site, gates, plan: List.filled(row.size, 0) }
}

// Takes an event on trust.
pub fn Model.apply(edit self, second: Int, event: Event) {
  match event {
    :ordered(gate, _, from, to) => {
      if @closure is :staged { @unstarted = @queue().filter(other => other != gate) }
      @gates[gate].span = Span { low: to, high: from }
      @gates[gate].motor_on_since = second
      @last_order_at = second
    }
    :arrived(gate, opening) => @gates[gate].stop_at(opening)
    :trying_backup(gate, opening) => {
      @gates[gate].stop_at(opening)
      @gates[gate].role = :backup
    }
    :given_up(gate, _, opening) => {
      @gates[gate].stop_at(opening)
      @gates[gate].is_given_up = true
    }
    :went_silent(gate, _) => {
      @gates[gate].motor_on_since = none
      @gates[gate].is_silent = true
      @gates[gate].missed_at = second
    }
    :heard_again(gate, _) => @gates[gate].is_silent = false
    :openings(columns) => @shown = columns
    :stage_ended(_, _) => @unstarted = none
    :replanned(plan) => @plan = plan
    :forecast(_) | :report_delayed(_, _) | :water_arrived | :wait_over => {}
  }
}

fn Observed.stop_at(edit self, opening: Cm) {
  @span = Span { low: opening, high: opening }
  @motor_on_since = none
}

// Returns the length of the order that a gate could be given now, or 0 if there's none.
fn Model.order_cm(self, at: Size) -> Int {
  gate = @gates[at]
  if gate.motor_on_since is not none or gate.is_silent or gate.is_given_up { return 0 }
  var cm = min(gate.span.high, @sketch.step_cm)
  while not @is_safe(at, gate.span.high - cm) { cm -= 1 }
  cm
}

pub fn Model.movable(self) -> List<Size> {
  var found = List<Size>()
  for at in 0..@gates.size {
    if @order_cm(at) > 0 { found.push(at) }
  }

  found
}

// Returns the neighbors that each keep a gate both from the shortest order and from the plan.
fn Model.in_the_way(self, at: Size) -> List<Size> {
  var found = List<Size>()
  for neighbor in max(0, at - 1)..min(at + 2, @gates.size) {
    room_cm =
      @gates[at].span.high - @gates[neighbor].span.high + @sketch.allowed_cm(min(at, neighbor))
    is_enough = room_cm >= @site.shortest_order_cm or @gates[at].span.high - room_cm <= @plan[at]
    if neighbor != at and not is_enough { found.push(neighbor) }
  }

  found
}

fn Model.wins_standoff(self, at: Size, neighbor: Size) -> Bool {
  @in_the_way(neighbor).has(at)
    and (@gates[at].span.high, neighbor % 2) > (@gates[neighbor].span.high, at % 2)
}

fn Model.is_ready(self, at: Size) -> Bool {
  @order_cm(at) > 0 and not @in_the_way(at).any(neighbor => {
    @gates[neighbor].motor_on_since is not none
      or (not @wins_standoff(at, neighbor) and @is_ready(neighbor))
  })
}

fn Model.ready(self) -> List<Size> { @movable().filter(at => @is_ready(at)) }

// Returns whether an order is too short, and wouldn't be after the moving neighbors had arrived.
pub fn Model.is_hasty(self, at: Size, to: Int) -> Bool {
  enough = max(0, @gates[at].span.high - @site.shortest_order_cm)
  if to <= enough { return false }

  var later = copy self
  for edit gate in later.gates {
    if gate.motor_on_since is not none { gate.span.high = gate.span.low }
  }

  later.is_safe(at, enough)
}

// The tests' own sum for how long a drive takes to start and then travel.
pub fn travel_seconds(drive: Drive, cm: Int) -> Int {
  drive.start_seconds + (cm * 60).ceil_div(drive.cm_per_minute)
}

// Returns the ready gates, longest first, and in row order on a tie. A stage counts each one's
// order, and a rolling closure counts all the way to the plan.
fn Model.longest_first(self) -> List<Size> {
  @ready().sorted_by(at => {
    cm = match @closure {
      :staged => @order_cm(at)
      :rolling => @gates[at].span.high - @plan[at]
    }

    (-travel_seconds(@drive(at), cm), at)
  })
}

// Returns the gates that are in line for power. A stage's line is fixed as it begins.
fn Model.queue(self) -> List<Size> { @unstarted else @longest_first() }

// Returns whether a gate could go down to this opening, even if both its neighbors stopped dead.
pub fn Model.is_safe(self, gate: Size, to: Int) -> Bool {
  (gate == 0 or @gates[gate - 1].span.high - to <= @sketch.allowed_cm(gate - 1))
    and (gate + 1 == @gates.size or @gates[gate + 1].span.high - to <= @sketch.allowed_cm(gate))
}

// Power goes to the first in line that it's enough for.
pub fn Model.next_to_start(self, second: Int) -> Size? {
  var free_kw: Int = @site.available_kw
  for at, gate in @gates {
    since = gate.motor_on_since else continue
    drive = @drive(at)
    free_kw -= if second < since + drive.start_seconds { drive.start_kw } else { drive.run_kw }
  }

  line = match @closure {
    :rolling => @queue()
    :staged => @queue().filter(at => not @is_hasty(at, @gates[at].span.high - @order_cm(at)))
  }

  line.first_where(gate => @drive(gate).start_kw <= free_kw)
}

fn Model.drive(self, gate: Size) -> Drive {
  @site.gates[gate].drive(@gates[gate].role) else panic("only a backup that's there is tried")
}

// Returns whether a drill has to end in this second, once all its events have been seen.
pub fn Model.is_over(self, second: Int) -> Bool {
  silent = @gates.filter(gate => gate.is_silent)
  has_waited = second >= @sketch.water_second
    and silent.all(gate => second - gate.missed_at >= @sketch.sensor_wait_seconds)
  @is_still() and (silent.is_empty() or has_waited) and @movable().is_empty()
}

pub fn Model.is_still(self) -> Bool { @gates.all(gate => gate.motor_on_since is none) }

pub fn Model.spans(self) -> List<Span> { @gates.map(gate => gate.span) }

pub fn Model.columns(self) -> List<Column> {
  @gates.map(gate => Column {
    widest_cm: gate.span.high,
    mark: if gate.motor_on_since is not none {
      :moving
    } else if gate.is_silent {
      :silent
    } else {
      :exact
    },
  })
}

// A plan can't know about the jams that haven't been met yet.
pub fn Model.best_plan(self) -> List<Cm> {
  lowered(@sketch, (at, opening) => {
    gate = @gates[at]
    opening >= gate.span.high or not (gate.is_silent or gate.is_given_up)
  })
}

// Each gate goes as far as its real drives can take it, but a silent one counts as not having
// moved.
pub fn Model.best_ending(self) -> List<Cm> {
  lowered(@sketch, (at, opening) => {
    gate = @gates[at]
    @sketch.gates[at].reaches(opening) and (opening >= gate.span.high or not gate.is_silent)
  })
}
