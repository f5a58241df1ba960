// What the worker knows about the gates, and which orders it may give them. Only this module can
// make an Order, so every movement goes through its rules.
import ./site { Cm, Drive, Role, Site }

// The openings that a gate may have, both ends included.
pub data Span { low: Cm, high: Cm } where low <= high

pub type Phase =
  | resting   // its motor is off, and it has reported its position since
  | starting  // its motor may be drawing its starting power
  | running
  | unreported  // its motor is off, but its sensor hasn't said where it stopped
  | stuck       // it has no drive left to try

pub type GateState {
  pub readonly span: Span,
  pub readonly role: Role = :main,
  pub readonly drive: Drive,
  pub readonly phase: Phase = :resting,
}

// Returns whether this gate can't be given orders, for now or for good.
pub fn GateState.is_held(self) -> Bool { @phase is :unreported | :stuck }

// When a gate's opening is judged: as things stand, or supposing that a moving gate has arrived.
pub type Outlook = now | on_arrival

fn GateState.widest(self, outlook: Outlook) -> Cm {
  if outlook is :on_arrival and @phase is :starting | :running { @span.low } else { @span.high }
}

// The most that this gate's motor can be drawing.
spec fn GateState.draw_kw(self) -> Int {
  match @phase {
    :starting => @drive.start_kw
    :running => @drive.run_kw
    :resting | :unreported | :stuck => 0
  }
}

// Tells a gate to go down from one opening to another.
pub unique type Order {
  pub readonly gate: Size,
  pub readonly role: Role,
  pub readonly from: Cm,
  pub readonly to: Cm,
}

pub type Start = ordered(Order) | no_power | room_is_coming | nowhere_to_go

// What a report says about a gate's last movement.
pub type Finding = arrived | try_backup | given_up

pub type Barrier { pub readonly site: Site, pub readonly gates: List<GateState>, load_kw: Int = 0 }
  claim @gates.size == @site.gates.size

  // A gate that can be given an order, or that has been given up, is known to the centimeter.
  claim every gate in @gates {
    if gate.phase is :resting | :stuck { gate.span.low == gate.span.high }
  }

  // Wherever each of two neighbors is in its span, they're close enough.
  claim every left in 0..@gates.size - 1 {
    @gates[left].span.high - @gates[left + 1].span.low <= @site.allowed_cm(left)
      and @gates[left + 1].span.high - @gates[left].span.low <= @site.allowed_cm(left)
  }

  // The motors together never draw more than is available.
  claim @load_kw == @gates.sum(gate => gate.draw_kw())
  claim @load_kw <= @site.available_kw
  claim every at, gate in @gates { @site.gates[at].drive(gate.role) == gate.drive }

  // No gate is given up while it has a backup drive that hasn't been tried.
  claim every at, gate in @gates {
    if gate.phase is :stuck { gate.role is :backup or @site.gates[at].backup is none }
  }

pub fn Barrier.new(site: Site) -> Barrier {
  require site.first_uneven_pair() is none
  claim result.site == site
  claim every gate in result.gates { gate.phase is :resting and gate.role is :main }
  claim every at, gate in site.gates {
    result.gates[at].span == Span { low: gate.opening_cm, high: gate.opening_cm }
  }

  gates = site.gates.map(gate => GateState { span: exactly(gate.opening_cm), drive: gate.main })
  Barrier { site, gates }
}

fn exactly(opening: Cm) -> Span { Span { low: opening, high: opening } }

pub fn Barrier.snapshot(self) -> Barrier { self }

pub fn Barrier.state(self, gate: Size) -> GateState { @gates[gate] }

pub fn Barrier.patience_seconds(self) -> Int { @site.patience_seconds }

pub fn Barrier.spans(self) -> List<Span> { @gates.map(gate => gate.span) }

// Returns the power that isn't set aside for any motor.
pub fn Barrier.free_kw(self) -> Int {
  claim result == @site.available_kw - @gates.sum(gate => gate.draw_kw())

  @site.available_kw - @load_kw
}

// Returns whether every motor is off.
pub fn Barrier.is_still(self) -> Bool { @gates.all(gate => gate.phase is not :starting | :running) }

pub fn Barrier.unreported_gates(self) -> List<Size> {
  var found = List<Size>()
  for gate, state in @gates {
    if state.phase is :unreported { found.push(gate) }
  }

  found
}

// Returns how low this neighbor lets a gate go, which may be below the sill.
pub fn Barrier.lowest_beside(self, gate: Size, neighbor: Size, outlook: Outlook) -> Int {
  @gates[neighbor].widest(outlook) - @site.allowed_cm(min(gate, neighbor))
}

// Returns how low the sill and both neighbors let a gate go.
fn Barrier.lowest_allowed(self, gate: Size, outlook: Outlook) -> Int {
  var lowest = 0
  if gate > 0 {
    lowest = max(lowest, @lowest_beside(gate, gate - 1, outlook))
  }

  if gate + 1 < @gates.size {
    lowest = max(lowest, @lowest_beside(gate, gate + 1, outlook))
  }

  lowest
}

// Returns the highest target of an order that isn't too short. One that closes its gate never is.
pub fn Barrier.shortest_order_target(self, gate: Size) -> Cm {
  max(0, @gates[gate].span.high - @site.shortest_order_cm)
}

// Returns where a gate may be sent now, or none if it has to stay where it is. Each neighbor is
// taken to be at the top of its span, since it may have stopped there.
pub fn Barrier.next_target(self, gate: Size) -> Cm? {
  require gate < @gates.size

  // An open gate is only kept from moving if a neighbor may be as far above it as is allowed.
  spec high = @gates[gate].span.high
  claim if result is none and @gates[gate].phase is :resting and high > 0 {
    (gate > 0 and @gates[gate - 1].span.high - high == @site.allowed_cm(gate - 1))
      or (gate + 1 < @gates.size and @gates[gate + 1].span.high - high == @site.allowed_cm(gate))
  }

  if @gates[gate].phase is not :resting { return none }
  opening = @gates[gate].span.high
  target = max(opening - @site.step_cm, @lowest_allowed(gate, :now))
  if target < opening { target } else { none }
}

// Gives a gate its next order, and sets aside the power to start its motor.
pub fn Barrier.start(edit self, gate: Size) -> Start {
  require gate < @gates.size
  claim @changed_only(gate, old self)
  claim if result is not :ordered(_) { self == old self }

  // A gate that may move is only kept waiting if its motor would be one too many, or if its order
  // is too short and won't be once its moving neighbors have arrived.
  spec enough = max(0, (old @gates[gate]).span.high - (old @site).shortest_order_cm)
  claim (result is :nowhere_to_go) == ((old self).next_target(gate) is none)
  claim if result is :no_power { @load_kw + @gates[gate].drive.start_kw > @site.available_kw }
  claim if result is :room_is_coming {
    @next_target(gate) is some(target)
      and target > enough
      and not @still_rules_out(gate, gate - 1, enough)
      and not @still_rules_out(gate, gate + 1, enough)
  }

  // It takes just its motor's starting power, and neither frees nor holds another gate. So all of a
  // second's starts can be chosen before the first is made.
  claim if result is :ordered(_) { @load_kw == old @load_kw + (old @gates[gate]).drive.start_kw }
  claim every other in 0..@gates.size {
    other == gate or @next_target(other) == (old self).next_target(other)
  }

  // An order is a short movement down from a reported position, and from then on the gate is taken
  // to be anywhere along it.
  claim if result is :ordered(order) {
    order.gate == gate
      and order.role == @gates[gate].role
      and order.role == (old @gates[gate]).role
      and (old @gates[gate]).phase is :resting
      and order.from == (old @gates[gate]).span.high
      and 0 < order.from - order.to <= @site.step_cm
      and @gates[gate].span == Span { low: order.to, high: order.from }
      and @gates[gate].phase is :starting
  }

  // An order is only too short if it still would be once every moving neighbor had arrived.
  claim if result is :ordered(order) {
    order.to <= enough
      or @still_rules_out(gate, gate - 1, enough)
      or @still_rules_out(gate, gate + 1, enough)
  }

  to = @next_target(gate) else return :nowhere_to_go
  start_kw = @gates[gate].drive.start_kw
  if @load_kw + start_kw > @site.available_kw { return :no_power }
  if @is_room_coming(gate, to) { return :room_is_coming }

  from = @gates[gate].span.high
  @gates[gate].span = Span { low: to, high: from }
  @gates[gate].phase = :starting
  @load_kw += start_kw
  :ordered(Order { gate, role: @gates[gate].role, from, to })
}

// Returns whether an order to this target is too short only because a neighbor is still moving.
//
// `readiness.ready_gates` chooses who waits, and never picks such a gate. But a stage's choice can
// go stale. A gate may be picked for a short order that reaches the plan, and while it waits for
// power, a sensor may come back and lower that plan. So `start` asks this of every order. It's
// narrower than the choice, which also counts neighbors that are only ready: one of those may not
// be in this stage, and then waiting for it would never end.
fn Barrier.is_room_coming(self, gate: Size, target: Cm) -> Bool {
  @lowest_allowed(gate, :on_arrival) <= @shortest_order_target(gate) < target
}

// This neighbor would keep a gate from that target even at the end of any movement that it's
// making.
pub spec fn Barrier.still_rules_out(self, gate: Size, neighbor: Int, target: Int) -> Bool {
  other = @gates.get(neighbor) else return false
  soon = if other.phase is :starting | :running { other.span.low } else { other.span.high }
  soon - target > @site.allowed_cm(min(gate, neighbor))
}

// Records that a gate's motor is up to speed, which frees the extra power that it took to start.
pub fn Barrier.motor_running(edit self, gate: Size) {
  require gate < @gates.size, @gates[gate].phase is :starting
  claim @changed_only(gate, old self)
  claim @gates[gate] == GateState { ..old @gates[gate], phase: :running }

  @load_kw -= @gates[gate].drive.start_kw - @gates[gate].drive.run_kw
  @gates[gate].phase = :running
}

// Records that a gate's motor has been switched off. That says nothing about where the gate is.
pub fn Barrier.motor_stopped(edit self, gate: Size) {
  require gate < @gates.size, @gates[gate].phase is :running
  claim @changed_only(gate, old self)
  claim @gates[gate] == GateState { ..old @gates[gate], phase: :unreported }

  @load_kw -= @gates[gate].drive.run_kw
  @gates[gate].phase = :unreported
}

// Records the position that a gate reported after its motor was switched off. Nothing else narrows
// a span.
pub fn Barrier.report(edit self, gate: Size, opening: Cm) -> Finding {
  require gate < @gates.size, @gates[gate].phase is :unreported
  require @gates[gate].span.low <= opening <= @gates[gate].span.high
  claim @changed_only(gate, old self)
  claim @gates[gate].span == Span { low: opening, high: opening }

  // A gate that got where it was sent keeps its drive. One that didn't is tried on its backup, and
  // is given up only if that was the backup, or if it has none.
  spec before = old @gates[gate]
  claim (result is :arrived) == (opening == before.span.low)
  claim (result is :try_backup)
    == (opening != before.span.low
      and before.role is :main
      and @site.gates[gate].backup is not none)
  claim @gates[gate].role == if result is :try_backup { Role.backup } else { before.role }
  claim @gates[gate].phase == if result is :given_up { Phase.stuck } else { Phase.resting }

  edit state = @gates[gate]
  has_arrived = opening == state.span.low
  state.span = exactly(opening)
  state.phase = :resting
  if has_arrived { return :arrived }

  if state.role is :main and @site.gates[gate].backup is some(backup) {
    state.role = :backup
    state.drive = backup
    return :try_backup
  }

  state.phase = :stuck
  :given_up
}

spec fn Barrier.changed_only(self, gate: Int, before: Barrier) -> Bool {
  @site == before.site
    and @gates.size == before.gates.size
    and every other in 0..@gates.size { other == gate or @gates[other] == before.gates[other] }
}

// The harm that the spans are there to prevent. However far each gate has got with its order, no
// two neighbors are further apart than the drill allows.
pub proof fn no_stop_is_unsafe(barrier: Barrier, left: Size, left_cm: Int, right_cm: Int) {
  require left + 1 < barrier.gates.size
  require barrier.gates[left].span.low <= left_cm <= barrier.gates[left].span.high
  require barrier.gates[left + 1].span.low <= right_cm <= barrier.gates[left + 1].span.high
  claim match barrier.site.gates[left].max_difference_to_next_cm {
    some(allowed) => (left_cm - right_cm).abs() <= allowed
    none => (left_cm - right_cm).abs() <= barrier.site.max_difference_cm
  }
}
