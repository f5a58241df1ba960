// Decides which gates move next, and how far they can go in the end. Nothing here can make an
// unsafe order, since the barrier module chooses each target as the motor starts.
import ./barrier { Barrier, GateState }
import ./site { Cm }

// Returns the ready gates, in the order in which they get power. The longest movements go first, so
// that the others don't end up waiting for one that started late.
pub fn next_stage(barrier: Barrier) -> List<Size> {
  claim every gate in ready_gates(barrier) { result.has(gate) }
  claim every gate in result { ready_gates(barrier).has(gate) }

  ready_gates(barrier).sorted_by(gate => -seconds_needed(barrier, gate))
}

// Returns the gates that are to move now if they get the power, in row order. One whose order would
// be too short is left to wait, if a neighbor is about to make room for it.
fn ready_gates(barrier: Barrier) -> List<Size> {
  claim every gate in result {
    gate < barrier.gates.size and barrier.next_target(gate) is not none
  }

  claim every gate in result { result.count(each => each == gate) == 1 }

  // The row never stands idle while a gate could still go down, whichever sensors are silent.
  claim if result.is_empty() and barrier.is_still() { is_settled(barrier) }

  // An order that's long enough, or that closes its gate, is never held back.
  claim every gate in 0..barrier.gates.size {
    if barrier.next_target(gate) is some(target) and target <= far_enough(barrier, gate) {
      result.has(gate)
    }
  }

  // A gate only waits for room while a neighbor that's in its way is moving or ready.
  claim every gate in 0..barrier.gates.size {
    if barrier.next_target(gate) is not none and not result.has(gate) {
      is_making_room(barrier, result, gate, gate - 1)
        or is_making_room(barrier, result, gate, gate + 1)
    }
  }

  // And then it always does.
  claim every gate in result {
    not is_making_room(barrier, result, gate, gate - 1)
      and not is_making_room(barrier, result, gate, gate + 1)
  }

  // The harm is a start that a little patience would have saved. An order is only too short if it
  // still would be once every moving or ready neighbor had arrived.
  claim every gate in result {
    barrier.next_target(gate) is some(target)
      and (target <= far_enough(barrier, gate)
        or stays_in_the_way(barrier, result, gate, gate - 1)
        or stays_in_the_way(barrier, result, gate, gate + 1))
  }

  movable = movable_gates(barrier)
  if movable.is_empty() or barrier.site.shortest_order_cm == 1 { return movable }

  is_going = moving_or_ready(barrier, lowest_openings(barrier))
  movable.filter(gate => is_going[gate])
}

// The highest target of an order that isn't too short.
spec fn far_enough(barrier: Barrier, gate: Size) -> Int {
  max(0, barrier.gates[gate].span.high - barrier.site.shortest_order_cm)
}

spec fn is_in_the_way(barrier: Barrier, gate: Size, neighbor: Size) -> Bool {
  limit = barrier.gates[neighbor].span.high - barrier.site.allowed_cm(min(gate, neighbor))
  limit > far_enough(barrier, gate) and limit > lowest_openings(barrier)[gate]
}

spec fn is_making_room(barrier: Barrier, ready: [Size], gate: Size, neighbor: Int) -> Bool {
  barrier.gates.get(neighbor) is some(other)
    and is_in_the_way(barrier, gate, neighbor)
    and (other.phase is :starting | :running or ready.has(neighbor))
}

spec fn stays_in_the_way(barrier: Barrier, ready: [Size], gate: Size, neighbor: Int) -> Bool {
  barrier.still_rules_out(gate, neighbor, far_enough(barrier, gate)) and not ready.has(neighbor)
}

// Returns, for each gate, whether it's moving or ready. No two gates yield to each other, so every
// chain of them runs one way along the row, and a pass in each direction settles them all.
fn moving_or_ready(barrier: Barrier, plan: [Cm]) -> List<Bool> {
  require plan.size == barrier.gates.size
  claim result.size == barrier.gates.size
  claim every gate, goes in result {
    goes
      == (could_go(barrier, gate)
        and not waits_for(barrier, plan, result, gate, gate - 1)
        and not waits_for(barrier, plan, result, gate, gate + 1))
  }

  var is_going = List.filled_by(barrier.gates.size, gate => could_go(barrier, gate))
  for gate in 1..is_going.size {
    invariant every at, goes in is_going {
      goes
        == (could_go(barrier, at)
          and not (at < gate and waits_for(barrier, plan, is_going, at, at - 1)))
    }

    if is_going[gate - 1] and yields_to(barrier, plan, gate, gate - 1) { is_going[gate] = false }
  }

  for gate in reverse 0..is_going.size - 1 {
    invariant every at, goes in is_going {
      goes
        == (could_go(barrier, at)
          and not waits_for(barrier, plan, is_going, at, at - 1)
          and not (at >= gate and waits_for(barrier, plan, is_going, at, at + 1)))
    }

    if is_going[gate + 1] and yields_to(barrier, plan, gate, gate + 1) { is_going[gate] = false }
  }

  is_going
}

fn could_go(barrier: Barrier, gate: Size) -> Bool {
  barrier.gates[gate].phase is :starting | :running or barrier.next_target(gate) is not none
}

spec fn waits_for(
  barrier: Barrier,
  plan: [Cm],
  is_going: [Bool],
  gate: Size,
  neighbor: Int,
) -> Bool {
  is_going.get(neighbor) == true and yields_to(barrier, plan, gate, neighbor)
}

// Returns whether a gate has to wait while this neighbor is moving or ready.
fn yields_to(barrier: Barrier, plan: [Cm], gate: Size, neighbor: Size) -> Bool {
  is_cramped_by(barrier, plan, gate, neighbor)
    and not (is_cramped_by(barrier, plan, neighbor, gate) and goes_first(barrier, gate, neighbor))
}

// The more open gate has the longer order. In a level row, every other gate goes at once.
fn goes_first(barrier: Barrier, gate: Size, neighbor: Size) -> Bool {
  lead_cm = barrier.gates[gate].span.high - barrier.gates[neighbor].span.high
  lead_cm > 0 or (lead_cm == 0 and gate % 2 == 0)
}

// Returns whether this neighbor keeps a resting gate both from the shortest order and from the
// plan.
fn is_cramped_by(barrier: Barrier, plan: [Cm], gate: Size, neighbor: Size) -> Bool {
  if barrier.gates[gate].phase is not :resting { return false }
  wanted = max(plan[gate], barrier.gates[gate].span.high - barrier.site.shortest_order_cm)
  barrier.gates[neighbor].span.high - wanted > barrier.site.allowed_cm(min(gate, neighbor))
}

// Returns the gates that could safely go down now, however little, in row order.
pub fn movable_gates(barrier: Barrier) -> List<Size> {
  claim every gate in 0..barrier.gates.size {
    if barrier.next_target(gate) is not none { result.has(gate) }
  }

  claim every gate in result {
    gate < barrier.gates.size and barrier.next_target(gate) is not none
  }

  claim every gate in result { result.count(each => each == gate) == 1 }

  var movable = List<Size>()
  for gate in 0..barrier.gates.size {
    if barrier.next_target(gate) is not none { movable.push(gate) }
  }

  movable
}

fn seconds_needed(barrier: Barrier, gate: Size) -> Int {
  target = barrier.next_target(gate) else panic("only a gate that can move is in a stage")
  seconds_to_reach(barrier.gates[gate], target)
}

fn seconds_to_reach(state: GateState, opening: Cm) -> Int {
  state.drive.seconds_to_travel(state.span.high - opening)
}

// Returns the gates that a rolling closure starts now, in order. Power is offered first to those
// that need the longest to reach the plan, and one whose motor doesn't fit is passed over.
pub fn next_starts(barrier: Barrier, plan: [Cm]) -> List<Size> {
  claim every gate in result { ready_gates(barrier).has(gate) }
  claim every gate in result { result.count(each => each == gate) == 1 }

  // They all fit, and no ready gate is left waiting whose motor could start on what they leave.
  claim kw_left(barrier, result) >= 0
  claim every gate, state in barrier.gates {
    if ready_gates(barrier).has(gate) and not result.has(gate) {
      state.drive.start_kw > kw_left(barrier, result)
    }
  }

  ready = ready_gates(barrier)
  queue = ready.sorted_by(gate => -seconds_to_reach(barrier.gates[gate], plan[gate]))
  var starts = List<Size>(), free_kw = barrier.free_kw()
  for at, gate in queue {
    invariant free_kw == kw_left(barrier, starts)
    invariant every started: Size {
      starts.count(each => each == started) <= queue[..at].count(each => each == started)
    }

    invariant every offered in queue[..at] {
      starts.has(offered) or barrier.gates[offered].drive.start_kw > free_kw
    }

    start_kw = barrier.gates[gate].drive.start_kw
    if start_kw <= free_kw {
      starts.push(gate)
      free_kw -= start_kw
    }
  }

  starts
}

spec fn kw_left(barrier: Barrier, starts: [Size]) -> Int {
  barrier.free_kw() - starts.sum(gate => barrier.gates.get(gate)?.drive.start_kw else 0)
}

// Returns how far down each gate may still go, given the gates that are stuck or silent.
pub fn lowest_openings(barrier: Barrier) -> List<Cm> {
  claim result.size == barrier.gates.size
  claim every gate, state in barrier.gates {
    if is_stuck_or_silent(state) {
      result[gate] == state.span.high
    } else {
      result[gate] <= state.span.high
    }
  }

  claim every left in 0..result.size - 1 {
    (result[left] - result[left + 1]).abs() <= barrier.site.allowed_cm(left)
  }

  // No gate is left open unless it's held, or one centimeter more would be too far from a neighbor.
  claim every gate, lowest in result {
    lowest == 0
      or is_stuck_or_silent(barrier.gates[gate])
      or hangs_from_neighbor(barrier, result, gate)
  }

  var lowest: List<Cm> =
    barrier.gates.map(state => if state.is_held() { state.span.high } else { 0 })

  for left in 0..lowest.size - 1 {
    invariant every done in 0..left {
      lowest[done] - lowest[done + 1] <= barrier.site.allowed_cm(done)
    }

    lowest[left + 1] = max(lowest[left + 1], lowest[left] - barrier.site.allowed_cm(left))
  }

  for left in reverse 0..lowest.size - 1 {
    invariant every at in 0..lowest.size - 1 {
      lowest[at] - lowest[at + 1] <= barrier.site.allowed_cm(at)
    }

    lowest[left] = max(lowest[left], lowest[left + 1] - barrier.site.allowed_cm(left))
  }

  lowest
}

spec fn is_stuck_or_silent(state: GateState) -> Bool { state.phase is :stuck | :unreported }

spec fn hangs_from_neighbor(barrier: Barrier, openings: [Cm], gate: Size) -> Bool {
  (gate > 0 and openings[gate] == openings[gate - 1] - barrier.site.allowed_cm(gate - 1))
    or (gate + 1 < openings.size
      and openings[gate] == openings[gate + 1] - barrier.site.allowed_cm(gate))
}

// The orders don't use the plan, but they never take a gate below it.
pub proof fn no_order_passes_the_plan(barrier: Barrier, gate: Size) {
  require gate < barrier.gates.size
  claim if barrier.next_target(gate) is some(target) { target >= lowest_openings(barrier)[gate] }
}

// Nor do they run out before every gate has reached it.
pub proof fn orders_end_at_the_plan(barrier: Barrier) {
  claim if is_settled(barrier) { lowest_openings(barrier) == widest_openings(barrier) }

  if not is_settled(barrier) { return }
  prove every gate, state in barrier.gates {
    lowest_openings(barrier)[gate] >= state.span.high
  } by {
    no_safe_ending_is_lower(barrier, lowest_openings(barrier), gate)
  }
}

// With no gate stuck or silent, they only run out when the barrier is closed.
pub proof fn sound_gates_all_close(barrier: Barrier) {
  require every state in barrier.gates { not is_stuck_or_silent(state) }
  claim if is_settled(barrier) {
    every state in barrier.gates { state.span.high == 0 }
  }

  if is_settled(barrier) {
    prove every gate, state in barrier.gates { state.span.high == 0 } by {
      no_safe_ending_is_lower(barrier, List.filled(barrier.gates.size, 0), gate)
    }
  }
}

// The harm is a gate that's left more open than it had to be. Once the orders run out, any openings
// that keep neighbors close, and leave stuck and silent gates alone, are at least as wide.
pub proof fn no_safe_ending_is_lower(barrier: Barrier, openings: [Cm], gate: Size) {
  require is_settled(barrier), gate < barrier.gates.size, openings.size == barrier.gates.size
  require every left in 0..openings.size - 1 {
    (openings[left] - openings[left + 1]).abs() <= barrier.site.allowed_cm(left)
  }

  require every at, state in barrier.gates {
    if is_stuck_or_silent(state) { openings[at] >= state.span.high }
  }

  claim openings[gate] >= barrier.gates[gate].span.high
  decreases 1_000_000_000 - barrier.gates[gate].span.high

  // An open gate hangs from a higher neighbor, and so on up to one that's stuck or silent.
  high = barrier.gates[gate].span.high
  if gate > 0 and barrier.gates[gate - 1].span.high > high {
    no_safe_ending_is_lower(barrier, openings, gate - 1)
  }

  if gate + 1 < openings.size and barrier.gates[gate + 1].span.high > high {
    no_safe_ending_is_lower(barrier, openings, gate + 1)
  }
}

// Where the gates end up doesn't depend on the order in which they moved, if none is silent, and
// neither closure took a gate below where it stuck in the other.
pub proof fn closures_end_alike(one: Barrier, other: Barrier, gate: Size) {
  require one.site == other.site, gate < one.gates.size, is_settled(one), is_settled(other)
  require is_only_held_by_shared_jams(one, other), is_only_held_by_shared_jams(other, one)
  claim one.gates[gate].span == other.gates[gate].span

  no_safe_ending_is_lower(one, widest_openings(other), gate)
  no_safe_ending_is_lower(other, widest_openings(one), gate)
}

spec fn is_only_held_by_shared_jams(one: Barrier, other: Barrier) -> Bool {
  one.gates.size == other.gates.size and every gate, state in one.gates {
    state.phase is not :unreported
      and (state.phase is not :stuck or other.gates[gate].span.high >= state.span.high)
  }
}

// Every motor is off, and no gate can be given an order.
pub spec fn is_settled(barrier: Barrier) -> Bool {
  barrier.is_still() and every gate in 0..barrier.gates.size { barrier.next_target(gate) is none }
}

pub spec fn widest_openings(barrier: Barrier) -> [Cm] { barrier.gates.map(gate => gate.span.high) }
