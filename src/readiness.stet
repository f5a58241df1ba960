// Decides which gates are ready to move, and which wait for room. Nothing here can make an unsafe
// order, since the barrier module chooses each target as the motor starts.
import ./barrier { Barrier }
import ./planner
import ./site { Cm }

// Returns the gates that are to move now if they get the power, in row order. One whose order would
// be too short is left to wait, if a neighbor is about to make room for it.
pub fn ready_gates(barrier: Barrier) -> List<Size> {
  claim every gate in result {
    gate < barrier.gates.size and barrier.next_target(gate) is not none
  }

  claim every gate in result { result.count(each => each == gate) == 1 }

  // The row never stands idle while a gate could still go down, whichever sensors are silent.
  claim if result.is_empty() and barrier.is_still() { planner.is_settled(barrier) }

  // An order that's long enough, or that closes its gate, is never held back.
  claim every gate in 0..barrier.gates.size {
    if barrier.next_target(gate) is some(target) and target <= far_enough(barrier, gate) {
      result.has(gate)
    }
  }

  // A gate only waits for room while a neighbor that's in its way is moving or ready.
  claim every gate in 0..barrier.gates.size {
    if barrier.next_target(gate) is not none and not result.has(gate) {
      is_making_room(barrier, result, gate, gate - 1)
        or is_making_room(barrier, result, gate, gate + 1)
    }
  }

  // And then it always does.
  claim every gate in result {
    not is_making_room(barrier, result, gate, gate - 1)
      and not is_making_room(barrier, result, gate, gate + 1)
  }

  // The harm is a start that a little patience would have saved. An order is only too short if it
  // still would be once every moving or ready neighbor had arrived.
  claim every gate in result {
    barrier.next_target(gate) is some(target)
      and (target <= far_enough(barrier, gate)
        or keeps_order_short(barrier, result, gate, gate - 1)
        or keeps_order_short(barrier, result, gate, gate + 1))
  }

  movable = movable_gates(barrier)

  // This is only for speed. No order is shorter than 1 cm, so at that setting no gate waits, and
  // searching for one that does would slow a large drill by 20 to 40%.
  if movable.is_empty() or barrier.site.shortest_order_cm == 1 { return movable }

  is_going = moving_or_ready(barrier, planner.lowest_openings(barrier))
  movable.filter(gate => is_going[gate])
}

// The highest target of an order that isn't too short.
spec fn far_enough(barrier: Barrier, gate: Size) -> Int {
  max(0, barrier.gates[gate].span.high - barrier.site.shortest_order_cm)
}

// What the claims mean by "in the way". It checks `is_in_the_way`, so it mustn't share its sums.
spec fn keeps_from_order_and_plan(barrier: Barrier, gate: Size, neighbor: Size) -> Bool {
  limit = barrier.gates[neighbor].span.high - barrier.site.allowed_cm(min(gate, neighbor))
  limit > far_enough(barrier, gate) and limit > planner.lowest_openings(barrier)[gate]
}

spec fn is_making_room(barrier: Barrier, ready: [Size], gate: Size, neighbor: Int) -> Bool {
  barrier.gates.get(neighbor) is some(other)
    and keeps_from_order_and_plan(barrier, gate, neighbor)
    and (other.phase is :starting | :running or ready.has(neighbor))
}

// Waiting for this neighbor wouldn't give a gate a long enough order, whatever the plan is.
spec fn keeps_order_short(barrier: Barrier, ready: [Size], gate: Size, neighbor: Int) -> Bool {
  barrier.still_rules_out(gate, neighbor, far_enough(barrier, gate)) and not ready.has(neighbor)
}

// Returns, for each gate, whether it's moving or ready. No two gates yield to each other, so every
// chain of them runs one way along the row, and a pass in each direction settles them all.
fn moving_or_ready(barrier: Barrier, plan: [Cm]) -> List<Bool> {
  require plan.size == barrier.gates.size
  claim result.size == barrier.gates.size
  claim every gate, goes in result {
    goes
      == (is_moving_or_movable(barrier, gate)
        and not waits_for(barrier, plan, result, gate, gate - 1)
        and not waits_for(barrier, plan, result, gate, gate + 1))
  }

  var is_going = List.filled_by(barrier.gates.size, gate => is_moving_or_movable(barrier, gate))
  for gate in 1..is_going.size {
    invariant every at, goes in is_going {
      goes
        == (is_moving_or_movable(barrier, at)
          and not (at < gate and waits_for(barrier, plan, is_going, at, at - 1)))
    }

    if is_going[gate - 1] and yields_to(barrier, plan, gate, gate - 1) { is_going[gate] = false }
  }

  for gate in reverse 0..is_going.size - 1 {
    invariant every at, goes in is_going {
      goes
        == (is_moving_or_movable(barrier, at)
          and not waits_for(barrier, plan, is_going, at, at - 1)
          and not (at >= gate and waits_for(barrier, plan, is_going, at, at + 1)))
    }

    if is_going[gate + 1] and yields_to(barrier, plan, gate, gate + 1) { is_going[gate] = false }
  }

  is_going
}

fn is_moving_or_movable(barrier: Barrier, gate: Size) -> Bool {
  barrier.gates[gate].phase is :starting | :running or barrier.next_target(gate) is not none
}

spec fn waits_for(
  barrier: Barrier,
  plan: [Cm],
  is_going: [Bool],
  gate: Size,
  neighbor: Int,
) -> Bool {
  is_going.get(neighbor) == true and yields_to(barrier, plan, gate, neighbor)
}

// Returns whether a gate has to wait while this neighbor is moving or ready.
fn yields_to(barrier: Barrier, plan: [Cm], gate: Size, neighbor: Size) -> Bool {
  is_in_the_way(barrier, plan, gate, neighbor)
    and not (is_in_the_way(barrier, plan, neighbor, gate) and goes_first(barrier, gate, neighbor))
}

// The more open gate has the longer order. In a level row, every other gate goes at once.
fn goes_first(barrier: Barrier, gate: Size, neighbor: Size) -> Bool {
  lead_cm = barrier.gates[gate].span.high - barrier.gates[neighbor].span.high
  lead_cm > 0 or (lead_cm == 0 and gate % 2 == 0)
}

// Returns whether this neighbor keeps a resting gate both from the shortest order and from the
// plan.
fn is_in_the_way(barrier: Barrier, plan: [Cm], gate: Size, neighbor: Size) -> Bool {
  if barrier.gates[gate].phase is not :resting { return false }
  lowest = barrier.lowest_beside(gate, neighbor, :now)
  lowest > barrier.shortest_order_target(gate) and lowest > plan[gate]
}

// Returns the gates that could safely go down now, however little, in row order.
pub fn movable_gates(barrier: Barrier) -> List<Size> {
  claim every gate in 0..barrier.gates.size {
    if barrier.next_target(gate) is not none { result.has(gate) }
  }

  claim every gate in result {
    gate < barrier.gates.size and barrier.next_target(gate) is not none
  }

  claim every gate in result { result.count(each => each == gate) == 1 }

  var movable = List<Size>()
  for gate in 0..barrier.gates.size {
    if barrier.next_target(gate) is not none { movable.push(gate) }
  }

  movable
}
