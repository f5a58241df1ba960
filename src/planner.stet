// The plan, which says how far the gates can go in the end, and the proofs that they get there.
import ./barrier { Barrier, GateState }
import ./site { Cm }

// Returns how far down each gate may still go, given the gates that are stuck or silent.
pub fn lowest_openings(barrier: Barrier) -> List<Cm> {
  claim result.size == barrier.gates.size
  claim every gate, state in barrier.gates {
    if is_stuck_or_silent(state) {
      result[gate] == state.span.high
    } else {
      result[gate] <= state.span.high
    }
  }

  claim every left in 0..result.size - 1 {
    (result[left] - result[left + 1]).abs() <= barrier.site.allowed_cm(left)
  }

  // No gate is left open unless it's held, or one centimeter more would be too far from a neighbor.
  claim every gate, lowest in result {
    lowest == 0
      or is_stuck_or_silent(barrier.gates[gate])
      or hangs_from_neighbor(barrier, result, gate)
  }

  var lowest: List<Cm> =
    barrier.gates.map(state => if state.is_held() { state.span.high } else { 0 })

  for left in 0..lowest.size - 1 {
    invariant every done in 0..left {
      lowest[done] - lowest[done + 1] <= barrier.site.allowed_cm(done)
    }

    lowest[left + 1] = max(lowest[left + 1], lowest[left] - barrier.site.allowed_cm(left))
  }

  for left in reverse 0..lowest.size - 1 {
    invariant every at in 0..lowest.size - 1 {
      lowest[at] - lowest[at + 1] <= barrier.site.allowed_cm(at)
    }

    lowest[left] = max(lowest[left], lowest[left + 1] - barrier.site.allowed_cm(left))
  }

  lowest
}

spec fn is_stuck_or_silent(state: GateState) -> Bool { state.phase is :stuck | :unreported }

spec fn hangs_from_neighbor(barrier: Barrier, openings: [Cm], gate: Size) -> Bool {
  (gate > 0 and openings[gate] == openings[gate - 1] - barrier.site.allowed_cm(gate - 1))
    or (gate + 1 < openings.size
      and openings[gate] == openings[gate + 1] - barrier.site.allowed_cm(gate))
}

// The orders don't use the plan, but they never take a gate below it.
pub proof fn no_order_passes_the_plan(barrier: Barrier, gate: Size) {
  require gate < barrier.gates.size
  claim if barrier.next_target(gate) is some(target) { target >= lowest_openings(barrier)[gate] }
}

// Nor do they run out before every gate has reached it.
pub proof fn orders_end_at_the_plan(barrier: Barrier) {
  claim if is_settled(barrier) { lowest_openings(barrier) == widest_openings(barrier) }

  if not is_settled(barrier) { return }
  prove every gate, state in barrier.gates {
    lowest_openings(barrier)[gate] >= state.span.high
  } by {
    no_safe_ending_is_lower(barrier, lowest_openings(barrier), gate)
  }
}

// With no gate stuck or silent, they only run out when the barrier is closed.
pub proof fn sound_gates_all_close(barrier: Barrier) {
  require every state in barrier.gates { not is_stuck_or_silent(state) }
  claim if is_settled(barrier) {
    every state in barrier.gates { state.span.high == 0 }
  }

  if is_settled(barrier) {
    prove every gate, state in barrier.gates { state.span.high == 0 } by {
      no_safe_ending_is_lower(barrier, List.filled(barrier.gates.size, 0), gate)
    }
  }
}

// The harm is a gate that's left more open than it had to be. Once the orders run out, any openings
// that keep neighbors close, and leave stuck and silent gates alone, are at least as wide.
pub proof fn no_safe_ending_is_lower(barrier: Barrier, openings: [Cm], gate: Size) {
  require is_settled(barrier), gate < barrier.gates.size, openings.size == barrier.gates.size
  require every left in 0..openings.size - 1 {
    (openings[left] - openings[left + 1]).abs() <= barrier.site.allowed_cm(left)
  }

  require every at, state in barrier.gates {
    if is_stuck_or_silent(state) { openings[at] >= state.span.high }
  }

  claim openings[gate] >= barrier.gates[gate].span.high
  decreases 1_000_000_000 - barrier.gates[gate].span.high

  // An open gate hangs from a higher neighbor, and so on up to one that's stuck or silent.
  high = barrier.gates[gate].span.high
  if gate > 0 and barrier.gates[gate - 1].span.high > high {
    no_safe_ending_is_lower(barrier, openings, gate - 1)
  }

  if gate + 1 < openings.size and barrier.gates[gate + 1].span.high > high {
    no_safe_ending_is_lower(barrier, openings, gate + 1)
  }
}

// Where the gates end up doesn't depend on the order in which they moved, if none is silent, and
// neither closure took a gate below where it stuck in the other.
pub proof fn closures_end_alike(one: Barrier, other: Barrier, gate: Size) {
  require one.site == other.site, gate < one.gates.size, is_settled(one), is_settled(other)
  require is_only_held_by_shared_jams(one, other), is_only_held_by_shared_jams(other, one)
  claim one.gates[gate].span == other.gates[gate].span

  no_safe_ending_is_lower(one, widest_openings(other), gate)
  no_safe_ending_is_lower(other, widest_openings(one), gate)
}

spec fn is_only_held_by_shared_jams(one: Barrier, other: Barrier) -> Bool {
  one.gates.size == other.gates.size and every gate, state in one.gates {
    state.phase is not :unreported
      and (state.phase is not :stuck or other.gates[gate].span.high >= state.span.high)
  }
}

// Every motor is off, and no gate can be given an order.
pub spec fn is_settled(barrier: Barrier) -> Bool {
  barrier.is_still() and every gate in 0..barrier.gates.size { barrier.next_target(gate) is none }
}

pub spec fn widest_openings(barrier: Barrier) -> [Cm] { barrier.gates.map(gate => gate.span.high) }
