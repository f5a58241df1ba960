// Decides which gates move in each stage, and how far they can go in the end. Nothing here can make
// an unsafe order, since the barrier module chooses each target as the motor starts.
import ./barrier { Barrier, GateState }
import ./site { Cm }

// Returns the gates that can move now, in the order in which they get power. The longest movements
// go first, so that the others don't end up waiting for one that started late.
pub fn next_stage(barrier: Barrier) -> List<Size> {
  claim every gate in 0..barrier.gates.size {
    if barrier.next_target(gate) is not none { result.has(gate) }
  }

  var movers = List<Size>()
  for gate in 0..barrier.gates.size {
    if barrier.next_target(gate) is not none { movers.push(gate) }
  }

  movers.sorted_by(gate => -seconds_needed(barrier, gate))
}

fn seconds_needed(barrier: Barrier, gate: Size) -> Int {
  target = barrier.next_target(gate) else panic("only a gate that can move is in a stage")
  state = barrier.gates[gate]
  state.drive.seconds_to_travel(state.span.high - target)
}

// Returns how far down each gate may still go, given the gates that are stuck or silent.
pub fn lowest_openings(barrier: Barrier) -> List<Cm> {
  claim result.size == barrier.gates.size
  claim every gate, state in barrier.gates {
    if is_stuck_or_silent(state) {
      result[gate] == state.span.high
    } else {
      result[gate] <= state.span.high
    }
  }

  claim every left in 0..result.size - 1 {
    (result[left] - result[left + 1]).abs() <= barrier.site.allowed_cm(left)
  }

  // No gate is left open unless it's held, or one centimeter more would be too far from a neighbor.
  claim every gate, lowest in result {
    lowest == 0
      or is_stuck_or_silent(barrier.gates[gate])
      or hangs_from_neighbor(barrier, result, gate)
  }

  var lowest: List<Cm> =
    barrier.gates.map(state => if state.is_held() { state.span.high } else { 0 })
  for left in 0..lowest.size - 1 {
    invariant every done in 0..left {
      lowest[done] - lowest[done + 1] <= barrier.site.allowed_cm(done)
    }

    lowest[left + 1] = max(lowest[left + 1], lowest[left] - barrier.site.allowed_cm(left))
  }

  for left in reverse 0..lowest.size - 1 {
    invariant every at in 0..lowest.size - 1 {
      lowest[at] - lowest[at + 1] <= barrier.site.allowed_cm(at)
    }

    lowest[left] = max(lowest[left], lowest[left + 1] - barrier.site.allowed_cm(left))
  }

  lowest
}

spec fn is_stuck_or_silent(state: GateState) -> Bool { state.phase is :stuck | :unreported }

spec fn hangs_from_neighbor(barrier: Barrier, openings: [Cm], gate: Size) -> Bool {
  (gate > 0 and openings[gate] == openings[gate - 1] - barrier.site.allowed_cm(gate - 1))
    or (gate + 1 < openings.size
      and openings[gate] == openings[gate + 1] - barrier.site.allowed_cm(gate))
}
