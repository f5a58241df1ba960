// Decides in which order the ready gates get power, in a stage or rolling.
import ./barrier { Barrier, GateState }
import ./readiness { ready_gates }
import ./site { Cm }

// Returns the ready gates, in the order in which they get power. The longest movements go first, so
// that the others don't end up waiting for one that started late.
pub fn next_stage(barrier: Barrier) -> List<Size> {
  claim every gate in ready_gates(barrier) { result.has(gate) }
  claim every gate in result { ready_gates(barrier).has(gate) }

  ready_gates(barrier).sorted_by(gate => -seconds_needed(barrier, gate))
}

fn seconds_needed(barrier: Barrier, gate: Size) -> Int {
  target = barrier.next_target(gate) else panic("only a gate that can move is in a stage")
  seconds_to_reach(barrier.gates[gate], target)
}

fn seconds_to_reach(state: GateState, opening: Cm) -> Int {
  state.drive.seconds_to_travel(state.span.high - opening)
}

// Returns the gates that a rolling closure starts now, in order. Power is offered first to those
// that need the longest to reach the plan, and one whose motor doesn't fit is passed over.
pub fn next_starts(barrier: Barrier, plan: [Cm]) -> List<Size> {
  claim every gate in result { ready_gates(barrier).has(gate) }
  claim every gate in result { result.count(each => each == gate) == 1 }

  // They all fit, and no ready gate is left waiting whose motor could start on what they leave.
  claim kw_left(barrier, result) >= 0
  claim every gate, state in barrier.gates {
    if ready_gates(barrier).has(gate) and not result.has(gate) {
      state.drive.start_kw > kw_left(barrier, result)
    }
  }

  ready = ready_gates(barrier)
  queue = ready.sorted_by(gate => -seconds_to_reach(barrier.gates[gate], plan[gate]))
  var starts = List<Size>(), free_kw = barrier.free_kw()
  for at, gate in queue {
    invariant free_kw == kw_left(barrier, starts)
    invariant every started: Size {
      starts.count(each => each == started) <= queue[..at].count(each => each == started)
    }

    invariant every offered in queue[..at] {
      starts.has(offered) or barrier.gates[offered].drive.start_kw > free_kw
    }

    start_kw = barrier.gates[gate].drive.start_kw
    if start_kw <= free_kw {
      starts.push(gate)
      free_kw -= start_kw
    }
  }

  starts
}

spec fn kw_left(barrier: Barrier, starts: [Size]) -> Int {
  barrier.free_kw() - starts.sum(gate => barrier.gates.get(gate)?.drive.start_kw else 0)
}
