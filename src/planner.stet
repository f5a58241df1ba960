// Decides which gates move in each stage. Nothing here can make an unsafe order, since the barrier
// module chooses each target as the motor starts.
import ./barrier { Barrier }

// Returns the gates that can move now, in the order in which they get power. The longest movements
// go first, so that the others don't end up waiting for one that started late.
pub fn next_stage(barrier: Barrier) -> List<Size> {
  var movements = List<(Size, Int)>()
  for gate, state in barrier.gates {
    target = barrier.next_target(gate) else continue
    movements.push((gate, state.drive.seconds_to_travel(state.span.high - target)))
  }

  movements.sort_by(((_, seconds)) => -seconds)
  movements.map(((gate, _)) => gate)
}
