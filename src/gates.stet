// All that the worker can do to the gates, or learn about them.
import ./barrier { Order }
import ./site { Cm }

pub port Gates {
  // Starts a gate's motor. The drive stops the gate at the order's end, even if nobody is watching.
  start(take order: Order)

  // Switches a gate's motor off.
  stop(gate: Size)

  // Returns a gate's opening, or none if its sensor is silent.
  position(gate: Size) -> Cm?
}
