// The one Barrier that all of a drill's tasks share.
import ./barrier { Barrier }

pub shared port Control = Barrier {
  snapshot,
  state,
  patience_seconds,
  unreported_gates,
  start,
  motor_running,
  motor_stopped,
  report,
}
