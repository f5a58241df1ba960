// The barrier as it's built: its gates, their drives and the limits on moving them.
import json { Json }

// The upper bound is far beyond any real barrier. It's there so that no sum or product overflows.
pub type Amount = Int where 0 <= it <= 1_000_000_000
pub type Positive = Int where 1 <= it <= 1_000_000_000

// The height of the gap under a gate. A gate is closed at 0.
pub type Cm = Amount

// A motor draws `start_kw` for `start_seconds`, and then moves its gate and draws `run_kw`.
pub data Drive {
  cm_per_minute: Positive,
  start_kw: Positive,
  start_seconds: Positive,
  run_kw: Positive,
} where run_kw <= start_kw, "run_kw can't be more than start_kw"

// Returns how long this drive takes to start and then move its gate that far.
pub fn Drive.seconds_to_travel(self, distance: Cm) -> Int {
  // That's enough for a sound drive, and a second less isn't.
  claim (result - @start_seconds) * @cm_per_minute >= distance * 60
  claim (result - @start_seconds - 1) * @cm_per_minute < distance * 60

  @start_seconds + (distance * 60).ceil_div(@cm_per_minute)
}

pub type Role = main | backup

pub type Name = Text where is_printable(it), "can't be blank or have control characters"

fn is_printable(text: Str) -> Bool {
  not text.is_blank() and not text.char_list().any(letter => letter.is_unsafe_to_print())
}

pub data Gate {
  name: Name,
  opening_cm: Cm,  // when the drill begins
  main: Drive,
  backup: Drive? = none,
  max_difference_to_next_cm: Positive? = none,
}

pub fn Gate.drive(self, role: Role) -> Drive? {
  match role {
    :main => @main
    :backup => @backup
  }
}

pub type Row = List<Gate> where it.size > 0, "needs at least one gate"

pub type WaitSeconds = Int where 0 <= it <= 86_400

pub data Site {
  available_kw: Positive,
  max_difference_cm: Positive,
  step_cm: Positive,  // the longest movement that one order may ask for
  shortest_order_cm: Positive = 1,  // a shorter order waits, but only if room is coming
  patience_seconds: Amount = 5,  // how far a gate may fall behind before its motor is stopped
  sensor_wait_seconds: WaitSeconds = 300,  // the least that a silent sensor is waited for
  gates: Row,
} where shortest_order_cm <= step_cm, "shortest_order_cm can't be more than step_cm"

pub Site is Json

// Returns how far apart the gate at `left` and the next one may be.
pub fn Site.allowed_cm(self, left: Size) -> Positive {
  require left < @gates.size

  @gates[left].max_difference_to_next_cm else @max_difference_cm
}

pub fn Site.find_gate(self, name: Str) -> Size? { @gates.find_where(gate => gate.name == name) }

// Returns the first gate that begins too far from the next one.
pub fn Site.first_uneven_pair(self) -> Size? {
  for right in 1..@gates.size {
    left = right - 1
    if (@gates[left].opening_cm - @gates[right].opening_cm).abs() > @allowed_cm(left) {
      return left
    }
  }

  none
}
