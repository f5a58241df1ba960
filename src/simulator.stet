// The simulated gates. They obey any order, and measure what really happens, so that the worker's
// rules can be judged by something that shares none of its bookkeeping.
import ./barrier { Order }
import ./drill { Drill, Fault }
import ./drill_clock
import ./gates { Gates }
import ./site { Cm, Drive, Role, Site }

// What really happened, for the report. The worker never sees it.
pub data Measurements {
  openings_cm: List<Cm>,
  widest_differences_cm: List<Int>,  // between each gate and the next
  peak_kw: Int = 0,
}

pub port Instruments {
  measurements() -> Measurements
}

type Motor { drive: Drive, started_at: Size, from: Cm, to: Cm }

fn Motor.seconds_running(self, second: Size) -> Int { second - @started_at - @drive.start_seconds }

fn Motor.opening(self, second: Size) -> Cm {
  traveled = max(0, @seconds_running(second)) * @drive.cm_per_minute / 60
  max(@to, @from - traveled)
}

fn Motor.draw_kw(self, second: Size) -> Int {
  if @seconds_running(second) < 0 { @drive.start_kw } else { @drive.run_kw }
}

pub shared type Simulator {
  site: Site,
  faults_by_gate: List<List<Fault>>,
  motors: List<Motor?>,
  measured: Measurements,
  second: Size = 0,
}

pub fn Simulator.new(exercise: Drill) -> Simulator {
  // Each gate gets all the faults that name it, and no others.
  claim every at, gate in exercise.barrier.gates {
    every fault: Fault {
      result.faults_by_gate[at].has(fault)
        == (exercise.faults.has(fault) and fault.gate() == gate.name)
    }
  }

  row = exercise.barrier.gates
  var measured = Measurements {
    openings_cm: row.map(gate => gate.opening_cm),
    widest_differences_cm: List.filled(row.size - 1, 0),
  }

  measured.note_differences()
  Simulator {
    site: exercise.barrier,
    faults_by_gate: row.map(gate => exercise.faults.filter(fault => fault.gate() == gate.name)),
    motors: List.filled(row.size, none),
    measured,
  }
}

fn Measurements.note_differences(edit self) {
  for left, edit widest in @widest_differences_cm {
    widest = max(widest, (@openings_cm[left] - @openings_cm[left + 1]).abs())
  }
}

// Moves the gates on to the drill's time, measuring them at every second on the way.
fn Simulator.catch_up(edit self) {
  while @second < drill_clock.now() {
    @second += 1
    for gate, motor in @motors {
      if motor is some(running) { @measured.openings_cm[gate] = running.opening(@second) }
    }

    @measured.note_differences()
  }
}

// Returns the opening at which this drive jams, or 0 if it can close its gate.
fn Simulator.lowest_reach(self, gate: Size, role: Role) -> Cm {
  require gate < @faults_by_gate.size

  // It passes none of its jams, in whatever order they're listed, and nothing else stops it.
  claim every fault in @faults_by_gate[gate] {
    if fault is :jam(jam) and jam.drive == role { jam.at_cm <= result }
  }

  claim result == 0 or any fault in @faults_by_gate[gate] {
    fault is :jam(jam) and jam.drive == role and jam.at_cm == result
  }

  var lowest: Cm = 0
  for fault in @faults_by_gate[gate] {
    if fault is :jam(jam) and jam.drive == role { lowest = max(lowest, jam.at_cm) }
  }

  lowest
}

fn Simulator.is_silent(self, gate: Size) -> Bool {
  @faults_by_gate[gate].any(fault => {
    :silence(silence) = fault else return false
    has_ended = silence.until_second is some(until) and until <= @second
    silence.from_second <= @second and not has_ended
  })
}

pub Simulator is Gates {
  fn start(edit self, take order: Order) {
    @catch_up()
    if @motors[order.gate] is not none { panic("a motor was started twice") }
    drive = @site.gates[order.gate].drive(order.role) else panic("this gate has no such drive")
    from = @measured.openings_cm[order.gate]
    to = min(from, max(order.to, @lowest_reach(order.gate, order.role)))
    @motors[order.gate] = Motor { drive, started_at: @second, from, to }

    // The load only rises when a motor starts.
    load_kw = @motors.sum(motor => motor?.draw_kw(@second) else 0)
    @measured.peak_kw = max(@measured.peak_kw, load_kw)
  }

  fn stop(edit self, gate: Size) {
    @catch_up()
    @motors[gate] = none
  }

  fn position(edit self, gate: Size) -> Cm? {
    @catch_up()
    if @is_silent(gate) { none } else { @measured.openings_cm[gate] }
  }
}

pub Simulator is Instruments {
  fn measurements(edit self) -> Measurements {
    @catch_up()
    @measured
  }
}
