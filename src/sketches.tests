// Generated drills, which the tests of several modules share. A sketch stands for any drill that a
// file could describe, on a small scale, and answers questions about it without the program's help.
import random
import ./drill { Drill, Fault }
import ./drill_clock { DrillClock, Turns }
import ./gates { Gates }
import ./samples { drill_with, jam, silence }
import ./simulator { Instruments, Measurements, Simulator }
import ./site { Cm, Drive, Gate, Site }
import ./timeline { Event, Timeline }
import ./worker { Closure, Outcome }

pub type Few = Int where 1 <= it <= 40
pub type UpTo100 = Int where 0 <= it <= 100
pub type Seconds = Int where 1 <= it <= 200
pub type WaterSecond = Int where 1 <= it <= 600
pub type SensorWait = Int where 0 <= it <= 300

pub type Jams = List<UpTo100> where it.size <= 3

pub data DriveSketch {
  speed: Few,
  start_seconds: Seconds,
  run_kw: Few,
  extra_kw: Few,
  jams_at: Jams,
}

pub data SilenceSketch { from: UpTo100, seconds: Seconds? }

pub type Silences = List<SilenceSketch> where it.size <= 3

pub data GateSketch {
  rise: Int,  // decides how the next gate's opening differs from this one's
  allowed_cm: Few?,
  main: DriveSketch,
  backup: DriveSketch?,
  silences: Silences,
}

pub type GateSketches = List<GateSketch> where 1 <= it.size <= 6

pub data DrillSketch {
  gates: GateSketches,
  max_difference_cm: Few,
  step_cm: Few,
  shortest_cm: Few?,  // none for 1 cm, and a whole step if it's longer than that
  spare_kw: UpTo100,  // above what the largest motor needs to start
  patience_seconds: UpTo100,
  sensor_wait_seconds: SensorWait,
  water_second: WaterSecond,
  fault_order: u64,  // the seed that shuffles the faults
}

// The sketches that Stet generates try the ends of each range, but seldom have one fault meet
// another. These do.
pub fn busy(seed: Int) -> DrillSketch {
  var rng = random.new(u64(seed))
  DrillSketch {
    gates: List.filled_by(rng.between(2, 6), _ => busy_gate(edit rng)),
    max_difference_cm: rng.between(1, 40),
    step_cm: rng.between(5, 40),
    shortest_cm: none,
    spare_kw: rng.between(0, 100),
    patience_seconds: rng.between(0, 10),
    water_second: rng.between(1, 600),
    fault_order: rng.next(),
    sensor_wait_seconds: if rng.chance(0.2) { 0 } else { rng.between(1, 150) },
  }
}

// A busy drill at a site that sets a shortest order.
pub fn sparing(seed: Int) -> DrillSketch {
  DrillSketch { ..busy(seed), shortest_cm: 2 + seed % 29 }
}

// A site with a shortest order and little power, whose sensors come back while gates wait for that.
pub fn flickering(seed: Int) -> DrillSketch {
  var rng = random.new(u64(seed))
  gates = List.filled_by(6, _ => GateSketch {
    rise: rng.between(-3, 3),
    allowed_cm: none,
    main: DriveSketch {
      speed: rng.between(3, 40),
      start_seconds: rng.between(1, 8),
      run_kw: 1,
      extra_kw: 40,
      jams_at: [],
    },
    backup: none,
    silences: List.filled_by(rng.between(0, 3), _ => SilenceSketch {
      from: rng.between(0, 100),
      seconds: rng.between(1, 50),
    }),
  })

  DrillSketch {
    ..busy(seed),
    gates,
    max_difference_cm: 15,
    step_cm: 12,
    shortest_cm: rng.between(6, 12),
    spare_kw: 5,
  }
}

fn busy_gate(edit rng: random.Rng) -> GateSketch {
  GateSketch {
    rise: rng.between(-40, 40),
    allowed_cm: if rng.chance(0.5) { rng.between(1, 40) } else { none },
    main: busy_drive(edit rng),
    backup: if rng.chance(0.8) { busy_drive(edit rng) } else { none },
    silences: List.filled_by(fault_count(edit rng), _ => SilenceSketch {
      from: rng.between(0, 100),
      seconds: if rng.chance(0.8) { rng.between(1, 200) } else { none },
    }),
  }
}

fn busy_drive(edit rng: random.Rng) -> DriveSketch {
  longest_start = if rng.chance(0.1) { 200 } else { 5 }
  DriveSketch {
    speed: rng.between(1, 40),
    start_seconds: rng.between(1, longest_start),
    run_kw: rng.between(1, 40),
    extra_kw: rng.between(1, 40),
    jams_at: List.filled_by(fault_count(edit rng), _ => rng.between(0, 60)),
  }
}

fn fault_count(edit rng: random.Rng) -> Int {
  if rng.chance(0.35) { rng.between(1, 3) } else { 0 }
}

pub fn DrillSketch.drill(self) -> Drill { drill_with(@site(), @faults(), @water_second) }

pub fn DrillSketch.allowed_cm(self, left: Size) -> Int {
  @gates[left].allowed_cm else @max_difference_cm
}

pub fn DriveSketch.reaches(self, opening: Int) -> Bool { @jams_at.all(jam_cm => jam_cm <= opening) }

pub fn GateSketch.reaches(self, opening: Int) -> Bool {
  @main.reaches(opening) or (@backup?.reaches(opening) else false)
}

pub fn GateSketch.is_silent_at(self, second: Int) -> Bool {
  @silences.any(quiet => match quiet.seconds {
    some(seconds) => quiet.from <= second < quiet.from + seconds
    none => quiet.from <= second
  })
}

fn DriveSketch.drive(self) -> Drive {
  Drive {
    cm_per_minute: @speed * 7,
    start_kw: @run_kw + @extra_kw - 1,
    start_seconds: @start_seconds,
    run_kw: @run_kw,
  }
}

fn DrillSketch.site(self) -> Site {
  var gates = List<Gate>(), opening = 50, largest_kw = 1
  for at, sketch in @gates {
    backup = sketch.backup?.drive()
    gates.push(Gate {
      name: "G{at}",
      opening_cm: opening,
      main: sketch.main.drive(),
      backup,
      max_difference_to_next_cm: if at + 1 < @gates.size { sketch.allowed_cm } else { none },
    })

    opening = max(0, opening + sketch.rise % (@allowed_cm(at) + 1))
    largest_kw = max(largest_kw, max(sketch.main.drive().start_kw, backup?.start_kw else 0))
  }

  Site {
    available_kw: largest_kw + @spare_kw,
    max_difference_cm: @max_difference_cm,
    step_cm: @step_cm,
    shortest_order_cm: min(@shortest_cm else 1, @step_cm),
    patience_seconds: @patience_seconds,
    sensor_wait_seconds: @sensor_wait_seconds,
    gates,
  }
}

fn DrillSketch.faults(self) -> List<Fault> {
  var faults = List<Fault>()
  for at, sketch in @gates {
    for cm in sketch.main.jams_at { faults.push(jam("G{at}", :main, cm)) }
    if sketch.backup is some(backup) {
      for cm in backup.jams_at { faults.push(jam("G{at}", :backup, cm)) }
    }

    for quiet in sketch.silences {
      faults.push(silence("G{at}", quiet.from, quiet.seconds.map(seconds => quiet.from + seconds)))
    }
  }

  var rng = random.new(@fault_order)
  rng.shuffle(edit faults)
  faults
}

// An event of the timeline, and where the gates really were at the time.
pub data Entry { second: Int, event: Event, real_cm: List<Cm> }

pub data Trial { outcome: Outcome, real: Measurements, entries: List<Entry>, ended_at: Int }

port Audit {
  entries() -> List<Entry>
}

shared type Auditor { seen: List<Entry> = [] }

Auditor is Timeline {
  fn record(edit self, take event: Event) {
    real_cm = Instruments.measurements().openings_cm
    @seen.push(Entry { second: drill_clock.now(), event, real_cm })
  }
}

Auditor is Audit {
  fn entries(self) -> List<Entry> { @seen }
}

pub fn DrillSketch.run(self, closure: Closure) -> Trial {
  exercise = @drill()
  with DrillClock = Turns() {
    with Gates, Instruments = Simulator(exercise) {
      with Timeline, Audit = Auditor {} {
        outcome = worker.close_gates(exercise.barrier, exercise.water, closure)
        Trial {
          outcome,
          real: Instruments.measurements(),
          entries: Audit.entries(),
          ended_at: drill_clock.now(),
        }
      }
    }
  }
}

// Returns the real openings when the water arrived, which may be after the drill has ended.
pub fn Trial.open_to_water(self, water_second: Int) -> List<Cm> {
  arrivals = @entries.filter(entry => entry.event is :water_arrived)
  if @ended_at < water_second {
    expect arrivals.is_empty()
    return @real.openings_cm
  }

  expect arrivals.map(entry => entry.second) == [water_second]
  arrivals[0].real_cm
}
