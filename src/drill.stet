// Reads a drill file, and refuses one that can't be run safely.
import json { Json }
import unicode
import ./site { Amount, Cm, Drive, Name, Positive, Role, Site }

pub data Water { level_cm: Amount, arrives_at_second: Positive }

// This drive can't take its gate below `at_cm`.
pub data Jam { gate: Name, drive: Role, at_cm: Cm }

// This gate's sensor says nothing from one second until just before another, or for good.
pub data Silence { gate: Name, from_second: Amount, until_second: Amount? = none }
  where from_second < (until_second else from_second + 1),
    "until_second has to be after from_second"

pub type Fault = jam(Jam) | silence(Silence)

pub Fault is Json { tag = :member("type") }

pub fn Fault.gate(self) -> Str {
  match self {
    :jam(jam) => jam.gate
    :silence(silence) => silence.gate
  }
}

// The faults are for the simulator alone. The worker has to find them out.
pub data Drill { water: Water, barrier: Site, faults: List<Fault> = [] }

Drill is Json

pub data Invalid { message: Text }

pub fn parse(source: [u8]) -> Drill {
  // A drill begins safe, and has no motor that would wait for power forever.
  claim if succeeds { result.barrier.first_uneven_pair() is none }
  claim if succeeds { can_start_every_drive(result.barrier) }

  drill = json.decode_strict<Drill>(source) catch e { fail Invalid { message: "{e}" } }
  check_names(drill.barrier)
  check_power(drill.barrier)
  check_differences(drill.barrier)
  for fault in drill.faults { check_fault(drill.barrier, fault) }
  drill
}

spec fn can_start_every_drive(barrier: Site) -> Bool {
  every gate in barrier.gates {
    gate.main.start_kw <= barrier.available_kw
      and (gate.backup?.start_kw else 0) <= barrier.available_kw
  }
}

fn check_names(barrier: Site) {
  var names = Set<Text>()
  for gate in barrier.gates {
    as_read = unicode.nfc(unicode.trim(gate.name))
    if not names.add(as_read) { fail Invalid { message: "two gates are named {gate.name}" } }
  }
}

fn check_power(barrier: Site) {
  for gate in barrier.gates {
    check_drive(barrier, "{gate.name}'s main drive", gate.main)
    if gate.backup is some(backup) { check_drive(barrier, "{gate.name}'s backup drive", backup) }
  }
}

fn check_drive(barrier: Site, title: Str, drive: Drive) {
  if drive.start_kw > barrier.available_kw {
    fail Invalid {
      message: "{title} needs {drive.start_kw} kW to start, but only {barrier.available_kw} kW is available",
    }
  }
}

fn check_differences(barrier: Site) {
  if barrier.gates.last() is some(last) and last.max_difference_to_next_cm is not none {
    fail Invalid {
      message: "{last.name} is the last gate, so it can't have max_difference_to_next_cm",
    }
  }

  left = barrier.first_uneven_pair() else return
  pair = "{barrier.gates[left].name} and {barrier.gates[left + 1].name}"
  fail Invalid { message: "{pair} begin more than {barrier.allowed_cm(left)} cm apart" }
}

fn check_fault(barrier: Site, fault: Fault) {
  match fault {
    :jam(jam) => if barrier.gates[gate_named(barrier, jam.gate)].drive(jam.drive) is none {
      fail Invalid { message: "{jam.gate} has no backup drive to jam" }
    }
    :silence(silence) => _ = gate_named(barrier, silence.gate)
  }
}

fn gate_named(barrier: Site, name: Str) -> Size {
  barrier.find_gate(name) else fail Invalid { message: "a fault names {name}, which isn't a gate" }
}
