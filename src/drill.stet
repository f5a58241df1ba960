// Reads a drill file, and refuses one that can't be run safely.
import json { Json }
import ./site { Amount, Drive, Site }

pub data Water { level_cm: Amount, arrives_at_second: Amount }
pub data Drill { water: Water, barrier: Site }

Drill is Json

pub data Invalid { message: Text }

pub fn parse(source: [u8]) -> Drill {
  drill = json.decode_strict<Drill>(source) catch e { fail Invalid { message: "{e}" } }
  check_names(drill.barrier)
  check_power(drill.barrier)
  check_differences(drill.barrier)
  drill
}

fn check_names(barrier: Site) {
  var names = Set<Text>()
  for gate in barrier.gates {
    if not names.add(gate.name) { fail Invalid { message: "two gates are named {gate.name}" } }
  }
}

fn check_power(barrier: Site) {
  for gate in barrier.gates {
    check_drive(barrier, "{gate.name}'s main drive", gate.main)
    if gate.backup is some(backup) { check_drive(barrier, "{gate.name}'s backup drive", backup) }
  }
}

fn check_drive(barrier: Site, title: Str, drive: Drive) {
  if drive.start_kw > barrier.available_kw {
    fail Invalid {
      message: "{title} needs {drive.start_kw} kW to start, but only {barrier.available_kw} kW is available",
    }
  }
}

fn check_differences(barrier: Site) {
  if barrier.gates.last() is some(last) and last.max_difference_to_next_cm is not none {
    fail Invalid {
      message: "{last.name} is the last gate, so it can't have max_difference_to_next_cm",
    }
  }

  left = barrier.first_uneven_pair() else return
  pair = "{barrier.gates[left].name} and {barrier.gates[left + 1].name}"
  fail Invalid { message: "{pair} begin more than {barrier.allowed_cm(left)} cm apart" }
}
