// Small barriers that the tests of several modules share.
import ./drill { Drill, Fault, Jam, Silence, Water }
import ./site { Amount, Cm, Drive, Gate, Role, Site }

// 1 cm a second.
pub const main_drive = Drive { cm_per_minute: 60, start_kw: 50, start_seconds: 2, run_kw: 20 }

// 1 cm every 2 seconds.
pub const backup_drive = Drive { cm_per_minute: 30, start_kw: 30, start_seconds: 3, run_kw: 10 }

// 2 cm a second.
const heavy_drive = Drive { cm_per_minute: 120, start_kw: 150, start_seconds: 3, run_kw: 55 }

// Gates named G1, G2 and so on, which move 20 cm at a time and may be 30 cm apart.
pub fn site_with(
  openings: [Cm],
  available_kw: Int = 1000,
  main: Drive = main_drive,
  backup: Drive? = backup_drive,
) -> Site {
  gates = List.filled_by(openings.size, at => Gate {
    name: "G{at + 1}",
    opening_cm: openings[at],
    main,
    backup,
  })

  Site { available_kw, max_difference_cm: 30, step_cm: 20, gates }
}

// The same with these names, and no backup drives.
pub fn site_named(names: [Str], openings: [Cm], available_kw: Int) -> Site {
  var site = site_with(openings, available_kw, backup: none)
  for at, edit gate in site.gates { gate.name = names[at] }
  site
}

// Heavy gates, with power for 20 starts. They move 50 cm at a time, which takes 28 seconds.
pub fn heavy_site(openings: [Cm]) -> Site {
  site = site_with(openings, available_kw: 3000, main: heavy_drive, backup: none)
  Site { ..site, max_difference_cm: 50, step_cm: 50 }
}

// A drill file for two gates. Only West has a backup drive.
pub const sample_file: Str = `
  {
    "water": {"level_cm": 300, "arrives_at_second": 120},
    "barrier": {
      "available_kw": 80, "max_difference_cm": 30, "step_cm": 20,
      "gates": [
        {"name": "West", "opening_cm": 60,
         "main": {"cm_per_minute": 60, "start_kw": 50, "start_seconds": 2, "run_kw": 20},
         "backup": {"cm_per_minute": 30, "start_kw": 30, "start_seconds": 3, "run_kw": 10}},
        {"name": "East", "opening_cm": 50,
         "main": {"cm_per_minute": 120, "start_kw": 60, "start_seconds": 2, "run_kw": 25}}
      ]
    }
  }
  `

pub fn drill_with(
  barrier: Site,
  faults: List<Fault> = [],
  arrives_at_second: Int = 600,
  level_cm: Int = 300,
) -> Drill {
  Drill { water: Water { level_cm, arrives_at_second }, barrier, faults }
}

pub fn jam(gate: Str, drive: Role, at_cm: Cm) -> Fault { :jam(Jam { gate, drive, at_cm }) }

pub fn silence(gate: Str, from_second: Amount, until_second: Amount? = none) -> Fault {
  :silence(Silence { gate, from_second, until_second })
}

// Returns the sample file, with these faults in JSON.
pub fn sample_file_with(faults: Str) -> Text {
  sample_file.replace(`"water"`, "\"faults\": [{faults}], \"water\"")
}

// Returns the sample file, with one more field of its barrier. The value is JSON, and may be one
// that no Site could hold.
pub fn sample_file_setting(field: Str, value: Str) -> Text {
  sample_file.replace(`"step_cm"`, "\"{field}\": {value}, \"step_cm\"")
}
