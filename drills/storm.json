{
  "water": {"level_cm": 320, "arrives_at_second": 900},
  "barrier": {
    "available_kw": 320,
    "max_difference_cm": 60,
    "step_cm": 50,
    "gates": [
      {"name": "North", "opening_cm": 400,
       "main": {"cm_per_minute": 120, "start_kw": 150, "start_seconds": 3, "run_kw": 55},
       "backup": {"cm_per_minute": 45, "start_kw": 70, "start_seconds": 5, "run_kw": 30}},
      {"name": "Harbor", "opening_cm": 400,
       "main": {"cm_per_minute": 120, "start_kw": 150, "start_seconds": 3, "run_kw": 55},
       "backup": {"cm_per_minute": 45, "start_kw": 70, "start_seconds": 5, "run_kw": 30}},
      {"name": "Channel 1", "opening_cm": 400,
       "main": {"cm_per_minute": 90, "start_kw": 150, "start_seconds": 3, "run_kw": 55},
       "backup": {"cm_per_minute": 45, "start_kw": 70, "start_seconds": 5, "run_kw": 30}},
      {"name": "Channel 2", "opening_cm": 400,
       "main": {"cm_per_minute": 90, "start_kw": 150, "start_seconds": 3, "run_kw": 55},
       "backup": {"cm_per_minute": 45, "start_kw": 70, "start_seconds": 5, "run_kw": 30}},
      {"name": "Marsh", "opening_cm": 400,
       "main": {"cm_per_minute": 120, "start_kw": 150, "start_seconds": 3, "run_kw": 55},
       "backup": {"cm_per_minute": 45, "start_kw": 70, "start_seconds": 5, "run_kw": 30}},
      {"name": "South", "opening_cm": 400,
       "main": {"cm_per_minute": 120, "start_kw": 150, "start_seconds": 3, "run_kw": 55},
       "backup": {"cm_per_minute": 45, "start_kw": 70, "start_seconds": 5, "run_kw": 30}}
    ]
  },
  "faults": [
    {"type": "jam", "gate": "Harbor", "drive": "main", "at_cm": 270},
    {"type": "jam", "gate": "Harbor", "drive": "backup", "at_cm": 130},
    {"type": "silence", "gate": "South", "from_second": 100, "until_second": 330}
  ]
}
