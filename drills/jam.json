{
  "water": {"level_cm": 300, "arrives_at_second": 180},
  "barrier": {
    "available_kw": 80,
    "max_difference_cm": 30,
    "step_cm": 20,
    "gates": [
      {"name": "West", "opening_cm": 60,
       "main": {"cm_per_minute": 60, "start_kw": 50, "start_seconds": 2, "run_kw": 20},
       "backup": {"cm_per_minute": 30, "start_kw": 30, "start_seconds": 3, "run_kw": 10}},
      {"name": "East", "opening_cm": 60,
       "main": {"cm_per_minute": 60, "start_kw": 50, "start_seconds": 2, "run_kw": 20}}
    ]
  },
  "faults": [
    {"type": "jam", "gate": "West", "drive": "main", "at_cm": 50},
    {"type": "jam", "gate": "West", "drive": "backup", "at_cm": 35}
  ]
}
