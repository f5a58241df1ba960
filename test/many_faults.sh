#!/bin/sh
# Runs $PROGRAM on 1,000 gates that each have many faults. A drill here should take a few seconds.
set -eu

# Runs a day's drill, in which each gate has a fault for every number from 1 to $1. $2 is the rest
# of that fault, with & for the number, and $3 is the state that every gate has to end in. A sensor
# has the longest wait that a file may give. $option chooses the closure.
expect_quick_drill() {
  drive='{"cm_per_minute": 60, "start_kw": 50, "start_seconds": 2, "run_kw": 20}'
  gates=$(seq 1000 | sed "s/.*/{\"name\": \"G&\", \"opening_cm\": 1000, \"main\": $drive}/" | paste -sd,)
  faults=$(for gate in $(seq 1000); do seq "$1" | sed "s/.*/{\"gate\": \"G$gate\", $2}/"; done | paste -sd,)
  cat > drill.json <<END
{"water": {"level_cm": 300, "arrives_at_second": 86400},
 "barrier": {"available_kw": 50000, "max_difference_cm": 30, "step_cm": 1,
             "sensor_wait_seconds": 86400, "gates": [$gates]},
 "faults": [$faults]}
END

  code=0
  timeout 60 "$PROGRAM" $option drill.json > out || code=$?
  [ "$code" = 1 ] || { echo "$option $2: expected exit code 1, but got $code (124 is a timeout)"; exit 1; }
  [ "$(grep -c "$3\$" out)" = 1000 ] || { echo "$option $2: expected every gate to end as '$3'"; exit 1; }
}

for option in "" --rolling; do
  expect_quick_drill 10 '"type": "silence", "from_second": &' 'sensor silent, really at 999 cm'
  grep -qx '1440:08  The wait for silent sensors is over.' out || { echo "expected a day's wait from 0:08"; exit 1; }
  expect_quick_drill 50 '"type": "jam", "drive": "main", "at_cm": &' stuck
done
