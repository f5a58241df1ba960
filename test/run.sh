#!/bin/sh
# Tests the output and exit codes of the built program, $PROGRAM. It runs in an empty folder.
set -eu

# Runs a command, saves what it prints in the files out and err, and checks its exit code.
expect_exit() {
  expected_code=$1
  shift
  code=0
  "$@" > out 2> err || code=$?
  if [ "$code" != "$expected_code" ]; then
    echo "$*: expected exit code $expected_code, but got $code: $(cat err)"
    exit 1
  fi
}

expect_text() {
  grep -qF -- "$2" "$1" || { echo "expected '$2' in $1, but got: $(cat "$1")"; exit 1; }
}

expect_exit 2 "$PROGRAM" missing
expect_text err 'no such file or folder'

expect_exit 0 "$PROGRAM" --help
expect_text out usage

# Writes a drill in which all the gates are alike, and the first one's main drive jams at once.
# Its arguments are the number of gates, the opening, the speed, the step and the available power.
write_drill() {
  drive="{\"cm_per_minute\": $3, \"start_kw\": 150, \"start_seconds\": 3, \"run_kw\": 55}"
  gates=$(seq "$1" | sed "s/.*/{\"name\": \"G&\", \"opening_cm\": $2, \"main\": $drive, \"backup\": $drive}/" | paste -sd,)
  cat > drill.json <<END
{"water": {"level_cm": 300, "arrives_at_second": 86400},
 "barrier": {"available_kw": $5, "max_difference_cm": $4, "step_cm": $4, "gates": [$gates]},
 "faults": [{"type": "jam", "gate": "G1", "drive": "main", "at_cm": $2}]}
END
}

# Played in real time, a drill has the same timeline.
write_drill 6 400 120 50 320
expect_exit 0 "$PROGRAM" --verbose drill.json
expect_text out 'G1 sticks at 400 cm. Its backup drive will be tried.'
mv out at_once
expect_exit 0 "$PROGRAM" --verbose --speed 1000 drill.json
diff at_once out

expect_exit 0 "$PROGRAM" --rolling --verbose drill.json
mv out at_once
expect_exit 0 "$PROGRAM" --rolling --verbose --speed 1000 - < drill.json
diff at_once out

# Far more gates than any real barrier has.
write_drill 1000 1000 120 50 10000
for option in "" --rolling; do
  expect_exit 0 "$PROGRAM" $option drill.json
  expect_text out 'Peak load: 10000 of 10000 kW.'
  [ "$(grep -c 'closed at' out)" = 1000 ]
done

# Every order is to be a whole step, though neighbors may only differ by a fifth of that.
sed 's/"max_difference_cm": 50/"max_difference_cm": 10, "shortest_order_cm": 50/' drill.json > tight.json
for option in "" --rolling; do
  expect_exit 0 "$PROGRAM" $option tight.json
  [ "$(grep -c 'closed at' out)" = 1000 ]
done

# A dead sensor at 1,000 cm only keeps the first 100 gates open, and the rest shut before the water.
sed 's/"type": "jam".*}]/"type": "silence", "gate": "G1", "from_second": 0}]/' tight.json > dead.json
for option in "" --rolling; do
  expect_exit 1 "$PROGRAM" $option dead.json
  [ "$(grep -c '^G[0-9]* *0 cm .*closed at' out)" = 900 ]
done

# The largest numbers that a drill file may have.
write_drill 3 1000000000 1000000000 1000000000 1000000000
expect_exit 0 "$PROGRAM" drill.json
expect_text out '1000000000 of 1000000000 cm'

# Rolling, G1's backup drive starts only 9 seconds after G2, which takes 60 to travel.
expect_exit 0 "$PROGRAM" --rolling drill.json
expect_text out ' 150000000 of 1000000000 cm'

sed 's/"step_cm"/"shortest_order_cm": 1000000000, &/' drill.json > longest.json
for option in "" --rolling; do expect_exit 0 "$PROGRAM" $option longest.json; done
