#!/bin/sh
# Lets the example's touchdown start anywhere in five minutes of its turbulence. That's 15,001
# timings of 15,003 ticks or more, so going through all of each would take far more than the CPU time
# that's allowed here.
set -eu
example=$(dirname "$0")/../example
cp "$example/platform.json" "$example"/effects/*.csv .

awk -F, 'NR <= 2 { print; next } { rows[NR] = $0; last = NR }
  END {
    for (lap = 0; lap < 75; lap++) {
      for (row = 3; row <= last; row++) {
        split(rows[row], cell)
        printf "%.2f,%s,%s,%s\n", cell[1] + 4 * lap, cell[2], cell[3], cell[4]
      }
    }
  }' turbulence.csv > long.csv

# Takes the turbulence's entries in the sheet, the cue's strength, the exit code and any step.
check() {
  touchdown='{"file": "touchdown.csv", "latest_start_s": 300}'
  echo '{"cues": [{"name": "Long", "strength_percent": '"$2"', "effects": ['"$1, $touchdown"']}]}' > cues.json
  code=0
  (ulimit -t 40; exec "$PROGRAM" platform.json cues.json ${4:+--step "$4"}) > out || code=$?
  [ "$code" = "$3" ] || { echo "at $2%, expected exit code $3 within 40 s, but got $code"; exit 1; }
}

expect_line() {
  grep -qF -- "$1" out || { echo "expected '$1', but got: $(head -5 out)"; exit 1; }
}

# It makes no difference whether the turbulence is one file, or the example's played 75 times.
laps=$(awk 'BEGIN {
  for (n = 0; n < 75; n++) printf "%s{\"file\": \"turbulence.csv\", \"start_s\": %d}", n ? "," : "", 4 * n
}')
for turbulence in '{"file": "long.csv"}' "$laps"; do
  check "$turbulence" 100 1
  expect_line 'Timings: 15001 checked, 5400 failed.'
  expect_line '(touchdown.csv) starts at 1.180 s.'
  expect_line '(touchdown.csv) starts at 296.700-297.360 s.'
  expect_line 'Passes if the whole cue is turned down to 81%.'
  expect_line '(touchdown.csv) is turned down to 66%.'
  check "$turbulence" 81 0
done

check '{"file": "long.csv"}' 100 1 5
expect_line 'Passes if the whole cue is turned down to 80%.'
expect_line '(touchdown.csv) is turned down to 65%.'
