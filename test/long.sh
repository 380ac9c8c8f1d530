#!/bin/sh
# Checks ten minutes of motion at 1,000 ticks a second, with a row for each tick. The motion grows,
# so that most strengths fail only near the end, which is the slow case for the search.
. "$(dirname "$0")/helpers.sh"

sed 's/"tick_hz": 50/"tick_hz": 1000/' "$example/platform.json" > platform.json
awk 'BEGIN {
  print "time_s,heave_mm,roll_deg"
  for (tick = 0; tick <= 600000; tick++) {
    t = tick / 1000
    size = t / 600 * (t < 590 ? 1 : sin((600 - t) * 3.14159265 / 20))
    printf "%.3f,%.6f,%.8f\n", t, size * 400 * sin(4 * t), size * 5 * sin(3 * t)
  }
}' > swell.csv

at_strength() {
  begin_case "at $1%"
  echo '{"cues": [{"name": "Swell", "strength_percent": '"$1"', "effects": [{"file": "swell.csv"}]}]}' > cues.json
}

at_strength 100
expect_exit 1 "$PROGRAM" platform.json cues.json
suggested=$(sed -n 's/.*the whole cue is turned down to \([0-9]*\)%.*/\1/p' out)

at_strength "$suggested"
expect_exit 0 "$PROGRAM" platform.json cues.json
grep -qx 'PASS Swell: 600003 ticks' out || fail "expected a pass of 600003 ticks"

at_strength $((suggested + 1))
expect_exit 1 "$PROGRAM" platform.json cues.json
