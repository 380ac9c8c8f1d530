#!/bin/sh
# Lets the example's touchdown start anywhere in five minutes of its turbulence. That's 15,001
# timings of 15,003 ticks or more, so going through all of each would take far more than the CPU time
# that's allowed here.
. "$(dirname "$0")/helpers.sh"
cp "$example/platform.json" "$example"/effects/*.csv .

awk -F, 'NR <= 2 { print; next } { rows[NR] = $0; last = NR }
  END {
    for (lap = 0; lap < 75; lap++) {
      for (row = 3; row <= last; row++) {
        split(rows[row], cell)
        printf "%.2f,%s,%s,%s\n", cell[1] + 4 * lap, cell[2], cell[3], cell[4]
      }
    }
  }' turbulence.csv > long.csv

# Takes the turbulence's entries in the sheet, and the cue's strength.
write_sheet() {
  begin_case "at $2%"
  touchdown='{"file": "touchdown.csv", "latest_start_s": 300}'
  echo '{"cues": [{"name": "Long", "strength_percent": '"$2"', "effects": ['"$1, $touchdown"']}]}' > cues.json
}

# It makes no difference whether the turbulence is one file, or the example's played 75 times.
laps=$(awk 'BEGIN {
  for (n = 0; n < 75; n++) printf "%s{\"file\": \"turbulence.csv\", \"start_s\": %d}", n ? "," : "", 4 * n
}')
for turbulence in '{"file": "long.csv"}' "$laps"; do
  write_sheet "$turbulence" 100
  expect_exit 1 within 40 "$PROGRAM" platform.json cues.json
  expect_text out 'Timings: 15001 checked, 5400 failed.'
  expect_text out '(touchdown.csv) starts at 1.180 s.'
  expect_text out '(touchdown.csv) starts at 296.700-297.360 s.'
  expect_text out 'Passes if the whole cue is turned down to 81%.'
  expect_text out '(touchdown.csv) is turned down to 66%.'

  write_sheet "$turbulence" 81
  expect_exit 0 within 40 "$PROGRAM" platform.json cues.json
done

write_sheet '{"file": "long.csv"}' 100
expect_exit 1 within 40 "$PROGRAM" platform.json cues.json --step 5
expect_text out 'Passes if the whole cue is turned down to 80%.'
expect_text out '(touchdown.csv) is turned down to 65%.'
