#!/bin/sh
# Checks that a window takes about as long among many short effects as it does with the same movement
# in one file, and gets the same report. The times are CPU times, and are only compared with each
# other, so a slow or busy machine doesn't matter.
. "$(dirname "$0")/helpers.sh"
cp "$example/platform.json" "$example"/effects/*.csv .

# Prints a sheet's entries for the file $1, played $2 times, $3 seconds apart.
repeated() {
  awk -v file="$1" -v count="$2" -v gap="$3" 'BEGIN {
    for (n = 0; n < count; n++) printf ", {\"file\": \"%s\", \"start_s\": %.2f}\n", file, n * gap
  }'
}

# Prints one effect that has $1 bumps.
joined_bumps() {
  awk -v count="$1" 'BEGIN {
    print "time_s,heave_mm"
    for (n = 0; n <= 2 * count; n++) printf "%.1f,%d\n", n / 10, n % 2
  }'
}

# Takes a name for the case, its exit code, the entries that both sheets begin with, and any step. One
# sheet goes on with joined.csv, and the other with the entries in the file `pieces`.
expect_alike() {
  begin_case "$1"
  verdict=$2 step=${4:-1}
  start='{"cues": [{"name": "Runway", "effects": ['$3
  echo "$start"', {"file": "joined.csv"}]}]}' > joined.json
  { echo "$start"; cat pieces; echo ']}]}'; } > apart.json

  expect_exit "$verdict" "$PROGRAM" platform.json joined.json --step "$step"
  mv out joined.out
  seconds=$(cpu_seconds_times 3)
  expect_exit "$verdict" within "$seconds" "$PROGRAM" platform.json apart.json --step "$step"
  diff joined.out out || fail "the reports differ"
}

printf 'time_s,heave_mm\n0,0\n0.1,1\n0.2,0\n' > bump.csv
joined_bumps 6000 > joined.csv
repeated bump.csv 6000 0.2 > pieces
touchdown='{"file": "touchdown.csv", "latest_start_s": 1200}'
expect_alike "a touchdown among 6,000 bumps" 0 "$touchdown"
expect_alike "the same in turbulence" 1 "$touchdown$(repeated turbulence.csv 300 4)"

# It doesn't matter what moves, or how far apart the effects that move are.
joined_bumps 3000 > joined.csv
repeated bump.csv 3000 0.2 > pieces
expect_alike "a short window on a long effect" 0 \
  '{"file": "turbulence.csv", "start_s": 300, "latest_start_s": 400}'
expect_alike "two windows, far apart" 0 \
  '{"file": "bump.csv", "latest_start_s": 300}, {"file": "bump.csv", "start_s": 590, "latest_start_s": 590.02}'
expect_alike "two effects that move together, far apart" 0 \
  '{"file": "bump.csv", "latest_start_s": 300}, {"file": "touchdown.csv", "start_s": 290, "moves_with": 1}'

# Nor does it matter whether the other effects hand over to each other, or what order they're in.
printf 'time_s,heave_mm\n0,0\n0.1,1\n' > up.csv
printf 'time_s,heave_mm\n0.1,1\n0.2,0\n' > down.csv
{ repeated down.csv 3000 0.2; repeated up.csv 3000 0.2; } \
  | awk '{ line[(NR * 777) % 6001] = $0 } END { for (n = 1; n <= 6000; n++) print line[n] }' > pieces
expect_alike "3,000 handovers, out of order" 0 '{"file": "touchdown.csv", "latest_start_s": 600}'

# If a cue fails, each of its effects is considered for a suggestion.
printf 'time_s,heave_mm\n0,0\n0.1,12\n0.2,0\n' > jolt.csv
joined_bumps 20000 > joined.csv
repeated bump.csv 20000 0.2 > pieces
expect_alike "a jolt among 20,000 bumps" 1 \
  '{"file": "touchdown.csv", "latest_start_s": 100}, {"file": "jolt.csv", "start_s": 500}' 50
