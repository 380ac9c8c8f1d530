#!/bin/sh
# Checks that a window takes about as long among many short effects as it does with the same movement
# in one file, and gets the same report. The times are CPU times, and are only compared with each
# other, so a slow or busy machine doesn't matter.
set -eu
example=$(dirname "$0")/../example
cp "$example/platform.json" "$example"/effects/*.csv .

# Prints a sheet's entries for the file $1, played $2 times, $3 seconds apart.
repeated() {
  awk -v file="$1" -v count="$2" -v gap="$3" 'BEGIN {
    for (n = 0; n < count; n++) printf ", {\"file\": \"%s\", \"start_s\": %.2f}\n", file, n * gap
  }'
}

# Prints one effect that has $1 bumps.
joined_bumps() {
  awk -v count="$1" 'BEGIN {
    print "time_s,heave_mm"
    for (n = 0; n <= 2 * count; n++) printf "%.1f,%d\n", n / 10, n % 2
  }'
}

# Takes a name for the case, its exit code, and the entries that both sheets begin with. One sheet
# goes on with joined.csv, and the other with the entries in the file `pieces`.
failures=0
expect_alike() {
  name=$1 expected_code=$2
  start='{"cues": [{"name": "Runway", "effects": ['$3
  echo "$start"', {"file": "joined.csv"}]}]}' > joined.json
  { echo "$start"; cat pieces; echo ']}]}'; } > apart.json

  ("$PROGRAM" platform.json joined.json > joined.out || true; times) > cpu
  seconds=$(awk -F '[ms ]' 'NR == 2 { print int((($1 + $4) * 60 + $2 + $5) * 3) + 1 }' cpu)
  code=0
  (ulimit -t "$seconds"; exec "$PROGRAM" platform.json apart.json) > apart.out || code=$?
  if [ "$code" != "$expected_code" ]; then
    echo "$name: expected exit code $expected_code within $seconds s, but got $code"
    failures=$((failures + 1))
  elif ! diff joined.out apart.out; then
    echo "$name: the reports differ"
    failures=$((failures + 1))
  fi
}

printf 'time_s,heave_mm\n0,0\n0.1,1\n0.2,0\n' > bump.csv
joined_bumps 6000 > joined.csv
repeated bump.csv 6000 0.2 > pieces
touchdown='{"file": "touchdown.csv", "latest_start_s": 1200}'
expect_alike "a touchdown among 6,000 bumps" 0 "$touchdown"
expect_alike "the same in turbulence" 1 "$touchdown$(repeated turbulence.csv 300 4)"

[ "$failures" = 0 ]
