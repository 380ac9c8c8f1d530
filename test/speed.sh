#!/bin/sh
# Checks that a cue takes about as long as a quiet one of the same length, whatever is in it. Each
# cue here lasts five minutes at 1,000 ticks a second. The times are CPU times, and are only compared
# with each other, so a slow or busy machine doesn't matter.
. "$(dirname "$0")/helpers.sh"
sed 's/"tick_hz": 50/"tick_hz": 1000/' "$example/platform.json" > platform.json

# Prints a smooth rise and fall of $1 mm that takes $2 seconds.
hump() {
  awk -v height="$1" -v span="$2" 'BEGIN {
    print "time_s,heave_mm"
    for (tick = 0; tick <= span * 1000; tick++) {
      printf "%.3f,%.9f\n", tick / 1000, height / 2 * (1 - cos(tick / span * 0.00628318530718))
    }
  }'
}

# Reads lines of a file's name and its start, and writes a sheet whose one cue plays them all.
write_sheet() {
  awk 'BEGIN { printf "{\"cues\": [{\"name\": \"Long\", \"effects\": [" }
    { printf "%s{\"file\": \"%s\", \"start_s\": %s}\n", (NR > 1 ? "," : ""), $1, $2 }
    END { print "]}]}" }' > cues.json
}

printf 'time_s,heave_mm\n0,0\n150,20\n300,0\n' > quiet.csv
echo quiet.csv 0 | write_sheet
expect_exit 0 "$PROGRAM" platform.json cues.json
check_seconds=$(cpu_seconds_times 15)
expect_exit 0 "$PROGRAM" platform.json cues.json --table Long
table_seconds=$(cpu_seconds_times 3)

hump 1 0.25 > bump.csv
hump 400 2 > heave.csv

{ awk 'BEGIN { for (n = 0; n < 1000; n++) print "bump.csv", n * 0.298 }'; echo heave.csv 298; } \
  | write_sheet
begin_case "a thousand bumps and then a heave"
expect_exit 1 within "$check_seconds" "$PROGRAM" platform.json cues.json
expect_text out 'Passes if only effect 1001 (heave.csv) is turned down to 77%.'

# Neither the number of effects nor their order in the sheet matters, with or without a long one
# under them, and whether the cue passes, can be mended by one effect, or fails in two places.
for order in 1 1999 777; do
  for faults in '' 0 '100 298'; do
    {
      awk -v step="$order" \
        'BEGIN { for (n = 0; n < 2000; n++) print "bump.csv", n * step % 2000 * 0.1499 }'
      if [ "$order" != 1 ]; then echo quiet.csv 0; fi
      for start in $faults; do echo heave.csv "$start"; done
    } | write_sheet
    if [ -z "$faults" ]; then verdict=0; else verdict=1; fi
    begin_case "2,000 bumps in steps of $order, heaves at '$faults'"
    expect_exit "$verdict" within "$check_seconds" "$PROGRAM" platform.json cues.json
  done
done

begin_case "the table of 2,000 bumps"
expect_exit 0 within "$table_seconds" "$PROGRAM" platform.json cues.json --table Long

# Nor does it matter how many effects hand over to each other, in any order.
printf 'time_s,heave_mm\n0,0\n50,20\n' > up.csv
printf 'time_s,heave_mm\n0,20\n0.01,20\n' > hold.csv
printf 'time_s,heave_mm\n0,20\n50,0\n' > down.csv
{
  printf 'down.csv 250\nup.csv 0\n'
  awk 'BEGIN { for (n = 0; n < 20000; n++) print "hold.csv", 50 + n * 777 % 20000 * 0.01 }'
} | write_sheet
begin_case "20,000 handovers"
expect_exit 0 within "$check_seconds" "$PROGRAM" platform.json cues.json
if grep -q Note: out; then fail "expected no notes"; fi

# Prints a long, slow effect, which swells to $1 mm at 240 s and has sunk to $2 mm by 260 s.
swell() {
  hump "$1" 40 | awk -F, -v rest="$2" 'NR == 1 { print; print "0,0"; next }
    { printf "%.3f,%.9f\n", $1 + 220, $2 + rest * ($1 > 20 ? ($1 - 20) / 20 : 0) }
    END { print "298," rest; print "300,0" }'
}

# The swell is the worst fault, and 3% mends it. Under the rise, it has to be turned far lower.
swell 315 6 > swell.csv
hump 306.5 20 > rise.csv
printf 'swell.csv 0\nrise.csv 270\n' | write_sheet
begin_case "a swell that fails again under a later rise"
expect_exit 1 within "$check_seconds" "$PROGRAM" platform.json cues.json
expect_text out 'Passes if only effect 1 (swell.csv) is turned down to 31%.'

# Nor does it matter how many strengths have to be tried: up or down, with the swell in one effect
# or shared by two, and under one rise or under several that each need it a little lower.
for heights in '315 6 307 307.5 308' '-359 -6 -350.5 -351 -351.5'; do
  set -- $heights
  hump "$3" 10 > rise1.csv
  hump "$4" 10 > rise2.csv
  hump "$5" 10 > rise3.csv
  for parts in 1 2; do
    swell "$(awk "BEGIN { print $1 / $parts }")" $(($2 / parts)) > swell.csv
    for rises in 1 '1 2 3' '3 2 1'; do
      {
        yes swell.csv 0 | head -n "$parts"
        start=262
        for rise in $rises; do echo "rise$rise.csv" $start; start=$((start + 12)); done
      } | write_sheet
      begin_case "a swell of $1 mm in $parts, under rises $rises"
      expect_exit 1 within "$check_seconds" "$PROGRAM" platform.json cues.json
      expect_text out 'Passes if the whole cue'
    done
  done
done
