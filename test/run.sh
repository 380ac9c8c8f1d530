#!/bin/sh
# Tests the output and exit codes of the built program.
. "$(dirname "$0")/helpers.sh"

expect_exit 1 "$PROGRAM" "$example/platform.json" "$example/cues.json"
expect_text out 'FAIL Rough landing'

# The report is exactly as README.md shows it.
sed -n '/^    PASS Turbulence/,/cues passed/{s/^    //;p;}' "$example/../README.md" | diff - out

expect_exit 1 "$PROGRAM" "$example/platform.json" "$example/cues.json" --step 5
sed -n '/^## Strengths in steps/,/^## An effect/s/^    \(  Passes\)/\1/p' "$example/../README.md" > shown
grep 'Passes if' out | diff shown -

expect_exit 1 "$PROGRAM" "$example/platform.json" "$example/windows.json"
sed -n '/^    FAIL Any landing/,/cue passed/{s/^    //;p;}' "$example/../README.md" | diff - out

expect_exit 0 "$PROGRAM" "$example/platform.json" "$example/cues.json" --table Touchdown
expect_text out '62,1.240000,'

# A sheet may name an effect by a path that leaves its folder, or by a whole path.
mkdir show
cp "$example/effects/touchdown.csv" .
cat > show/cues.json <<END
{"cues": [{"name": "Bounce", "effects": [
  {"file": "../touchdown.csv"},
  {"file": "$PWD/touchdown.csv", "start_s": 2}
]}]}
END
expect_exit 0 "$PROGRAM" "$example/platform.json" show/cues.json

expect_exit 2 "$PROGRAM" missing.json show/cues.json
expect_text err 'missing.json: no such file or folder'

# A report that can't be written mustn't look like a pass.
if [ -w /dev/full ]; then
  expect_exit 3 sh -c '"$@" > /dev/full' sh "$PROGRAM" "$example/platform.json" show/cues.json
  expect_text err 'the output is incomplete'
fi

expect_exit 0 "$PROGRAM" --help
expect_text out usage
