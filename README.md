# Motion Platform Cue Checker

A flight simulator's cabin rides on six telescoping legs. `cuecheck` turns the cabin's scripted movements
into the lengths of those legs, and finds where a leg would run out of travel, move too fast or
accelerate too hard.

One scripted movement, such as turbulence, is an *effect*, and a *cue* is a group of effects that play
together. The program checks each cue at every *tick*, which is each moment when the simulator sets its
legs. It reports the spans that fail, the worst leg and a lower strength at which the cue passes.

## The files

You write three kinds of file, and [example/](example) has each of them. Units are millimeters, degrees
and seconds. Use any right-handed axes, and the same ones throughout. With x forward, y left and z up, as
in the example, a positive pitch puts the nose down. The cabin's resting position is called *neutral*.

**The platform** says where the legs are and what they can do. It's JSON, as in
[example/platform.json](example/platform.json).

| Field | Meaning |
|-|-|
| `tick_hz` | The simulator's ticks in a second |
| `pivot_mm` | The point that the cabin tilts about, at neutral, as `[x, y, z]` from the floor's origin |
| `limits` | `min_length_mm`, `max_length_mm`, `max_speed_mm_s` and `max_acceleration_mm_s2`. A length is from joint to joint |
| `legs` | Six legs, each with `base_mm`, from the floor's origin, and `cabin_mm`, from the pivot. A leg's own `limits` can replace any of the four |

**An effect** is a list of timed *poses*, which are the cabin's positions and tilts. It's CSV, with a
`time_s` column and any of `surge_mm`, `sway_mm`, `heave_mm` (along x, y and z), `roll_deg`, `pitch_deg`
and `yaw_deg` (about them). Each is an offset from neutral. This one is the example's steep climb:

    time_s,surge_mm,pitch_deg
    0,0,0
    8,100,-18
    12,100,-18
    20,0,0

The cabin moves in a straight line between rows, and an effect adds nothing outside them.

Give poses enough decimals, since rounding makes small corners that count as acceleration. At 1,000 Hz,
a gentle swell with a row for each tick can fail from rounding alone at three decimals, and pass at six.

**The cue sheet** says which effects play together. It's JSON, as in
[example/cues.json](example/cues.json), and lists `cues`, each with a `name` and its `effects`. This is
one of the example's cues:

    {
      "name": "Rough landing",
      "effects": [
        {"file": "effects/turbulence.csv"},
        {"file": "effects/touchdown.csv", "start_s": 1.9}
      ]
    }

An effect's `file` is named from the sheet's folder, and its `start_s` is 0 if you leave it out. A cue and
an effect may each have a `strength_percent`, which is a whole number from 1 to 100, and is 100 if you
leave it out. An effect may also have a `latest_start_s` or a `moves_with`, which are explained
[below](#an-effect-that-can-start-at-any-moment).

## Checking the cues

In this folder, build the program, and then give it a platform and a cue sheet:

    stet build -o tmp/cuecheck
    tmp/cuecheck example/platform.json example/cues.json

The report shows that turbulence and touchdown each pass alone, but fail together:

    PASS Turbulence: 203 ticks
      Worst leg: 2, at 57.3% of its speed limit (286.433 mm/s at 1.480 s).

    PASS Touchdown: 63 ticks
      Worst leg: 1, at 72.0% of its speed limit (359.994 mm/s at 0.300 s).

    PASS Steep climb: 1003 ticks
      Worst leg: 3, at 96.9% of its inward travel (1508.938 mm at 8.000 s).

    FAIL Rough landing: 4 findings in 203 ticks
      ticks    seconds      leg  fault        peak  limit     peak at
      107-115  2.140-2.300    5  too fast  552.362  500 mm/s  2.220 s
      109-114  2.180-2.280    6  too fast  525.568  500 mm/s  2.240 s
      113-117  2.260-2.340    1  too fast  522.927  500 mm/s  2.300 s
      134-137  2.680-2.740    5  too fast  515.951  500 mm/s  2.700 s
      Worst leg: 5, at 110.5% of its speed limit (552.362 mm/s at 2.220 s).
      Passes if the whole cue is turned down to 90%.
      Passes if only effect 1 (effects/turbulence.csv) is turned down to 76%.
      Passes if only effect 2 (effects/touchdown.csv) is turned down to 83%.

    3 of 4 cues passed.

Each row of the table is a *finding*, which is a span of ticks in which one leg breaks one limit. The
worst leg is the one that uses the largest share of any of its limits.

To take a suggestion, write it as that cue's or that effect's `strength_percent`. Any one is enough.
Check again if you choose a lower one, which can fail where effects cancel each other.

A report may also have [notes and warnings](#notes-and-warnings), which change no verdict, suggestion or
exit code.

Add `--table` with a cue's name to get every leg's length, speed and acceleration at every tick as CSV,
without checking them:

    tmp/cuecheck example/platform.json example/cues.json --table "Rough landing"

The exit code is 0 if every cue passes or a table was printed, 1 if a cue fails, 2 for a mistake in
the arguments or a file, and 3 if the output couldn't be written. A closed pipe, as after `| head`,
ends it with 141.

## Strengths in steps

If the simulator's controls only set a strength in steps, add `--step N`, with a whole number from 1 to
50. Each suggestion is then rounded down to a multiple of N.

    tmp/cuecheck example/platform.json example/cues.json --step 5

The rough landing then gets these suggestions:

      Passes if the whole cue is turned down to 90%.
      Passes if only effect 1 (effects/turbulence.csv) is turned down to 75%.
      Passes if only effect 2 (effects/touchdown.csv) is turned down to 80%.

The rounded strength is checked too. If it fails, as it can where effects cancel each other, you get the
next lower multiple that passes. A suggestion that comes to 0% is left out, and a failing cue with none
left ends with `No lower strength passes, in steps of 5%.`

The rest of the report, the exit code and `--table` stay the same, and `--step 1` changes nothing.
Strengths in the sheet are checked as written, and needn't be multiples of N.

## An effect that can start at any moment

That landing was checked with the touchdown at 1.9 s. If it can come at any time, give it a *window*,
as [example/windows.json](example/windows.json) does:

    {"file": "effects/touchdown.csv", "latest_start_s": 4}

It may then start at its `start_s`, or any whole number of ticks later, up to `latest_start_s` or a
thousandth of a tick past it. A *timing* is one choice of start for each of a cue's windows. Each is
judged as if its starts were written in the sheet, and the cue passes only if they all do.

    tmp/cuecheck example/platform.json example/windows.json

The touchdown fails at 72 of its 201 starts:

    FAIL Any landing: 2 findings in 203 ticks
      Timings: 201 checked, 72 failed.
      Worst timing: effect 2 (effects/touchdown.csv) starts at 1.180 s.
      ticks  seconds      leg  fault        peak  limit     peak at
      70-77  1.400-1.540    1  too fast  578.641  500 mm/s  1.480 s
      70-78  1.400-1.560    2  too fast  608.277  500 mm/s  1.480 s
      Worst leg: 2, at 121.7% of its speed limit (608.277 mm/s at 1.480 s).
      Can fail if effect 2 (effects/touchdown.csv) starts at 0.020-0.080 s.
      Can fail if effect 2 (effects/touchdown.csv) starts at 0.700-1.360 s.
      Can fail if effect 2 (effects/touchdown.csv) starts at 1.560-2.220 s.
      Passes if the whole cue is turned down to 81%.
      Passes if only effect 1 (effects/turbulence.csv) is turned down to 60%.
      Passes if only effect 2 (effects/touchdown.csv) is turned down to 66%.

    0 of 1 cue passed.

The ticks, findings, notes, warnings and worst leg are those of the worst timing, which `--table`
prints too. A start can fail if some timing with that start does, and a suggestion mends every timing.

A start is printed with three decimals, like every other time in a report, so one that's copied into the
sheet may be a little off its tick. `--table` plays the worst timing exactly.

To keep together a movement that's in several files, give one of them the window, and give the others
`moves_with`, which is that effect's number in the cue, from 1. Each is then delayed from its own
`start_s` by as many ticks as that one is.

The time taken grows with the number of timings and with the length of the effects that move, so it's
quicker to put a window on a short effect than on a long one. It hardly matters whether the effects that
stay put are in one file or thousands. At 50 Hz, the touchdown takes a few seconds if it's free to start
anywhere in five minutes of turbulence. A higher rate has both more timings and more ticks in each, so at
1,000 Hz even a short window can take minutes. So can a million timings at any rate.

## One movement in several files

An effect *hands over* to one in its cue that begins later, if its last row and the other's first are
at the same moment and hold the same pose, away from neutral. The same moment is within a thousandth
of a tick, `start_s` included, and poses are compared as written, to 0.001. At a tick where both would
play, only the later one does, at its own strength. The two rows get no note about a jump, unless the
effects' own strengths differ. Effects that overlap, or that meet in different poses, are added.

## Notes and warnings

Whether a cue passes or fails, the report has a note for each effect that begins or ends away from
neutral. The cabin jumps there, which may mean that the effect's file was cut short.

Only ticks are checked, so there are three warnings about what falls between them. The first is for an
effect that moves, but is at neutral at every tick:

      Warning: effect 1 (a.csv) moves only between ticks, so it wasn't checked. Is tick_hz right?

The second is for any other effect that has a row more than 1 mm or 0.1 degree beyond its poses at the
ticks around it:

      Warning: effect 1 (a.csv) goes further between ticks than was checked, first at 1.010 s.

That means that some axis is above both poses or below both, with the difference rounded to 0.001. The
poses are the effect's own, at full strength, and its first or last row stands in for a tick outside its
rows. There's no warning for less than that, or for a sudden move that stays between the two poses.

The third is for a window whose `start_s` is more than a thousandth of a tick from any tick. Every start
that's tried is then between ticks too. That softens the effect's corners, so it may fail if it starts on
a tick, though every timing passes.

      Warning: effect 1 (a.csv) has a window that begins between ticks, so no start on a tick was checked.

## The fine print on ticks

An effect's first or last row counts as on a tick if it's within a thousandth of a tick of it. For
that, a time needs five decimals at up to 200 Hz, six at up to 2,000 Hz, and one more for each
further factor of ten. If `start_s` is rounded too, give both one more decimal. Such a row gives the
effect's pose at that tick, even at neutral.

A first or last row that's within two thousandths of a tick of the row next to it could hide that row.
If it's away from neutral, the effect is refused, whether or not the row is on a tick. If it's at neutral,
it isn't moved onto a tick, and the cabin follows the straight line between the rows.

A cue may have up to a million timings, and up to 100,000,000 ticks in each, counted as the report counts
them. If any cue has more, the sheet is refused and nothing is checked, even with `--table`.

[NOTES.md](NOTES.md) has the rules that must always hold, and the smaller ones that aren't given here.

## What's proved and what's tested

The proofs cover what's decided from the legs' *readings*, which are their lengths, speeds and
accelerations at each tick. The arithmetic that gives those readings is only tested, and so are reading
the files and printing the report. Nothing is proved or checked about movement between ticks.

These are proved, whenever the files are accepted and the check finishes.

**Passing and failing**

- No cue or effect of the sheet is left out, and each keeps its start, its strength and its window. That
  an effect gets the rows of the file that it names is only tested.
- No timing of an accepted cue has more than 100,000,000 ticks. That a cue within the limit is accepted is
  only tested.
- A cue passes exactly when every leg is within all of its limits at every tick of every timing. A cue
  with no window has one timing. A sheet passes exactly when all of its cues do.
- Before and after a cue, every leg stands still at its neutral length, which is within its limits.
- Effects that play together are added, and scaled by the cue's strength, before the legs are measured.
- A first or last row that's on one of an effect's ticks gives its pose there, unless it's handed over, or
  is at neutral and within two thousandths of a tick of the row next to it. That the tick is one of the
  effect's, and isn't also its other end's, is only tested.
- At a handover, no tick is skipped, and a tick that both effects would play gets only the later one. The
  earlier one plays all of its other ticks. Whether two effects make a handover is only tested.

**Findings and the worst leg**

- Every failing tick of a leg and limit is in exactly one finding, consecutive ones are in the same
  finding, and no passing tick is in any.
- No leg uses a larger share of any limit than the worst leg does, and the value given is that leg's
  own. A leg that's within a limit never has a larger share than one that breaks a limit.

**Windows**

- Every combination of the windows' starts is checked. In each, an effect is delayed along with its
  window, the others stay put, and handovers go by the new starts. How many starts a window has, and
  their times in seconds, are only tested.
- The findings and the worst leg are those of the worst timing. That's the failing timing whose worst leg
  has the largest share or, if none fails, the passing one that does.
- The count of failing timings is exact. A start is listed as one that can fail exactly when some timing
  with that start fails, and consecutive ones are listed together.

**Suggestions**

- If you take any one suggestion and check the cue again, it passes, in every timing and with the same
  handovers.
- A suggestion is the highest multiple of the step that's below the present strength and passes. With no
  `--step`, the step is 1.
- If there's such a strength for a failing cue, or for one of its effects, it's suggested. The exception
  is an effect that plays alone, if the whole cue has a suggestion. Only one strength is changed at a
  time, so a cue with no suggestion may still pass if you lower two.
- A step changes only the suggestions, and not whether a cue passes, its timings, its findings or its
  worst leg.

**What's only tested**

- The arithmetic is compared with a separate slow model on generated platforms and cues, and with cases
  that were worked out by hand. That covers when an effect plays, its pose between rows, scaling by a
  strength, and a leg's length, speed, acceleration and share of a limit.
- A finding's peak and the order of findings are also compared with that model, and with cases by hand.
- The rounding to 0.001, and which leg is the worst in a tie, are tested by hand.
- Generated rows and rates, and cases by hand, test that a first or last row within a thousandth of a tick
  is played at that tick.
- Whether two effects make a handover, and the notes about jumps, are compared with a separate model on
  generated effects. They're also tested by cutting generated effects into files, and by hand.
- A model that writes out each timing of a generated cue tests that a timing plays as if its starts were
  in the sheet, and which timing is the worst in a tie. So do cases by hand.
- How many starts a window has is tested by hand and on generated sheets, and the limit of a million
  timings is tested by hand.
- The three warnings and their order are tested on generated effects, and by hand.
- Reading the files, the report's text, `--table` and the exit codes are tested by running the whole
  program on generated files, and comparing every line with the verdicts and readings. They're tested by
  hand too.
- Runs on generated files, with `--step` and without, test that it reaches the search and changes no other
  line. That and refusing a wrong step are also tested by hand.
- Refusing a mistake in a file is tested by hand, for each column of an effect, each limit and the other
  fields.
- Scripts test the time taken. A window in five minutes of turbulence has a limit on CPU time, and one
  among thousands of short effects is timed against the same movement in one file. A cue with no window
  and thousands of effects or handovers, or many strengths to try, is timed against a quiet cue of the
  same length.

A file is refused at run time if a number is out of range, or if an effect has fewer than two rows or
times that don't rise. Two more things are checked at run time, and not proved: that a failing cue has
a worst leg, and that every timing's starts are in range. If one were false, the program would stop with
a panic. No input is known to do that.

## Working on the program

Run `stet prove --thorough` to prove the claims, and `stet test --thorough --scripts` to run the tests.
The owner's cases are in [src/cases/](src/cases), by subject, and the scripts in [test/](test) run the
built program.

No imports go in a circle. Each group of modules in [src/](src) rests only on those before it.

1. `input`, `ticks`, `pose`, `sums` and `platform` hold numbers and geometry.
2. `effect`, `layer`, `cue`, `handover`, `timings`, `dial` and `warnings` say what a cue plays. A *layer*
   is one effect's part in a cue.
3. `motion`, `excerpt`, `player`, `limit` and `passing` measure the legs, and say what it means to pass.
4. `findings`, `strain`, `nearby`, `grade`, `survey`, `strength` and `verdict` judge a cue.
5. `platform_file`, `sheet`, `files`, `report`, `tick_table` and `main` read the files and print.
