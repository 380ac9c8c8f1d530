# Notes

## Open questions about the spec

There are none.

## Rules that must always hold

1. A cue passes only if every leg is within its travel, speed and acceleration limits at every tick of
   every timing.
2. At a handover the pose is counted exactly once. Everywhere else, effects that play together are
   added before limits are tested.
3. Consecutive failing ticks for one leg and limit form exactly one finding, and no finding covers a
   tick that passes.
4. Any reduced strength that is suggested is a multiple of the step, has been rerun, and passes at every
   tick of every timing when it's written into the sheet. A step changes only the suggestions, and the
   line that says there are none.
5. In no timing does a leg come closer to a limit, or go further past one, than the leg that's called
   the worst.
6. A mistake in a file is refused, and never read as "no movement" or "no limit". Nothing is checked
   until every file has been read.
7. A first or last row within a thousandth of a tick of a tick is checked at that tick, unless it's
   handed over, or is at neutral and within two thousandths of a tick of the row next to it.
8. A timing is judged just as if its starts were written in the sheet, handovers included.
9. A start is in a "Can fail" line exactly when some timing with that start fails. Consecutive ones
   make exactly one line.
10. An effect with a row more than 1 mm or 0.1 degree beyond its poses at the ticks around it is always
    warned of, and no warning changes a verdict, a suggestion or the exit code.

## Other rules

SPEC.md and README.md give the rest.

**Movement**

- The cabin is at rest at neutral before tick 0. A cue runs until two ticks after its last effect's
  last tick, when the cabin is at rest there again.
- Effects are added one axis at a time, angles included, and a cue's strength multiplies its effects'
  own. The cabin then turns by yaw, pitch and roll in that order, each about its own axes. Angles don't
  wrap, so 359 to 1 goes the long way around.
- Speed is the change in length since the tick before, and acceleration is the change in speed since
  then. So a corner in an effect shows as acceleration one tick after its row, and a jump at either end
  of an effect is held to the limits too.
- An effect can hand over to several, and several to one.

**Limits and findings**

- Lengths, speeds and accelerations are each rounded to 0.001 before they're judged, and one that's
  exactly at its limit passes.
- Too short and too long are separate limits. Speed and acceleration are each one limit for both
  directions.
- Findings are listed by first tick, then leg, then limit. Ticks count from 0, and legs from 1.
- A leg's share of its travel is how far it has gone from its neutral length, out of the room on that
  side. A tie for the worst leg goes to the earliest tick, and then to the lowest leg.
- A tie for the worst timing goes to the earliest start of the first window, then of the second, and so
  on. Shares are compared before they're rounded for the report.

**What else a report says**

- There's a suggestion for the whole cue, and one for each effect that can mend it alone. Each is one
  strength with no safety margin, and not a range.
- A row is away from neutral if some axis, as written, isn't 0 when rounded to 0.001. A first or last row
  gets no note if any of its handovers is between equal strengths.
- Warnings come after the notes, in order of effect. They go by an effect's own rows at full strength, so
  a last row that's handed over on a tick counts as seen. A row that's exactly on a tick is never warned
  of, and any other is compared with the ticks to either side, however near one of them is. The warning
  about a window follows either of the other two, so an effect that moves only between ticks can get
  both. It goes only to the effect that has the `latest_start_s`, and not to those that move with it.

**Files and options**

- Only the cues in the sheet are checked. To check an effect alone too, give it a cue of its own.
- A sheet that's reached through a link names its effects from the link's folder.
- A `latest_start_s` that equals `start_s` is a window with one start, and gets a window's lines.
- A leg's own limit that's `null` counts as left out, so the shared limit applies.
- A file is refused for an unknown or repeated field or column, a blank cell, a number beyond a billion,
  a negative time, a sheet or a cue with nothing in it, two cues with one name, or a leg whose neutral
  length isn't strictly inside its travel.
- A sheet is refused for a `latest_start_s` that's at all before `start_s`, an effect with both that and
  `moves_with`, a `moves_with` that isn't the number of an effect with a window, or a `null` in either.
  It's refused too for a timing whose start couldn't be written in a sheet, being beyond a billion
  seconds.
- If `--step` or `--table` is given twice, only the last one is read.
