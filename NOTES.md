# Notes

## Open questions about the spec

There are none.

## Rules that must always hold

1. A cue passes only if every leg is within its travel, speed and acceleration limits at every tick of
   every timing.
2. At a handover the pose is counted exactly once. Everywhere else, effects that play together are
   added before limits are tested.
3. Consecutive failing ticks for one leg and limit form exactly one finding, and no finding covers a
   tick that passes.
4. Any reduced strength that is suggested has been rerun, and passes at every tick of every timing when
   it's written into the sheet.
5. In no timing does a leg come closer to a limit, or go further past one, than the leg that's called
   the worst.
6. A mistake in a file is refused, and never read as "no movement" or "no limit".
7. A first or last row within a thousandth of a tick of a tick is checked at that tick, unless it's
   handed over, or is at neutral and within two thousandths of a tick of the row next to it.
8. A timing is judged just as if its starts were written in the sheet, handovers included.
9. A start is in a "Can fail" line exactly when some timing with that start fails. Consecutive ones
   make exactly one line.
10. With a step, every suggested strength is a multiple of it.
11. A step changes only the suggestions, and the line that says there are none. The rest of the report
    and the exit code stay the same.
12. An effect with a row more than 1 mm or 0.1 degree beyond its poses at the ticks around it is always
    warned of.
13. A warning changes no verdict, suggestion or exit code.

## Other rules

- Only the cues in the sheet are checked. To check an effect alone too, give it a cue of its own.
- The cabin is at rest at neutral before tick 0. A cue runs until two ticks after its last effect's
  last tick, when the cabin is at rest there again.
- A sheet that's reached through a link names its effects from the link's folder.
- Effects are added one axis at a time, angles included. The cabin then turns by yaw, pitch and roll
  in that order, each about its own axes. Angles don't wrap, so 359 to 1 goes the long way around.
- The cabin moves in a straight line between an effect's rows, so a sharp corner is a large
  acceleration. An effect adds nothing outside its rows, so a jump there is held to the limits.
- A first or last row that's on a tick gives the effect's pose at that tick. One that's within two
  thousandths of a tick of the row next to it could hide that row. So if it's away from neutral, on a tick
  or not, the effect is refused. If it's at neutral, the tick's pose is on the straight line between rows.
- A cue's report warns of each effect that moves, but is at neutral at every tick (to 0.001 mm or
  degree, at full strength). It isn't also warned of going further between ticks, but it is warned of a
  window that begins between ticks.
- Warnings go in order of effect. The one about a window that begins between ticks follows either of the
  others, and only goes to the effect that has the `latest_start_s`, not to those that move with it.
- A row that's exactly on a tick is checked there, so it's never warned of. Any other is compared with the
  ticks to either side, however near one of them is.
- Speed is the change in length since the tick before, and acceleration is the change in speed since
  then. So a corner in an effect shows as acceleration one tick after its row.
- Lengths, speeds and accelerations are each rounded to 0.001 before they're judged, and one that's
  exactly at its limit passes.
- Too short and too long are separate limits. Speed and acceleration are each one limit for both
  directions.
- Findings are listed by first tick, then leg, then limit. Ticks count from 0, and legs from 1.
- The worst leg is the one that uses the largest share of any of its limits.
- A leg's share of its travel is how far it has gone from its neutral length, out of the room on that
  side. A tie for the worst leg goes to the earliest tick, and then to the lowest leg.
- A tie for the worst timing goes to the earliest start of the first window, then of the second, and so
  on. Shares are compared before they're rounded for the report, and a timing that fails is always worse
  than one that passes.
- A `latest_start_s` that equals `start_s` is a window with one start, and gets a window's lines.
- A sheet is refused for a `latest_start_s` that's at all before `start_s`, an effect with both that and
  `moves_with`, a `moves_with` that isn't the number of an effect with a window, or a `null` in either.
  It's refused too for a cue with over a million timings, with a timing of over 100,000,000 ticks, or
  with a timing whose start couldn't be written in a sheet, being beyond a billion seconds.
- There's a suggestion for the whole cue, and one for each effect that can mend it alone. Each is one
  strength, and not a range: the highest multiple of the step that's below the sheet's strength, is above
  0% and passes. With no `--step`, the step is 1. The report doesn't say if a higher multiple was passed
  over because it fails.
- If `--step` is given twice, only the last one is read, as with `--table`.
- A cue's strength multiplies its effects' own. A suggestion replaces the strength in the sheet, has no
  safety margin, and says nothing about lower strengths, which can fail if effects cancel each other.
- An effect that plays alone gets a suggestion of its own only if the whole cue has none, as can
  happen when the sheet has already turned the cue down, or when no step is low enough.
- A cue's report has a note for each effect that begins or ends away from neutral, which means that
  some axis, as written, isn't 0 when rounded to 0.001. Notes come before warnings.
- An effect can hand over to several, and several to one. A row gets no note if any of its handovers
  is between equal strengths.
- The warnings go by an effect's own rows, so a last row that's handed over on a tick counts as seen.
- A leg's own limit that's `null` counts as left out, so the shared limit applies.
- A file is refused for an unknown or repeated field or column, a blank cell, a number beyond a billion, a negative
  time, times that don't rise, an effect with fewer than two rows, a sheet or a cue with nothing in it,
  two cues with one name, or a leg whose neutral length isn't strictly inside its travel. Nothing is
  checked until every file has been read.
