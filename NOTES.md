# Notes

## Open questions about the spec

- **What does the simulator do between an effect's rows?** The checker moves each axis in a straight
  line, so a sharp corner counts as a large acceleration. A simulator that draws curves between rows
  needs its effects exported with one row for each tick.
- **What does it do before an effect's first row and after its last?** The checker takes the effect
  to add nothing there. One that begins or ends away from neutral makes the cabin jump, and the jump
  is held to the limits. The other reading, that the last pose is held, would let that jump pass.
- **Which effect is turned down when several play together?** The checker suggests a strength for
  the whole cue, and also one for each effect that can mend the cue by itself.
- **Which leg is the worst?** The checker picks the one that uses the largest share of any of its
  limits, and not the one that fails for longest.

## Rules that must always hold

1. A cue passes only if every leg is within its travel, speed and acceleration limits at every tick.
2. Effects that play together are added before limits are tested.
3. Consecutive failing ticks for one leg and limit form exactly one finding, and no finding covers a
   tick that passes.
4. Any reduced strength that is suggested has been rerun and passes at every tick.
5. No leg comes closer to a limit, or goes further past one, than the leg that's called the worst.
6. A mistake in a file is refused, and never read as "no movement" or "no limit".
