# Reviews

## 2027-01-07, at 00cb108

No wrong answer or panic was found. There's one bug, and it's about speed.

### What was tried

- 2,100 random cues against a separate model with exact times. They had handovers, up to two windows,
  `moves_with`, steps, legs with their own limits, and rows on and between ticks, at 5 to 60 Hz. The exit
  code, findings and peaks, timings, failing starts, suggestions and `--table` all matched.
- About 100 odd or damaged files and command lines, such as repeated columns and fields, ragged rows,
  `nan`, byte order marks, and a sheet that names itself. Each was read correctly or refused.
- Sheets reached through links, piped input, a full disk, and the table written over its own effect.
- An hour of rows at 1,000 Hz (8 s), 20,000 files (3 s), 150,000 cues (15 s), and windows of up to two
  hours.

### Bug: a window takes minutes if the cue has many effects that stay put

**Input.** Twenty minutes of runway bumps and turbulence, with a touchdown that can come at any moment.
Run this in a copy of example/, and check each of its two sheets against platform.json:

    import json
    def sheet(name, effects):
        effects += [{"file": "effects/turbulence.csv", "start_s": 4 * n} for n in range(300)]
        effects += [{"file": "effects/touchdown.csv", "latest_start_s": 1200}]
        json.dump({"cues": [{"name": "Runway", "effects": effects}]}, open(name, "w"))
    open("bump.csv", "w").write("time_s,heave_mm\n0,0\n0.1,1\n0.2,0\n")
    open("joined.csv", "w").write("time_s,heave_mm\n" + "".join(f"{n / 10},{n % 2}\n" for n in range(12001)))
    sheet("apart.json", [{"file": "bump.csv", "start_s": n / 5} for n in range(6000)])
    sheet("joined.json", [{"file": "joined.csv"}])

**The right answer.** Both should take about as long. They hold the same movement, with 60,001 timings
of the same moving effect, and README.md says that the time grows with the number of timings and the
length of the effects that move.

**What it did.** apart.json took 304 s and joined.json took 29 s, for reports that differ only in the
touchdown's number. With no window, apart.json takes 0.2 s. It gets worse as the cue gets longer: a cue
of only short bumps and the touchdown took 4.4 s for five minutes and 72 s for twenty, against 0.7 s and
3.2 s with its bumps in one file.

### For the owner to decide

README.md or NOTES.md gives each of these rules, so they aren't bugs, but each could hurt a user. All
were seen on the example's platform, at 50 Hz.

1. **Violent movement between ticks can pass with no warning.** The heave rows `0,0`, `1,10`, `1.01,900`,
   `1.02,10` and `2,0` pass at 7.2% of a limit. A 20 mm shake at 49 Hz, written at 1,000 rows a second,
   passes at 21.1%, and has 996 findings at 1,000 Hz. Should an effect with rows that no tick comes near
   be warned of? One that moves only between ticks is, but its cue still passes, with exit code 0.
2. **A link to a sheet can check the wrong effects.** They're named from the link's folder. A sheet that
   failed by its own path passed through a link that had a gentler file of the same name beside it.
3. **Two effects that hand over to one get no note.** If both end at 10 mm and the next begins at 10 mm,
   the cabin drops from 20 mm to 10 mm. The drop is checked and fails, but nothing says that it's a jump.
4. **An effect that's cut short can pass.** It gets a note if it ends away from neutral, and nothing if
   it was cut at a neutral row.

### Small things

- The last line groups only one of its numbers: `20000 of 20,000 cues passed.`
- A `start_s` of a billion is accepted, and every tick before it is checked, with no sign of progress. It
  was stopped after 20 s. A start of one day takes 3 s.

## 2027-01-07, at 8756ccc

This one looked where the review above didn't. It found no wrong verdict or panic, and one bug: a
warning that goes missing. The program hasn't changed, so the bug above is still open.

### What was tried

- 1,200 random cues against a separate model with exact times, at 59.94 to 2,000 Hz, on lopsided
  platforms, with up to four windows, and with rows and starts just inside and outside a thousandth of a
  tick. Exit codes, counts of ticks and timings, notes, worst shares and 140 suggestions matched. Six
  cues differed until the model took the program's extra 0.00000001 of a tick for floating-point error.
- Ties between timings, and a leg exactly at its limit, in windows of up to 990,000 starts. Rounding
  changed no verdict and broke no tie.
- About 30 odd paths (`..` through a linked folder, names that aren't UTF-8, `-`, `~`), and about 75 odd
  files, cue names and options (a file joined to itself, mixed line ends, columns that repeat once
  trimmed, names that look like options or report lines). Each was read correctly or refused.
- The time taken by suggestions, in swelling, fading and many-file turbulence (2 to 10 s), by 1.2 million
  findings (4 s), and by a million timings of the example's three effects (9 minutes).

### Bug: a jolt between two ticks gets no warning if its times have five or six decimals

**Input.** The example's platform with `tick_hz` 60, and a cue of just this effect, which is one tick long:

    time_s,heave_mm
    0,0
    0.008333,900
    0.016667,0

**The right answer.** It passes, with `Warning: effect 1 (…) moves only between ticks, so it wasn't
checked.` README.md says that five decimals put a first or last row on its tick at this rate, and rule 7
of NOTES.md says that such a row is checked at that tick. So the effect is at neutral at ticks 0 and 1,
and both files promise the warning, which is the only sign that the 900 mm was never checked.

**What it did.** It gave no warning, and exit code 0:

    PASS c: 4 ticks
      Worst leg: 1, at 3.6% of its acceleration limit (217.947 mm/s^2 at 0.033 s).

It depends on which way a time was rounded. The rows `0.03333,0`, `0.04167,900` and `0.05,0` get no
warning either, nor does a 20 mm bump at those times. Both get it if the first time is `0.03334`, or if
the times have eight decimals.

Rows in the middle of a file do the same, though no rule puts those on a tick. A second of 30 Hz shake
(0, 20, 0 and -20 mm, at 120 rows a second) is warned of with eight decimals. With six, which is what
`--table` prints, it passes at 0.0% of a limit with no warning.

### For the owner to decide

These follow README.md or NOTES.md, but each could hurt a user. They're on the example's platform.

1. **A window can pass though a start inside it fails.** If `start_s` is between ticks, then so is every
   start that's tried, and that softens an effect's corners. The heave rows `0,0`, `0.1,10` and `0.2,0`,
   free to start from 0.01 s to 4 s, pass all 200 timings at 70.2% of a limit. Started at 1 s they fail,
   at 140%, and a window from 0 s fails all 201. Should a window that begins between ticks be warned of?
2. **A jump gets no note unless it's in the worst timing.** Take the heave rows `0,0`, `1,60` and `2,1`,
   and a second effect of `0,1` and `1,0` that can start from 2 s to 3 s. Only the first of the 51 timings
   is a handover, and the cue passes with no note. A fixed start of 2.5 s gets two.

### Small things

- A cue with tens of thousands of effects and no window is much slower if it fails. With the short bumps
  of the review above, 18,000 took 0.8 s, or 6 s with one bad bump added. 72,000 took 5 s, or 91 s. That's
  four hours of bumps, so it isn't counted as a bug.
- README.md's "a few seconds" for a touchdown anywhere in five minutes of turbulence holds at 50 Hz, which
  it doesn't say. At 1,000 Hz, a window of only 30 s took 108 s.
