# Reviews

## 2027-01-07, at 00cb108

No wrong answer or panic was found. There's one bug, and it's about speed.

### What was tried

- 2,100 random cues against a separate model with exact times. They had handovers, up to two windows,
  `moves_with`, steps, legs with their own limits, and rows on and between ticks, at 5 to 60 Hz. The exit
  code, findings and peaks, timings, failing starts, suggestions and `--table` all matched.
- About 100 odd or damaged files and command lines, such as repeated columns and fields, ragged rows,
  `nan`, byte order marks, and a sheet that names itself. Each was read correctly or refused.
- Sheets reached through links, piped input, a full disk, and the table written over its own effect.
- An hour of rows at 1,000 Hz (8 s), 20,000 files (3 s), 150,000 cues (15 s), and windows of up to two
  hours.

### Bug: a window takes minutes if the cue has many effects that stay put

**Input.** Twenty minutes of runway bumps and turbulence, with a touchdown that can come at any moment.
Run this in a copy of example/, and check each of its two sheets against platform.json:

    import json
    def sheet(name, effects):
        effects += [{"file": "effects/turbulence.csv", "start_s": 4 * n} for n in range(300)]
        effects += [{"file": "effects/touchdown.csv", "latest_start_s": 1200}]
        json.dump({"cues": [{"name": "Runway", "effects": effects}]}, open(name, "w"))
    open("bump.csv", "w").write("time_s,heave_mm\n0,0\n0.1,1\n0.2,0\n")
    open("joined.csv", "w").write("time_s,heave_mm\n" + "".join(f"{n / 10},{n % 2}\n" for n in range(12001)))
    sheet("apart.json", [{"file": "bump.csv", "start_s": n / 5} for n in range(6000)])
    sheet("joined.json", [{"file": "joined.csv"}])

**The right answer.** Both should take about as long. They hold the same movement, with 60,001 timings
of the same moving effect, and README.md says that the time grows with the number of timings and the
length of the effects that move.

**What it did.** apart.json took 304 s and joined.json took 29 s, for reports that differ only in the
touchdown's number. With no window, apart.json takes 0.2 s. It gets worse as the cue gets longer: a cue
of only short bumps and the touchdown took 4.4 s for five minutes and 72 s for twenty, against 0.7 s and
3.2 s with its bumps in one file.

### For the owner to decide

README.md or NOTES.md gives each of these rules, so they aren't bugs, but each could hurt a user. All
were seen on the example's platform, at 50 Hz.

1. **Violent movement between ticks can pass with no warning.** The heave rows `0,0`, `1,10`, `1.01,900`,
   `1.02,10` and `2,0` pass at 7.2% of a limit. A 20 mm shake at 49 Hz, written at 1,000 rows a second,
   passes at 21.1%, and has 996 findings at 1,000 Hz. Should an effect with rows that no tick comes near
   be warned of? One that moves only between ticks is, but its cue still passes, with exit code 0.
2. **A link to a sheet can check the wrong effects.** They're named from the link's folder. A sheet that
   failed by its own path passed through a link that had a gentler file of the same name beside it.
3. **Two effects that hand over to one get no note.** If both end at 10 mm and the next begins at 10 mm,
   the cabin drops from 20 mm to 10 mm. The drop is checked and fails, but nothing says that it's a jump.
4. **An effect that's cut short can pass.** It gets a note if it ends away from neutral, and nothing if
   it was cut at a neutral row.

### Small things

- The last line groups only one of its numbers: `20000 of 20,000 cues passed.`
- A `start_s` of a billion is accepted, and every tick before it is checked, with no sign of progress. It
  was stopped after 20 s. A start of one day takes 3 s.
