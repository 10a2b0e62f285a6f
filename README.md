# Why the Stars Smear

A tracking display for a ranch of remote telescopes. It follows each mount's guiding log, separates
repeating gear errors, steady drift and wind gusts that neighbors share, and marks the exposures
that each has spoiled. It sketches every exposure's star as it grows, and writes each owner a
breakdown of the night.

## Running it
`stet build` writes the program to tmp/main.

    tmp/main demo                                     # watch a made-up night, sped up
    tmp/main demo --save sample                       # or write its files, to try the next two
    tmp/main watch sample/ranch.json sample/night     # follow a night's logs as they grow
    tmp/main report sample/ranch.json sample/night    # write sample/night/reports/OWNER.txt

The screen is made for 80 by 24 or more, and a font with braille. Press `?` for help, and `q` to quit.

| Key | Page | What it shows |
|-|-|-|
| 1 | Ranch | A timeline for each mount, marked `G` for a gear, `D` for drift and `W` for wind. A gust is a column of `≈` |
| 2 | Mount | Its errors with the fit over them, its neighbors' jolts, and its exposures' sketches |
| 3 | Exposure | One star, and its smear taken apart into gear, drift and wind |
| 4 | Report | The owner's breakdown so far. `w` writes everyone's |

↑ and ↓ choose a mount, ← and → step through its exposures, `n` returns to now, and `+` and `-` zoom.

## What it reads
The ranch file lists the mounts. Positions are in meters, and gear periods in seconds.

    {"name": "Dark Mesa", "neighbor_distance": 15, "mounts": [
      {"name": "A1", "owner": "Ada", "east": 0, "north": 0, "tolerance": 1.0, "settle": 30,
       "gears": [{"name": "worm", "period": 479}]}
    ]}

`gears` may be left out, and so may `neighbor_distance`, `tolerance` and `settle`, whose defaults
are shown. An exposure is spoiled if its *smear* is over the tolerance. That's the star's RMS
distance from its center, in arcseconds, in the direction where it's greatest.

A night is a folder with a log for each mount, such as A1.log:

    2027-01-09T03:00:00Z slew 20            # a new target, and the seconds to get there and settle
    2027-01-09T03:00:25Z start              # the shutter opens
    2027-01-09T03:00:26Z guide 0.31 -0.12   # the star's error in RA and Dec, in arcseconds
    2027-01-09T03:05:25Z end                # the shutter closes
    2027-01-09T03:05:26Z dither             # a nudge. With no seconds, it takes `settle`

NOTES.md has the finer rules.

## What's proved
- **Shifts.** No reading that's kept for judging, fitting or plotting was taken during a logged
  shift or its settling, and no other reading is dropped on that account.
- **Own readings.** An exposure's smear, and whether it's usable, depend only on the readings from
  its start to its end and on how much of it went on shifts. Blame never changes them.
- **Gears.** A gear is only blamed if a fit from before the exposure's end gives it three turns or
  more. The counter never counts a turn sooner than the gear could make it. Feeding the counter, and
  copying its count into the fit, are only tested.
- **Wind.** It's only blamed if a neighbor had a jolt within 4 seconds of one of the mount's own.
  Finding the jolts and the neighbors is only tested.
- **Minutes.** A mount's exposures never overlap, its breakdown adds up to their length, and the
  shifting time that was measured in them is counted as shifting alone. Only an exposure that ended,
  and was judged usable, is classed as usable. Measuring that time and printing are only tested.

## What's only tested
Reading the files, the arithmetic of the smear and the fit, whether the *right* cause is named, and
the screen. Causes are checked against made-up nights with known faults, and not yet against real
logs. Keeping the verdicts up to date is only tested too: on generated logs, they're the same however
the lines arrive. That events reach a log in order is checked at run time.

A night of 60 mounts and 3 million readings takes about 2 seconds and 210 MB to load.

## The code
| In src/ | |
|-|-|
| ranch, events, feed | The ranch file, a log's lines, and following the files |
| log, shape | A mount's readings without its shifts, and the judgment of an exposure |
| jolts, wind, turns, regression, fit, history, blame | Finding the causes |
| telescope, night | Keeping all of that up to date, for one mount and for the ranch |
| breakdown, report, words | The owners' reports |
| screen/, demo, main | The pages and keys, the made-up night, and the commands |
