# Why the Stars Smear

A tracking display for a ranch of remote telescopes. It follows each mount's guiding log, separates
repeating gear errors, steady drift, and the gusts and rough air that neighbors share, and marks the
exposures that each has spoiled. It sketches every exposure's star as it grows, and writes each
owner a breakdown of the night.

## Running it
`stet build` writes the program to tmp/main.

    tmp/main demo                                     # watch a made-up night, sped up
    tmp/main demo --save sample                       # or write its files, to try the next two
    tmp/main watch sample/ranch.json sample/night     # follow a night's logs as they grow
    tmp/main report sample/ranch.json sample/night    # write sample/night/reports/OWNER.txt

The screen is made for 80 by 24 or more, and a font with braille. Press `?` for help, and `q` to
quit.

| Key | Page | What it shows |
|-|-|-|
| 1 | Ranch | A timeline for each mount, marked `G` for a gear, `D` for drift, `W` for wind and `R` for rough air. A gust is a column of `≈`, and rough minutes are `~` |
| 2 | Mount | Its errors with the fit over them, its neighbors' jolts, its latest flutter and how many shared it, and its exposures' sketches |
| 3 | Exposure | One star, and its smear taken apart into gear, drift, wind and rough air |
| 4 | Report | The owner's breakdown so far, with each spell of rough air. `w` writes everyone's |

↑ and ↓ choose a mount, ← and → step through its exposures, `n` returns to now, and `+` and `-`
zoom.

*Rough air* is lasting weather, such as steady wind or bad seeing. It shows as *flutter*, which is
how far the star jumps about from one reading to the next. A minute is rough if a mount's flutter is
over its tolerance and its neighbors share it. The demo has an hour of it, from two hours after
dusk.

A gear isn't blamed before its third turn, so the first exposures on a target may be "too early to
tell". Each gets a *second look* once it has ended, by the last fit on that target. If the largest
gear's *swing*, which is its ± figure, is at least the smear, the verdict is "spoiled, likely by a
gear", and the minutes go under "Gears". This is the one place where later readings name a cause.

## What it reads
The ranch file lists the mounts. Positions are in meters, and gear periods in seconds.

    {"name": "Dark Mesa", "neighbor_distance": 15, "mounts": [
      {"name": "A1", "owner": "Ada", "east": 0, "north": 0, "tolerance": 1.0, "settle": 30,
       "gears": [{"name": "worm", "period": 479}]}
    ]}

`gears` may be left out, and so may `neighbor_distance`, `tolerance` and `settle`, whose defaults
are shown. An exposure is spoiled if its *smear* is over the tolerance. That's the star's RMS
distance from its center over the time that it was watched, in arcseconds, in the direction where
it's greatest.

A night is a folder with a log for each mount, such as A1.log:

    2027-01-09T03:00:00Z slew 20            # a new target, and the seconds to get there and settle
    2027-01-09T03:00:25Z start              # the shutter opens
    2027-01-09T03:00:26Z guide 0.31 -0.12   # the star's error in RA and Dec, in arcseconds
    2027-01-09T03:05:25Z end                # the shutter closes
    2027-01-09T03:05:26Z dither             # a nudge. With no seconds, it takes `settle`

NOTES.md has the finer rules.

## Limits
- A log's night is that of its middle time. If a mount's clock is days out for most of a log, the
  lines with the right date are the ones that are skipped, and the wrong date reaches every heading.
- A shift whose own date is wrong is skipped with a warning, so its jump counts against the mount.
- An exposure of no length just before a missing `start` is misread, as one that runs on to the next
  `end`.
- `watch` misses an edit that keeps a log's length, as from `dither 10` to `dither 30`, and then has
  to be started again.
- A shift during an exposure doesn't spoil it, though the real picture may show a double star.
- A gear that turns within about four readings may never have its turns counted.
- Neighbors' clocks have to agree to within a few seconds.
- A neighbor that always shakes is always a witness to a gust.
- A fast gear's error that appears on two neighbors at once can pass for a gust.
- "Likely" goes by size alone, so another fault in RA can pass for the gear.
- No gear is likely on a target that's left before its third turn, or before every gear's first. Nor
  is one for an exposure that has readings of two targets.
- Now and then, a gust that lets go gently passes for drift or a gear, or goes unexplained. And a
  push that's hard to make out against a bad worm's first turn can leave that exposure unexplained.
- Steady wind can't be told from bad seeing. Both are rough air.
- Blaming rough air needs readings at most 15 seconds apart.
- Neighbors that all shake for reasons of their own pass for weather.
- Rough air or other motion that sets in all at once may be a jolt for its first ten minutes at
  most, which may go to the wind, or be unexplained. And a long gust can make a spell of one minute.

## What's proved
The numbers are those of the rules in NOTES.md. Three gaps apply to all of them:
- Reading the files, parsing a line and printing are only tested.
- What's said of a verdict holds when it's worked out. Keeping it up to date as more lines come is
  only tested.
- The proofs say when a cause can't be blamed. They don't say that the right cause is named, or any.

1. **Shifts.** No reading from a shift or its settling is judged, fitted or plotted, however late
   the shift's line came. Every other reading within a day of the log's middle time is kept, with
   its time, RA and Dec. An exposure's shifting time is exactly the part of it that shifts cover,
   and isn't a fault. The first reading after a shift is never a jolt.
   *Only tested:* the jump stays out of the smear and the fit, and a damaged shift is still a shift.
2. **Gears.** A gear is only blamed if the star was watched for three of its periods before the
   exposure's end, with no slew up to the exposure's last reading. Watched time leaves out gaps of
   over 30 seconds, and gaps with a shift in them. For a gear that's only "likely", see 11.
   *Only tested:* each quarter of the turn was seen three times, and a long silence restarts the
   count.
3. **Own readings.** An exposure's smear and its grade (usable, spoiled or not judged) depend only
   on its own readings, the shifts and settling within it, and the mount's tolerance. Its cause does
   use facts from outside (see NOTES.md).
   *Only tested:* what its star did after its end changes the cause only by a second look.
4. **Wind.** It's only blamed if the exposure has a reading in a jolt, and a neighbor shared one of
   that jolt's kicks before the exposure's end. A *kick* is a sudden move between two readings, and
   it's shared if that gap is within 4 seconds of the neighbor's gap. So with slow readings, the
   moves themselves may be further apart. Each gust begins with a shared kick. A mount's neighbors
   are exactly the other mounts within `neighbor_distance`.
   *Only tested:* finding jolts and kicks; that the shared kick still had the star out of place
   during the exposure; that the wind's share is just the motion from the first such kick on, for as
   long as the star stays where it was put; and needing two witnesses in a crowd.
5. **Minutes.** An exposure runs from its `start` to the next `start` or `end`, overlaps no other,
   and has exactly one verdict. Where a `start` is written before an `end` with the same time, the
   `end` is taken first as NOTES.md says. Each `end` that finds no exposure open notes exactly one
   for a warning: itself, or that of the first of the pairs just before it. A breakdown adds up to
   the exposures' length, with shifting time on its own line, and gives a fault only the exposures
   that were blamed on it. Each rounded figure is less than a tenth of a minute from its true time,
   and they add up to the whole, to the nearest tenth.
   *Only tested:* lines that come out of order never add an exposure or a reading twice.
6. **Usable.** An exposure is judged exactly when it has at least three readings, and the star was
   watched for over half of its length and three quarters of what's left after shifts. Then it's
   usable if its smear is within the tolerance, and spoiled if it's over. Only one that ended adds
   usable minutes.
   *Only tested:* working out the smear.
7. **Live and next morning.** This is only tested, as below.
8. **Wrong dates.** A log's night has exactly its readable lines that are within a day of their
   middle time, and the others are counted as skipped. If over half of them are dated within one
   day, all of those are kept. The headings and "now" go by first and latest times that come from
   kept lines.
   *Only tested:* the line number in the warning.
9. **Rough air.** It's only blamed if the mount and a neighbor each have a flutter of over the
   mount's tolerance in the same minute, and that minute overlaps the exposure.
   *Only tested:* measuring flutter, and from the exposure's time alone; needing half of the mount's
   flutter and half of the neighbors; rough air's share; and the spells.
10. **Only a cause.** As in 3, no neighbor and no cause changes a smear or a grade. Only a spoiled
    exposure has a cause, so rough air takes no usable minutes. The second look only changes a cause
    between "too early to tell" and a likely gear, and never an exposure's time, smear or grade. A
    likely gear's minutes go under "Gears".
11. **One target.** A gear is only likely if the exposure got its `end`, and all of its readings are
    of one target. The star was watched on that target for three of the gear's periods, and the
    gear's swing, in a fit made while on that target, is at least the smear. That fit has counted a
    turn of every gear. This holds after every update. But it isn't proved that the swing comes from
    that target's readings alone.
    *Only tested:* later targets don't change the swing; the fit is the last before the next slew;
    and the gear with the largest swing is named whenever it should be.
12. **Lasting shaking.** No one jolt is longer than ten minutes.
    *Only tested:* nor is a run of jolts that dithers, clouds or pauses break up.

## What's only tested
- **Rule 7.** On generated logs, the verdicts, spells and warnings are the same however the lines
  arrive.
- **From the lines to the report.** On generated nights, the exposures, smears, grades, flutters,
  rough minutes and printed minutes match a plain model's (src/model.tests), and no grade or cause
  changes with what the star does in a shift. The likely gears match a model's too, though it uses
  the program's own fit.
- **A missing `start`** loses its own exposure and no other, in whatever order the lines come.
- **The owner's worked examples** are in src/examples/, each run live and as the next morning.
- **Whether the *right* cause is named,** or any cause at all. That's checked against made-up nights
  with known faults, and not yet against real logs. On generated ones:
  - Drift and a slow worm are never a jolt, and a bad worm is never put down to drift or another
    gear.
  - Motion in Dec is never "too early to tell", and nor is a snag. Small jolts hide neither drift
    nor a worm's first turn, and a star that only moves behind clouds isn't drifting.
  - A shared move is the wind however long it holds, and doesn't excuse a larger snag.
  - Readings that add no time change no cause's share.
  - Rough air takes nothing from gears that can be blamed, drift or gusts, and isn't blamed for a
    wobble that takes 75 seconds or more.
- Reading the files, the arithmetic of the fit, and the screen.

That events reach a log in order, and that a smear isn't NaN, are checked at run time.

A night of 60 mounts and 3 million readings takes about 2 seconds and 220 MB to load, or 3
seconds if the air is rough from dusk to dawn.

## The code
| In src/ | |
|-|-|
| ranch, events, lines, feed | The ranch file, a log's lines, which are its night's, and following the files |
| log, shape | A mount's readings without its shifts, and the judgment of an exposure |
| jolts, wind, flutter, air, calm, turns, regression, fit, history, blame | Finding the causes |
| telescope, night | Keeping all of that up to date, for one mount and for the ranch |
| breakdown, report, words | The owners' reports |
| proofs/ | The lemmas that shape's and history's claims need |
| screen/, demo, main | The pages and keys, the made-up night, and the commands |
