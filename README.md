# Why the Stars Smear

This is a terminal program for a ranch that hosts many remote telescopes. Each telescope takes long
pictures, called *exposures*, while its motorized *mount* follows the sky. If the mount wavers, the
stars in the picture smear.

Each mount logs how far a guide star strays from its intended spot. The program reads those logs,
finds the exposures that were spoiled, and says whether the mount's gears, its alignment or the
weather seems to be to blame. The ranch's attendant can watch this during the night, and each owner
gets a report of where their minutes went.

## Try it
These commands build the program, save a made-up night in a new folder, and write its reports. Times
are shown in the machine's time zone, which is set to UTC here.

    stet build
    tmp/main demo --save tmp/sample
    TZ=UTC tmp/main report tmp/sample/ranch.json tmp/sample/night
    head -13 tmp/sample/night/reports/Ada.txt

Ada's report starts with her first mount, A1, which has a worn gear:

    Dark Mesa: the night's breakdown for Ada
    Sat 9 Jan 2027 02:00 to Sat 10:59 UTC

    A1: 150.0 usable minutes of 505.0 exposed
      Usable               150.0 min  ████████
      Gears                300.0 min  ███████████████
      Alignment (drift)      0.0 min
      Weather (wind)        10.0 min  █
      Weather (rough air)   45.0 min  ███
      Unexplained            0.0 min
      Shifts and settling    0.0 min
      Not judged             0.0 min
      Gears seem to have cost the most.

This table is the mount's *breakdown*, and the next section explains its rows. The report goes on to
list each exposure that wasn't usable, and why.

## How an exposure is judged
A *reading* is one measurement of the guide star's error, in arcseconds, along the sky's two axes.
Those are right ascension (*RA*), in which the mount turns, and declination (*Dec*).

A *shift* is a move that the owner asked for. It's either a *dither*, which is a small nudge, or a
*slew* to a new *target*. A shift and the time that the mount takes to *settle* from it are never a
fault, and have their own row in the breakdown. The star is *watched* from one reading to the next,
unless they're over 30 seconds apart or have a shift between them.

An exposure's *smear* is the star's root-mean-square distance from its center over the time that it
was watched, in the direction where that's greatest. Each mount has a *tolerance*, which is the most
smear that its owner accepts. An exposure gets one of three *grades*:
- It's *not judged* unless it has three readings, and the star was watched for over half of its
  length, and for at least three quarters of what's left after shifts.
- Otherwise it's *usable* if its smear is within the tolerance.
- It's *spoiled* if its smear is over the tolerance.

A spoiled exposure is blamed on the *cause* that has the largest share of its smear. Its grade and
its cause are its *verdict*.
- **A gear** moves the star back and forth in RA, once in each turn. The slowest is usually the
  *worm*. The program keeps a *fit* of each mount, which is its best estimate of each gear's wave
  and of any steady motion. A gear's *swing* is the size of its wave, and is shown as a ± figure.
- **Drift** is steady motion one way, which suggests that the mount is poorly aligned.
- **Wind** moves several mounts at once. A *kick* is a sudden move between two readings, and a
  *jolt* is the time for which one or more kicks keep the star out of place. A jolt is a *gust* from
  the first kick that a *neighbor*, or nearby mount, shared. Two kicks are shared if they come
  within 4 seconds of each other.
- **Rough air** is lasting weather, such as steady wind or turbulence. It shows as *flutter*, which
  is how far the star jumps about from one reading to the next. A minute is *rough* if a mount's
  flutter is over its tolerance and its neighbors share it. Rough minutes that are close together
  make a *spell*.
- Anything else, such as a cable that snags, is *unexplained*, and reads "cause unknown".

A gear isn't blamed until it has been watched for three turns, so the first exposures on a target
may be "too early to tell". Each of those gets a *second look* once it has ended, by the last fit on
that target. If the largest swing is at least the smear, the verdict becomes "spoiled, likely by a
gear", which is counted and marked as any gear is. This is the one place where later readings name a
cause.

NOTES.md has the finer rules.

## Watching a night and writing its reports
The program needs a ranch file, which lists the mounts. Positions are in meters, and a gear's
`period` is the seconds that it takes to turn once.

    {"name": "Dark Mesa", "neighbor_distance": 15, "mounts": [
      {"name": "A1", "owner": "Ada", "east": 0, "north": 0, "tolerance": 1.0, "settle": 30,
       "gears": [{"name": "worm", "period": 479}]}
    ]}

You may leave out `gears`. You may also leave out `neighbor_distance`, `tolerance` and `settle`,
whose defaults are shown.

A night is a folder with a log for each mount, such as A1.log. A log has five kinds of line:

    2027-01-09T03:00:00Z slew 20            # a new target, and the seconds to get there and settle
    2027-01-09T03:00:25Z start              # the shutter opens
    2027-01-09T03:00:26Z guide 0.31 -0.12   # a reading, in RA and Dec
    2027-01-09T03:05:25Z end                # the shutter closes
    2027-01-09T03:05:26Z dither             # a nudge. With no seconds, it takes `settle`

A log's *middle time* is the time of its middle line, once they're in order. Any line that's over a
day from that is taken to have the wrong date, and is skipped with a warning.

`report` reads a night once, and writes reports/OWNER.txt in its folder for each owner. `watch`
follows the logs as they grow. This watches the night that was saved above:

    tmp/main watch tmp/sample/ranch.json tmp/sample/night

To see a night unfold, run `tmp/main demo`, which plays the same one sped up. It has an hour of
rough air from 04:00 UTC.

The screen is made for 80 columns by 24 rows or more, and a font with braille. It has four pages:

| Key | Page | What it shows |
|-|-|-|
| 1 | Ranch | Each mount has a timeline, marked `G` for a gear, `D` for drift, `W` for wind and `R` for rough air. A gust is a column of `≈`, and rough minutes are `~`. |
| 2 | Mount | One mount's readings are plotted with its fit. Below them are its neighbors' jolts, its latest flutter, and a sketch of the star in each exposure. |
| 3 | Exposure | One exposure's star is sketched, and its smear is taken apart by cause. |
| 4 | Report | The owner's report is shown as it stands so far. |

↑ and ↓ choose a mount, ← and → step through its exposures, `n` returns to now, and `+` and `-`
zoom. Press `w` to write every owner's report, `?` for help, and `q` to quit.

A night of 60 mounts and 3 million readings takes about 2 seconds and 220 MB to load, or about 3
seconds if the air is rough from dusk to dawn.

## Limits
**Dates and lines**
- If a mount's clock is days out for most of a log, the lines with the right date are the ones that
  are skipped, and the wrong date reaches every heading.
- One line that's hours ahead, but within a day, becomes "now" for the whole ranch. The other mounts
  then look silent and their plots and timelines are empty, with no warning.
- A shift whose own date is wrong is skipped with a warning, so its jump counts against the mount.
- An exposure of no length just before a missing `start` is misread, as one that runs on to the next
  `end`.

**Files**
- A log that's a link to a file outside the night's folder can't be read. Its owner gets "no
  exposures" and a warning, and `report` exits with 1.
- `watch` misses an edit that keeps a log's length, as from `dither 10` to `dither 30`, and then has
  to be started again.
- `watch` still goes by a log that has been removed. That mount is marked "can't read log", but its
  old kicks still make gusts, so `w` may give the wind minutes that `report` wouldn't.
- If a log has been removed or compressed, running `report` again replaces that mount's part of a
  good report with "no exposures", and gives no warning.
- One report that can't be saved stops the later ones. `report` exits with 1, but names only that
  one.

**Shifts**
- A shift during an exposure doesn't spoil it, though the real picture may show a double star. Even
  a slew leaves it usable, though the picture is then of two targets.

**Gears**
- A period that's listed 4% out can turn a bad worm into drift, with no hint of why.
- A gear that turns within about four readings may be too fast for its turns to be counted. That
  keeps every gear on its mount from being "likely", though the others are still blamed from their
  third turn on.
- A sound gear that turns once in two readings can get a large swing, if the readings' times are
  slightly uneven. It's then named as likely in place of a bad worm.
- "Likely" goes by size alone, so another fault in RA can pass for the gear.
- No gear is likely on a target that's left before its third turn, or before every gear's first. Nor
  is one likely for an exposure that has readings of two targets.
- Now and then, a push that's hard to make out against a bad worm's first turn leaves that exposure
  unexplained, or gives it to the wind.

**Wind**
- Neighbors' clocks have to agree to within a few seconds.
- A neighbor only shares a kick that's over its own tolerance. So beside a tolerant neighbor, a gust
  may be "cause unknown".
- A neighbor that always shakes shares every kick.
- In a crowd of dozens of neighbors, unrelated bumps often come together by chance, and pass for
  gusts.
- A fast gear's error that appears on two neighbors at once can pass for a gust.
- A gust that comes just as a dither settles, and then dies away, can be blamed on alignment.
- Now and then, a gust that lets go gently passes for drift or a gear, or goes unexplained.
- Shared gusts that overlap for over ten minutes become the star's usual wander, and can then pass
  for drift.

**Rough air**
- Steady wind can't be told from turbulence, so both are rough air.
- Blaming rough air needs readings at most 15 seconds apart.
- Neighbors that all shake for reasons of their own pass for weather.
- Rough air or other motion that sets in all at once may be a jolt for its first ten minutes. That
  part is the wind if a neighbor shared a kick, and is otherwise unexplained.
- A long gust can make a spell of one minute.

## What's proved
`stet prove` checks that the statements below hold for every input. They have three gaps:
- Reading the files, parsing a line and printing are only tested.
- What's said of a verdict holds when it's worked out. Keeping it up to date as more lines come is
  only tested.
- The proofs say when a cause can't be blamed. They don't say that the right cause is named, or any.

**Shifts aren't faults.** No reading from a shift or its settling is judged, fitted or plotted,
however late the shift's line came. Every other reading within a day of the log's middle time is
kept, with its time, RA and Dec. An exposure's shifting time is exactly the part of it that shifts
cover, and isn't counted as a fault. The first reading after a shift is never a jolt. It's only
tested that a shift's jump stays out of the smear and the fit, and that a shift whose seconds can't
be read is still a shift.

**An exposure is graded on its own readings.** Its smear and its grade depend only on those, on the
shifts and settling within it, and on the mount's tolerance. The grade follows the three rules above
exactly. Only a spoiled exposure has a cause, and no neighbor or cause changes a smear or a grade.
Working out the smear is only tested. So is the rule that what its star does after it has ended
changes its cause only by a second look.

**Every minute is counted once.** An exposure runs from its `start` to the next `start` or `end`,
overlaps no other, and has exactly one verdict. A `start` that's written just before an `end` with
the same time is taken to come after it, if an exposure was open, or if another `end` follows with
nothing to close. Each `end` that finds no exposure open adds exactly one to the count of ends with
no start. A breakdown adds up to the exposures' length, and gives a cause only the exposures that
were blamed on it, with a likely gear's under "Gears". Only an exposure that ended adds usable
minutes. Each rounded figure is less than a tenth of a minute from its true time, and they add up to
the whole, to the nearest tenth. It's only tested that lines that come out of order never add an
exposure or a reading twice.

**A wrong date doesn't cost the night.** A log's night has exactly its readable lines that are
within a day of their middle time, and the others are counted as skipped. If over half of them are
dated within one day, all of those are kept. The headings and "now" go by the times of lines that
were kept. The line number in the warning is only tested.

**A gear isn't blamed before three turns.** The star has to have been watched for three of its
periods before the exposure's end, with no slew from then up to the exposure's last reading. It's
only tested that each quarter of the turn was seen three times, and that a long silence restarts the
count.

**A likely gear turned on the exposure's own target.** A gear is only likely if the exposure got its
`end`, and all of its readings are of one target. The star was watched on that target for three of
the gear's periods. The gear's swing is at least the smear, in a fit that was made while on that
target and has counted a turn of every gear. This holds after every update. A second look only
changes a cause between "too early to tell" and a likely gear, and never an exposure's time, smear
or grade. It's only tested that the swing comes from that target's readings alone, that the fit is
the last before the next slew, and that the gear with the largest swing is named whenever it should
be.

**The wind needs a neighbor.** It's only blamed if the exposure has a reading in a jolt, and a
neighbor shared one of that jolt's kicks before the exposure's end. The 4 seconds are measured
between the two gaps in which the kicks came, so with slow readings the moves themselves may be
further apart. Each gust begins with a shared kick. A mount's neighbors are exactly the other mounts
within `neighbor_distance`. Finding jolts and kicks is only tested, and so is working out the wind's
share. It's also only tested that the shared kick still had the star out of place during the
exposure, and that two neighbors have to share a kick in a crowd.

**Rough air needs a neighbor too.** It's only blamed if the mount and a neighbor each have a flutter
of over the mount's tolerance in the same minute, and that minute overlaps the exposure. Measuring
flutter from the exposure's time alone is only tested, and so are rough air's share and the spells.
It's also only tested that half of the neighbors have to shake at least half as much.

**No one jolt lasts over ten minutes.** It's only tested that the same goes for a run of jolts that
dithers, clouds or pauses break up.

Two things are checked each time the program runs: that a log's events are taken in order of time,
and that a smear is a number.

## What's only tested
`stet test --scripts` runs the tests, many of which draw their logs at random.
- The verdicts, spells and warnings are the same whether the logs are watched as they grow or read
  the next morning.
- The exposures, smears, grades, flutters, rough minutes and printed minutes match those of a slow,
  plain model. The likely gears match a plain reading of the program's own fit.
- No grade or cause changes with what the star does in a shift.
- A missing `start` loses its own exposure and no other, in whatever order the lines come.
- The owner's worked examples give the reports that they should, both live and the next morning.
- Reading the files, the arithmetic of the fit and the screen are tested too.

Whether the right cause is named is checked against made-up nights with known faults, and not yet
against real logs. These hold on random ones:
- Drift and a slow worm are never a jolt, and a bad worm is never put down to drift or another gear.
- Motion in Dec is never "too early to tell", and nor is a snag.
- Small jolts don't hide drift, and a star that only moves behind clouds isn't drifting.
- Small jolts don't hide a worm's first turn, except on 1 or 2 nights in 10,000.
- A shared move is the wind however long it holds, except on about 7 nights in 10,000. It doesn't
  excuse a larger snag.
- Readings that add no time change no cause's share.
- Rough air takes nothing from drift, gusts or gears that can be blamed, and isn't blamed for a
  wobble that takes 75 seconds or more.

## The code
| In src/ | What it does |
|-|-|
| ranch, events, lines, feed | These read the ranch file and the logs, and choose the lines of a night. |
| log, camera, shape | These keep a mount's readings and exposures, and grade an exposure. |
| jolts, wind, flutter, air | These find jolts and flutter, and whether the neighbors shared them. |
| turns, regression, fit, history | These fit the gears and the drift. |
| calm, wind_share, blame | These take a smear apart, and name its cause. |
| telescope, night | These keep all of that up to date, for one mount and for the ranch. The parts in night/ gather an exposure's gusts and rough minutes. |
| breakdown, report, words | These make the owners' reports. |
| screen/, demo, main | These are the pages and keys, the made-up night, and the commands. |
| proofs/ | This has the lemmas that shape's and history's claims need. |

A module's tests are beside it. The tests on each cause are in night/, and the owner's worked
examples are in examples/. They share helpers.tests, the random logs in drawn.tests, and the plain
model in model.tests.
