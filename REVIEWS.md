# Reviews

## 2027-01-09, at d986ae6
I ran the built program's `report` on made-up logs, and `watch` on a terminal. I tried:
- The second look at its edges: slews at and just before an end, the third turn, silences, gears
  with equal or very long periods, exposures of 30 seconds to 20 minutes, and readings from 0.1 to
  30 seconds apart. Then gears, drift, gusts and rough air in pairs.
- Logs that were doubled, reversed, damaged, wrongly dated or linked, and odd names and time zones.
- `watch` against `report` on 24 mounts, with lines that came in pieces and out of order, and logs
  that were cut short, emptied or replaced. Their reports were the same.
- Random keys on screens from 1 by 1 to 300 by 90, with no panic. The slowest night that I could
  make, with 60 mounts and 480,000 exposures, took 15 seconds.

Times below are seconds after 2027-01-09T03:00:00Z. Mounts are neighbors, with the default settings
and no gears. Exposures are 300 seconds, back to back from 0, with a reading every 2 seconds and no
shifts. To "shake by x" is to have an RA of -x and +x by turns.

### Bug: rough air that sets in all at once hides a mount's drift for as long as it lasts
**Input.** A and B each have 72 exposures. Both shake by 0.1 before 600, and by 1.5 from then on.
A's Dec rises by 0.03" a second all night.

**The right answer.** Nearly all of A's 360 minutes are "Alignment (drift)". Each smear is 2.58",
wholly in Dec, and the shaking moves the star only in RA. README.md allows that "a few exposures"
go to the wind "at first", and NOTES.md says that drift keeps its share in rough air. If the
shaking begins at 0, the program does give all 72 to drift.

**What it did.** #3 to #72 are "spoiled by wind". A's owner reads 350.0 minutes of wind, 10.0 of
drift, and "Weather seems to have cost the most.", with no warning. Nearly six hours of a
misaligned mount are excused. NOTES.md's "a jolt for as long as its kicks last" describes this, but
the owner agreed only to "a jolt at first".
- Random noise does it too. Take a reading every second, noise in each axis of 0.25" RMS that
  becomes 1.5" at 600, and a drift of 0.05" a second. On each of 10 seeds, 70 of the 72 exposures
  weren't put down to drift. With a dither after each exposure, at most 4 weren't.
- With no neighbor, #3 to #72 are "spoiled, cause unknown".
- With no drift, they're "spoiled by wind", and rough air gets no minutes in its six-hour spell.

### For the owner to decide
I saw each of these. The notes allow them, or you could have wanted them, but they could hurt.
1. **A fault that starts suddenly and lasts is never named.** A listed 20-second pulley that swings
   by 4" from 600 on leaves 70 exposures "cause unknown". On two neighbors at once, all 70 are wind.
   A drift of 0.6" a second that starts after a calm spell stays "cause unknown" too.
2. **One line that's hours ahead blanks the whole ranch's screen.** At 03:30, a reading dated 10:00
   in B's log makes it 10:00. A shows "silent 390:02", its plots and timeline are empty, and there's
   no warning.
3. **A slew in the middle of an exposure leaves it usable.** With `slew 20` at 150 it has 4.7 usable
   minutes, though the picture is of two targets.
4. **One reading after a long cloud takes "likely" back.** With a worm of 400 s that swings by 3",
   and six exposures, #1 to #4 are likely the worm's. Add one reading at 4000, and they're
   unexplained, though #5 and #6 still blame the worm.
5. **The second look misses a third turn made in the last 20 seconds.** With a worm of 395 s that
   swings by 3", four exposures and a slew at 1210, all stay too early to tell. The report says
   "2 of 3 turns watched" after 1198 seconds. The ticket asked for the fit at the last reading.
6. **"Likely" can name the wrong gear.** With a worm of 479 s that swings by 15", a sound pulley of
   110 s and 14 exposures of 30 seconds, six are "likely by a gear (pulley)".
7. **A tolerant neighbor is no witness to a gust.** If A and B both move by 4" from 100 until 150,
   A is spoiled by wind. If B's tolerance is 5, it's "cause unknown". Rough air goes by A's own.
8. **Slow readings stretch "the same moment".** With readings every 30 seconds, a push that A first
   reads at 600 and B at 630 is a gust. And at 20 seconds, shared shaking is "cause unknown".
9. **A log that's a link out of the night's folder can't be read.** Its owner gets "no exposures"
   and an "access is denied" warning, and `report` exits with 1. README.md doesn't give this limit.
10. **A log that's there twice gains exposures.** Its minutes are right, but six exposures are
    numbered to #12, and the extra ones read "never ended" or "too few readings".

The limits that you've accepted on wrong dates, an edit that keeps a log's length, a neighbor that
always shakes and another fault in RA passing for the gear all behaved as README.md says.

## 2027-01-09, at 61d3801
A second review of the same code, where the first didn't look. I ran `report` on made-up logs, with
and without noise, and read `watch`'s pages on a terminal. I tried:
- Gusts of many shapes, lengths and rates, alone and over drift or a worm, and in crowds of up to 40.
- Worms with a dither after each exposure, at 24 pairs of period and pace. Then periods that are
  listed wrongly or are in step with the readings, and one wild reading. Wild readings of up to
  1000" changed the cause of only one exposure in 24.
- Years 0 and 9999, offsets, nanoseconds, other line endings, and the extremes of RA and tolerance.
  Nothing panicked, and each log that couldn't be parsed got a warning.
- A log that's removed, a report that can't be saved, and `demo --save` over old files.
- `watch` on 60 mounts and 2 million readings, with late lines, and with every shutter open all
  night. No key that I timed took over 1.3 seconds.

Times, mounts and exposures are as in the review above, unless a case says otherwise. An RA or Dec
that isn't given is 0. All five bugs are in naming the cause, and I saw no wrong smear or grade.

### Bug 1: small jolts that spoil nothing hide a mount's drift
**Input.** A and B each have 36 exposures of 600 seconds. A's Dec rises by 0.02" a second all night.
Both have an RA of 3 for one reading a minute, at 30, 90, 150 and so on.

**The right answer.** A's 360 minutes are "Alignment (drift)", since NOTES.md gives an exposure to
"whatever has the largest share of its smear". Each smear is 3.45" in Dec, with or without the
jolts, which are in RA and leave all of B's exposures usable. Without them, all 36 go to drift.

**What it did.** All 36 are "spoiled, cause unknown". A's owner reads 0.0 minutes of drift, 360.0
unexplained and "The largest loss has no clear cause.", just above `Dec +1.20" a minute`. The
exposure page draws the straight slope under "Rest 97%", with "Drift 0%".
- It's the same with no neighbor, or with noise and a dither after each exposure.
- Longer exposures need fewer jolts. At 300 seconds, one every 30 seconds did it, and at 1200
  seconds, one every 150. With jolts at random, 45 seconds apart on average, 9 of 18 exposures of
  1200 seconds were unexplained.

### Bug 2: a shared gust that holds for two minutes isn't the wind
**Input.** A and B each have one exposure. Both have an RA of 4 from 60 until 180.

**The right answer.** "Spoiled by wind". The gust is the star's only motion, and the neighbor shared
both of its kicks. NOTES.md makes a jolt wind from its first shared kick, and neither it nor
README.md limits a gust's length. If the gust ends at 150, the program does say wind.

**What it did.** Both are "spoiled, cause unknown", with "Wind 46%" and "Rest 54%", though the
timelines mark both kicks as gusts. With that gust in each of 12 exposures, the owner reads 0.0
minutes of wind and 60.0 unexplained.
- With noise of 0.25", and gusts of 4" or 5" at many places in exposures of 300 to 1200 seconds, all
  70 that lasted 90 seconds were wind. Of 65 that lasted 120 seconds, 61 were "cause unknown".

### Bug 3: a star that moves once, behind a cloud, is blamed on alignment
**Input.** A has one exposure. Its RA is 0 up to 130, it has no readings until 170, and its RA is 4
from then on, as after a snag or a guider that finds its star again.

**The right answer.** "Spoiled, cause unknown". SPEC.md's drift is steady, and this star is still for
all of the time that it's watched. If the readings come back at 152, that's what the program says.

**What it did.** "Spoiled by drift" and "Alignment seems to have cost the most.", just above
`drift: RA +0.00" Dec +0.00" a minute`. So the owner is sent to realign a sound mount.

### Bug 4: a sound fast gear gets a large swing, and is named in place of the bad worm
**Input.** A has a worm of 400 s, a motor of 10 s and six exposures, with a reading every 5 seconds.
Its RA is 3 times the sine of 360° × t / 400, plus 0.1 at 10, 30, 50 and so on. The readings at 10,
15, 30, 35, 50, 55 and so on are stamped 0.01 seconds early.

**The right answer.** #1 to #4 are likely the worm's, as they are if no stamp is early. Apart from
the worm, the star never moves by more than 0.1", so the motor has no swing to speak of.

**What it did.** The report gives the motor `±7.98" after 89 turns`, and #1 to #4 are "spoiled,
likely by a gear (motor)". NOTES.md says only that so fast a gear "may never be counted".
- With noise of 0.25" and stamps up to 0.01 seconds late at random, 7 of 10 seeds named the motor,
  at up to ±8.50". I saw it only where a gear's period is twice the time between readings.

### Bug 5: one stray reading in Dec costs a target's first exposure its second look
**Input.** The ticket's case 1, but the reading at 150 has a Dec of 4.

**The right answer.** #1 is "spoiled, likely by a gear (worm)", as in case 1. Its smear is still
2.01" in RA, and is the worm's. NOTES.md says that what may be a gear's doing before its third turn
is "too early to tell", and gives no exception for a jolt.

**What it did.** #1 is "spoiled, cause unknown", with "Rest 65%", and its 5.0 minutes are
unexplained. Over 100 targets of six exposures, with a worm of 479 s, noise, and one such reading in
each exposure, 43 exposures were "cause unknown". With no such readings, none was.

### For the owner to decide
I saw each of these too, and they're numbered on from the list above.

11. **A gust that comes as a dither settles can be blamed on alignment.** A and B dither at 300 and
    start again at 330, when both are pushed by 8", which dies away as e^(-t/60). A is "spoiled by
    drift". If the push comes 20 seconds later, it's wind.
12. **A period that's listed 4% out turns a worm into drift.** With a worm of 460 s that's listed as
    479 and swings by 3", 20 of 60 exposures go to drift, with no hint. At 2% out, none did.
13. **In a large crowd, chance makes gusts.** Each of 40 mounts is bumped for 30 seconds, at a
    time of its own in every 10 minutes. Then 14 of A's 36 spoiled exposures are wind. Among 20
    mounts it's 3, and among 5 it's 1.
14. **`report` writes over a good report once its log is gone.** Compress A.log and run it again,
    and the report becomes "A: no exposures", with no warning and an exit code of 0.
15. **`watch` still goes by a log that's been removed.** B is marked "can't read log", but stays a
    witness. So `w` gives A 5.0 minutes of wind where `report` gives 5.0 unexplained, against rule 7.
    A test keeps the old readings on purpose, but NOTES.md says that such a mount "isn't in use".
16. **Mounts that are exactly `neighbor_distance` apart may not be neighbors.** At an `east` of 0 and
    15 they share a gust. At 1.1 and 16.1 it's "cause unknown", by a rounding error.
17. **One report that can't be saved stops the later ones.** If reports/B.txt is a folder, C gets
    none. The exit code is 1, but the message names only B's.
18. **A tie for the most costly fault isn't shown.** With 5.0 minutes each of drift and wind, it's
    "Alignment seems to have cost the most."
19. **The ranch page cuts long names, however wide the screen is.** Pier-101 to Pier-104 all read
    "Pier-1…" at 160 columns.
