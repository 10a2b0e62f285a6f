# Reviews

## 2027-01-09, at d986ae6
I ran the built program's `report` on made-up logs, and `watch` on a terminal. I tried:
- The second look at its edges: slews at and just before an end, the third turn, silences, gears
  with equal or very long periods, exposures of 30 seconds to 20 minutes, and readings from 0.1 to
  30 seconds apart. Then gears, drift, gusts and rough air in pairs.
- Logs that were doubled, reversed, damaged, wrongly dated or linked, and odd names and time zones.
- `watch` against `report` on 24 mounts, with lines that came in pieces and out of order, and logs
  that were cut short, emptied or replaced. Their reports were the same.
- Random keys on screens from 1 by 1 to 300 by 90, with no panic. The slowest night that I could
  make, with 60 mounts and 480,000 exposures, took 15 seconds.

Times below are seconds after 2027-01-09T03:00:00Z. Mounts are neighbors, with the default settings
and no gears. Exposures are 300 seconds, back to back from 0, with a reading every 2 seconds and no
shifts. To "shake by x" is to have an RA of -x and +x by turns.

### Bug: rough air that sets in all at once hides a mount's drift for as long as it lasts
**Input.** A and B each have 72 exposures. Both shake by 0.1 before 600, and by 1.5 from then on.
A's Dec rises by 0.03" a second all night.

**The right answer.** Nearly all of A's 360 minutes are "Alignment (drift)". Each smear is 2.58",
wholly in Dec, and the shaking moves the star only in RA. README.md allows that "a few exposures"
go to the wind "at first", and NOTES.md says that drift keeps its share in rough air. If the
shaking begins at 0, the program does give all 72 to drift.

**What it did.** #3 to #72 are "spoiled by wind". A's owner reads 350.0 minutes of wind, 10.0 of
drift, and "Weather seems to have cost the most.", with no warning. Nearly six hours of a
misaligned mount are excused. NOTES.md's "a jolt for as long as its kicks last" describes this, but
the owner agreed only to "a jolt at first".
- Random noise does it too. Take a reading every second, noise in each axis of 0.25" RMS that
  becomes 1.5" at 600, and a drift of 0.05" a second. On each of 10 seeds, 70 of the 72 exposures
  weren't put down to drift. With a dither after each exposure, at most 4 weren't.
- With no neighbor, #3 to #72 are "spoiled, cause unknown".
- With no drift, they're "spoiled by wind", and rough air gets no minutes in its six-hour spell.

### For the owner to decide
I saw each of these. The notes allow them, or you could have wanted them, but they could hurt.
1. **A fault that starts suddenly and lasts is never named.** A listed 20-second pulley that swings
   by 4" from 600 on leaves 70 exposures "cause unknown". On two neighbors at once, all 70 are wind.
   A drift of 0.6" a second that starts after a calm spell stays "cause unknown" too.
2. **One line that's hours ahead blanks the whole ranch's screen.** At 03:30, a reading dated 10:00
   in B's log makes it 10:00. A shows "silent 390:02", its plots and timeline are empty, and there's
   no warning.
3. **A slew in the middle of an exposure leaves it usable.** With `slew 20` at 150 it has 4.7 usable
   minutes, though the picture is of two targets.
4. **One reading after a long cloud takes "likely" back.** With a worm of 400 s that swings by 3",
   and six exposures, #1 to #4 are likely the worm's. Add one reading at 4000, and they're
   unexplained, though #5 and #6 still blame the worm.
5. **The second look misses a third turn made in the last 20 seconds.** With a worm of 395 s that
   swings by 3", four exposures and a slew at 1210, all stay too early to tell. The report says
   "2 of 3 turns watched" after 1198 seconds. The ticket asked for the fit at the last reading.
6. **"Likely" can name the wrong gear.** With a worm of 479 s that swings by 15", a sound pulley of
   110 s and 14 exposures of 30 seconds, six are "likely by a gear (pulley)".
7. **A tolerant neighbor is no witness to a gust.** If A and B both move by 4" from 100 until 150,
   A is spoiled by wind. If B's tolerance is 5, it's "cause unknown". Rough air goes by A's own.
8. **Slow readings stretch "the same moment".** With readings every 30 seconds, a push that A first
   reads at 600 and B at 630 is a gust. And at 20 seconds, shared shaking is "cause unknown".
9. **A log that's a link out of the night's folder can't be read.** Its owner gets "no exposures"
   and an "access is denied" warning, and `report` exits with 1. README.md doesn't give this limit.
10. **A log that's there twice gains exposures.** Its minutes are right, but six exposures are
    numbered to #12, and the extra ones read "never ended" or "too few readings".

The limits that you've accepted on wrong dates, an edit that keeps a log's length, a neighbor that
always shakes and another fault in RA passing for the gear all behaved as README.md says.
