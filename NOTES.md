# Notes
README.md explains the terms that are used here.

## Rules that must always hold
1. A shift that I asked for, and its settling time, never count against my mount, even if that time
   can't be read. But a shift whose own date is wrong is skipped with a warning, like any such line.
2. My gear is never blamed until it has been watched through three complete turns.
3. Nothing that the star did before my exposure started, or after it ended, spoils it or saves it.
4. The wind is only blamed when a neighbor was jolted at the same moment.
5. My breakdown counts every minute that my shutter was open, once.
6. An exposure is never called usable unless the star was watched for most of it.
7. The verdicts, spells and warnings are the same whether the logs are watched as they grow or read
   the next morning. README.md's limits give two exceptions, for a log that's edited or removed.
8. One line that's days out never costs me my night.
9. Rough air is only blamed if a neighbor's star shook too, in the same minute and during my
   exposure.
10. Naming a cause never changes a smear, a grade or my usable minutes. A second look only names one
    for an exposure that was "too early to tell".
11. What a gear does on one target never names it for an exposure on another.
12. Shaking or other motion that keeps on is never a jolt for more than ten minutes. Then it becomes
    the star's usual wander, the gears are fitted again, and a new jolt has to stand out from it.
    Dithers, clouds and pauses don't restart the ten minutes. Only a star that's as still as it was
    before, for 30 seconds and ten readings, does.

## Other rules
**Judging**
- An exposure has the reading at its start, and not the one at its end. Its sketch is drawn from its
  own readings.
- Each reading counts for half of the watched time between it and the exposure's readings on each
  side. Readings with the same time share that equally, so one with no watched time beside it counts
  for nothing. The center, the smear, the sketch and the causes' shares all use these weights.
- A star that stays off its spot isn't smeared, and the readings on each side of a shift are
  centered separately.
- An exposure that's still open, or never got its `end`, is "not judged" in the breakdown.

**Blaming**
- An exposure's shares go by the gears' waves and the mount's jolts as they were known when it
  ended, and by which kicks and flutter the neighbors shared.
- All of a spoiled exposure goes to whatever has the largest share of its smear. If that's none of
  gears, drift, wind or rough air, it's unexplained. Rough air loses a tie.
- Wind and rough air count together, as weather, in saying what cost the most. A tie goes to the
  first of gears, alignment, weather and unexplained.

**Gears and drift**
- Mounts are taken to be equatorial, so gears only move the star in RA. Each gear is one sine wave,
  so list a harmonic as another gear.
- Turns are counted in watched time, and each quarter of a turn has to have been seen as often. The
  count starts again after a slew, or a silence longer than the fit remembers. That's four turns of
  the slowest gear, and at least 20 minutes.
- The fit is brought up to date every 20 seconds, and takes only calm readings. So what's shown of
  it, on the screen or in a report, may be a little behind the last reading.
- What may be a gear's doing before its third turn is "too early to tell", and counts as unexplained
  unless a second look names a gear. A gear is slow if it turns less than twice in the exposure.
  Until each slow gear has turned once, drift in RA and the other slow gears are too early to tell
  as well. Only motion in RA can be, and never a jolt's own, or the step that it left.
- Only motion in watched time is evidence of drift. If there's some, the drift is taken to have gone
  on behind a cloud.
- Jolts take only their own share. If the star was calm for at least half of its watched time, in
  however many pieces, its drift is drift, and what may be a gear's doing is too early to tell.
  Otherwise drift needs an eighth of that time in one piece.

**The second look**
- It takes the fit as it stood at the last reading before the first slew at or after the exposure's
  end, or else at the latest reading.
- The swing and the smear are compared before either is rounded. Gears whose ± figures read the same
  tie, and the first in the ranch file is taken.
- In `watch` the verdict follows the fit, so it can change gear, or go back to "too early to tell"
  if the swing shrinks or a long silence restarts the count of turns.

**Jolts and gusts**
- A jolt is a sudden move of over four times the star's usual wander, which takes it off its course
  by more than the tolerance. It has to be larger just after readings were missed. A gust that
  builds slowly may not be a jolt. A large error of a gear that turns in under 20 readings may be
  one, if it appears after a calm spell.
- A jolt ends when the star is back where it was, or on its course, or has gone a minute with no
  kick.
- A gust needs one neighbor to share it if at most three were being watched at that moment, and
  otherwise two.
- The kicks that count for an exposure are its own, and the one that had the star out of place as it
  began. A jolt is wind only from the first of those that was shared, and what came before is the
  mount's own. The timelines and the mount's plots split a whole jolt at its first shared kick.
- A move that shared kicks made during an exposure stays the wind's after its jolt, for as long as
  the star is within 30% of that move of where the last of them put it. Only the move itself is the
  wind's. That ends at a shift, but not at a cloud or a stray reading. In the next exposure, the
  wind has only the rest of the jolt.

**Rough air**
- A reading's flutter is its distance, in RA and Dec together, from where steady motion between the
  readings on each side would put the star. It has none unless both gaps are watched time. Readings
  with the same time count as one, at their mean.
- A mount's flutter in a clock minute is the middle one of that minute's, or the lower of two. With
  fewer than three, it has none.
- A rough minute's flutter has to be shared by at least one neighbor, and by at least half of those
  that have a flutter then. A neighbor shares it if its flutter is over *my* tolerance, and at least
  half of mine. Its shutter needn't be open.
- For an exposure's cause, all this is worked out only from the readings between its start and end,
  the neighbors' too. Spells, `~` and the mount page go by the whole night's, so they may disagree
  with a verdict about a minute at its edge.
- In rough minutes and outside jolts, rough air takes the quick part of what's otherwise unexplained
  or too early to tell. That's how far it departs from its own average over 15 seconds each way. The
  average uses the readings' weights, takes in those exactly 15 seconds away, and stops at a shift
  or a jolt.
- Rough minutes make one spell if at most 10 minutes pass from the end of one to the start of the
  next, whether or not an exposure was open. The report gives each spell's start, end and largest
  flutter among its rough minutes.

**Logs**
- Lines may come out of order. A bad line is skipped, with a warning.
- A log's middle time goes by its readable lines, and is the earlier if there are two. In `watch`,
  lines that were too far from it come back if later lines move it.
- A line with a good time and then the word `dither` or `slew` is a shift, whatever follows. If the
  rest can't be read, it takes the mount's `settle`, and one warning lists all such lines.
- Lines with the same time are taken in the order of the file, except as follows. Shifts come
  first. And while an exposure is open, a `start` and an `end` mean that it ended as the next began,
  whichever is written first.
- A `start` and then an `end` with the same time, while no exposure is open, are a *pair*. Look past
  any more pairs to the next `start` or `end`. If that's an `end` that's later than the first pair,
  each pair means that one exposure ended as the next began, and the first pair's `end` has no
  start. Otherwise, and until that line comes, they're exposures of no length.
- An `end` that ends no exposure, such as a repeated one, adds no minutes. A warning says how many
  there were and when the first was, until their `start`s turn up.
- A mount that has no log isn't in use. A log that's replaced or cut short is read again.
- `watch` waits for a line's line break, but `report` takes a last line without one.

**Reports and the screen**
- Warnings are in the report, on standard error and on the screen, and leave the exit code at 0.
- `report` replaces earlier reports. If a log can't be read, it still writes them all, and exits
  with 1. Sending them is left to the ranch. `demo --save` replaces nothing.
- Times are shown in the machine's time zone. "Now" is the latest time in any log, and the header
  says "logs ended" once that's two minutes old.
- The ranch page's "Usable" is a share of the time that was judged.
- A `~` never hides a cause's letter, a gust or a jolt. The mount page gives the flutter of the
  latest minute in view that has one. Its "2 of 4 neighbors" counts those that have a flutter then.
- ← and → pass over an exposure of no length if the next one starts at the same time.
