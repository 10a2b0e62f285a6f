// The owner's worked examples, from the lines of the logs to the reports. Their times are seconds
// after 03:00 UTC.
import math { tau }
import random
import zone { Zone }
import ./blame { Cause }
import ./helpers { at, night_of_lines, shake, sine, worm, worm_wave }
import ./night { Night }
import ./ranch { Gear, Mount, Ranch }
import ./report

fn line(second: Int, words: Str) -> Text { "{at(3600 + second)} {words}" }

// Returns a reading every `step` seconds, of this motion in RA and Dec.
fn guiding(from: Int, to: Int, step: Int, motion: fn(Int) -> (F64, F64)) -> List<Text> {
  List.filled_by((to - from) / step, i => {
    (ra, dec) = motion(from + step * i)
    line(from + step * i, "guide {ra} {dec}")
  })
}

// The same, but RA is also `size` off to each side by turns.
fn shaking(
  from: Int,
  to: Int,
  size: F64,
  motion: fn(Int) -> (F64, F64) = still,
  step: Int = 2,
) -> List<Text> {
  guiding(from, to, step, second => {
    (ra, dec) = motion(second)
    (ra + shake((second - from) / step, size), dec)
  })
}

fn still(_second: Int) -> (F64, F64) { (0.0, 0.0) }

fn exposure_of(readings: [Text]) -> List<Text> {
  [line(0, "start")] + readings + [line(300, "end")]
}

fn shaken_by(size: F64) -> List<Text> { exposure_of(shaking(0, 300, size)) }

fn report_for(owner: Str, night: Night) -> Text {
  report.for_owner(owner, night, List<Text?>.filled(night.telescopes.size, none), Zone.new_utc())
}

// Returns the night of these mounts, after checking that it's the same live as the next morning.
fn checked_night(mounts: [Mount], logs: [List<Text>]) -> Night {
  ranch = Ranch { name: "Mesa", mounts }
  morning = night_of_lines(logs, ranch)
  var live = Night.new(ranch)
  for mount, lines in logs {
    // A log of hours would take too long a line at a time.
    for chunk in lines.chunks(if lines.size < 4000 { 1 } else { 47 }) {
      for text in chunk { live.add_line(mount, text) }
      live.refresh()
    }
  }

  expect live.verdicts == morning.verdicts
  for mount in mounts {
    expect report_for(mount.owner, live) == report_for(mount.owner, morning)
  }

  morning
}

// Returns the night of Ann's A and Bo's B.
fn night_of_pair(a: [Text], b: [Text] = [], gears: [Gear] = []) -> Night {
  mounts: List<Mount> = [
    Mount { name: "A", owner: "Ann", east: 0.0, north: 0.0, gears },
    Mount { name: "B", owner: "Bo", east: 4.0, north: 0.0 },
  ]

  checked_night(mounts, [copy a, copy b])
}

fn reports(a: [Text], b: [Text] = []) -> (Text, Text) { written(night_of_pair(a, b)) }

fn written(night: Night) -> (Text, Text) { (report_for("Ann", night), report_for("Bo", night)) }

test "a first line with the wrong date costs nobody their night or their heading" {
  wrong: Text = "{each("1970", "2031")}-01-01T00:00:05Z guide 0 0"
  (ann, bo) = reports([wrong] + shaken_by(0.1), shaken_by(0.1))
  for text in [ann, bo] {
    expect text.contains("Sat 9 Jan 2027 03:00 to Sat 03:05 UTC")
    expect text.contains("5.0 usable minutes of 5.0")
  }

  expect ann.contains("Warning: 1 line skipped, starting at line 1:") and not bo.contains("Warning")
}

// The star is 5 arcseconds further on after this shift, which is at 150 and on line 77.
fn shifted_by(words: Str) -> List<Text> {
  var lines =
    exposure_of(shaking(0, 300, 0.1, second => (if second >= 150 { 5.0 } else { 0.0 }, 0.0)))
  lines.insert(76, line(150, words))
  lines
}

test "a shift whose time can't be read takes the usual one, with a warning" {
  (ann, _) = reports(shifted_by("dither 10s"))
  expect ann.contains("A: 4.5 usable minutes of 5.0")
  expect ann.contains("Shifts and settling    0.5 min")
  expect ann.contains("Warning: 1 damaged shift took the usual settling time, at line 77\n")
  expect not ann.contains("skipped")
}

test "a burst of calm readings doesn't save an exposure" {
  (ann, _) = reports(exposure_of(shaking(0, 240, 1.8, step: 10) + guiding(240, 300, 1, still)))
  expect ann.contains("A: 0.0 usable minutes of 5.0") and ann.contains("1.60\"  spoiled")
}

test "a burst of bad readings doesn't spoil one" {
  lines = exposure_of(guiding(0, 270, 10, still) + shaking(270, 300, 2.0, step: 1))
  judgment = night_of_pair(lines).verdicts[0][0].judgment
  expect judgment.grade is :usable and judgment.shape.smear.to_fixed(2) == "0.67"
}

// A is knocked from side to side for 90 seconds, and B is bumped once.
fn knocked_and_bumped_at(bump: Int) -> Text {
  knocked = shaking(0, 300, 0.1, second => {
    (if not 100 <= second < 190 { 0.0 } else if second / 10 % 2 == 0 { 6.0 } else { -6.0 }, 0.0)
  })

  bumped = shaking(0, 300, 0.1, second => (if bump <= second <= bump + 2 { 3.0 } else { 0.0 }, 0.0))
  reports(exposure_of(knocked), exposure_of(bumped)).0
}

test "a snag isn't the wind because a neighbor shared a late kick" {
  expect knocked_and_bumped_at(180).contains("spoiled, cause unknown")
  expect knocked_and_bumped_at(100).contains("spoiled by wind")
}

test "an end with no start gets a warning, until the start turns up" {
  lines = shaken_by(0.1) + shaking(310, 610, 0.1) + [line(610, "end")]
  (before, _) = reports(lines)
  expect before.contains("A: 5.0 usable minutes of 5.0")
  expect before.contains("Warning: 1 end with no start, at 03:10:10\n")

  (after, _) = reports(lines + [line(310, "start")])
  expect after.contains("A: 10.0 usable minutes of 10.0") and not after.contains("Warning")
}

// A has a worm that has yet to turn once, and its star swings this far each way once a minute.
fn wobbling(ra: F64, dec: F64) -> Text {
  lines = exposure_of(shaking(0, 300, 0.1, second => {
    swing = sine(second, 60.0)
    (ra * swing, dec * swing)
  }))

  written(night_of_pair(lines, gears: [Gear { name: "worm", period: 479.0 }])).0
}

test "a wobble is only too early to tell if it's in RA" {
  expect wobbling(0.0, 3.0).contains("spoiled, cause unknown")
  expect wobbling(3.0, 0.0).contains("spoiled, too early to tell why")
}

test "a shared push just after missed readings is still a gust" {
  // The reading before the push is this many seconds before it. Past 30, nobody watched the move.
  for gap in 2..=30 by 2 {
    lines = exposure_of(
      shaking(0, 222 - gap, 0.1)
        + shaking(220, 300, 0.1, second => (if second < 250 { 5.0 } else { 0.0 }, 0.0))
    )

    (ann, bo) = reports(lines, lines)
    expect ann.contains("spoiled by wind") and bo.contains("spoiled by wind")
  }
}

// Mounts A, B and so on stand 3 meters apart, and each has an owner of the same name.
fn row_of(count: Size) -> List<Mount> {
  List.filled_by(count, i => {
    name: Text = "{Char(u8('A' + i))}"
    Mount { name, owner: name, east: 3.0 * F64(i), north: 0.0 }
  })
}

fn report_of_a(logs: [List<Text>]) -> Text {
  report_for("A", checked_night(row_of(logs.size), logs))
}

const by_rough_air = "spoiled by rough air"
const unknown = "spoiled, cause unknown"

test "shaking that a neighbor shares is rough air" {
  var mounts = row_of(2), logs = [shaken_by(1.5), shaken_by(1.5)]
  if each(false, true) { mounts[0].gears = [Gear { name: "worm", period: 479.0 }] }
  if each(false, true) { (mounts[1].tolerance, logs[1]) = (5.0, shaking(0, 300, 1.5)) }

  text = report_for("A", checked_night(mounts, logs))
  expect text.contains("1.50\"  spoiled by rough air")
  expect text.contains(`
    A: 0.0 usable minutes of 5.0 exposed
      Usable                 0.0 min
      Gears                  0.0 min
      Alignment (drift)      0.0 min
      Weather (wind)         0.0 min
      Weather (rough air)    5.0 min  █████████████████████████
      Unexplained            0.0 min
      Shifts and settling    0.0 min
      Not judged             0.0 min
      Weather seems to have cost the most.
      Rough air from 03:00 to 03:05, flutter up to 3.00"

    `)
}

test "rough air is named once the neighbor's log arrives" {
  var night = Night.new(Ranch { name: "Mesa", mounts: row_of(2) })
  for mount, verdict in [unknown, by_rough_air] {
    for text in shaken_by(1.5) { night.add_line(mount, text) }
    night.refresh()
    expect report_for("A", night).contains(verdict)
    expect report_for("A", night).count("Rough air from") == mount
  }
}

test "shaking isn't rough air if the neighbor is steady, missing, far off or slewing" {
  var mounts = row_of(2)
  (east, theirs) = each(
    (3.0, shaken_by(0.1)),
    (3.0, List<Text>()),
    (16.0, shaken_by(1.5)),
    (3.0, [line(0, "slew 300")] + shaken_by(1.5)),
  )

  mounts[1].east = east
  text = report_for("A", checked_night(mounts, [shaken_by(1.5), theirs]))
  expect text.contains(unknown) and not text.contains("Rough air")
}

test "a neighbor has to shake half as much as I do, and over my tolerance" {
  night = checked_night(row_of(2), [shaken_by(1.5), shaken_by(0.75)])
  expect report_for("A", night).contains(by_rough_air)
  expect report_for("B", night).contains("B: 5.0 usable minutes")
  expect report_for("B", night).contains("Rough air from 03:00 to 03:05, flutter up to 1.50\"")
  expect report_of_a([shaken_by(1.5), shaken_by(0.7)]).contains(unknown)

  mild = report_for(each("A", "B"), checked_night(row_of(2), [shaken_by(0.5), shaken_by(0.5)]))
  expect mild.contains("5.0 usable minutes") and not mild.contains("Rough air")
}

test "half of the neighbors that have a flutter have to share it" {
  (shaky, steady) = (shaken_by(1.5), shaken_by(0.1))
  expect report_of_a([shaky, shaky, shaky, steady, steady]).contains(by_rough_air)
  expect report_of_a([shaky, shaky, steady, steady, steady]).contains(unknown)
  expect report_of_a([shaky, shaky, steady, [], []]).contains(by_rough_air)
}

test "a neighbor that only shook after my exposure makes a spell, but no cause" {
  text = report_of_a([
    [line(0, "start"), line(20, "end")] + shaking(0, 60, 1.5),
    shaking(0, 20, 0.1) + shaking(20, 60, 1.5),
  ])

  expect text.contains(unknown) and text.contains("Rough air from 03:00 to 03:01")
}

test "rough air excuses neither drift nor a slow wobble" {
  drifting = shaking(0, 300, 0.6, second => (0.02 * F64(second), 0.0))
  swaying = shaking(0, 300, 0.6, second => (3.0 * (tau * F64(second) / 150.0).cos(), 0.0))
  (mine, verdict) =
    each((drifting, "1.82\"  spoiled by drift"), (swaying, "2.20\"  spoiled, cause unknown"))
  text = report_of_a([exposure_of(mine), shaken_by(0.6)])
  expect text.contains(verdict)
  expect text.contains("Rough air from 03:00 to 03:05, flutter up to 1.20\"")
}

test "a shift in rough air keeps its own minutes, and doesn't split the spell" {
  mine = shaking(0, 120, 1.5) + [line(120, "dither 60")] + shaking(120, 300, 1.5, _ => (5.0, 0.0))
  text = report_of_a([exposure_of(mine), shaken_by(1.5)])
  expect text.contains("Weather (rough air)    4.0 min")
    and text.contains("Shifts and settling    1.0 min")
  expect text.count("Rough air") == 1 and text.contains("Rough air from 03:00 to 03:05")
}

// The star shakes for three minutes, drifts at this rate for five, and is then pushed.
fn eventful(rate: F64) -> List<Text> {
  shaking(0, 180, 1.5) + shaking(180, 1680, 0.1, second => {
    drift = rate * F64((second - 600).clamp(0, 300))
    (drift + if 1600 <= second < 1630 { 5.0 } else { 0.0 }, 0.0)
  })
}

test "rough air and wind together cost more than drift" {
  var mine = eventful(0.02)
  for (from, to) in [(1500, 1680), (600, 900), (0, 180)] {
    mine.insert(to / 2, line(to, "end"))
    mine.insert(from / 2, line(from, "start"))
  }

  night = checked_night(row_of(2), [mine, eventful(0.0)])
  expect night.verdicts[0].filter_map(verdict => verdict.cause) == [:rough_air, :drift, :wind]

  text = report_for("A", night)
  expect text.contains("Weather (rough air)    3.0 min")
    and text.contains("Weather (wind)         3.0 min")
  expect text.contains("Alignment (drift)      5.0 min")
    and text.contains("Weather seems to have cost the most.")
  expect text.count("Rough air") == 1 and text.contains("Rough air from 03:00 to 03:03")
}

// Returns exposures of this length, back to back, with this motion in RA and Dec.
fn back_to_back(
  count: Size,
  length: Int,
  motion: fn(Int) -> (F64, F64),
  from: Int = 0,
) -> List<Text> {
  var lines = List<Text>()
  for opened in from..from + count * length by length {
    lines.push(line(opened, "start"))
    lines.append(guiding(opened, opened + length, 2, motion))
    lines.push(line(opened + length, "end"))
  }

  lines
}

fn run_from(from: Int, motion: fn(Int) -> (F64, F64)) -> List<Text> {
  back_to_back(6, 300, motion, from)
}

fn wavy_run(from: Int) -> List<Text> { run_from(from, second => (3.0 * worm_wave(second), 0.0)) }

const pulley = Gear { name: "pulley", period: 250.0 }

fn geared_report(lines: List<Text>, gears: List<Gear> = [worm]) -> Text {
  report_for("A", checked_night([Mount { ..row_of(1)[0], gears }], [lines]))
}

// Returns the verdict on each exposure that a report lists.
fn verdicts_in(text: Str) -> List<Text> {
  text.lines().filter_map(row => row.cut_text("\"  ").1.map(verdict => Text(verdict)))
}

fn times(count: Size, verdict: Str) -> List<Text> { List.filled(count, Text(verdict)) }

const too_early = "spoiled, too early to tell why"
const likely_worm = "spoiled, likely by a gear (worm)"
const by_worm = "spoiled by a gear (worm)"

const worms_run = `
  #1    03:00:00   5:00   2.01"  spoiled, likely by a gear (worm)
  #2    03:05:00   5:00   2.03"  spoiled, likely by a gear (worm)
  #3    03:10:00   5:00   2.01"  spoiled, likely by a gear (worm)
  #4    03:15:00   5:00   2.03"  spoiled, likely by a gear (worm)
  #5    03:20:00   5:00   2.01"  spoiled by a gear (worm)
  #6    03:25:00   5:00   2.03"  spoiled by a gear (worm)
  `

fn has_the_worms_run(text: Str) -> Bool { worms_run.lines().all(row => text.contains(row)) }

test "a bad worm is the likely cause of the exposures before its third turn" {
  text = geared_report(wavy_run(0))
  expect has_the_worms_run(text) and text.contains("Gears seem to have cost the most.")
  expect text.contains("Gears                 30.0 min")
  expect text.contains("Unexplained            0.0 min")
}

test "a worm that's sound on the next target is still likely on this one" {
  text = geared_report(wavy_run(0) + [line(1810, "slew 20")] + run_from(2000, still))
  expect has_the_worms_run(text) and text.contains("A: 30.0 usable minutes of 60.0")
}

test "a worm that's bad on the next target isn't likely on this one" {
  drifting = run_from(0, second => (0.02 * F64(second), 0.0))
  text = geared_report(drifting + [line(1810, "slew 20")] + wavy_run(2000))
  expect verdicts_in(text)
    == times(1, too_early)
      + times(5, "spoiled by drift")
      + times(4, likely_worm)
      + times(2, by_worm)
  expect text.contains("Gears                 30.0 min")
  expect text.contains("Alignment (drift)     25.0 min")
  expect text.contains("Unexplained            5.0 min")
}

test "a smear that's larger than the swing stays too early to tell" {
  text = geared_report(run_from(0, second => {
    jitter = if second >= 300 { 0.0 } else { shake(second / 2, 4.0) }
    (3.0 * worm_wave(second) + jitter, 0.0)
  }))

  expect text.contains("4.48\"  {too_early}")
  expect verdicts_in(text)[..4] == times(1, too_early) + times(3, likely_worm)
}

fn verdicts_with(worms: F64, pulleys: F64) -> List<Text> {
  lines = run_from(0, second => (worms * worm_wave(second) + pulleys * sine(second, 250.0), 0.0))
  verdicts_in(geared_report(lines, [pulley, worm]))
}

test "the likely gear is the one with the largest swing" {
  expect verdicts_with(3.0, 1.0)[..4] == times(4, likely_worm)
  expect verdicts_with(1.0, 3.0)
    == times(2, "spoiled, likely by a gear (pulley)") + times(4, "spoiled by a gear (pulley)")
}

test "a second look leaves drift its exposure" {
  text =
    geared_report(run_from(0, second => (3.0 * worm_wave(second), 0.06 * F64(min(second, 300)))))
  expect text.contains("5.40\"  spoiled by drift")
  expect verdicts_in(text)[..4] == times(1, "spoiled by drift") + times(3, likely_worm)
}

test "the likely gear is named once the rest of the log arrives" {
  var night = Night.new(Ranch { name: "Mesa", mounts: [Mount { ..row_of(1)[0], gears: [worm] }] })
  lines = wavy_run(0)
  for text in lines[..152] { night.add_line(0, text) }
  night.refresh()
  expect lines[151] == line(300, "end") and verdicts_in(report_for("A", night)) == [too_early]

  for text in lines[152..] { night.add_line(0, text) }
  night.refresh()
  expect has_the_worms_run(report_for("A", night))
}

test "no gear is likely until every gear has turned once" {
  gears: List<Gear> = [Gear { name: "worm", period: 479.0 }, Gear { name: "pulley", period: 110.0 }]
  bad_worm = geared_report(back_to_back(14, 30, second => (15.0 * sine(second, 479.0), 0.0)), gears)
  for number in [1, 2, 7, 8, 9, 10] {
    expect bad_worm.lines().any(row => row.contains("#{number} ") and row.ends_with(too_early))
  }

  bad_pulley = back_to_back(2, 300, second => (3.0 * sine(second, 110.0), 0.0))
  expect verdicts_in(geared_report(bad_pulley, gears))[0] == "spoiled, likely by a gear (pulley)"
}

// The `start` at 300 is missing, and each later one is written before the `end` with its time.
fn missing_a_start() -> List<Text> {
  var lines = shaking(0, 1200, 0.1) + [line(1200, "end")]
  for second in [900, 600, 300] {
    lines.insert(second / 2, line(second, "end"))
    if second > 300 { lines.insert(second / 2, line(second, "start")) }
  }

  [line(0, "start")] + lines
}

fn lengths_in(night: Night) -> List<Duration> {
  night.verdicts[0].map(verdict => verdict.exposure.length())
}

test "one missing start loses only its own exposure" {
  night = night_of_pair(missing_a_start())
  expect lengths_in(night) == [5m, 5m, 5m]
  expect written(night).0.contains("A: 15.0 usable minutes of 15.0")
  expect written(night).0.contains("Warning: 1 end with no start, at 03:10:00\n")
}

test "exposures of no length stay so if a start comes next" {
  night = night_of_pair(missing_a_start() + [line(1000, "start")])
  expect lengths_in(night) == [5m, 0s, 0s, 200s]
  expect written(night).0.contains("A: 8.3 usable minutes of 8.3")
  expect not written(night).0.contains("Warning")
}

// The shaking is slight for ten minutes, and then this large.
fn sudden_shake(second: Int, size: F64) -> F64 {
  shake(second / 2, if second < 600 { 0.1 } else { size })
}

const by_drift = "spoiled by drift"

test "shaking that sets in at once doesn't hide drift for more than ten minutes" {
  mine = back_to_back(72, 300, second => (sudden_shake(second, 1.5), 0.03 * F64(second)))
  theirs = back_to_back(each(72, 0), 300, second => (sudden_shake(second, 1.5), 0.0))
  (ann, bo) = reports(mine, theirs)
  found = verdicts_in(ann)
  expect found[..2] + found[4..] == times(70, by_drift) and ann.count("2.58\"") == 72
  expect ann.contains("Alignment seems to have cost the most.")
  expect theirs.is_empty() or verdicts_in(bo)[2..] == times(68, by_rough_air)
}

test "nor does it hide a bad worm" {
  mine = back_to_back(36, 300, second => (6.0 * worm_wave(second), sudden_shake(second, 3.0)))
  theirs = back_to_back(36, 300, second => (0.0, sudden_shake(second, 3.0)))
  (ann, _) = written(night_of_pair(mine, theirs, [worm]))
  expect verdicts_in(ann)[10..] == times(26, by_worm)
}

test "noise that sets in at once is rough air after ten minutes" {
  var rng = random.new(each(1, 2, 3))
  logs = List.filled_by(2, _ => back_to_back(36, 300, second => {
    size = if second < 600 { 0.2 } else { 2.0 }
    (size * rng.normal(), size * rng.normal())
  }))

  for verdicts in night_of_pair(logs[0], logs[1], [worm]).verdicts {
    expect verdicts[4..].map(verdict => verdict.cause) == List.filled(32, some(Cause.rough_air))
  }
}

fn stray_a_minute(second: Int) -> F64 {
  if second % 60 == 30 { 3.0 } else { 0.0 }
}

test "a stray reading a minute doesn't hide drift" {
  mine = back_to_back(36, 600, second => (stray_a_minute(second), 0.02 * F64(second)))
  (ann, _) = reports(mine, back_to_back(each(36, 0), 600, second => (stray_a_minute(second), 0.0)))
  expect ann.count("3.45\"  spoiled by drift") == 36
  expect ann.contains("Alignment (drift)    360.0 min")
}

test "a stray reading in Dec doesn't cost a bad worm an exposure" {
  text = geared_report(
    run_from(0, second => (3.0 * worm_wave(second), if second == 150 { 4.0 } else { 0.0 }))
  )
  expect verdicts_in(text)[..4] == times(4, likely_worm)
  expect text.contains("Gears                 30.0 min")
}

test "a jolt's own motion isn't too early to tell" {
  until = each(150, 250, 1800)
  text = geared_report(run_from(0, second => (if 100 <= second < until { 4.0 } else { 0.0 }, 0.0)))
  expect verdicts_in(text) == [unknown]
}

test "nor is it if the star comes back just after a minute" {
  until = each(160, 162, 164, 166, 168)
  text = geared_report(
    back_to_back(1, 300, second => (if 100 <= second < until { 4.0 } else { 0.0 }, 0.0))
  )
  expect verdicts_in(text) == [unknown]
}

// Returns the report on one exposure, with no readings between 130 and 170.
fn clouded(ra: fn(Int) -> F64) -> Text {
  seconds = List.filled_by(150, i => 2 * i).filter(second => not 130 < second < 170)
  report_of_a([exposure_of(seconds.map(second => line(second, "guide {ra(second)} 0")))])
}

test "a star that moves once behind a cloud isn't drifting" {
  expect clouded(second => if second <= 130 { 0.0 } else { 4.0 }).contains("2.00\"  {unknown}")
}

test "one that drifts on each side of the cloud is" {
  expect clouded(second => 0.02 * F64(second)).contains("1.85\"  {by_drift}")
}

test "a shared gust is the wind for as long as it holds" {
  (length, from, until, smear) = each((300, 60, 180, "1.96"), (600, 200, 500, "2.00"))
  lines = back_to_back(1, length, second => (if from <= second < until { 4.0 } else { 0.0 }, 0.0))
  (ann, bo) = reports(lines, lines)
  for text in [ann, bo] { expect text.contains("{smear}\"  spoiled by wind") }
  expect reports(lines).0.contains("{smear}\"  {unknown}")
}

test "an end that repeats the last pair's time still saves the exposures before it" {
  marks = [(300, "end"), (600, "start"), (600, "end"), (900, "start"), (900, "end"), (900, "end")]
  var lines = [line(0, "start")] + guiding(0, 900, 2, still)
  for (second, word) in reverse marks { lines.insert(1 + second / 2, line(second, word)) }
  text = report_of_a([lines])
  expect text.contains("A: 10.0 usable minutes of 10.0")
  expect text.contains("Warning: 1 end with no start, at 03:10:00\n")
  expect text.contains("#3    03:15:00   0:00          too few readings")
}

test "a gear that's too fast to count keeps a bad worm from being likely, but not from blame" {
  text = geared_report(wavy_run(0), [worm, Gear { name: "motor", period: 4.0 }])
  expect verdicts_in(text) == times(4, too_early) + times(2, by_worm)
  expect text.contains("motor (4 s): 0 of 3 turns watched")
}

test "a held gust is the wind in the next exposure only for the rest of its jolt" {
  (until, verdict) = each((340, "1.35\"  spoiled by wind"), (500, "1.88\"  {unknown}"))
  mine = back_to_back(2, 300, second => (if 290 <= second < until { 4.0 } else { 0.0 }, 0.0))
  theirs = back_to_back(2, 300, second => (if second >= 290 { 4.0 } else { 0.0 }, 0.0))
  (ann, _) = reports(mine, theirs)
  expect ann.contains("A: 5.0 usable minutes of 10.0")
  expect ann.contains("#2    03:05:00   5:00   {verdict}")
}

fn push_at(from: Int, second: Int) -> F64 {
  if from <= second < from + 50 { 4.0 } else { 0.0 }
}

test "a tie for the most costly fault goes to alignment before weather, and then to weather" {
  theirs = back_to_back(2, 300, second => (push_at(400, second), 0.0))
  drifting = back_to_back(2, 300, second => (push_at(400, second), 0.02 * F64(min(second, 300))))
  snagged = back_to_back(2, 300, second => (push_at(400, second) + push_at(100, second), 0.0))
  (mine, row, fault) = each(
    (drifting, "Alignment (drift)      5.0 min", "Alignment"),
    (snagged, "Unexplained            5.0 min", "Weather"),
  )

  (ann, _) = reports(mine, theirs)
  expect ann.contains(row) and ann.contains("Weather (wind)         5.0 min")
  expect ann.contains("{fault} seems to have cost the most.")
}

test "a fast gear that goes bad at once is blamed after ten minutes" {
  lines =
    back_to_back(8, 300, second => (if second < 600 { 0.0 } else { 4.0 * sine(second, 20.0) }, 0.0))
  text = geared_report(lines, [Gear { name: "pulley", period: 20.0 }])
  expect text.contains("A: 10.0 usable minutes of 40.0") and text.contains("#3    03:10:00")
  expect verdicts_in(text) == times(2, unknown) + times(4, "spoiled by a gear (pulley)")
  expect text.count("2.83\"  spoiled") == 6
}
