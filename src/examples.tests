// The owner's worked examples, from the lines of two logs to the reports. Their times are seconds
// after 03:00 UTC.
import math { tau }
import zone { Zone }
import ./helpers { at }
import ./night { Night }
import ./ranch { Gear, Mount, Ranch }
import ./report

fn line(second: Int, words: Str) -> Text { "{at(3600 + second)} {words}" }

// Returns a reading every 2 seconds. RA is -0.1 and +0.1 by turns, plus this motion in RA and Dec.
fn guiding(from: Int, to: Int, motion: fn(Int) -> (F64, F64)) -> List<Text> {
  List.filled_by((to - from) / 2, i => {
    (ra, dec) = motion(from + 2 * i)
    line(from + 2 * i, "guide {ra + if i % 2 == 0 { -0.1 } else { 0.1 }} {dec}")
  })
}

fn exposure_of(readings: [Text]) -> List<Text> {
  [line(0, "start")] + readings + [line(300, "end")]
}

fn calm() -> List<Text> { exposure_of(guiding(0, 300, _ => (0.0, 0.0))) }

// Returns the night of Ann's A and Bo's B, which has to be the same live as the next morning.
fn night_after(a: [Text], b: [Text] = [], gears: [Gear] = []) -> Night {
  mounts: List<Mount> = [
    Mount { name: "A", owner: "Ann", east: 0.0, north: 0.0, gears },
    Mount { name: "B", owner: "Bo", east: 4.0, north: 0.0 },
  ]

  var morning = Night.new(Ranch { name: "Mesa", mounts })
  var live = copy morning
  for mount, lines in [a, b] {
    for text in lines {
      morning.add_line(mount, text)
      live.add_line(mount, text)
      live.refresh()
    }
  }

  morning.refresh()
  expect live.verdicts == morning.verdicts and written(live) == written(morning)
  morning
}

fn reports(a: [Text], b: [Text] = []) -> (Text, Text) { written(night_after(a, b)) }

fn written(night: Night) -> (Text, Text) {
  local = Zone.new_utc()
  (
    report.for_owner("Ann", night, [none, none], local),
    report.for_owner("Bo", night, [none, none], local),
  )
}

test "a first line with the wrong date costs nobody their night or their heading" {
  wrong: Text = "{each("1970", "2031")}-01-01T00:00:05Z guide 0 0"
  (ann, bo) = reports([wrong] + calm(), calm())
  for text in [ann, bo] {
    expect text.contains("Sat 9 Jan 2027 03:00 to Sat 03:05 UTC")
    expect text.contains("5.0 usable minutes of 5.0")
  }

  expect ann.contains("Warning: 1 line skipped, starting at line 1:") and not bo.contains("Warning")
}

// The star is 5 arcseconds further on after this shift, which is at 150 and on line 77.
fn shifted_by(words: Str) -> List<Text> {
  var lines = exposure_of(guiding(0, 300, second => (if second >= 150 { 5.0 } else { 0.0 }, 0.0)))
  lines.insert(76, line(150, words))
  lines
}

test "a shift whose time can't be read takes the usual one, with a warning" {
  (ann, _) = reports(shifted_by("dither 10s"))
  expect ann.contains("A: 4.5 usable minutes of 5.0")
  expect ann.contains("Shifts and settling    0.5 min")
  expect ann.contains("Warning: 1 damaged shift took the usual settling time, at line 77\n")
  expect not ann.contains("skipped")
}

// Returns a reading every `step` seconds, whose RA is this far off to each side by turns.
fn swinging(from: Int, to: Int, step: Int, size: F64) -> List<Text> {
  List.filled_by((to - from) / step, i => {
    line(from + step * i, "guide {if i % 2 == 0 { -size } else { size }} 0")
  })
}

test "a burst of calm readings doesn't save an exposure" {
  (ann, _) = reports(exposure_of(swinging(0, 240, 10, 1.8) + swinging(240, 300, 1, 0.0)))
  expect ann.contains("A: 0.0 usable minutes of 5.0") and ann.contains("1.60\"  spoiled")
}

test "a burst of bad readings doesn't spoil one" {
  lines = exposure_of(swinging(0, 270, 10, 0.0) + swinging(270, 300, 1, 2.0))
  judgment = night_after(lines).verdicts[0][0].judgment
  expect judgment.grade is :usable and judgment.shape.smear.to_fixed(2) == "0.67"
}

// A is knocked from side to side for 90 seconds, and B is bumped once.
fn knocked_and_bumped_at(bump: Int) -> Text {
  knocked = guiding(0, 300, second => {
    (if not 100 <= second < 190 { 0.0 } else if second / 10 % 2 == 0 { 6.0 } else { -6.0 }, 0.0)
  })

  bumped = guiding(0, 300, second => (if bump <= second <= bump + 2 { 3.0 } else { 0.0 }, 0.0))
  reports(exposure_of(knocked), exposure_of(bumped)).0
}

test "a snag isn't the wind because a neighbor shared a late kick" {
  expect knocked_and_bumped_at(180).contains("spoiled, cause unknown")
  expect knocked_and_bumped_at(100).contains("spoiled by wind")
}

test "an end with no start gets a warning, until the start turns up" {
  lines = calm() + guiding(310, 610, _ => (0.0, 0.0)) + [line(610, "end")]
  (before, _) = reports(lines)
  expect before.contains("A: 5.0 usable minutes of 5.0")
  expect before.contains("Warning: 1 end with no start, at 03:10:10\n")

  (after, _) = reports(lines + [line(310, "start")])
  expect after.contains("A: 10.0 usable minutes of 10.0") and not after.contains("Warning")
}

// A has a worm that has yet to turn once, and its star swings this far each way once a minute.
fn wobbling(ra: F64, dec: F64) -> Text {
  lines = exposure_of(guiding(0, 300, second => {
    swing = (tau * F64(second) / 60.0).sin()
    (ra * swing, dec * swing)
  }))

  written(night_after(lines, gears: [Gear { name: "worm", period: 479.0 }])).0
}

test "a wobble is only too early to tell if it's in RA" {
  expect wobbling(0.0, 3.0).contains("spoiled, cause unknown")
  expect wobbling(3.0, 0.0).contains("spoiled, too early to tell why")
}

test "a shared push just after missed readings is still a gust" {
  // The reading before the push is this many seconds before it. Past 30, nobody watched the move.
  for gap in 2..=30 by 2 {
    lines = exposure_of(
      guiding(0, 222 - gap, _ => (0.0, 0.0))
        + guiding(220, 300, second => (if second < 250 { 5.0 } else { 0.0 }, 0.0))
    )

    (ann, bo) = reports(lines, lines)
    expect ann.contains("spoiled by wind") and bo.contains("spoiled by wind")
  }
}
