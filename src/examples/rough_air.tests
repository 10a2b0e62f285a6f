// Shaking that the neighbors share.
import math { tau }
import ../night { Night }
import ../ranch { Gear, Ranch }
import ./setup {
  by_rough_air, checked_night, exposure_of, line, report_for, report_of_a, row_of, shaken_by,
  shaking, unknown,
}

test "shaking that a neighbor shares is rough air" {
  var mounts = row_of(2), logs = [shaken_by(1.5), shaken_by(1.5)]
  if each(false, true) { mounts[0].gears = [Gear { name: "worm", period: 479.0 }] }
  if each(false, true) { (mounts[1].tolerance, logs[1]) = (5.0, shaking(0, 300, 1.5)) }

  text = report_for("A", checked_night(mounts, logs))
  expect text.contains("1.50\"  spoiled by rough air")
  expect text.contains(`
    A: 0.0 usable minutes of 5.0 exposed
      Usable                 0.0 min
      Gears                  0.0 min
      Alignment (drift)      0.0 min
      Weather (wind)         0.0 min
      Weather (rough air)    5.0 min  █████████████████████████
      Unexplained            0.0 min
      Shifts and settling    0.0 min
      Not judged             0.0 min
      Weather seems to have cost the most.
      Rough air from 03:00 to 03:05, flutter up to 3.00"

    `)
}

test "rough air is named once the neighbor's log arrives" {
  var night = Night.new(Ranch { name: "Mesa", mounts: row_of(2) })
  for mount, verdict in [unknown, by_rough_air] {
    for text in shaken_by(1.5) { night.add_line(mount, text) }
    night.refresh()
    expect report_for("A", night).contains(verdict)
    expect report_for("A", night).count("Rough air from") == mount
  }
}

test "shaking isn't rough air if the neighbor is steady, missing, far off or slewing" {
  var mounts = row_of(2)
  (east, theirs) = each(
    (3.0, shaken_by(0.1)),
    (3.0, List<Text>()),
    (16.0, shaken_by(1.5)),
    (3.0, [line(0, "slew 300")] + shaken_by(1.5)),
  )

  mounts[1].east = east
  text = report_for("A", checked_night(mounts, [shaken_by(1.5), theirs]))
  expect text.contains(unknown) and not text.contains("Rough air")
}

test "a neighbor has to shake half as much as I do, and over my tolerance" {
  night = checked_night(row_of(2), [shaken_by(1.5), shaken_by(0.75)])
  expect report_for("A", night).contains(by_rough_air)
  expect report_for("B", night).contains("B: 5.0 usable minutes")
  expect report_for("B", night).contains("Rough air from 03:00 to 03:05, flutter up to 1.50\"")
  expect report_of_a([shaken_by(1.5), shaken_by(0.7)]).contains(unknown)

  mild = report_for(each("A", "B"), checked_night(row_of(2), [shaken_by(0.5), shaken_by(0.5)]))
  expect mild.contains("5.0 usable minutes") and not mild.contains("Rough air")
}

test "half of the neighbors that have a flutter have to share it" {
  (shaky, steady) = (shaken_by(1.5), shaken_by(0.1))
  expect report_of_a([shaky, shaky, shaky, steady, steady]).contains(by_rough_air)
  expect report_of_a([shaky, shaky, steady, steady, steady]).contains(unknown)
  expect report_of_a([shaky, shaky, steady, [], []]).contains(by_rough_air)
}

test "a neighbor that only shook after my exposure makes a spell, but no cause" {
  text = report_of_a([
    [line(0, "start"), line(20, "end")] + shaking(0, 60, 1.5),
    shaking(0, 20, 0.1) + shaking(20, 60, 1.5),
  ])

  expect text.contains(unknown) and text.contains("Rough air from 03:00 to 03:01")
}

test "rough air excuses neither drift nor a slow wobble" {
  drifting = shaking(0, 300, 0.6, second => (0.02 * F64(second), 0.0))
  swaying = shaking(0, 300, 0.6, second => (3.0 * (tau * F64(second) / 150.0).cos(), 0.0))
  (mine, verdict) =
    each((drifting, "1.82\"  spoiled by drift"), (swaying, "2.20\"  spoiled, cause unknown"))
  text = report_of_a([exposure_of(mine), shaken_by(0.6)])
  expect text.contains(verdict)
  expect text.contains("Rough air from 03:00 to 03:05, flutter up to 1.20\"")
}

test "a shift in rough air keeps its own minutes, and doesn't split the spell" {
  mine = shaking(0, 120, 1.5) + [line(120, "dither 60")] + shaking(120, 300, 1.5, _ => (5.0, 0.0))
  text = report_of_a([exposure_of(mine), shaken_by(1.5)])
  expect text.contains("Weather (rough air)    4.0 min")
    and text.contains("Shifts and settling    1.0 min")
  expect text.count("Rough air") == 1 and text.contains("Rough air from 03:00 to 03:05")
}

// The star shakes for three minutes, drifts at this rate for five, and is then pushed.
fn eventful(rate: F64) -> List<Text> {
  shaking(0, 180, 1.5) + shaking(180, 1680, 0.1, second => {
    drift = rate * F64((second - 600).clamp(0, 300))
    (drift + if 1600 <= second < 1630 { 5.0 } else { 0.0 }, 0.0)
  })
}

test "rough air and wind together cost more than drift" {
  var mine = eventful(0.02)
  for (from, to) in [(1500, 1680), (600, 900), (0, 180)] {
    mine.insert(to / 2, line(to, "end"))
    mine.insert(from / 2, line(from, "start"))
  }

  night = checked_night(row_of(2), [mine, eventful(0.0)])
  expect night.verdicts[0].filter_map(verdict => verdict.cause) == [:rough_air, :drift, :wind]

  text = report_for("A", night)
  expect text.contains("Weather (rough air)    3.0 min")
    and text.contains("Weather (wind)         3.0 min")
  expect text.contains("Alignment (drift)      5.0 min")
    and text.contains("Weather seems to have cost the most.")
  expect text.count("Rough air") == 1 and text.contains("Rough air from 03:00 to 03:03")
}
