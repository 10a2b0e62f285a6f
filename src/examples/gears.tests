// What's too early to tell, and which gear a second look names.
import ../helpers { shake, sine, worm, worm_wave }
import ../night { Night }
import ../ranch { Gear, Mount, Ranch }
import ./setup {
  back_to_back, by_worm, exposure_of, geared_report, likely_worm, line, night_of_pair, report_for,
  row_of, run_from, shaking, still, times, too_early, unknown, verdicts_in, written,
}

// A has a worm that has yet to turn once, and its star swings this far each way once a minute.
fn wobbling(ra: F64, dec: F64) -> Text {
  lines = exposure_of(shaking(0, 300, 0.1, second => {
    swing = sine(second, 60.0)
    (ra * swing, dec * swing)
  }))

  written(night_of_pair(lines, gears: [Gear { name: "worm", period: 479.0 }])).0
}

test "a wobble is only too early to tell if it's in RA" {
  expect wobbling(0.0, 3.0).contains("spoiled, cause unknown")
  expect wobbling(3.0, 0.0).contains("spoiled, too early to tell why")
}

test "a jolt's own motion isn't too early to tell" {
  until = each(150, 250, 1800)
  text = geared_report(run_from(0, second => (if 100 <= second < until { 4.0 } else { 0.0 }, 0.0)))
  expect verdicts_in(text) == [unknown]
}

test "a jolt isn't too early to tell if the star comes back just after a minute" {
  until = each(160, 162, 164, 166, 168)
  text = geared_report(
    back_to_back(1, 300, second => (if 100 <= second < until { 4.0 } else { 0.0 }, 0.0))
  )
  expect verdicts_in(text) == [unknown]
}

fn wavy_run(from: Int) -> List<Text> { run_from(from, second => (3.0 * worm_wave(second), 0.0)) }

const pulley = Gear { name: "pulley", period: 250.0 }

const worms_run = `
  #1    03:00:00   5:00   2.01"  spoiled, likely by a gear (worm)
  #2    03:05:00   5:00   2.03"  spoiled, likely by a gear (worm)
  #3    03:10:00   5:00   2.01"  spoiled, likely by a gear (worm)
  #4    03:15:00   5:00   2.03"  spoiled, likely by a gear (worm)
  #5    03:20:00   5:00   2.01"  spoiled by a gear (worm)
  #6    03:25:00   5:00   2.03"  spoiled by a gear (worm)
  `

fn has_the_worms_run(text: Str) -> Bool { worms_run.lines().all(row => text.contains(row)) }

test "a bad worm is the likely cause of the exposures before its third turn" {
  text = geared_report(wavy_run(0))
  expect has_the_worms_run(text) and text.contains("Gears seem to have cost the most.")
  expect text.contains("Gears                 30.0 min")
  expect text.contains("Unexplained            0.0 min")
}

test "a worm that's sound on the next target is still likely on this one" {
  text = geared_report(wavy_run(0) + [line(1810, "slew 20")] + run_from(2000, still))
  expect has_the_worms_run(text) and text.contains("A: 30.0 usable minutes of 60.0")
}

test "a worm that's bad on the next target isn't likely on this one" {
  drifting = run_from(0, second => (0.02 * F64(second), 0.0))
  text = geared_report(drifting + [line(1810, "slew 20")] + wavy_run(2000))
  expect verdicts_in(text)
    == times(1, too_early)
      + times(5, "spoiled by drift")
      + times(4, likely_worm)
      + times(2, by_worm)
  expect text.contains("Gears                 30.0 min")
  expect text.contains("Alignment (drift)     25.0 min")
  expect text.contains("Unexplained            5.0 min")
}

test "a smear that's larger than the swing stays too early to tell" {
  text = geared_report(run_from(0, second => {
    jitter = if second >= 300 { 0.0 } else { shake(second / 2, 4.0) }
    (3.0 * worm_wave(second) + jitter, 0.0)
  }))

  expect text.contains("4.48\"  {too_early}")
  expect verdicts_in(text)[..4] == times(1, too_early) + times(3, likely_worm)
}

fn verdicts_with(worms: F64, pulleys: F64) -> List<Text> {
  lines = run_from(0, second => (worms * worm_wave(second) + pulleys * sine(second, 250.0), 0.0))
  verdicts_in(geared_report(lines, [pulley, worm]))
}

test "the likely gear is the one with the largest swing" {
  expect verdicts_with(3.0, 1.0)[..4] == times(4, likely_worm)
  expect verdicts_with(1.0, 3.0)
    == times(2, "spoiled, likely by a gear (pulley)") + times(4, "spoiled by a gear (pulley)")
}

test "a second look leaves drift its exposure" {
  text =
    geared_report(run_from(0, second => (3.0 * worm_wave(second), 0.06 * F64(min(second, 300)))))
  expect text.contains("5.40\"  spoiled by drift")
  expect verdicts_in(text)[..4] == times(1, "spoiled by drift") + times(3, likely_worm)
}

test "the likely gear is named once the rest of the log arrives" {
  var night = Night.new(Ranch { name: "Mesa", mounts: [Mount { ..row_of(1)[0], gears: [worm] }] })
  lines = wavy_run(0)
  for text in lines[..152] { night.add_line(0, text) }
  night.refresh()
  expect lines[151] == line(300, "end") and verdicts_in(report_for("A", night)) == [too_early]

  for text in lines[152..] { night.add_line(0, text) }
  night.refresh()
  expect has_the_worms_run(report_for("A", night))
}

test "no gear is likely until every gear has turned once" {
  gears: List<Gear> = [Gear { name: "worm", period: 479.0 }, Gear { name: "pulley", period: 110.0 }]
  bad_worm = geared_report(back_to_back(14, 30, second => (15.0 * sine(second, 479.0), 0.0)), gears)
  for number in [1, 2, 7, 8, 9, 10] {
    expect bad_worm.lines().any(row => row.contains("#{number} ") and row.ends_with(too_early))
  }

  bad_pulley = back_to_back(2, 300, second => (3.0 * sine(second, 110.0), 0.0))
  expect verdicts_in(geared_report(bad_pulley, gears))[0] == "spoiled, likely by a gear (pulley)"
}

test "a gear that's too fast to count keeps a bad worm from being likely, but not from blame" {
  text = geared_report(wavy_run(0), [worm, Gear { name: "motor", period: 4.0 }])
  expect verdicts_in(text) == times(4, too_early) + times(2, by_worm)
  expect text.contains("motor (4 s): 0 of 3 turns watched")
}

test "a stray reading in Dec doesn't cost a bad worm an exposure" {
  text = geared_report(
    run_from(0, second => (3.0 * worm_wave(second), if second == 150 { 4.0 } else { 0.0 }))
  )
  expect verdicts_in(text)[..4] == times(4, likely_worm)
  expect text.contains("Gears                 30.0 min")
}
