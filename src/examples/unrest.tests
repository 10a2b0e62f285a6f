// Motion that sets in at once and keeps on, which is a jolt for ten minutes at most.
import random
import ../blame { Cause }
import ../helpers { shake, sine, worm, worm_wave }
import ../ranch { Gear }
import ./setup {
  back_to_back, by_drift, by_rough_air, by_worm, geared_report, night_of_pair, reports, times,
  unknown, verdicts_in, written,
}

// The shaking is slight for ten minutes, and then this large.
fn sudden_shake(second: Int, size: F64) -> F64 {
  shake(second / 2, if second < 600 { 0.1 } else { size })
}

test "shaking that sets in at once doesn't hide drift for more than ten minutes" {
  mine = back_to_back(72, 300, second => (sudden_shake(second, 1.5), 0.03 * F64(second)))
  theirs = back_to_back(each(72, 0), 300, second => (sudden_shake(second, 1.5), 0.0))
  (ann, bo) = reports(mine, theirs)
  found = verdicts_in(ann)
  expect found[..2] + found[4..] == times(70, by_drift) and ann.count("2.58\"") == 72
  expect ann.contains("Alignment seems to have cost the most.")
  expect theirs.is_empty() or verdicts_in(bo)[2..] == times(68, by_rough_air)
}

test "shaking that sets in at once doesn't hide a bad worm for long" {
  mine = back_to_back(36, 300, second => (6.0 * worm_wave(second), sudden_shake(second, 3.0)))
  theirs = back_to_back(36, 300, second => (0.0, sudden_shake(second, 3.0)))
  (ann, _) = written(night_of_pair(mine, theirs, [worm]))
  expect verdicts_in(ann)[10..] == times(26, by_worm)
}

test "noise that sets in at once is rough air after ten minutes" {
  var rng = random.new(each(1, 2, 3))
  logs = List.filled_by(2, _ => back_to_back(36, 300, second => {
    size = if second < 600 { 0.2 } else { 2.0 }
    (size * rng.normal(), size * rng.normal())
  }))

  for verdicts in night_of_pair(logs[0], logs[1], [worm]).verdicts {
    expect verdicts[4..].map(verdict => verdict.cause) == List.filled(32, some(Cause.rough_air))
  }
}

test "a fast gear that goes bad at once is blamed after ten minutes" {
  lines =
    back_to_back(8, 300, second => (if second < 600 { 0.0 } else { 4.0 * sine(second, 20.0) }, 0.0))
  text = geared_report(lines, [Gear { name: "pulley", period: 20.0 }])
  expect text.contains("A: 10.0 usable minutes of 40.0") and text.contains("#3    03:10:00")
  expect verdicts_in(text) == times(2, unknown) + times(4, "spoiled by a gear (pulley)")
  expect text.count("2.83\"  spoiled") == 6
}
