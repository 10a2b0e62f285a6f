// Damaged and missing lines, and uneven readings.
import ../night { Night }
import ./setup {
  exposure_of, guiding, line, night_of_pair, report_of_a, reports, shaken_by, shaking, still,
  written,
}

test "a first line with the wrong date costs nobody their night or their heading" {
  wrong: Text = "{each("1970", "2031")}-01-01T00:00:05Z guide 0 0"
  (ann, bo) = reports([wrong] + shaken_by(0.1), shaken_by(0.1))
  for text in [ann, bo] {
    expect text.contains("Sat 9 Jan 2027 03:00 to Sat 03:05 UTC")
    expect text.contains("5.0 usable minutes of 5.0")
  }

  expect ann.contains("Warning: 1 line skipped, starting at line 1:") and not bo.contains("Warning")
}

// The star is 5 arcseconds further on after this shift, which is at 150 and on line 77.
fn shifted_by(words: Str) -> List<Text> {
  var lines =
    exposure_of(shaking(0, 300, 0.1, second => (if second >= 150 { 5.0 } else { 0.0 }, 0.0)))
  lines.insert(76, line(150, words))
  lines
}

test "a shift whose time can't be read takes the usual one, with a warning" {
  (ann, _) = reports(shifted_by("dither 10s"))
  expect ann.contains("A: 4.5 usable minutes of 5.0")
  expect ann.contains("Shifts and settling    0.5 min")
  expect ann.contains("Warning: 1 damaged shift took the usual settling time, at line 77\n")
  expect not ann.contains("skipped")
}

test "an end with no start gets a warning, until the start turns up" {
  lines = shaken_by(0.1) + shaking(310, 610, 0.1) + [line(610, "end")]
  (before, _) = reports(lines)
  expect before.contains("A: 5.0 usable minutes of 5.0")
  expect before.contains("Warning: 1 end with no start, at 03:10:10\n")

  (after, _) = reports(lines + [line(310, "start")])
  expect after.contains("A: 10.0 usable minutes of 10.0") and not after.contains("Warning")
}

// The `start` at 300 is missing, and each later one is written before the `end` with its time.
fn missing_a_start() -> List<Text> {
  var lines = shaking(0, 1200, 0.1) + [line(1200, "end")]
  for second in [900, 600, 300] {
    lines.insert(second / 2, line(second, "end"))
    if second > 300 { lines.insert(second / 2, line(second, "start")) }
  }

  [line(0, "start")] + lines
}

fn lengths_in(night: Night) -> List<Duration> {
  night.verdicts[0].map(verdict => verdict.exposure.length())
}

test "one missing start loses only its own exposure" {
  night = night_of_pair(missing_a_start())
  expect lengths_in(night) == [5m, 5m, 5m]
  expect written(night).0.contains("A: 15.0 usable minutes of 15.0")
  expect written(night).0.contains("Warning: 1 end with no start, at 03:10:00\n")
}

test "exposures of no length stay so if a start comes next" {
  night = night_of_pair(missing_a_start() + [line(1000, "start")])
  expect lengths_in(night) == [5m, 0s, 0s, 200s]
  expect written(night).0.contains("A: 8.3 usable minutes of 8.3")
  expect not written(night).0.contains("Warning")
}

test "an end that repeats the last pair's time still saves the exposures before it" {
  marks = [(300, "end"), (600, "start"), (600, "end"), (900, "start"), (900, "end"), (900, "end")]
  var lines = [line(0, "start")] + guiding(0, 900, 2, still)
  for (second, word) in reverse marks { lines.insert(1 + second / 2, line(second, word)) }
  text = report_of_a([lines])
  expect text.contains("A: 10.0 usable minutes of 10.0")
  expect text.contains("Warning: 1 end with no start, at 03:10:00\n")
  expect text.contains("#3    03:15:00   0:00          too few readings")
}

test "a burst of calm readings doesn't save an exposure" {
  (ann, _) = reports(exposure_of(shaking(0, 240, 1.8, step: 10) + guiding(240, 300, 1, still)))
  expect ann.contains("A: 0.0 usable minutes of 5.0") and ann.contains("1.60\"  spoiled")
}

test "a burst of bad readings doesn't spoil an exposure" {
  lines = exposure_of(guiding(0, 270, 10, still) + shaking(270, 300, 2.0, step: 1))
  judgment = night_of_pair(lines).verdicts[0][0].judgment
  expect judgment.grade is :usable and judgment.shape.smear.to_fixed(2) == "0.67"
}
