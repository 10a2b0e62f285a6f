// This folder has the owner's worked examples, from the lines of the logs to the reports, and this
// is what they share. Their times are seconds after 03:00 UTC.
import zone { Zone }
import ../helpers { at, night_of_lines, shake, worm }
import ../night { Night }
import ../ranch { Gear, Mount, Ranch }
import ../report

pub fn line(second: Int, words: Str) -> Text { "{at(3600 + second)} {words}" }

// Returns a reading every `step` seconds, of this motion in RA and Dec.
pub fn guiding(from: Int, to: Int, step: Int, motion: fn(Int) -> (F64, F64)) -> List<Text> {
  List.filled_by((to - from) / step, i => {
    (ra, dec) = motion(from + step * i)
    line(from + step * i, "guide {ra} {dec}")
  })
}

// The same, but RA is also `size` off to each side by turns.
pub fn shaking(
  from: Int,
  to: Int,
  size: F64,
  motion: fn(Int) -> (F64, F64) = still,
  step: Int = 2,
) -> List<Text> {
  guiding(from, to, step, second => {
    (ra, dec) = motion(second)
    (ra + shake((second - from) / step, size), dec)
  })
}

pub fn still(_second: Int) -> (F64, F64) { (0.0, 0.0) }

// Returns these lines in one exposure, from 0 to 300.
pub fn exposure_of(readings: [Text]) -> List<Text> {
  [line(0, "start")] + readings + [line(300, "end")]
}

pub fn shaken_by(size: F64) -> List<Text> { exposure_of(shaking(0, 300, size)) }

// Returns exposures of this length, back to back, with this motion in RA and Dec.
pub fn back_to_back(
  count: Size,
  length: Int,
  motion: fn(Int) -> (F64, F64),
  from: Int = 0,
) -> List<Text> {
  var lines = List<Text>()
  for opened in from..from + count * length by length {
    lines.push(line(opened, "start"))
    lines.append(guiding(opened, opened + length, 2, motion))
    lines.push(line(opened + length, "end"))
  }

  lines
}

// Returns a run of six exposures of five minutes.
pub fn run_from(from: Int, motion: fn(Int) -> (F64, F64)) -> List<Text> {
  back_to_back(6, 300, motion, from)
}

pub fn report_for(owner: Str, night: Night) -> Text {
  report.for_owner(owner, night, List<Text?>.filled(night.telescopes.size, none), Zone.new_utc())
}

// Returns the night of these mounts, after checking that it's the same live as the next morning.
pub fn checked_night(mounts: [Mount], logs: [List<Text>]) -> Night {
  ranch = Ranch { name: "Mesa", mounts }
  morning = night_of_lines(logs, ranch)
  var live = Night.new(ranch)
  for mount, lines in logs {
    // A log of hours would take too long a line at a time.
    for chunk in lines.chunks(if lines.size < 4000 { 1 } else { 47 }) {
      for text in chunk { live.add_line(mount, text) }
      live.refresh()
    }
  }

  expect live.verdicts == morning.verdicts
  for mount in mounts {
    expect report_for(mount.owner, live) == report_for(mount.owner, morning)
  }

  morning
}

// Returns the night of Ann's A and Bo's B.
pub fn night_of_pair(a: [Text], b: [Text] = [], gears: [Gear] = []) -> Night {
  mounts: List<Mount> = [
    Mount { name: "A", owner: "Ann", east: 0.0, north: 0.0, gears },
    Mount { name: "B", owner: "Bo", east: 4.0, north: 0.0 },
  ]

  checked_night(mounts, [copy a, copy b])
}

pub fn written(night: Night) -> (Text, Text) { (report_for("Ann", night), report_for("Bo", night)) }

// Returns Ann's report and Bo's.
pub fn reports(a: [Text], b: [Text] = []) -> (Text, Text) { written(night_of_pair(a, b)) }

// Mounts A, B and so on stand 3 meters apart, and each has an owner of the same name.
pub fn row_of(count: Size) -> List<Mount> {
  List.filled_by(count, i => {
    name: Text = "{Char(u8('A' + i))}"
    Mount { name, owner: name, east: 3.0 * F64(i), north: 0.0 }
  })
}

pub fn report_of_a(logs: [List<Text>]) -> Text {
  report_for("A", checked_night(row_of(logs.size), logs))
}

pub fn geared_report(lines: List<Text>, gears: List<Gear> = [worm]) -> Text {
  report_for("A", checked_night([Mount { ..row_of(1)[0], gears }], [lines]))
}

// Returns the verdict on each exposure that a report lists.
pub fn verdicts_in(text: Str) -> List<Text> {
  text.lines().filter_map(row => row.cut_text("\"  ").1.map(verdict => Text(verdict)))
}

pub fn times(count: Size, verdict: Str) -> List<Text> { List.filled(count, Text(verdict)) }

pub const by_worm = "spoiled by a gear (worm)"
pub const likely_worm = "spoiled, likely by a gear (worm)"
pub const by_drift = "spoiled by drift"
pub const by_rough_air = "spoiled by rough air"
pub const too_early = "spoiled, too early to tell why"
pub const unknown = "spoiled, cause unknown"
