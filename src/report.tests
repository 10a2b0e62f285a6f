import random
import ./drawn { messy_logs, messy_ranch, rough_air_logs, rough_air_ranch }
import ./events { Event }
import ./flutter
import ./helpers { at, dither, end, exposures, log_of, night_of, readings, start, worm_wave }
import ./model { are_in_night, expected_of, exposures_in, rough_minutes_in }

test "a report gives the minutes, the likely cause and each loss" {
  // The worm goes bad as its third turn begins.
  motion = readings(0, 1800, second => if second < 800 { 0.0 } else { 5.0 * worm_wave(second) })
  var night = night_of([exposures(9) + motion + [dither(10, 30s)], []])
  night.add_line(0, "oops")
  report = for_owner("Ann", night, [none, "M1.log: denied"], Zone.new_utc())
  expect report == `
    Mesa: the night's breakdown for Ann
    Sat 9 Jan 2027 02:00 to Sat 02:30 UTC

    M0: 12.8 usable minutes of 30.0 exposed
      Usable                12.8 min  ███████████
      Gears                 10.0 min  █████████
      Alignment (drift)      0.0 min
      Weather (wind)         0.0 min
      Weather (rough air)    0.0 min
      Unexplained            6.7 min  ██████
      Shifts and settling    0.5 min  █
      Not judged             0.0 min
      Gears seem to have cost the most.
      Warning: 1 line skipped, starting at line 1820: it doesn't begin with a time such as 2027-01-09T03:00:00Z

      At the last reading:
        worm (400 s): ±3.13" after 4 turns
        drift: RA -0.01" Dec +0.00" a minute

      Exposures that aren't counted as usable, with their length and smear:
        #5    02:13:20   3:20   1.53"  spoiled, cause unknown
        #6    02:16:40   3:20   1.53"  spoiled, cause unknown
        #7    02:20:00   3:20   1.53"  spoiled by a gear (worm)
        #8    02:23:20   3:20   1.53"  spoiled by a gear (worm)
        #9    02:26:40   3:20   1.53"  spoiled by a gear (worm)

    M1: no exposures
      Warning: can't read the log: M1.log: denied

    `
}

test "a gear isn't named as a fault, or given a size, before its third turn" {
  night = night_of([exposures(5) + readings(0, 1000, second => 5.0 * worm_wave(second))])
  report = for_owner("Ann", night, [none], Zone.new_utc())
  expect report.contains("worm (400 s): 2 of 3 turns watched") and report.contains("too early")
  expect report.contains("Gears                  0.0 min") and not report.contains("by a gear")
}

test "the last reading counts in what's said of the gears" {
  night = night_of([readings(0, 1201, second => 5.0 * worm_wave(second))])
  expect for_owner("Ann", night, [none], Zone.new_utc()).contains("±5.00\" after 3 turns")
}

test "what's said of the last reading doesn't depend on a line that follows it" (seed: u32) {
  events = messy_logs(seed)[0]
  for count in 1..60 {
    later = end(events[count - 1].at.seconds() - at(0).seconds() + 1)
    expect fit_section(night_of([events[..count]], messy_ranch()), 0)
      == fit_section(night_of([events[..count] + [later]], messy_ranch()), 0)
  }
}

test "drift is put down to alignment, and a gust to the weather" {
  drifting = exposures(3)
    + readings(0, 600, second => if second < 420 { 0.0 } else { 0.05 * F64(second - 420) })
  pushed = exposures(1) + readings(0, 200, second => if 100 <= second < 120 { 6.0 } else { 0.0 })
  (logs, fault) = each(([drifting, drifting], "Alignment"), ([pushed, pushed], "Weather"))
  report = for_owner("Ann", night_of(logs), [none, none], Zone.new_utc())
  expect report.count("  {fault} seems to have cost the most.") == 2
}

test "an exposure that's still open is listed as not counted" {
  night = night_of([[start(0)] + readings(0, 61, _ => 0.0)])
  report = for_owner("Ann", night, [none], Zone.new_utc())
  expect report.contains("0.0 usable minutes of 1.0") and report.contains("so far usable")
}

test "each spell gets a line under the breakdown, in order, even with no exposure" {
  shaking = readings(0, 900, second => {
    F64(second % 2) * if second < 120 { 3.0 } else if second >= 840 { 2.0 } else { 0.0 }
  })

  expect for_owner("Ann", night_of([shaking, shaking]), [none, none], Zone.new_utc()).contains(`
    M0: no exposures
      Rough air from 02:00 to 02:02, flutter up to 3.00"
      Rough air from 02:14 to 02:15, flutter up to 2.00"

    `)
}

test "the rough minutes and the spell that an owner reads are those of a plain model" (seed: u32) {
  // The night is too short for two spells.
  (logs, mount) = (rough_air_logs(seed), seed % 5)
  night = night_of(logs, rough_air_ranch())
  expected = rough_minutes_in(logs, rough_air_ranch(), mount, at(0), at(600))
  expect night.air_between(mount, at(0), at(600)).rough_minutes().map(rough => rough.minute)
    == expected.map(pair => pair.0)

  report = for_owner("Ann", night, List<Text?>.filled(5, none), Zone.new_utc())
  section = report.cut_text("\nM{mount}:").1?.cut_text("\n\n").0 else panic("it has a section")
  expect section.count("Rough air from") == min(expected.size, 1)
  largest = expected.map(pair => pair.1).max() else return
  from = (expected[0].0 - at(0)).seconds() / 60
  to = (expected[expected.size - 1].0 - at(0)).seconds() / 60 + 1
  expect section.contains("from 02:0{from} to 02:0{to}, flutter up to {largest.to_fixed(2)}\"")
}

// Returns the number that comes just after this text.
fn figure_after(label: Str, text: Str) -> F64 {
  text.cut_text(label).1?.words().first()?.to_float() else panic("the report has this figure")
}

test "the minutes that an owner reads are those of the log, and add up" (seed: u32) {
  logs = messy_logs(seed)
  night = night_of(logs, messy_ranch())
  report = for_owner("Ann", night, [none, none, none], Zone.new_utc())
  for mount, events in logs {
    var seconds = Map<Text, Int>(), open = 0
    for index, exposure in exposures_in(events) {
      expected = expected_of(events, exposure, night.telescopes[mount].mount.tolerance)
      title = match (exposure.shutter, expected.grade, night.verdicts[mount][index].cause) {
        (:closed, :usable, _) => "Usable"
        (:closed, :spoiled, some(:gear(_) | :likely_gear(_))) => "Gears"
        (:closed, :spoiled, some(:drift)) => "Alignment (drift)"
        (:closed, :spoiled, some(:wind)) => "Weather (wind)"
        (:closed, :spoiled, some(:rough_air)) => "Weather (rough air)"
        (:closed, :spoiled, _) => "Unexplained"
        else => "Not judged"
      }

      length = (exposure.end - exposure.start).seconds()
      seconds.get_or_insert(title, 0) += length - expected.shifting
      seconds.get_or_insert("Shifts and settling", 0) += expected.shifting
      open += length
    }

    section = report.cut_text("\nM{mount}:").1 else panic("each mount has a section")
    var total = 0.0
    for outcome in breakdown.Outcome.all {
      figure = figure_after("\n  {outcome.title}", section)
      expect figure.is_near(F64(seconds.get(outcome.title) else 0) / 60.0, 0.099)
      total += figure
    }

    expect figure_after("minutes of", section).is_near(total, 1e-9)
    expect total.is_near(F64(open) / 60.0, 0.051)
    expect figure_after(" ", section) == figure_after("Usable", section)
  }
}

fn report_on(night: Night) -> Text { for_owner("Ann", night, [none, none, none], Zone.new_utc()) }

test "at every refresh, a report is that of the lines within a day of the middle one" (seed: u32) {
  // M0 writes its log by three clocks in turn, so the middle swings from one to another. Some are
  // about a day apart, so that only a part of their lines is skipped.
  var rng = random.new(seed), written = List<Event>(), done = [0; 3]
  logs = messy_logs(seed)
  errors = [0s, [-24h, -72h, -500_000h][rng.below(3)], [24h, 72h, 35_000h][rng.below(3)]]
  var live = night_of([[], logs[1], logs[2]], messy_ranch())
  for _ in 0..12 {
    clock = rng.below(3)
    for event in logs[0][done[clock]..].first_items(1 + rng.below([2, 120][rng.below(2)])) {
      dated = Event { ..event, at: event.at + errors[clock] }
      live.add_line(0, dated.line())
      written.push(dated)
      done[clock] += 1
    }

    live.refresh()
    is_kept = are_in_night(written)
    var kept = List<Event>()
    for index, event in written {
      if is_kept[index] { kept.push(event) }
    }

    (report, morning) = (report_on(live), night_of([written, logs[1], logs[2]], messy_ranch()))
    expect live.telescopes[0].log == log_of(kept)
    expect live.telescopes[0].flutters == flutter.by_minute(log_of(kept).readings)
    expect live.verdicts == morning.verdicts and report == report_on(morning)
    if is_kept.find(false) is some(first) {
      count = (written.size - kept.size).with_noun("line", "lines")
      expect report.contains("Warning: {count} skipped, starting at line {first + 1}:")
    } else {
      expect not report.contains("skipped")
    }
  }
}

test "whatever follows a shift's word, it's a shift that the mount isn't blamed for" (
  seed: u32,
  junk: List<u8>,
) {
  // These mounts usually take 30 seconds to settle.
  var rng = random.new(seed)
  var damaged = night_of([], messy_ranch())
  var mended = List<Event>()
  var numbers = List<Text>()
  endings = ["10s", "-1", "86401", "NaN", "1,5", "10 20", "5 guide 0 0"].map(
    text => copy text.bytes
  ) + [concat(["?", junk])]
  for index, event in messy_logs(seed)[0] {
    if event.action is :shift(kind, _) and rng.below(3) > 0 {
      damaged.add_line(0, concat(["{event.at} {kind.name} ", endings[rng.below(endings.size)]]))
      mended.push(Event { ..event, action: :shift(kind, 30s) })
      numbers.push("{index + 1}")
    } else {
      damaged.add_line(0, event.line())
      mended.push(event)
    }
  }

  damaged.refresh()
  expect damaged.telescopes[0].log == log_of(mended)
  expect damaged.verdicts == night_of([mended], messy_ranch()).verdicts

  warnings = report_on(damaged)
    .lines()
    .filter(line => line.contains("Warning") and not line.contains("with no start"))
    .map(line => Text(line))
  expect warnings.size == min(numbers.size, 1)
  for warning in warnings {
    expect warning.contains("usual settling time") and warning.ends_with(" {numbers.join(", ")}")
  }
}

type Mark { second: Second, is_start: Bool }
type Second = Int where 0 <= it <= 9

test "every end either closes an exposure or is warned of, whenever it comes" (marks: List<Mark>) {
  var live = night_of([], messy_ranch()), written = List<Event>()
  for mark in marks.first_items(12) {
    event = if mark.is_start { start(mark.second) } else { end(mark.second) }
    written.push(event)
    live.add_line(0, event.line())
    live.refresh()

    var ends = written.filter(each => each.action is :end).map(each => each.at).sorted()
    for exposure in exposures_in(written.sorted_by(each => each.at)) {
      if exposure.shutter is not :closed { continue }
      _ = ends.remove(ends.find(exposure.end) else panic("an end closed it"))
    }

    report = report_on(live)
    expect report == report_on(night_of([written], messy_ranch()))
    if ends.first() is some(first) {
      warning = report.lines().first_where(line => line.contains("Warning")) else ""
      expect warning.starts_with("  Warning: {ends.size.with_noun("end", "ends")} with no start")
      expect warning.ends_with("at 02:00:0{(first - at(0)).seconds()}")
    } else {
      expect not report.contains("Warning")
    }
  }
}
