// The tests on each cause are in night/.
import random
import ./camera { Shutter }
import ./drawn {
  geared_log, geared_ranch, log_length, messy_logs, messy_ranch, rough_air_logs, rough_air_ranch,
}
import ./events { Event }
import ./flutter
import ./helpers {
  at, dither, end, exposures, guide, night_of, ranch_with, readings, slew, start, worm, worm_wave,
}
import ./model { expected_of, exposures_in, is_excused, shifts_by, sightings }
import ./ranch { Gear }
import ./words
import ./night/setup { causes, pushed_at }

// --- Judging an exposure on its own readings, and without its shifts

test "the exposures and their judgments are those of a plain model" (seed: u32) {
  logs = messy_logs(seed)
  night = night_of(logs, messy_ranch())
  for mount, verdicts in night.verdicts {
    expect verdicts.map(verdict => verdict.exposure) == exposures_in(logs[mount])
    for verdict in verdicts {
      expected = expected_of(logs[mount], verdict.exposure, [1.5, 2.0, 1.0][mount])
      expect verdict.judgment.shifting.seconds() == expected.shifting
      expect verdict.judgment.shape.smear.is_near(expected.smear, 1e-9)
      expect verdict.judgment.grade == expected.grade
    }
  }
}

// The tests on messy nights would say little if these never came up.
test "messy nights have every kind of verdict" {
  verdicts = List
    .filled_by(20, seed => night_of(messy_logs(u32(seed)), messy_ranch()).verdicts.join([]))
    .join([])
  for cause in [Cause.gear(0), :drift, :wind, :too_early, :unexplained] {
    expect verdicts.count(verdict => verdict.cause == cause) >= 5
  }

  for grade in shape.Grade.all {
    expect verdicts.count(verdict => verdict.judgment.grade == grade) >= 5
  }

  for shutter in Shutter.all {
    expect verdicts.count(verdict => verdict.exposure.shutter == shutter) >= 5
  }
}

test "an open exposure is judged on its readings so far" {
  var night = night_of([[start(0)] + readings(0, 50, _ => 0.0)])
  expect night.verdicts[0][0].judgment.grade is :usable

  for event in readings(50, 100, second => F64(second)) { night.add_line(0, event.line()) }
  night.refresh()
  expect night.verdicts[0].map(verdict => verdict.judgment.grade) == [:spoiled]
  expect night.span() == (at(0), at(99))
}

fn expect_shifts_to_change_nothing(logs: [List<Event>], ranch: Ranch) {
  thrown = logs.map(events => {
    shifts = events.filter(event => event.action is :shift(_, _))
    events.map(event => {
      :guide(ra, dec) = event.action else return event
      jump = 16.0 * F64(shifts_by(shifts, event.at) % 3)
      ringing = if is_excused(shifts, event.at) {
        90.0 * F64(event.at.seconds()).sin()
      } else {
        0.0
      }

      Event { ..event, action: :guide(ra + jump + ringing, dec - jump + ringing) }
    })
  })

  (before, after) = (night_of(logs, ranch), night_of(thrown, ranch))
  for mount, verdicts in before.verdicts {
    expect after.telescopes[mount].detector.jolts == before.telescopes[mount].detector.jolts
    expect after.verdicts[mount].map(verdict => (verdict.judgment.grade, verdict.cause))
      == verdicts.map(verdict => (verdict.judgment.grade, verdict.cause))
  }
}

test "neither a shift's jump nor its settling changes any grade or cause" (seed: u32) {
  expect_shifts_to_change_nothing(messy_logs(seed), messy_ranch())
}

test "in rough air, neither a shift's jump nor its settling changes any grade or cause" (
  seed: u32,
) {
  expect_shifts_to_change_nothing(rough_air_logs(seed), rough_air_ranch())
}

test "a jolt just after an exposure's end doesn't change its cause" {
  // The worm's crest is a smooth curve, which nothing explains before the first turn.
  crest = [start(0), end(200)] + readings(0, 200, second => 4.0 * worm_wave(second))
  expect causes(night_of([crest + [guide(200, each(0.0, 50.0))]])) == [some(Cause.too_early)]
}

test "a kick after an exposure's end doesn't turn its snag into the wind" {
  snag = [start(0), end(200)] + readings(0, 210, second => if second >= 160 { 6.0 } else { 0.0 })
  bumped = readings(0, 260, second => if second == 190 { 6.0 } else { 0.0 })
  night = night_of([snag + [guide(210, each(6.0, 12.0))], bumped])
  expect causes(night) == [some(Cause.unexplained)]
}

// A star that jumps between three places, and holds each for a few seconds or up to a minute.
fn jumps(edit rng: random.Rng) -> List<Event> {
  var events = readings(0, 20, _ => 0.0)
  while events.size < 300 {
    (place, time) = ([0.0, 0.0, 6.0, 12.0][rng.below(4)], 1 + rng.below([8, 70][rng.below(2)]))
    events.append(readings(events.size, events.size + time, _ => place))
  }

  events
}

test "nothing that my star does after an exposure changes its verdict or its parts" (seed: u32) {
  var rng = random.new(seed)
  own = jumps(edit rng)
  for closed in 30..230 by 10 {
    bump = closed - rng.below(20)
    neighbor = readings(bump - 20, bump + 1, second => if second == bump { 6.0 } else { 0.0 })
    shutter = [start(closed - 1 - rng.below(30)), end(closed)]
    cut = night_of([shutter + own[..closed], neighbor])
    whole = night_of([shutter + own[..closed + 70], neighbor])
    expect whole.verdicts[0] == cut.verdicts[0]

    verdict = cut.verdicts[0][0]
    direction = verdict.judgment.shape.direction
    expect whole.evidence(0, verdict.exposure)?.parts(direction)
      == cut.evidence(0, verdict.exposure)?.parts(direction)
  }
}

// --- Keeping the verdicts up to date as lines arrive

test "a neighbor's log can arrive late, or be taken back" {
  var night = night_of([pushed_at(300), []])
  expect causes(night)[1] == :unexplained

  for event in pushed_at(300) { night.add_line(1, event.line()) }
  night.refresh()
  expect causes(night)[1] == :wind

  night.clear_log(1)
  night.refresh()
  expect causes(night)[1] == :unexplained and night.verdicts[1].is_empty()
}

test "a neighbor's line can change a verdict half a minute after the exposure ended" {
  // The neighbor's star is seen at 203, and has been kicked by the time it's next seen.
  own = [start(0), end(200)] + readings(0, 260, second => if second == 199 { 30.0 } else { 0.0 })
  var night = night_of([own, readings(0, 204, _ => 0.0)])
  expect causes(night) == [some(Cause.unexplained)]

  night.add_line(1, guide(233, 12.0).line())
  night.refresh()
  expect causes(night) == [some(Cause.wind)]
}

test "one mount's late line isn't missed because another's is recent" {
  var night = night_of([pushed_at(100), []])
  night.add_line(0, dither(100, 25s).line())
  night.add_line(1, guide(600).line())
  night.refresh()
  expect causes(night) == [none, none, none]
}

type Pause = Int where 0 <= it <= 70

type Happening =
  | track(Pause)
  | push(Pause)
  | shake(Pause)
  | wait(Pause)
  | open
  | close
  | nudge(Pause)
  | late_nudge(Pause)
  | move

type Step = happen(on_first: Bool, on_second: Bool, Happening) | deliver(to_first: Bool)

// Returns what a mount logs for this, and how many seconds that takes.
fn logged(happening: Happening, now: Int) -> (List<Event>, Int) {
  match happening {
    :track(time) => (readings(now, now + time, worm_wave), time)
    :push(time) => (readings(now, now + time, _ => 8.0), time)
    :shake(time) => (readings(now, now + time, second => F64(second % 3) * 8.0), time)
    :wait(time) => ([], time)
    :open => ([start(now)], 0)
    :close => ([end(now)], 0)
    :nudge(time) => ([dither(now, Duration.from_seconds(time))], 0)
    :late_nudge(time) => ([dither(now - 3 * time, 20s)], 0)
    :move => ([slew(now, 5s)], 0)
  }
}

test "the verdicts are the same however the lines arrive" (steps: List<Step>) {
  opening = [start(-20)] + readings(-20, 0, worm_wave)
  var live = night_of([opening, opening]), now = 0
  var logs: List<List<Event>> = [opening, opening], delivered = [opening.size; 2]
  for step in steps.first_items(40) + [:deliver(true), :deliver(false)] {
    match step {
      :happen(on_first, on_second, happening) => {
        (events, time) = logged(happening, now)
        for mount, is_on in [on_first, on_second] {
          logs[mount].append(if is_on { copy events } else { readings(now, now + time, worm_wave) })
        }

        now += time
      }
      :deliver(to_first) => {
        mount = if to_first { 0 } else { 1 }
        for event in logs[mount][delivered[mount]..] { live.add_line(mount, event.line()) }
        delivered[mount] = logs[mount].size
        live.refresh()
      }
    }
  }

  expect live.verdicts == night_of(logs).verdicts
}

test "at every refresh, the verdicts are those of the lines so far, put in order" (seed: u32) {
  // Some lines come minutes late, but those that share a time stay in their order.
  var rng = random.new(seed), delays = Map<Moment, Duration>()
  logs = messy_logs(seed).map(events => {
    for event in events {
      delays[event.at] = if rng.below(25) == 0 { 1s * rng.below(300) } else { 0s }
    }

    events.sorted_by(event => event.at + (delays.get(event.at) else panic("it was just set")))
  })

  var live = Night.new(messy_ranch()), delivered = [0; 3]
  while any mount in 0..3 { delivered[mount] < logs[mount].size } {
    mount = rng.below(3)
    for event in logs[mount][delivered[mount]..].first_items(rng.below(120)) {
      live.add_line(mount, event.line())
      delivered[mount] += 1
    }

    live.refresh()
    so_far = List.filled_by(3, i => logs[i][..delivered[i]].sorted_by(event => event.at))
    expect live.verdicts == night_of(so_far, messy_ranch()).verdicts
    telescope = live.telescopes[mount]
    expect telescope.flutters == flutter.by_minute(telescope.log.readings)
  }
}

test "at every refresh, rough air's verdicts and spells are those of the next morning" (seed: u32) {
  // A few lines come minutes late, and some logs lag far behind the others.
  var rng = random.new(seed)
  logs = rough_air_logs(seed).map(events => {
    delays = events.map(_ => if rng.below(60) == 0 { 1s * rng.below(300) } else { 0s })
    List
      .filled_by(events.size, i => (events[i].at + delays[i], events[i]))
      .sorted_by(pair => pair.0)
      .map(pair => pair.1)
  })

  var live = Night.new(rough_air_ranch()), delivered = [0; 5]
  for _ in 0..20 {
    mount = rng.below(5)
    for event in logs[mount][delivered[mount]..].first_items(rng.below(200)) {
      live.add_line(mount, event.line())
      delivered[mount] += 1
    }

    live.refresh()
    morning = night_of(List.filled_by(5, i => copy logs[i][..delivered[i]]), rough_air_ranch())
    expect live.verdicts == morning.verdicts
    for other in 0..5 { expect live.spells(other) == morning.spells(other) }
  }
}

test "at every refresh, the likely gears are those of the next morning" (seed: u32) {
  // Slews are logged up to five minutes late.
  var rng = random.new(seed)
  late = 1s * rng.below(300)
  logged = geared_log(seed).sorted_by(event => {
    event.at + if event.action is :shift(:slew, _) { late } else { 0s }
  })

  var live = Night.new(geared_ranch()), delivered = 0
  for events in logged.chunks(1 + rng.below(40)) {
    for event in events { live.add_line(0, event.line()) }
    delivered += events.size
    live.refresh()
    expect live.verdicts == night_of([copy logged[..delivered]], geared_ranch()).verdicts
  }
}

// --- The second look

// The worm is bad on every target, and there's one exposure, from 100 to 300.
fn cause_after(seconds: Int, others: List<Event> = []) -> Cause? {
  logged = [start(100), end(300)] + others + readings(0, seconds, second => 4.0 * worm_wave(second))
  causes(night_of([logged]))[0]
}

test "a gear isn't likely until it has turned three times on the exposure's target" {
  expect cause_after(1200) == :too_early and cause_after(1201) == :likely_gear(0)
  expect cause_after(3000, [slew(each(300, 1200), 5s)]) == :too_early
  expect cause_after(3000, [slew(1201, 5s)]) == :likely_gear(0)
}

test "an exposure with a slew in it isn't named from a later target than its first reading's" {
  expect cause_after(3000, [slew(each(110, 290), 15s)]) == :too_early
  expect cause_after(3000, [slew(100, 15s)]) == :likely_gear(0)
}

test "an exposure that never ended gets no second look" {
  expect cause_after(3000, [start(299)]) == :too_early
  open = night_of([[start(0)] + readings(0, 1100, second => 4.0 * worm_wave(second))])
  expect causes(open) == [some(Cause.too_early)]
}

test "a worm that has yet to turn once doesn't pass for a likely pulley" {
  gears: List<Gear> = [worm, Gear { name: "pulley", period: 100.0 }]
  for (seconds, cause) in [(380, Cause.too_early), (1300, Cause.likely_gear(0))] {
    logged = [start(60), end(140)] + readings(0, seconds, second => 20.0 * worm_wave(second))
    expect causes(night_of([logged], ranch_with(gears))) == [some(cause)]
  }
}

test "a likely gear is taken back if the fit no longer bears it out" {
  var night = night_of([exposures(1) + readings(0, 1300, second => 4.0 * worm_wave(second))])
  expect causes(night) == [some(Cause.likely_gear(0))]

  // The worm goes quiet, or is lost for hours, or a slew's line comes late.
  for event in each(readings(1300, 5000, _ => 0.0), [guide(9000)], [slew(700, 5s)]) {
    night.add_line(0, event.line())
  }

  night.refresh()
  expect causes(night) == [some(Cause.too_early)]
}

// Returns the gear that its owner would pick for an exposure. This isn't in model.tests, because it
// runs the program's fit: the swings are those that a report would give if the log had stopped just
// before the next slew.
fn likely_gear_in(events: [Event], exposure: Exposure, smear: F64) -> Size? {
  slews = events.filter(event => event.action is :shift(:slew, _))
  next = slews.first_where(event => event.at >= exposure.end)?.at else at(log_length)
  last = try sightings(events, at(0), next).last()
  own = sightings(events, exposure.start, exposure.end)
  if own.any(each => shifts_by(slews, each.at) != shifts_by(slews, last.at)) { return none }

  stopped = night_of([events.filter(event => event.at < next)], geared_ranch())
  waves = try stopped.telescopes[0].latest_fit()?.waves
  if waves.any(wave => words.wave(wave).starts_with("0 of")) { return none }
  figures = waves.map(wave => words.wave(wave).strip_prefix("±")?.cut('"').0.to_float())
  gear = try figures.find(try figures.filter_map(figure => figure).max())
  if waves[gear].sine.hypot(waves[gear].cosine) < smear { none } else { gear }
}

test "a second look names the gear that its owner would pick, and changes nothing else" (
  seed: u32,
) {
  logged = geared_log(seed)
  night = night_of([logged], geared_ranch())
  for verdict in night.verdicts[0] {
    var expected = night.verdict_on(0, verdict.exposure)
    if expected.exposure.shutter is :closed and expected.cause == :too_early {
      gear = likely_gear_in(logged, expected.exposure, expected.judgment.shape.smear)
      if gear is some(index) { expected.cause = Cause.likely_gear(index) }
    }

    expect verdict == expected
  }
}

// The tests on geared nights would say little if these never came up.
test "geared nights have each gear as the likely one, and exposures that stay too early" {
  found =
    List.filled_by(60, seed => causes(night_of([geared_log(u32(seed))], geared_ranch()))).join([])
  for cause in [Cause.likely_gear(0), :likely_gear(1), :too_early] {
    expect found.count(each_cause => each_cause == cause) >= 5
  }
}

test "what the gears do after a slew names none of them for an earlier reading" (seed: u32) {
  logged = geared_log(seed)
  night = night_of([logged], geared_ranch())
  for shift in night.telescopes[0].log.shifts.filter(shift => shift.kind is :slew) {
    worsened = logged.map(event => {
      if event.at < shift.start or event.action is not :guide(_, _) { return event }
      Event { ..event, action: :guide(9.0 * worm_wave(8 * (event.at - at(0)).seconds()), 0.0) }
    })

    for index, verdict in night_of([worsened], geared_ranch()).verdicts[0] {
      own = night.telescopes[0].log.readings_between(verdict.exposure.start, verdict.exposure.end)
      if verdict.exposure.end <= shift.start {
        expect verdict == night.verdicts[0][index]
      } else if own.any(reading => reading.at < shift.start) {
        expect verdict.cause is not some(:likely_gear(_)) or verdict == night.verdicts[0][index]
      }
    }
  }
}
