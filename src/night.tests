import math { tau }
import random
import ./drawn {
  geared_log, geared_ranch, log_length, messy_logs, messy_ranch, rough_air_logs, rough_air_ranch,
}
import ./events { Event }
import ./flutter
import ./helpers {
  at, dither, end, exposures, guide, night_of, ranch_of, ranch_with, readings, sine, slew, start,
  worm, worm_wave,
}
import ./model { expected_of, exposures_in, is_excused, rough_minutes_in, shifts_by, sightings }
import ./ranch { Gear, Mount }
import ./shape { Point }
import ./words

fn causes(night: Night, mount: Size = 0) -> List<Cause?> {
  night.verdicts[mount].map(verdict => verdict.cause)
}

// Three exposures, and a push that lasts 20 seconds.
fn pushed_at(from: Int) -> List<Event> {
  exposures(3) + readings(0, 600, second => if from <= second < from + 20 { 6.0 } else { 0.0 })
}

// Each kick moves the star further off, where it stays.
fn kicked_at(kicks: [Int]) -> List<Event> {
  readings(0, 400, second => 6.0 * F64(kicks.count(kick => kick <= second)))
}

test "a bad worm is blamed from the first exposure that ends after its third turn" {
  night = night_of([exposures(8) + readings(0, 1600, second => 4.0 * worm_wave(second))])
  expect causes(night)
    == List.filled(6, some(Cause.likely_gear(0))) + List.filled(2, some(Cause.gear(0)))
}

test "after a slew, the worm has to be watched again" {
  logged = exposures(10) + readings(0, 2000, second => 4.0 * worm_wave(second)) + [slew(1600, 0s)]
  expect causes(night_of([logged]))[7..] == [some(Cause.gear(0)), :too_early, :too_early]
}

// Returns the causes in the first half hour of a mount whose worm is its only fault. Its other
// gear is a sound pulley, and it dithers before each exposure.
fn causes_with_pulley(period: F64, pulley: F64, size: F64, phase: Int, length: Int) -> List<Cause> {
  gears: List<Gear> = [Gear { name: "worm", period }, Gear { name: "pulley", period: pulley }]
  var events = List<Event>()
  for second in 0..1800 by 2 {
    age = second % (length + 20)
    if age == 0 { events.extend([dither(second, 15s), end(second)]) }
    if age == 20 { events.push(start(second)) }
    events.push(guide(second, size * sine(second + phase, period)))
  }

  causes(night_of([events], ranch_with(gears))).filter_map(cause => cause)
}

test "a sound pulley isn't blamed for a worm that has yet to turn once" {
  found = causes_with_pulley(598.0, 122.0, 14.0, 485, 120)
  expect not found.has(:gear(1)) and not found.has(:likely_gear(1))
}

test "nothing but the worm is blamed on a mount that has no other fault" (seed: u32) {
  var rng = random.new(seed)
  (period, pulley) = (380.0 + 220.0 * rng.float(), 50.0 + 80.0 * rng.float())
  (size, phase) = (2.0 + 14.0 * rng.float(), rng.below(600))
  for length in [30, 60, 90, 120, 300] {
    expect causes_with_pulley(period, pulley, size, phase, length)
      .all(cause => cause is :gear(0) | :likely_gear(0) | :too_early)
  }
}

test "a shared push is the wind, and a lone one isn't" {
  night = night_of([pushed_at(300), pushed_at(302), pushed_at(500)])
  expect causes(night, 0) == [none, some(Cause.wind), none]
  expect causes(night, 1) == [none, some(Cause.wind), none]
  expect causes(night, 2) == [none, none, some(Cause.unexplained)]
}

test "a neighbor that's kicked before and after my jolt, and still in between, is no witness" {
  bumped = exposures(1) + readings(0, 260, second => if second == 150 { 30.0 } else { 0.0 })
  expect causes(night_of([bumped, kicked_at([125, 175])])) == [some(Cause.unexplained)]
}

test "a mount on the far side of the ranch is no witness" {
  expect causes(night_of([pushed_at(300), pushed_at(300)], ranch_of(2, spacing: 100.0)))[1]
    == :unexplained
}

test "neighbors that dither together don't make a gust" {
  night = night_of([pushed_at(300), pushed_at(300) + [dither(300, 25s)]])
  expect causes(night, 0)[1] == :unexplained and causes(night, 1)[1] is none
}

test "neighbors that were settling when a gust came don't outvote the one that felt it" {
  settling = pushed_at(300) + [dither(290, 35s)]
  night = night_of(
    [pushed_at(300), pushed_at(300), settling, settling, settling],
    ranch_of(5, spacing: 1.0),
  )
  expect causes(night)[1] == :wind
}

test "a cloud over two drifting mounts isn't a gust" {
  seen = readings(0, 100, second => 0.07 * F64(second))
    + readings(125, 200, second => 0.07 * F64(second))
  night = night_of([exposures(1) + seen, seen])
  expect night.telescopes[0].jolts_between(at(0), at(200)).is_empty()
}

test "steady drift on a new target isn't the wind" {
  drifting = List.filled_by(50, i => guide(204 + 4 * i, 0.0, F64(i)))
  logged = exposures(2) + readings(0, 200, _ => 0.0) + [slew(200, 0s)] + drifting
  expect causes(night_of([logged, logged])) == [none, some(Cause.drift)]
}

test "a neighbor's log can arrive late, or be taken back" {
  var night = night_of([pushed_at(300), []])
  expect causes(night)[1] == :unexplained

  for event in pushed_at(300) { night.add_line(1, event.line()) }
  night.refresh()
  expect causes(night)[1] == :wind

  night.clear_log(1)
  night.refresh()
  expect causes(night)[1] == :unexplained and night.verdicts[1].is_empty()
}

test "a neighbor's line can change a verdict half a minute after the exposure ended" {
  // The neighbor's star is seen at 203, and has been kicked by the time it's next seen.
  own = [start(0), end(200)] + readings(0, 260, second => if second == 199 { 30.0 } else { 0.0 })
  var night = night_of([own, readings(0, 204, _ => 0.0)])
  expect causes(night) == [some(Cause.unexplained)]

  night.add_line(1, guide(233, 12.0).line())
  night.refresh()
  expect causes(night) == [some(Cause.wind)]
}

test "one mount's late line isn't missed because another's is recent" {
  var night = night_of([pushed_at(100), []])
  night.add_line(0, dither(100, 25s).line())
  night.add_line(1, guide(600).line())
  night.refresh()
  expect causes(night) == [none, none, none]
}

test "minutes of shaking are only the wind where a neighbor shook too" {
  shaking = readings(0, 600, second => if second >= 100 { 8.0 * F64(second % 3) } else { 0.0 })
  night = night_of([exposures(3) + shaking, pushed_at(300)])
  expect causes(night).map(cause => cause == :wind) == [false, true, false]
}

test "a jolt just after an exposure's end doesn't change its cause" {
  // The worm's crest is a smooth curve, which nothing explains before the first turn.
  crest = [start(0), end(200)] + readings(0, 200, second => 4.0 * worm_wave(second))
  expect causes(night_of([crest + [guide(200, each(0.0, 50.0))]])) == [some(Cause.too_early)]
}

test "a kick after an exposure's end doesn't turn its snag into the wind" {
  snag = [start(0), end(200)] + readings(0, 210, second => if second >= 160 { 6.0 } else { 0.0 })
  bumped = readings(0, 260, second => if second == 190 { 6.0 } else { 0.0 })
  night = night_of([snag + [guide(210, each(6.0, 12.0))], bumped])
  expect causes(night) == [some(Cause.unexplained)]
}

test "an open exposure is judged on its readings so far" {
  var night = night_of([[start(0)] + readings(0, 50, _ => 0.0)])
  expect night.verdicts[0][0].judgment.grade is :usable

  for event in readings(50, 100, second => F64(second)) { night.add_line(0, event.line()) }
  night.refresh()
  expect night.verdicts[0].map(verdict => verdict.judgment.grade) == [:spoiled]
  expect night.span() == (at(0), at(99))
}

// A star that jumps between three places, and holds each for a few seconds or up to a minute.
fn jumps(edit rng: random.Rng) -> List<Event> {
  var events = readings(0, 20, _ => 0.0)
  while events.size < 300 {
    (place, time) = ([0.0, 0.0, 6.0, 12.0][rng.below(4)], 1 + rng.below([8, 70][rng.below(2)]))
    events.append(readings(events.size, events.size + time, _ => place))
  }

  events
}

test "nothing that my star does after an exposure changes its verdict or its parts" (seed: u32) {
  var rng = random.new(seed)
  own = jumps(edit rng)
  for closed in 30..230 by 10 {
    bump = closed - rng.below(20)
    neighbor = readings(bump - 20, bump + 1, second => if second == bump { 6.0 } else { 0.0 })
    shutter = [start(closed - 1 - rng.below(30)), end(closed)]
    cut = night_of([shutter + own[..closed], neighbor])
    whole = night_of([shutter + own[..closed + 70], neighbor])
    expect whole.verdicts[0] == cut.verdicts[0]

    verdict = cut.verdicts[0][0]
    direction = verdict.judgment.shape.direction
    expect whole.evidence(0, verdict.exposure)?.parts(direction)
      == cut.evidence(0, verdict.exposure)?.parts(direction)
  }
}

// They come less than a minute apart, so they're all in one jolt.
fn random_kicks(edit rng: random.Rng) -> List<Int> {
  var kicks: List<Int> = [20 + rng.below(60)]
  for i in 0..rng.below(5) { kicks.push(kicks[i] + 1 + rng.below(59)) }
  kicks
}

test "there's a gust exactly from the first kick that I felt and a neighbor shared" (seed: u32) {
  var rng = random.new(seed)
  (own, theirs) = (random_kicks(edit rng), random_kicks(edit rng))
  opened = rng.below(150)
  closed = opened + 1 + rng.below(200)
  night = night_of([[start(opened), end(closed)] + kicked_at(own), kicked_at(theirs)])

  // A kick holds the star out of place until the next one, or else through the minute after it.
  var shared = List<Moment>()
  for i, kick in own {
    is_felt = kick < closed and opened < (own.get(i + 1) else kick + 61)

    // Each came in the second before its reading, so 5 seconds between readings may be only 4.
    if is_felt and theirs.any(other => (other - kick).abs() <= 5) { shared.push(at(kick)) }
  }

  verdict = night.verdicts[0][0]
  evidence = night.evidence(0, verdict.exposure) else panic("there are readings")
  expect evidence.gusts.is_empty() == shared.is_empty()
  expect verdict.cause != :wind or not shared.is_empty()

  // The star stays where this exposure's shared kicks put it, unless my later ones move it far.
  pushed = own.filter(kick => kick > opened and shared.has(at(kick)))
  moved = own.count(kick => pushed.any(first => first <= kick) and pushed.any(last => kick <= last))
  stays = 10 * own.count(kick => pushed.all(last => last < kick)) < 3 * moved

  wind = evidence.parts(verdict.judgment.shape.direction).wind
  for i, reading in evidence.readings {
    is_blown =
      shared.any(kick => kick <= reading.at) and own.any(kick => reading.at <= at(kick + 60))
    expect evidence.gusts.any(gust => gust.covers(reading.at)) == is_blown

    is_held = stays and reading.at >= at(own[own.size - 1])
    expect is_blown or (wind[i] != 0.0) == is_held
  }
}

type Pause = Int where 0 <= it <= 70

type Happening =
  | track(Pause)
  | push(Pause)
  | shake(Pause)
  | wait(Pause)
  | open
  | close
  | nudge(Pause)
  | late_nudge(Pause)
  | move

type Step = happen(on_first: Bool, on_second: Bool, Happening) | deliver(to_first: Bool)

// Returns what a mount logs for this, and how many seconds that takes.
fn logged(happening: Happening, now: Int) -> (List<Event>, Int) {
  match happening {
    :track(time) => (readings(now, now + time, worm_wave), time)
    :push(time) => (readings(now, now + time, _ => 8.0), time)
    :shake(time) => (readings(now, now + time, second => F64(second % 3) * 8.0), time)
    :wait(time) => ([], time)
    :open => ([start(now)], 0)
    :close => ([end(now)], 0)
    :nudge(time) => ([dither(now, Duration.from_seconds(time))], 0)
    :late_nudge(time) => ([dither(now - 3 * time, 20s)], 0)
    :move => ([slew(now, 5s)], 0)
  }
}

test "the verdicts are the same however the lines arrive" (steps: List<Step>) {
  opening = [start(-20)] + readings(-20, 0, worm_wave)
  var live = night_of([opening, opening]), now = 0
  var logs: List<List<Event>> = [opening, opening], delivered = [opening.size; 2]
  for step in steps.first_items(40) + [:deliver(true), :deliver(false)] {
    match step {
      :happen(on_first, on_second, happening) => {
        (events, time) = logged(happening, now)
        for mount, is_on in [on_first, on_second] {
          logs[mount].append(if is_on { copy events } else { readings(now, now + time, worm_wave) })
        }

        now += time
      }
      :deliver(to_first) => {
        mount = if to_first { 0 } else { 1 }
        for event in logs[mount][delivered[mount]..] { live.add_line(mount, event.line()) }
        delivered[mount] = logs[mount].size
        live.refresh()
      }
    }
  }

  expect live.verdicts == night_of(logs).verdicts
}

test "the exposures and their judgments are those of a plain model" (seed: u32) {
  logs = messy_logs(seed)
  night = night_of(logs, messy_ranch())
  for mount, verdicts in night.verdicts {
    expect verdicts.map(verdict => verdict.exposure) == exposures_in(logs[mount])
    for verdict in verdicts {
      expected = expected_of(logs[mount], verdict.exposure, [1.5, 2.0, 1.0][mount])
      expect verdict.judgment.shifting.seconds() == expected.shifting
      expect verdict.judgment.shape.smear.is_near(expected.smear, 1e-9)
      expect verdict.judgment.grade == expected.grade
    }
  }
}

// The tests on messy nights would say little if these never came up.
test "messy nights have every kind of verdict" {
  verdicts = List
    .filled_by(20, seed => night_of(messy_logs(u32(seed)), messy_ranch()).verdicts.join([]))
    .join([])
  for cause in [Cause.gear(0), :drift, :wind, :too_early, :unexplained] {
    expect verdicts.count(verdict => verdict.cause == cause) >= 5
  }

  for grade in shape.Grade.all {
    expect verdicts.count(verdict => verdict.judgment.grade == grade) >= 5
  }

  for shutter in log.Shutter.all {
    expect verdicts.count(verdict => verdict.exposure.shutter == shutter) >= 5
  }
}

test "neither a shift's jump nor its settling changes any grade or cause" (seed: u32) {
  expect_shifts_to_change_nothing(messy_logs(seed), messy_ranch())
}

test "nor do they in rough air" (seed: u32) {
  expect_shifts_to_change_nothing(rough_air_logs(seed), rough_air_ranch())
}

fn expect_shifts_to_change_nothing(logs: [List<Event>], ranch: Ranch) {
  thrown = logs.map(events => {
    shifts = events.filter(event => event.action is :shift(_, _))
    events.map(event => {
      :guide(ra, dec) = event.action else return event
      jump = 16.0 * F64(shifts_by(shifts, event.at) % 3)
      ringing = if is_excused(shifts, event.at) {
        90.0 * F64(event.at.seconds()).sin()
      } else {
        0.0
      }

      Event { ..event, action: :guide(ra + jump + ringing, dec - jump + ringing) }
    })
  })

  (before, after) = (night_of(logs, ranch), night_of(thrown, ranch))
  for mount, verdicts in before.verdicts {
    expect after.telescopes[mount].detector.jolts == before.telescopes[mount].detector.jolts
    expect after.verdicts[mount].map(verdict => (verdict.judgment.grade, verdict.cause))
      == verdicts.map(verdict => (verdict.judgment.grade, verdict.cause))
  }
}

test "at every refresh, the verdicts are those of the lines so far, put in order" (seed: u32) {
  // Some lines come minutes late, but those that share a time stay in their order.
  var rng = random.new(seed), delays = Map<Moment, Duration>()
  logs = messy_logs(seed).map(events => {
    for event in events {
      delays[event.at] = if rng.below(25) == 0 { 1s * rng.below(300) } else { 0s }
    }

    events.sorted_by(event => event.at + (delays.get(event.at) else panic("it was just set")))
  })

  var live = Night.new(messy_ranch()), delivered = [0; 3]
  while any mount in 0..3 { delivered[mount] < logs[mount].size } {
    mount = rng.below(3)
    for event in logs[mount][delivered[mount]..].first_items(rng.below(120)) {
      live.add_line(mount, event.line())
      delivered[mount] += 1
    }

    live.refresh()
    so_far = List.filled_by(3, i => logs[i][..delivered[i]].sorted_by(event => event.at))
    expect live.verdicts == night_of(so_far, messy_ranch()).verdicts
    telescope = live.telescopes[mount]
    expect telescope.flutters == flutter.by_minute(telescope.log.readings)
  }
}

test "an exposure's rough minutes are a plain model's, from the lines of its own time" (seed: u32) {
  (logs, mount) = (rough_air_logs(seed), seed % 5)
  night = night_of(logs, rough_air_ranch())
  for verdict in night.verdicts[mount] {
    evidence = night.evidence(mount, verdict.exposure) else continue
    expected =
      rough_minutes_in(logs, rough_air_ranch(), mount, verdict.exposure.start, verdict.exposure.end)
    expect evidence.rough_minutes.map(rough => rough.minute) == expected.map(pair => pair.0)
    expect verdict.cause != :rough_air or not expected.is_empty()
  }
}

// The tests on nights of rough air would say little if these never came up.
test "nights of rough air have exposures that rough air spoiled, and others that it didn't" {
  verdicts = List
    .filled_by(10, seed => {
      night_of(rough_air_logs(u32(seed)), rough_air_ranch()).verdicts.join([])
    })
    .join([])

  for cause in [Cause.rough_air, :gear(0), :drift, :wind, :unexplained] {
    expect verdicts.count(verdict => verdict.cause == cause) >= 5
  }
}

test "without my neighbors, there's no rough air, and my judgments are the same" (seed: u32) {
  logs = rough_air_logs(seed)
  (shared, alone) = (night_of(logs, rough_air_ranch()), night_of(logs[..1], rough_air_ranch()))
  expect alone.spells(0).is_empty() and not causes(alone).has(:rough_air)
  expect alone.verdicts[0].map(verdict => verdict.judgment)
    == shared.verdicts[0].map(verdict => verdict.judgment)
}

test "a slow wobble is never put down to rough air" (seed: u32) {
  // The shaking alone is too small to spoil the exposure.
  var rng = random.new(seed)
  (period, size, phase) = (75.0 + 500.0 * rng.float(), 2.5 + 6.0 * rng.float(), rng.below(600))
  logged = [start(0), end(300)]
    + readings(0, 300, second => { size * sine(second + phase, period) + 1.2 * F64(second % 2) })

  night = night_of([logged, logged])
  expect night.spells(0).size == 1 and causes(night) != [some(Cause.rough_air)]
}

test "at every refresh, rough air's verdicts and spells are those of the next morning" (seed: u32) {
  // A few lines come minutes late, and some logs lag far behind the others.
  var rng = random.new(seed)
  logs = rough_air_logs(seed).map(events => {
    delays = events.map(_ => if rng.below(60) == 0 { 1s * rng.below(300) } else { 0s })
    List
      .filled_by(events.size, i => (events[i].at + delays[i], events[i]))
      .sorted_by(pair => pair.0)
      .map(pair => pair.1)
  })

  var live = Night.new(rough_air_ranch()), delivered = [0; 5]
  for _ in 0..20 {
    mount = rng.below(5)
    for event in logs[mount][delivered[mount]..].first_items(rng.below(200)) {
      live.add_line(mount, event.line())
      delivered[mount] += 1
    }

    live.refresh()
    morning = night_of(List.filled_by(5, i => copy logs[i][..delivered[i]]), rough_air_ranch())
    expect live.verdicts == morning.verdicts
    for other in 0..5 { expect live.spells(other) == morning.spells(other) }
  }
}

// The worm is bad on every target, and there's one exposure, from 100 to 300.
fn cause_after(seconds: Int, others: List<Event> = []) -> Cause? {
  logged = [start(100), end(300)] + others + readings(0, seconds, second => 4.0 * worm_wave(second))
  causes(night_of([logged]))[0]
}

test "a gear isn't likely until it has turned three times on the exposure's target" {
  expect cause_after(1200) == :too_early and cause_after(1201) == :likely_gear(0)
  expect cause_after(3000, [slew(each(300, 1200), 5s)]) == :too_early
  expect cause_after(3000, [slew(1201, 5s)]) == :likely_gear(0)
}

test "an exposure with a slew in it isn't named from a later target than its first reading's" {
  expect cause_after(3000, [slew(each(110, 290), 15s)]) == :too_early
  expect cause_after(3000, [slew(100, 15s)]) == :likely_gear(0)
}

test "an exposure that never ended gets no second look" {
  expect cause_after(3000, [start(299)]) == :too_early
  open = night_of([[start(0)] + readings(0, 1100, second => 4.0 * worm_wave(second))])
  expect causes(open) == [some(Cause.too_early)]
}

test "a worm that has yet to turn once doesn't pass for a likely pulley" {
  gears: List<Gear> = [worm, Gear { name: "pulley", period: 100.0 }]
  for (seconds, cause) in [(380, Cause.too_early), (1300, Cause.likely_gear(0))] {
    logged = [start(60), end(140)] + readings(0, seconds, second => 20.0 * worm_wave(second))
    expect causes(night_of([logged], ranch_with(gears))) == [some(cause)]
  }
}

test "a likely gear is taken back if the fit no longer bears it out" {
  var night = night_of([exposures(1) + readings(0, 1300, second => 4.0 * worm_wave(second))])
  expect causes(night) == [some(Cause.likely_gear(0))]

  // The worm goes quiet, or is lost for hours, or a slew's line comes late.
  for event in each(readings(1300, 5000, _ => 0.0), [guide(9000)], [slew(700, 5s)]) {
    night.add_line(0, event.line())
  }

  night.refresh()
  expect causes(night) == [some(Cause.too_early)]
}

// Returns the gear that its owner would pick for an exposure. This isn't in model.tests, because it
// runs the program's fit: the swings are those that a report would give if the log had stopped just
// before the next slew.
fn likely_gear_in(events: [Event], exposure: Exposure, smear: F64) -> Size? {
  slews = events.filter(event => event.action is :shift(:slew, _))
  next = slews.first_where(event => event.at >= exposure.end)?.at else at(log_length)
  last = try sightings(events, at(0), next).last()
  own = sightings(events, exposure.start, exposure.end)
  if own.any(each => shifts_by(slews, each.at) != shifts_by(slews, last.at)) { return none }

  stopped = night_of([events.filter(event => event.at < next)], geared_ranch())
  waves = try stopped.telescopes[0].latest_fit()?.waves
  if waves.any(wave => words.wave(wave).starts_with("0 of")) { return none }
  figures = waves.map(wave => words.wave(wave).strip_prefix("±")?.cut('"').0.to_float())
  gear = try figures.find(try figures.filter_map(figure => figure).max())
  if waves[gear].sine.hypot(waves[gear].cosine) < smear { none } else { gear }
}

test "a second look names the gear that its owner would pick, and changes nothing else" (
  seed: u32,
) {
  logged = geared_log(seed)
  night = night_of([logged], geared_ranch())
  for verdict in night.verdicts[0] {
    var expected = night.verdict_on(0, verdict.exposure)
    if expected.exposure.shutter is :closed and expected.cause == :too_early {
      gear = likely_gear_in(logged, expected.exposure, expected.judgment.shape.smear)
      if gear is some(index) { expected.cause = Cause.likely_gear(index) }
    }

    expect verdict == expected
  }
}

// The tests on geared nights would say little if these never came up.
test "geared nights have each gear as the likely one, and exposures that stay too early" {
  found =
    List.filled_by(60, seed => causes(night_of([geared_log(u32(seed))], geared_ranch()))).join([])
  for cause in [Cause.likely_gear(0), :likely_gear(1), :too_early] {
    expect found.count(each_cause => each_cause == cause) >= 5
  }
}

test "what the gears do after a slew names none of them for an earlier reading" (seed: u32) {
  logged = geared_log(seed)
  night = night_of([logged], geared_ranch())
  for shift in night.telescopes[0].log.shifts.filter(shift => shift.kind is :slew) {
    worsened = logged.map(event => {
      if event.at < shift.start or event.action is not :guide(_, _) { return event }
      Event { ..event, action: :guide(9.0 * worm_wave(8 * (event.at - at(0)).seconds()), 0.0) }
    })

    for index, verdict in night_of([worsened], geared_ranch()).verdicts[0] {
      own = night.telescopes[0].log.readings_between(verdict.exposure.start, verdict.exposure.end)
      if verdict.exposure.end <= shift.start {
        expect verdict == night.verdicts[0][index]
      } else if own.any(reading => reading.at < shift.start) {
        expect verdict.cause is not some(:likely_gear(_)) or verdict == night.verdicts[0][index]
      }
    }
  }
}

test "at every refresh, the likely gears are those of the next morning" (seed: u32) {
  // Slews are logged up to five minutes late.
  var rng = random.new(seed)
  late = 1s * rng.below(300)
  logged = geared_log(seed).sorted_by(event => {
    event.at + if event.action is :shift(:slew, _) { late } else { 0s }
  })

  var live = Night.new(geared_ranch()), delivered = 0
  for events in logged.chunks(1 + rng.below(40)) {
    for event in events { live.add_line(0, event.line()) }
    delivered += events.size
    live.refresh()
    expect live.verdicts == night_of([copy logged[..delivered]], geared_ranch()).verdicts
  }
}

// Returns the cause of one exposure of this length, which has some noise on top of this motion.
// With two mounts, the neighbor's star does the same.
fn cause_in_noise(
  length: Int,
  mounts: Size,
  edit rng: random.Rng,
  motion: fn(Int) -> Point,
) -> Cause? {
  (step, noise) = (1 + rng.below(3), 0.25 * rng.float())
  logs = List.filled_by(
    mounts,
    _ => [start(0), end(length)] + List.filled_by(length / step, i => {
      Point { ra, dec } = motion(step * i)
      guide(step * i, ra + noise * rng.normal(), dec + noise * rng.normal())
    }),
  )

  causes(night_of(logs))[0]
}

// A push that repeats, from the first minute on.
data Bumps { spacing: Int, length: Int, size: Point }

// They're too small or too brief to spoil an exposure.
fn small_bumps(edit rng: random.Rng) -> Bumps {
  (spacing, angle) = (20 + rng.below(100), tau * rng.float())
  Bumps { spacing, length: 1 + rng.below(spacing / 15), size: polar(3.0, angle) }
}

fn polar(size: F64, angle: F64) -> Point {
  Point { ra: size * angle.cos(), dec: size * angle.sin() }
}

fn Bumps.added_to(self, second: Int, ra: F64, dec: F64) -> Point {
  if second < 40 or second % @spacing >= @length { return Point { ra, dec } }
  Point { ra: ra + @size.ra, dec: dec + @size.dec }
}

test "drift is still drift, however many small jolts break it up" (seed: u32) {
  var rng = random.new(seed)
  (length, bumps) = (300 * (1 + rng.below(4)), small_bumps(edit rng))

  // Drift in RA is only named once the worm has turned.
  angle = if length > 900 { tau * rng.float() } else { tau / 4.0 }
  rate = polar((5.0 + 10.0 * rng.float()) / F64(length), angle)
  expect cause_in_noise(length, 1 + rng.below(2), edit rng, second => {
    bumps.added_to(second, rate.ra * F64(second), rate.dec * F64(second))
  }) == :drift
}

test "a worm's first turn is still too early to tell, however many small jolts break it up" (
  seed: u32,
) {
  var rng = random.new(seed)
  (bumps, size, phase) = (small_bumps(edit rng), 3.0 + 3.0 * rng.float(), rng.below(400))
  expect cause_in_noise(300, 1 + rng.below(2), edit rng, second => {
    bumps.added_to(second, size * worm_wave(second + phase), 0.0)
  }) == :too_early
}

test "nor does one long push in Dec take a worm's first turn" (seed: u32) {
  var rng = random.new(seed)
  (from, length, phase) = (40 + rng.below(260), 1 + rng.below(40), rng.below(400))
  expect cause_in_noise(300, 1 + rng.below(2), edit rng, second => {
    Point {
      ra: 4.0 * worm_wave(second + phase),
      dec: if from <= second < from + length { 4.0 } else { 0.0 },
    }
  }) == :too_early
}

test "a snag is never too early to tell, nor drift, however it comes and goes" (seed: u32) {
  var rng = random.new(seed)
  (length, size) = (60 * (2 + rng.below(5)), polar(6.0 + 6.0 * rng.float(), tau * rng.float()))
  (from, rise) = (length / 3 + rng.below(length / 3), 1 + rng.below(6))
  (until, left) = (from + 20 + rng.below(length), [0.0, 0.4, -0.4][rng.below(3)])
  expect cause_in_noise(length, 1, edit rng, second => {
    share = if second < until { F64((second - from).clamp(0, rise)) / F64(rise) } else { left }
    Point { ra: share * size.ra, dec: share * size.dec }
  }) == :unexplained
}

test "an exposure is drift exactly when its star drifted while it was watched" (seed: u32) {
  // Behind each cloud a still star jumps, always the same way, and a drifting one goes on.
  var rng = random.new(seed)
  (clouds, clear, is_drifting) = (1 + rng.below(10), 160 + rng.below(100), rng.below(2) == 0)
  var logged: List<Event> = [start(0)], second = 0
  for piece in 0..=clouds {
    if piece > 0 { second += 30 + rng.below(15) }
    for _ in 0..clear / 2 {
      dec = if is_drifting { 0.02 * F64(second) } else { 4.0 * F64(piece) }
      logged.push(guide(second, 0.2 * rng.normal(), dec + 0.2 * rng.normal()))
      second += 2
    }
  }

  expect causes(night_of([logged + [end(second)]]))[0]
    == if is_drifting { Cause.drift } else { :unexplained }
}

test "a shared move is the wind, however long it holds and however it lets go" (seed: u32) {
  var rng = random.new(seed)
  (length, size) = (300 * (1 + rng.below(4)), polar(5.0 + 5.0 * rng.float(), tau * rng.float()))
  from = length / 5 + rng.below(length / 2)
  (until, fall) = (from + length / 5 + rng.below(length), [1, 1, 10, 40][rng.below(4)])
  expect cause_in_noise(length, 2, edit rng, second => {
    share = if second < from {
      0.0
    } else {
      F64((until + fall - second).clamp(0, fall)) / F64(fall)
    }

    Point { ra: share * size.ra, dec: share * size.dec }
  }) == :wind
}

fn step_at(from: Int, size: F64, second: Int) -> F64 {
  if second >= from { size } else { 0.0 }
}

test "a small shared move doesn't excuse my own snag, before it or after" (seed: u32) {
  var rng = random.new(seed)
  (gust, snag) = (100 + rng.below(400), 200 + rng.below(200))
  if (gust - snag).abs() <= 5 { return }
  theirs = readings(0, 600, second => step_at(gust, 1.5, second))
  mine = readings(0, 600, second => step_at(gust, 1.5, second) + step_at(snag, 10.0, second))
  expect causes(night_of([[start(0), end(600)] + mine, theirs]))[0] == :unexplained
}

test "a held gust outlasts a stray reading or a cloud, and leaves a larger drift its exposure" {
  pushed = readings(0, 600, second => step_at(200, 4.0, second))
  stray = each(230, 300)
  (mine, cause) = each(
    (
      readings(
        0,
        600,
        second => step_at(200, 4.0, second) + if second == stray { 5.0 } else { 0.0 },
      ),
      Cause.wind,
    ),
    (pushed[..stray + 40] + pushed[stray + 80..], Cause.wind),
    (readings(0, 600, second => step_at(200, 4.0, second) + 0.003 * F64(second)), Cause.wind),
    (readings(0, 600, second => step_at(200, 4.0, second) + 0.03 * F64(second)), Cause.drift),
  )

  ranch = Ranch {
    name: "Mesa",
    mounts: ["A", "B"].map(name => Mount { ..helpers.mount(name), gears: [] }),
  }

  expect causes(night_of([[start(0), end(600)] + mine, pushed], ranch)) == [some(cause)]
}

test "a gust that was held in one exposure doesn't excuse the next" {
  theirs = readings(0, 400, second => step_at(100, 4.0, second))
  mine = readings(0, 400, second => step_at(100, 4.0, second) - step_at(300, 4.0, second))
  expect causes(night_of([exposures(2) + mine, theirs])) == [some(Cause.wind), :unexplained]
}
