import random
import ./camera { Shutter }
import ./helpers { at, dither, end, guide, mount, readings, slew, start, worm_wave }

fn Telescope.add_events(edit self, logged: [Event]) -> Moment? {
  for event in logged { @add_line(event.line()) }
  @catch_up()
}

fn telescope_after(logged: [Event]) -> Telescope {
  var telescope = Telescope.new(mount("A"))
  _ = telescope.add_events(logged)
  telescope
}

test "a shift that's logged late still excuses its readings" {
  var telescope =
    telescope_after(readings(0, 200, second => if 100 <= second <= 110 { 9.0 } else { 0.0 }))
  expect telescope.jolts_between(at(0), at(200)).size == 1

  expect telescope.add_events([guide(200), dither(100, 10s)]) == at(100)
  expect telescope.log.readings.size == 190 and telescope.log.readings.all(kept => kept.ra == 0.0)
  expect telescope.jolts_between(at(0), at(200)).is_empty()
  expect telescope.catch_up() is none
}

test "bad lines are counted, and the rest are used" {
  var telescope = Telescope.new(mount("A"))
  for line in ["# Ann's", guide(0).line(), "oops", guide(90_000).line(), guide(1).line()] {
    telescope.add_line(line)
  }

  _ = telescope.catch_up()
  expect telescope.skipped() == Skipped { count: 2, line_number: 3, mistake: :bad_time }
  expect telescope.log.readings.size == 2
}

test "a fit only knows the readings before it" {
  telescope = telescope_after(readings(0, 1700, second => 2.0 * worm_wave(second)))
  expect telescope.fit_before(at(0)) is none
  expect telescope.fit_before(at(1200))?.waves.first()?.turns == 2
  expect telescope.fit_before(at(1201))?.waves.first()?.turns == 3
}

test "a slew starts the count of turns again, and a dither doesn't" {
  logged = readings(0, 1700, second => 2.0 * worm_wave(second))
  dithered = telescope_after(logged + [dither(1500, 5s)])
  slewed = telescope_after(logged + [slew(1500, 5s)])
  expect dithered.fit_before(at(1700))?.waves.first()?.turns == 4
  expect slewed.fit_before(at(1700))?.waves.first()?.turns == 0
}

// Returns when the fit for a second look at an exposure from 100 to 200 was made.
fn hindsight_after(shifts: List<Event>) -> Moment? {
  telescope = telescope_after([start(100), end(200)] + readings(0, 1001, worm_wave) + shifts)
  telescope.fit_in_hindsight(telescope.log.camera.exposures[0])?.at
}

test "hindsight goes as far as the first slew at or after the exposure's end" {
  expect hindsight_after([]) == at(1000)
  expect hindsight_after([dither(500, 19s)]) == at(1000)
  expect hindsight_after([slew(501, 5s), slew(800, 5s)]) == at(500)
  expect hindsight_after([slew(200, 5s)]) == at(180)
  expect hindsight_after([slew(each(60, 100), 19s), slew(501, 5s)]) == at(500)
}

test "there's no hindsight for an exposure that has a reading of an earlier target" {
  expect hindsight_after([slew(each(101, 150, 199), 5s)]) is none
}

test "jolts are left out of the fit, even if they come once a turn" {
  telescope =
    telescope_after(readings(0, 1700, second => if 100 <= second % 400 < 130 { 8.0 } else { 0.0 }))
  known = telescope.fit_before(at(1700)) else panic("there are readings")
  expect known.waves[0].turns == 3 and known.waves[0].amplitude() == 0.0
}

test "turns that the fit has forgotten no longer count" {
  before = readings(0, 1700, second => 2.0 * worm_wave(second))
  clouded = telescope_after(before + readings(2700, 2800, second => 2.0 * worm_wave(second)))
  parked = telescope_after(before + readings(9000, 9100, second => 2.0 * worm_wave(second)))
  expect clouded.fit_before(at(2800))?.waves.first()?.turns == 4
  expect parked.fit_before(at(9100))?.waves.first()?.turns == 0
}

test "the mount's own tolerance and settling time are used, even after a late line" {
  var telescope = Telescope.new(Mount { ..mount("A"), tolerance: 3.0, settle: 7.0 })
  bumps =
    readings(0, 200, second => if second == 50 { 2.9 } else if second == 100 { 3.1 } else { 0.0 })
  _ = telescope.add_events(bumps)
  expect telescope.detector.jolts.map(jolt => jolt.end) == [at(100)]

  telescope.add_line("{at(150)} dither")
  _ = telescope.catch_up()
  expect telescope.detector.jolts.map(jolt => jolt.end) == [at(100)]
  expect telescope.log.readings_between(at(149), at(159)).map(kept => kept.at) == [at(149), at(158)]
}

test "a line may be a day from the log's middle time, either way, and no more" {
  telescope =
    telescope_after([guide(0), guide(86_400), guide(-86_400), guide(86_401), guide(-86_401)])
  expect telescope.skipped() == Skipped { count: 2, line_number: 4, mistake: :other_night }
}

test "a fast gear's turns are remembered for 20 minutes" {
  (silence, turns) = each((1200, 4), (1201, 0))
  var telescope =
    Telescope.new(Mount { ..mount("A"), gears: [ranch.Gear { name: "belt", period: 50.0 }] })
  _ = telescope.add_events(readings(0, 201, _ => 0.0) + [guide(200 + silence)])
  expect telescope.fit_before(at(2000))?.waves.first()?.turns == turns
}

test "starts and ends that share a time are taken in the order of their lines" {
  // The reading comes late, so that the lines are sorted.
  telescope = telescope_after([start(0), end(9), start(9), end(9), start(9), guide(1)])
  expect telescope.log.camera.exposures.map(exposure => (exposure.length(), exposure.shutter))
    == [(9s, Shutter.closed), (0s, Shutter.closed), (0s, Shutter.open)]
}

type Length = Int where 1 <= it <= 3
type Rest = Int where 0 <= it <= 2

test "the exposures are those that were taken, in whatever order their lines come" (
  taken: List<(Rest, Length)>,
  seed: u32,
) {
  var lines = List<Event>(), expected = List<Exposure>(), second = 0
  for (rest, length) in taken {
    opened = second + rest
    second = opened + length
    lines.extend([start(opened), guide(opened), end(second)])
    expected.push(Exposure { start: at(opened), end: at(second), shutter: :closed })
  }

  var rng = random.new(seed)
  rng.shuffle(edit lines)
  expect telescope_after(lines).log.camera.exposures == expected
}

test "a line of another night is named first if it comes before an unreadable one" {
  var telescope = telescope_after([guide(0), guide(90_000), guide(1)])
  telescope.add_line("oops")
  expect telescope.skipped() == Skipped { count: 2, line_number: 2, mistake: :other_night }
}

test "a missing start loses its own exposure and no other, in whatever order the lines come" (
  taken: List<(Rest, Length)>,
  seed: u32,
) {
  var rng = random.new(seed), lines = List<Event>(), second = 0
  var expected = List<Exposure>(), lost = List<Moment>()
  for (rest, length) in taken {
    opened = second + rest
    second = opened + length
    lines.push(end(second))
    if rng.below(4) == 0 {
      lost.push(at(second))
    } else {
      lines.push(start(opened))
      expected.push(Exposure { start: at(opened), end: at(second), shutter: :closed })
    }
  }

  rng.shuffle(edit lines)
  found = telescope_after(lines).log
  expect found.camera.exposures == expected and found.camera.lone_ends == lost
}
