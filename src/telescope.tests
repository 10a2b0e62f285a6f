import ./helpers { at, dither, guide, mount, readings, slew, worm }

fn Telescope.add_events(edit self, logged: [Event]) -> Moment? {
  for event in logged { @add_line(event.line()) }
  @catch_up()
}

fn telescope_after(logged: [Event]) -> Telescope {
  var telescope = Telescope.new(mount("A"))
  _ = telescope.add_events(logged)
  telescope
}

test "a shift that's logged late still excuses its readings" {
  var telescope =
    telescope_after(readings(0, 200, second => if 100 <= second <= 110 { 9.0 } else { 0.0 }))
  expect telescope.jolts_between(at(0), at(200)).size == 1

  expect telescope.add_events([guide(200), dither(100, 10s)]) == at(100)
  expect telescope.log.readings.size == 190 and telescope.log.readings.all(kept => kept.ra == 0.0)
  expect telescope.jolts_between(at(0), at(200)).is_empty()
  expect telescope.catch_up() is none
}

test "bad lines are counted, and the rest are used" {
  var telescope = Telescope.new(mount("A"))
  for line in ["# Ann's", guide(0).line(), "oops", guide(90_000).line(), guide(1).line()] {
    telescope.add_line(line)
  }

  _ = telescope.catch_up()
  expect telescope.skipped == Skipped { count: 2, line_number: 3, mistake: :bad_time }
  expect telescope.log.readings.size == 2
}

test "a fit only knows the readings before it" {
  telescope = telescope_after(readings(0, 1700, second => 2.0 * worm(second)))
  expect telescope.fit_before(at(0)) is none
  expect telescope.fit_before(at(1200))?.waves.first()?.turns == 2
  expect telescope.fit_before(at(1201))?.waves.first()?.turns == 3
}

test "a slew starts the count of turns again, and a dither doesn't" {
  logged = readings(0, 1700, second => 2.0 * worm(second))
  dithered = telescope_after(logged + [dither(1500, 5s)])
  slewed = telescope_after(logged + [slew(1500, 5s)])
  expect dithered.fit_before(at(1700))?.waves.first()?.turns == 4
  expect slewed.fit_before(at(1700))?.waves.first()?.turns == 0
}

test "jolts are left out of the fit, even if they come once a turn" {
  telescope =
    telescope_after(readings(0, 1700, second => if 100 <= second % 400 < 130 { 8.0 } else { 0.0 }))
  known = telescope.fit_before(at(1700)) else panic("there are readings")
  expect known.waves[0].turns == 3 and known.waves[0].amplitude() == 0.0
}

test "turns that the fit has forgotten no longer count" {
  before = readings(0, 1700, second => 2.0 * worm(second))
  clouded = telescope_after(before + readings(2700, 2800, second => 2.0 * worm(second)))
  parked = telescope_after(before + readings(9000, 9100, second => 2.0 * worm(second)))
  expect clouded.fit_before(at(2800))?.waves.first()?.turns == 4
  expect parked.fit_before(at(9100))?.waves.first()?.turns == 0
}
