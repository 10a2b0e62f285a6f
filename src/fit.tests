import random
import ./helpers { at }

fn wave(second: Int, period: Int) -> F64 { (tau * F64(second) / F64(period) + 1.0).sin() }

// Fits a 480-second gear and a 70-second one to a reading every 2 seconds. The mount dithers every
// 5 minutes, which puts the star somewhere new.
fn fitted(seconds: Int, ra: fn(Int) -> F64) -> Fit {
  var rng = random.new(7)
  var fitter = Fitter.new([480s, 70s], Reading { at: at(0), ra: 0.0, dec: 0.0 })
  for second in 0..=seconds by 2 {
    reading = Reading {
      at: at(second),
      ra: ra(second) + F64(second / 300 % 3) * 5.0 + 0.2 * rng.normal(),
      dec: -0.004 * F64(second % 300) + 0.2 * rng.normal(),
    }

    fitter.add(reading, second % 300 != 0)
  }

  fitter.fit()
}

test "two gears and a drift are told apart" {
  fit = fitted(2000, second => {
    2.0 * wave(second, 480) + 0.5 * wave(second, 70) + 0.01 * F64(second)
  })

  expect fit.waves.map(each_wave => each_wave.turns) == [4, 28]
  expect fit.waves[0].amplitude().is_near(2.0, 0.05) and fit.waves[1].amplitude().is_near(0.5, 0.05)
  expect fit.ra_drift.is_near(0.01, 0.0005) and fit.dec_drift.is_near(-0.004, 0.0005)

  later = Reading { at: at(2100), ra: 0.0, dec: 0.0 }
  expect fit.gear_error(later).is_near(2.0 * wave(2100, 480) + 0.5 * wave(2100, 70), 0.1)
  expect fit.gear_error(Reading { ..later, pointing: 1 }) == 0.0
}

test "drift alone gives the gears no wave" {
  fit = fitted(2000, second => 0.05 * F64(second))
  expect fit.waves.all(each_wave => each_wave.amplitude() < 0.05)
}

test "a gear isn't fitted to less than a turn" {
  fit = fitted(400, second => 2.0 * wave(second, 480))
  expect fit.waves[0] == Wave { period: 480s, turns: 0 }
}

test "the fit follows a gear that goes bad late in the night" {
  fit = fitted(20_000, second => if second > 14_000 { 3.0 * wave(second, 480) } else { 0.0 })
  expect fit.waves[0].amplitude() > 2.7
}

// Each gear has its turns and its swing.
fn likely_among(gears: List<(Int, F64)>, smear: F64) -> Size? {
  waves = gears.map(((turns, swing)) => Wave { period: 400s, turns, cosine: -swing })
  Fit { at: at(0), since: at(0), pointing: 0, waves, ra_drift: 0.0, dec_drift: 0.0 }.likely_gear(
    smear
  )
}

test likely_among {
  [], 2.0                             => none
  [(3, 2.0)], 2.0                     => some(0)
  [(3, 2.0)], 2.001                   => none
  [(2, 9.0)], 2.0                     => none
  [(3, 2.5), (9, 3.0), (4, 2.8)], 2.0 => some(1)
  [(2, 9.0), (3, 2.5)], 2.0           => some(1)
  [(1, 9.0), (3, 2.5)], 2.0           => some(1)
  [(0, 0.0), (3, 2.5)], 2.0           => none
  [(3, 2.5), (0, 0.0)], 2.0           => none
  [(2, 9.0), (3, 1.5)], 2.0           => none
  [(3, 1.0), (3, 3.0), (3, 3.0)], 2.0 => some(1)
  [(3, 2.998), (3, 3.002)], 2.0       => some(0)
  [(3, 3.0), (3, 3.01)], 2.0          => some(1)
}
