// This folder's tests are on the causes that a whole night gives, and this is what they share.
import math { tau }
import random
import ../blame { Cause }
import ../events { Event }
import ../helpers { end, exposures, guide, night_of, readings, start }
import ../night { Night }
import ../shape { Point }

pub fn causes(night: Night, mount: Size = 0) -> List<Cause?> {
  night.verdicts[mount].map(verdict => verdict.cause)
}

// Three exposures, and a push that lasts 20 seconds.
pub fn pushed_at(from: Int) -> List<Event> {
  exposures(3) + readings(0, 600, second => if from <= second < from + 20 { 6.0 } else { 0.0 })
}

// Returns the cause of one exposure of this length, which has some noise on top of this motion.
// With two mounts, the neighbor's star does the same.
pub fn cause_in_noise(
  length: Int,
  mounts: Size,
  edit rng: random.Rng,
  motion: fn(Int) -> Point,
) -> Cause? {
  (step, noise) = (1 + rng.below(3), 0.25 * rng.float())
  logs = List.filled_by(
    mounts,
    _ => [start(0), end(length)] + List.filled_by(length / step, i => {
      Point { ra, dec } = motion(step * i)
      guide(step * i, ra + noise * rng.normal(), dec + noise * rng.normal())
    }),
  )

  causes(night_of(logs))[0]
}

pub fn polar(size: F64, angle: F64) -> Point {
  Point { ra: size * angle.cos(), dec: size * angle.sin() }
}

// A push that repeats, from the first minute on.
pub data Bumps { spacing: Int, length: Int, size: Point }

// They're too small or too brief to spoil an exposure.
pub fn small_bumps(edit rng: random.Rng) -> Bumps {
  (spacing, angle) = (20 + rng.below(100), tau * rng.float())
  Bumps { spacing, length: 1 + rng.below(spacing / 15), size: polar(3.0, angle) }
}

pub fn Bumps.added_to(self, second: Int, ra: F64, dec: F64) -> Point {
  if second < 40 or second % @spacing >= @length { return Point { ra, dec } }
  Point { ra: ra + @size.ra, dec: dec + @size.dec }
}
