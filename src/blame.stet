// Splits an exposure's smear into what the gears, the drift and the weather did, and names the
// cause.
import ./calm { Calm }
import ./fit { Fit, Wave, turns_to_blame }
import ./flutter { Flutter }
import ./jolts { Jolt }
import ./log { Reading }
import ./shape { Point, centered, weights_of }
import ./wind_share { Gust }

// A jolt, cut down to the exposure. It has a gust if the neighbors shared one of its kicks.
pub data FeltJolt { span: Jolt, gust: Gust? }

// What's known of an exposure.
pub data Evidence {
  readings: [Reading],
  fit: Fit,
  jolts: List<FeltJolt>,
  rough_minutes: List<Flutter>,
  tolerance: F64,  // the mount's
}

pub fn Evidence.has_gust(self) -> Bool { @jolts.any(jolt => jolt.gust is not none) }

// Returns whether each reading is outside every jolt.
fn Evidence.are_calm(self) -> List<Bool> {
  var is_calm = List.filled(@readings.size, true)
  for jolt in @jolts {
    (from, to) = jolt.span.positions_in(@readings)
    is_calm[from..to].fill(false)
  }

  is_calm
}

// The star's motion in one direction, and the parts that add up to it. Each list has a value for
// each reading, in arcseconds.
pub data Parts {
  weights: List<F64>,  // in seconds of light
  motion: List<F64>,
  gears: List<F64>,  // only those that have been watched for long enough to blame
  drift: List<F64>,
  wind: List<F64>,
  rough_air: List<F64>,
  doubtful: List<F64>,  // what may be the doing of the other gears
  rest: List<F64>,
}

fn plus(a: [F64], b: [F64]) -> List<F64> { List.filled_by(a.size, i => a[i] + b[i]) }
fn minus(a: [F64], b: [F64]) -> List<F64> { List.filled_by(a.size, i => a[i] - b[i]) }

fn Evidence.gear_motion(self, weights: [F64], wave: Wave, direction: Point) -> List<F64> {
  errors = @readings.map(reading => @fit.error_from(wave, reading) * direction.ra)
  centered(@readings, weights, errors)
}

// Returns whether a gear turns less than twice in the exposure.
fn Evidence.is_slow(self, wave: Wave) -> Bool {
  first = @readings.first() else return false
  wave.period * 2 > @readings[@readings.size - 1].at - first.at
}

fn Evidence.has_unknown_slow_gear(self) -> Bool {
  @fit.waves.any(wave => wave.turns == 0 and @is_slow(wave))
}

// A slow gear that has no wave yet can pass for another slow one, in the fit and in the exposure.
fn Evidence.can_blame(self, wave: Wave) -> Bool {
  wave.turns >= turns_to_blame and not (@is_slow(wave) and @has_unknown_slow_gear())
}

// Returns the motion of all the gears whose waves are chosen.
fn Evidence.sum_of_gears(
  self,
  weights: [F64],
  direction: Point,
  is_chosen: fn(Wave) -> Bool,
) -> List<F64> {
  var sum = List.filled(@readings.size, 0.0)
  for wave in @fit.waves {
    if is_chosen(wave) { sum = plus(sum, @gear_motion(weights, wave, direction)) }
  }

  sum
}

// The star's steady motion in the exposure, apart from its jolts and the gears' waves.
data Trend {
  rate: Point,         // in arcseconds a second
  seconds: List<F64>,  // each reading's time, from the mean of its stretch
  ra: List<F64>,       // each reading's RA, less the waves
}

fn Evidence.trend(self, calm: Calm) -> Trend {
  ra = @readings.map(reading => reading.ra - @fit.gear_error(reading))
  rate = Point { ra: calm.slope(ra), dec: calm.slope(@readings.map(reading => reading.dec)) }
  times = @readings.map(reading => (reading.at - @fit.at).float_seconds())
  Trend { rate, seconds: centered(@readings, calm.weights, times), ra }
}

fn Trend.in_ra(self, direction: Point) -> List<F64> {
  @seconds.map(second => second * @rate.ra * direction.ra)
}

fn Trend.in_dec(self, direction: Point) -> List<F64> {
  @seconds.map(second => second * @rate.dec * direction.dec)
}

// Part of a gear's turn looks like drift in RA, but no gear moves the star in Dec.
fn Evidence.drift_part(self, trend: Trend, direction: Point) -> List<F64> {
  in_dec = trend.in_dec(direction)
  if @has_unknown_slow_gear() { in_dec } else { plus(in_dec, trend.in_ra(direction)) }
}

// Returns what may be the doing of gears that can't be blamed yet. A slow one that has no wave may
// have made the drift in RA, or a smooth curve that nothing explains. But no gear jolts the star.
fn Evidence.doubtful_part(self, calm: Calm, trend: Trend, direction: Point) -> List<F64> {
  waves = @sum_of_gears(calm.weights, direction, wave => not @can_blame(wave))
  if not @has_unknown_slow_gear() { return waves }
  with_drift = plus(waves, trend.in_ra(direction))
  if not calm.is_at_least_half() { return with_drift }

  curve = calm.course(minus(trend.ra, trend.seconds.map(second => second * trend.rate.ra)))
  plus(with_drift, centered(@readings, calm.weights, curve.map(value => value * direction.ra)))
}

// Returns rough air's part of this motion, which is how far it departs from its own average. That's
// 0 in jolts and outside rough minutes.
fn Evidence.quick_part(self, calm: Calm, motion: [F64]) -> List<F64> {
  if @rough_minutes.is_empty() { return List.filled(motion.size, 0.0) }
  averaged = calm.averaged(motion)
  List.filled_by(motion.size, i => {
    is_rough = flutter.size_in(@rough_minutes, @readings[i].at.round_down(1m)) is not none
    if is_rough { motion[i] - averaged[i] } else { 0.0 }
  })
}

pub fn Evidence.parts(self, direction: Point) -> Parts {
  (weights, is_calm) = (weights_of(@readings), @are_calm())
  calm = Calm { readings: @readings, weights, is_calm, tolerance: @tolerance }
  positions = @readings.map(reading => Point { ra: reading.ra, dec: reading.dec }.along(direction))
  motion = centered(@readings, weights, positions)

  gears = @sum_of_gears(weights, direction, wave => @can_blame(wave))
  trend = @trend(calm)
  drift = @drift_part(trend, direction)
  doubtful = @doubtful_part(calm, trend, direction)

  // The wind takes from what those leave, and then rough air from what still has no cause.
  unexplained = minus(motion, plus(plus(gears, doubtful), drift))
  wind = wind_share.of(@jolts.filter_map(jolt => jolt.gust), calm, unexplained, drift)
  rest = minus(unexplained, wind)
  (quick_doubtful, quick_rest) = (@quick_part(calm, doubtful), @quick_part(calm, rest))
  Parts {
    weights,
    motion,
    gears,
    drift,
    wind,
    rough_air: plus(quick_doubtful, quick_rest),
    doubtful: minus(doubtful, quick_doubtful),
    rest: minus(rest, quick_rest),
  }
}

// Returns how much of the motion's variance a part accounts for. The shares add up to 1, and one is
// negative if that part worked against the others.
pub fn Parts.share(self, part: [F64]) -> F64 {
  var total = 0.0, shared = 0.0
  for i, value in @motion {
    total += @weights[i] * value * value
    shared += @weights[i] * value * part[i]
  }

  if total > 0.0 { shared / total } else { 0.0 }
}

// `too_early` is for what may be a gear's doing, before enough of its turns have been watched. Only
// the night's second look can turn that into `likely_gear`.
pub type Cause =
  | gear(index: Size)
  | likely_gear(index: Size)
  | drift
  | wind
  | rough_air
  | too_early
  | unexplained

// Returns the gear with the largest share, among those that can be blamed.
fn Evidence.worst_gear(self, parts: Parts, direction: Point) -> Size? {
  claim if result is some(index) { index < @fit.waves.size and @fit.waves[index].turns >= 3 }

  var worst: Size? = none, largest = 0.0
  for index, wave in @fit.waves {
    if not @can_blame(wave) { continue }
    share = parts.share(@gear_motion(parts.weights, wave, direction))
    if share > largest { (worst, largest) = (index, share) }
  }

  worst
}

// Names whatever has the largest share of the motion in the direction of the smear.
pub fn Evidence.cause(self, direction: Point) -> Cause {
  claim if result is :gear(index) { index < @fit.waves.size and @fit.waves[index].turns >= 3 }
  claim result is not :likely_gear(_)
  claim if result is :wind { @has_gust() }
  claim if result is :rough_air { not @rough_minutes.is_empty() }

  // A tie goes to the earlier suspect, which accuses less. Rough air loses to them all.
  parts = @parts(direction)
  var suspects: List<(Cause, F64)> = [
    (:unexplained, parts.share(parts.rest)),
    (:too_early, parts.share(parts.doubtful)),
    (:drift, parts.share(parts.drift)),
  ]

  if @has_gust() { suspects.push((:wind, parts.share(parts.wind))) }
  if @worst_gear(parts, direction) is some(index) {
    suspects.push((:gear(index), parts.share(parts.gears)))
  }

  if not @rough_minutes.is_empty() { suspects.push((:rough_air, parts.share(parts.rough_air))) }

  var (cause, largest) = suspects[0]
  for (suspect, share) in suspects {
    if share > largest { (cause, largest) = (suspect, share) }
  }

  cause
}
