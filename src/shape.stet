// The shape of the star that an exposure records, and whether that spoils it.
import ./camera { Exposure }
import ./log {
  Log, Reading, Shift, is_in_order, is_spent_shifting, micros_shifting, micros_watched,
}
import ./ranch { Positive }

part proofs/shape

// Fewer readings than this don't make a shape.
const fewest_readings = 3

pub data Point { ra: F64, dec: F64 }

pub fn Point.along(self, direction: Point) -> F64 { @ra * direction.ra + @dec * direction.dec }

// Returns the seconds of light that each reading stands for, which are half of the watched time on
// each side of it. Readings with the same time share that equally.
pub fn weights_of(readings: [Reading]) -> List<F64> {
  shared_out(readings.map(reading => reading.at), watched_gaps(readings))
}

// Returns the watched time just before each reading, and then that after the last.
fn watched_gaps(readings: [Reading]) -> List<Duration> {
  List.filled_by(readings.size + 1, i => {
    is_watched = 0 < i < readings.size and readings[i].follows(readings[i - 1])
    if is_watched { readings[i].at - readings[i - 1].at } else { 0s }
  })
}

fn shared_out(times: [Moment], gaps: [Duration]) -> List<F64> {
  var weights = List<F64>()
  for tied in times.chunks_by(time => time) {
    around = gaps[weights.size] + gaps[weights.size + tied.size]
    weights.grow_by(tied.size, around.float_seconds() / F64(2 * tied.size))
  }

  weights
}

// Returns the weighted mean of a value for each position, or none if nothing has any weight.
pub fn mean(weights: [F64], value: fn(Size) -> F64) -> F64? {
  var sum = 0.0, total = 0.0
  for i, weight in weights { (sum, total) = (sum + weight * value(i), total + weight) }
  if total > 0.0 { sum / total } else { none }
}

// Returns each value less the mean of its stretch. A star that stays off its spot is still round,
// and the jump from one stretch to the next was deliberate.
pub fn centered(readings: [Reading], weights: [F64], values: [F64]) -> List<F64> {
  require values.size == readings.size and weights.size == readings.size

  centered_in_parts(stretch_sizes(readings), weights, values)
}

// The stretches' own numbers depend on the rest of the night, and their sizes don't.
fn stretch_sizes(readings: [Reading]) -> List<Size> {
  readings.chunks_by(reading => reading.stretch).map(stretch => stretch.size)
}

fn centered_in_parts(sizes: [Size], weights: [F64], values: [F64]) -> List<F64> {
  var result = List<F64>()
  for size in sizes {
    (from, to) = (result.size, result.size + size)

    // A stretch that got no light has no center, and its jump mustn't show in a plot.
    part = values[from..to]
    center = mean(weights[from..to], i => part[i]) else part.sum() / F64(size)
    for value in part { result.push(value - center) }
  }

  result
}

// A place where the star was, around its center, and the seconds of light that fell there.
pub data Spot { ra: F64, dec: F64, seconds: F64 }

// Returns a spot for each reading.
pub fn trail(readings: [Reading]) -> List<Spot> {
  weights = weights_of(readings)
  ra = centered(readings, weights, readings.map(reading => reading.ra))
  dec = centered(readings, weights, readings.map(reading => reading.dec))
  List.filled_by(readings.size, i => Spot { ra: ra[i], dec: dec[i], seconds: weights[i] })
}

// This rules out NaN, which would be neither within a tolerance nor over it.
pub type Spread = F64 where it >= 0.0

// `smear` is the star's RMS distance from its center in the direction where that's greatest, and
// `width` is the same at right angles. Both are in arcseconds.
pub data Shape { smear: Spread, width: Spread, direction: Point }

pub fn Shape.of(readings: [Reading]) -> Shape {
  spots = trail(readings)
  weights = spots.map(spot => spot.seconds)
  ra = mean(weights, i => spots[i].ra * spots[i].ra) else 0.0
  dec = mean(weights, i => spots[i].dec * spots[i].dec) else 0.0
  both = mean(weights, i => spots[i].ra * spots[i].dec) else 0.0

  // These give the eigenvalues of the covariance. Rounding can take the smaller just below 0.
  middle = (ra + dec) / 2.0
  reach = ((ra - dec) / 2.0).hypot(both)
  angle = (2.0 * both).atan2(ra - dec) / 2.0
  Shape {
    smear: (middle + reach).sqrt(),
    width: max(middle - reach, 0.0).sqrt(),
    direction: Point { ra: angle.cos(), dec: angle.sin() },
  }
}

// Returns for how long the star was watched without a break.
fn watched_time(readings: [Reading]) -> Duration {
  claim if is_in_order(readings) { result.micros() == micros_watched(readings) }

  var total = 0s
  for i in 1..readings.size {
    invariant if is_in_order(readings) and i <= readings.size {
      total.micros() == micros_watched(readings[..i])
        and 0s <= total <= readings[i - 1].at - readings[0].at
    }

    if readings[i].follows(readings[i - 1]) { total += readings[i].at - readings[i - 1].at }
  }

  total
}

// Shifts don't count against the three quarters, but a few good seconds can't vouch for an exposure
// that went mostly on them.
fn is_covered(length: Duration, shifting: Duration, watched: Duration) -> Bool {
  watched.micros() * 4 >= (length - shifting).micros() * 3 and watched > length - watched
}

pub type Grade = usable | spoiled | unjudged

// `shifting` is how much of the exposure went on shifts and their settling.
pub data Judgment { shape: Shape, grade: Grade, shifting: Duration }

pub fn judge(log: Log, exposure: Exposure, tolerance: Positive) -> Judgment {
  claim 0s <= result.shifting <= exposure.length()
  claim result.shifting.micros()
    == micros_shifting(log.shifts, exposure.start.micros(), exposure.end.micros())

  // An exposure in which the star was hardly seen is neither passed nor failed, and any other is.
  spec watched = micros_watched(own_readings(log, exposure))
  spec length = exposure.end.micros() - exposure.start.micros()
  claim (result.grade is not :unjudged)
    == (own_readings(log, exposure).size >= 3
      and 2 * watched > length
      and 4 * watched >= 3 * (length - result.shifting.micros()))

  claim if result.grade is :usable { result.shape.smear <= tolerance }
  claim if result.grade is :spoiled { result.shape.smear > tolerance }

  readings = log.readings_between(exposure.start, exposure.end)
  shifting = log.shifting_time(exposure)
  shape = Shape.of(readings)
  is_seen = readings.size >= fewest_readings
    and is_covered(exposure.length(), shifting, watched_time(readings))

  grade: Grade = if not is_seen {
    :unjudged
  } else if shape.smear <= tolerance {
    :usable
  } else {
    :spoiled
  }

  Judgment { shape, grade, shifting }
}

pub spec fn own_readings(log: Log, exposure: Exposure) -> [Reading] {
  log.readings.filter(reading => exposure.start <= reading.at < exposure.end)
}

// Two logs agree on an exposure if its readings have the same times, RAs and Decs, shifts began at
// the same moments in it, and the same moments of it went on settling. They may differ in anything
// that's outside it, such as how many shifts came before.
spec fn agree_on(exposure: Exposure, a: Log, b: Log) -> Bool {
  are_logged_alike(own_readings(a, exposure), own_readings(b, exposure))
    and every micro in exposure.start.micros()..exposure.end.micros() {
      begins_a_shift(a.shifts, micro) == begins_a_shift(b.shifts, micro)
        and is_spent_shifting(a.shifts, micro) == is_spent_shifting(b.shifts, micro)
    }
}

spec fn are_logged_alike(a: [Reading], b: [Reading]) -> Bool {
  a.size == b.size and every i in 0..a.size {
    a[i].at == b[i].at and identical(a[i].ra, b[i].ra) and identical(a[i].dec, b[i].dec)
  }
}

spec fn begins_a_shift(shifts: [Shift], micro: Int) -> Bool {
  any shift in shifts { shift.start.micros() == micro }
}

pub proof fn only_its_own_readings_count(a: Log, b: Log, exposure: Exposure, tolerance: Positive) {
  require agree_on(exposure, a, b)

  claim if judge(a, exposure, tolerance) returns first {
    if judge(b, exposure, tolerance) returns second { identical(first, second) }
  }

  spec ours = own_readings(a, exposure)
  spec theirs = own_readings(b, exposure)
  same_breaks(a, b, exposure)
  same_watched_time(ours, theirs)
  same_shape(ours, theirs)
  count_same(
    range_list(exposure.start.micros(), exposure.end.micros()),
    micro => is_spent_shifting(a.shifts, micro),
    micro => is_spent_shifting(b.shifts, micro),
  )
}
