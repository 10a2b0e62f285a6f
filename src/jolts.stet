// Finds the sudden disturbances in one mount's readings.
import ./log { Reading }

// A reading is disturbed if it's this many times further from the star's recent position than
// usual.
const sudden_ratio = 4.0

// How much of each calm reading goes into the recent position, and into the usual distance.
const position_weight = 0.15
const distance_weight = 0.02

// How many readings it takes to know those two.
const readings_for_position = 3
const readings_for_distance = 10

// A shaking star passes through its old position, so a pause this short doesn't end a jolt.
const longest_pause = 6s

// A star that has been still for this long has a new position, as after a cable snags.
const longest_push = 60s

// The star moved suddenly between `last_calm` and `last_kick`, and was out of place until `end`.
pub data Jolt { last_calm: Moment, last_kick: Moment, end: Moment }

pub fn Jolt.covers(self, at: Moment) -> Bool { @last_calm < at <= @end }

// A reading that found the star out of place. `from` is the time of the reading before it. It's a
// kick if the star moved suddenly between the two, as it does at the start of each jolt.
pub data Stray { from: Moment, at: Moment, is_kick: Bool }

// An average that forgets old values.
type Average { value: F64 = 0.0, count: Size = 0 }

fn Average.add(edit self, value: F64, weight: F64) {
  @count += 1
  @value += (value - @value) * max(1.0 / F64(@count), weight)
}

pub type Detector {
  pub readonly jolts: List<Jolt> = [],
  pub readonly strays: List<Stray> = [],
  smallest_jolt: F64,
  ra: Average = Average {},
  dec: Average = Average {},
  usual_distance: Average = Average {},
  pub readonly previous: Reading? = none,
  is_in_jolt: Bool = false,
}
  claim are_in_order(@jolts)
  claim every jolt in @jolts { @previous is some(previous) and jolt.end <= previous.at }
  claim if @previous is none { @ra.count == 0 and not @is_in_jolt }

pub spec fn are_in_order(jolts: [Jolt]) -> Bool {
  every i in 0..jolts.size {
    jolts[i].last_calm <= jolts[i].last_kick <= jolts[i].end
      and every j in 0..i { jolts[j].end <= jolts[i].last_calm }
  }
}

// A move of less than `smallest_jolt` arcseconds isn't a jolt, however still the star has been.
pub fn Detector.new(smallest_jolt: F64) -> Detector { Detector { smallest_jolt } }

fn Detector.forget_position(edit self) {
  (@ra, @dec, @is_in_jolt) = (Average {}, Average {}, false)
}

// Takes the mount's next reading, and returns whether it's calm.
pub fn Detector.add(edit self, reading: Reading) -> Bool {
  require (@previous else reading).at <= reading.at

  // The jump of a shift is never a jolt, and nor is the first reading.
  claim if (old @previous)?.stretch != reading.stretch { result and @jolts == old @jolts }
  claim identical(@previous, some(reading))

  previous = @previous else reading
  @previous = reading
  if not reading.follows(previous) { @forget_position() }
  if @is_in_jolt and @jolts.last() is some(jolt) {
    if previous.at - jolt.end >= longest_pause { @is_in_jolt = false }
    if reading.at - jolt.last_kick > longest_push { @forget_position() }
  }

  distance = (reading.ra - @ra.value).hypot(reading.dec - @dec.value)
  limit = max(@smallest_jolt, sudden_ratio * @usual_distance.value)
  is_ready = @ra.count >= readings_for_position and @usual_distance.count >= readings_for_distance
  if is_ready and distance > limit {
    is_kick = (reading.ra - previous.ra).hypot(reading.dec - previous.dec) > limit
    @record(reading.at, previous.at, is_kick)
    return false
  }

  if @is_in_jolt { return false }
  if @ra.count > 0 { @usual_distance.add(distance, distance_weight) }
  @ra.add(reading.ra, position_weight)
  @dec.add(reading.dec, position_weight)
  true
}

fn Detector.record(edit self, at: Moment, previous: Moment, is_kick: Bool) {
  proved require @previous?.at == at and previous <= at
  proved require every jolt in @jolts { jolt.end <= previous }

  @strays.push(Stray { from: previous, at, is_kick: is_kick or not @is_in_jolt })
  if @is_in_jolt and edit @jolts.last() is some(jolt) {
    jolt.end = at
    if is_kick { jolt.last_kick = at }
  } else {
    @jolts.push(Jolt { last_calm: previous, last_kick: at, end: at })
    @is_in_jolt = true
  }
}

fn Detector.strays_in(self, jolt: Jolt) -> [Stray] {
  later = @strays[@strays.partition_point(stray => stray.from < jolt.last_calm)..]
  later[..later.partition_point(stray => stray.at <= jolt.end)]
}

// Returns what the readings from before this time had shown of a jolt.
pub fn Detector.known_before(self, jolt: Jolt, time: Moment) -> Jolt? {
  strays = @strays_in(jolt)
  known = strays[..strays.partition_point(stray => stray.at < time)]
  Jolt {
    last_calm: jolt.last_calm,
    last_kick: try known.last_where(stray => stray.is_kick)?.at,
    end: try known.last()?.at,
  }
}

// Returns the jolts that overlap this time.
pub fn between(jolts: [Jolt], start: Moment, end: Moment) -> [Jolt] {
  proved require are_in_order(jolts)

  claim result == jolts.filter(jolt => start <= jolt.end and jolt.last_calm <= end)

  later = jolts[jolts.partition_point(jolt => jolt.end < start)..]
  later[..later.partition_point(jolt => jolt.last_calm <= end)]
}
