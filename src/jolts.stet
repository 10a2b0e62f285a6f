// Finds the sudden disturbances in one mount's readings.
import ./log { Exposure, Reading }

// A reading is disturbed if it's this many times further from the star's recent position than
// usual.
const sudden_ratio = 4.0

// A jolt only begins if the star is also this share of that distance off its course. It's under 1
// because the course has begun to follow a gust that takes a few readings to build.
const off_course_share = 0.75

// How much of each calm reading goes into the recent position, and into the usual distance.
const position_weight = 0.15
const distance_weight = 0.02

// How many readings it takes to know those two.
const readings_for_position = 3
const readings_for_distance = 10

// A shaking star passes through its old position, so a pause this short doesn't end a jolt.
const longest_pause = 6s

// A star that has been still for this long has a new position, as after a cable snags.
const longest_push = 60s

// Motion that has kept on for this long is no longer sudden.
const longest_unrest = 10m

// It has stopped once the star has been as still as before for this long, and for
// `readings_for_distance`.
const longest_lull = 30s

// The star moved suddenly just after `last_calm`, and was out of place until `end`.
pub data Jolt { last_calm: Moment, end: Moment }

pub fn Jolt.covers(self, at: Moment) -> Bool { @last_calm < at <= @end }

// Returns the positions of the first reading that the jolt covers, and of the one after the last.
pub fn Jolt.positions_in(self, readings: [Reading]) -> (Size, Size) {
  first = readings.partition_point(reading => reading.at <= @last_calm)
  (first, readings.partition_point(reading => reading.at <= @end))
}

// A reading that found the star out of place. `from` is the time of the reading before it. It's a
// kick if the star moved suddenly between the two, as it does at the start of each jolt.
pub data Stray { from: Moment, at: Moment, is_kick: Bool }

// An average that forgets old values.
type Average { value: F64 = 0.0, count: Size = 0 }

fn Average.add(edit self, value: F64, weight: F64) {
  @count += 1
  @value += (value - @value) * max(1.0 / F64(@count), weight)
}

// A position on the sky, at a time in seconds on a Track's clock.
data Place { time: F64 = 0.0, ra: F64 = 0.0, dec: F64 = 0.0 }

fn Place.distance_to(self, other: Place) -> F64 { (@ra - other.ra).hypot(@dec - other.dec) }

// Returns the place that's this share of the way to another.
fn Place.toward(self, other: Place, share: F64) -> Place {
  Place {
    time: @time + (other.time - @time) * share,
    ra: @ra + (other.ra - @ra) * share,
    dec: @dec + (other.dec - @dec) * share,
  }
}

// `recent` is an average of the calm readings, and `older` is an average of `recent`. Both lag
// behind a moving star, and the line through them is its course.
type Track {
  recent: Place = Place {},
  older: Place = Place {},
  count: Size = 0,
  clock: F64 = 0.0,  // It stands still in a jolt, whose readings were left out and not missed.
}

fn Track.add(edit self, place: Place) {
  (@count, @clock) = (@count + 1, place.time)
  weight = max(1.0 / F64(@count), position_weight)
  @recent = @recent.toward(place, weight)
  @older = @older.toward(@recent, weight)
}

fn Track.expected_at(self, time: F64) -> Place {
  span = @recent.time - @older.time
  if span > 0.0 { @older.toward(@recent, (time - @older.time) / span) } else { @recent }
}

// Where a star has been lately, and how far it usually wanders from there.
type Habit {
  track: Track = Track {},
  usual_distance: Average = Average {},
  usual_gap: Average = Average {},  // in seconds
}

// `gap` is the seconds since the reading before.
fn Habit.place_of(self, reading: Reading, gap: F64) -> Place {
  Place { time: @track.clock + gap, ra: reading.ra, dec: reading.dec }
}

// Returns how far a reading is from the star's recent position, or 0 if that isn't known.
fn Habit.distance_to(self, reading: Reading) -> F64 {
  if @track.count > 0 { @place_of(reading, 0.0).distance_to(@track.recent) } else { 0.0 }
}

fn Habit.learn(edit self, reading: Reading, gap: F64) {
  if @track.count > 0 {
    @usual_distance.add(@distance_to(reading), distance_weight)
    @usual_gap.add(gap, distance_weight)
  }

  @track.add(@place_of(reading, gap))
}

// Returns how many times further than usual the star may wander, if readings have been missed. A
// gear's wave bends away from its course with the square of the time. Early in the night the usual
// distance may be that of the wave's crest, where the star hardly moves, so more is allowed.
fn Habit.allowance_at(self, time: F64) -> F64 {
  (age, usual_age) = (time - @track.recent.time, @usual_gap.value / position_weight)
  is_early = F64(@usual_distance.count) * distance_weight < 1.0
  if age > usual_age > 0.0 {
    (age / usual_age).powi(if is_early { 4 } else { 2 })
  } else {
    1.0
  }
}

// Jolts with no lull between them, as when a dither, a cloud or a pause breaks up the shaking.
type Unrest {
  since: Moment,
  limit: F64,    // how far the star could wander before
  habit: Habit,  // learned from every reading, in a jolt or not
  still_since: Moment,
  still_count: Size = 0,  // of the readings since then
}

// Takes the next reading, and returns whether the unrest is over.
fn Unrest.see(edit self, reading: Reading, gap: F64, distance: F64) -> Bool {
  @habit.learn(reading, gap)
  if distance > @limit { (@still_since, @still_count) = (reading.at, 0) } else { @still_count += 1 }
  @still_count >= readings_for_distance and reading.at - @still_since >= longest_lull
}

pub type Detector {
  pub readonly jolts: List<Jolt> = [],
  pub readonly strays: List<Stray> = [],
  smallest_jolt: F64,
  habit: Habit = Habit {},  // learned from the calm readings
  unrest: Unrest? = none,
  pub readonly previous: Reading? = none,
  last_kick: Moment? = none,  // of the jolt that the star is in
}
  claim are_in_order(@jolts)
  claim every jolt in @jolts { jolt.end - jolt.last_calm <= 10m }
  claim every jolt in @jolts { @previous is some(previous) and jolt.end <= previous.at }
  claim if @previous is none {
    @habit.track.count == 0 and @last_kick is none and @unrest is none
  }

  // The jolt that the star is in is part of the unrest.
  claim if @unrest is some(unrest) {
    @jolts.last() is some(jolt) and unrest.since <= jolt.last_calm
  } else {
    @last_kick is none
  }

  claim every i, stray in @strays {
    stray.from <= stray.at and every j in 0..i { @strays[j].at <= stray.from }
  }
  claim every stray in @strays { @previous is some(previous) and stray.at <= previous.at }

pub spec fn are_in_order(jolts: [Jolt]) -> Bool {
  every i in 0..jolts.size {
    jolts[i].last_calm <= jolts[i].end and every j in 0..i { jolts[j].end <= jolts[i].last_calm }
  }
}

// A move of less than `smallest_jolt` arcseconds isn't a jolt, however still the star has been.
pub fn Detector.new(smallest_jolt: F64) -> Detector { Detector { smallest_jolt } }

fn Detector.forget_position(edit self) { (@habit.track, @last_kick) = (Track {}, none) }

// Ends a jolt with the star in a new position, from which its very next move may be another.
fn Detector.settle_at(edit self, reading: Reading) {
  proved require @previous is not none

  @forget_position()
  for _ in 0..readings_for_position { @habit.track.add(@habit.place_of(reading, 0.0)) }
}

fn Detector.limit(self) -> F64 {
  max(@smallest_jolt, sudden_ratio * @habit.usual_distance.value)
}

// Drift and gears also take the star from its recent position, so it has to be off its course too.
fn Detector.is_sudden(self, place: Place) -> Bool {
  limit = sudden_ratio * @habit.usual_distance.value * @habit.allowance_at(place.time)
  off_course = place.distance_to(@habit.track.expected_at(place.time))
  place.distance_to(@habit.track.recent) > limit
    and off_course > max(@smallest_jolt, off_course_share * limit)
}

// Drift and gears go on during a jolt, so the star may come back further along its course.
fn Detector.is_still_off_course(self, reading: Reading, jolt: Jolt) -> Bool {
  place = @habit.place_of(reading, (reading.at - jolt.last_calm).float_seconds())
  place.distance_to(@habit.track.expected_at(place.time)) > @limit()
}

fn Detector.is_out_of_place(self, reading: Reading, gap: F64) -> Bool {
  is_ready = @habit.track.count >= readings_for_position
    and @habit.usual_distance.count >= readings_for_distance
  if not (is_ready and @habit.distance_to(reading) > @limit()) { return false }
  if @last_kick is not none and @jolts.last() is some(jolt) {
    @is_still_off_course(reading, jolt)
  } else {
    @is_sudden(@habit.place_of(reading, gap))
  }
}

// Takes the mount's next reading, and returns whether it's calm.
pub fn Detector.add(edit self, reading: Reading) -> Bool {
  require (@previous else reading).at <= reading.at

  // The jump of a shift is never a jolt, and nor is the first reading.
  claim if (old @previous)?.stretch != reading.stretch { result and @jolts == old @jolts }
  claim identical(@previous, some(reading))

  // A kick is a move from one reading to the next, and so takes no more than 30 seconds.
  claim @strays == old @strays or any is_kick in [true, false] {
    old @previous is some(before)
      and reading.follows(before)
      and @strays == old @strays + [Stray { from: before.at, at: reading.at, is_kick }]
  }

  previous = @previous else reading
  @previous = reading
  if not reading.follows(previous) {
    @forget_position()
    if edit @unrest is some(unrest) { unrest.habit.track = Track {} }
  }

  if @last_kick is some(kicked) and @jolts.last() is some(jolt) {
    is_back = previous.at - jolt.end >= longest_pause
    if is_back { @last_kick = none }

    // If it came back well along its course, its old position would make another jolt at once.
    has_moved_on = is_back and @habit.distance_to(previous) > @limit() / 2.0
    if has_moved_on or reading.at - kicked > longest_push { @settle_at(previous) }
  }

  gap = (reading.at - previous.at).float_seconds()
  var is_stray = @is_out_of_place(reading, gap)
  if is_stray and @unrest is some(unrest) and reading.at - unrest.since > longest_unrest {
    // This is how the star moves now.
    (@habit, @unrest, @last_kick) = (unrest.habit, none, none)
    is_stray = @is_out_of_place(reading, gap)
  }

  if is_stray {
    step = (reading.ra - previous.ra).hypot(reading.dec - previous.dec)
    @record(Stray {
      from: previous.at,
      at: reading.at,
      is_kick: @last_kick is none or step > @limit(),
    })
  }

  is_calm = @last_kick is none
  if edit @unrest is some(unrest) {
    is_over = unrest.see(reading, gap, @habit.distance_to(reading))
    if is_over and is_calm { @unrest = none }
  }

  if is_calm { @habit.learn(reading, gap) }
  is_calm
}

fn Detector.record(edit self, stray: Stray) {
  proved require @previous?.at == stray.at and stray.from <= stray.at
  proved require every jolt in @jolts { jolt.end <= stray.from }
  proved require every earlier in @strays { earlier.at <= stray.from }
  proved require stray.at - (@unrest?.since else stray.from) <= longest_unrest

  @strays.push(stray)
  if @last_kick is not none and edit @jolts.last() is some(jolt) {
    jolt.end = stray.at
  } else {
    @jolts.push(Jolt { last_calm: stray.from, end: stray.at })
  }

  if @unrest is none {
    @unrest = Unrest { since: stray.from, limit: @limit(), habit: @habit, still_since: stray.at }
  }

  if stray.is_kick { @last_kick = stray.at }
}

pub fn Detector.strays_within(self, start: Moment, end: Moment) -> [Stray] {
  claim result == @strays.filter(stray => start <= stray.from and stray.at <= end)

  later = @strays[@strays.partition_point(stray => stray.from < start)..]
  later[..later.partition_point(stray => stray.at <= end)]
}

// Cuts a jolt down to an exposure: from the kick that had the star out of place as it began, to the
// last stray before it ended.
pub fn Detector.cut(self, jolt: Jolt, exposure: Exposure) -> Jolt? {
  claim if result is some(part) {
    jolt.last_calm <= part.last_calm and part.end <= jolt.end and part.end < exposure.end
  }

  strays = @strays_within(jolt.last_calm, jolt.end)
  known = strays[..strays.partition_point(stray => stray.at < exposure.end)]
  kick = known.last_where(stray => stray.is_kick and stray.at <= exposure.start)
  Jolt { last_calm: kick?.from else jolt.last_calm, end: try known.last()?.at }
}

// Returns the jolts that overlap this time.
pub fn between(jolts: [Jolt], start: Moment, end: Moment) -> [Jolt] {
  proved require are_in_order(jolts)

  claim result == jolts.filter(jolt => start <= jolt.end and jolt.last_calm <= end)

  later = jolts[jolts.partition_point(jolt => jolt.end < start)..]
  later[..later.partition_point(jolt => jolt.last_calm <= end)]
}
