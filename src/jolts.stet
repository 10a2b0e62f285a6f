// Finds the sudden disturbances in one mount's readings.
import ./camera { Exposure }
import ./log { Reading }

// A reading is disturbed if it's this many times further from the star's recent position than
// usual.
const sudden_ratio = 4.0

// A jolt only begins if the star is also this share of that distance off its course. It's under 1
// because the course has begun to follow a gust that takes a few readings to build.
const off_course_share = 0.75

// How much of each calm reading goes into the recent position, and into the usual distance.
const position_weight = 0.15
const distance_weight = 0.02

// How many readings it takes to know those two.
const readings_for_position = 3
const readings_for_distance = 10

// A shaking star passes through its old position, so a pause this short doesn't end a jolt.
const longest_pause = 6s

// A star that has been still for this long has a new position, as after a cable snags.
const longest_push = 60s

// Motion that has kept on for this long is no longer sudden.
const longest_unrest = 10m

// It has stopped once the star has been as still as before for this long, and for
// `readings_for_distance`.
const longest_lull = 30s

// The star moved suddenly just after `last_calm`, and was out of place until `end`.
pub data Jolt { last_calm: Moment, end: Moment }

pub fn Jolt.covers(self, at: Moment) -> Bool { @last_calm < at <= @end }

// Returns the positions of the first reading that the jolt covers, and of the one after the last.
pub fn Jolt.positions_in(self, readings: [Reading]) -> (Size, Size) {
  first = readings.partition_point(reading => reading.at <= @last_calm)
  (first, readings.partition_point(reading => reading.at <= @end))
}

// A reading that found the star out of place. `from` is the time of the reading before it. It's a
// kick if the star moved suddenly between the two, as it does at the start of each jolt.
pub data Stray { from: Moment, at: Moment, is_kick: Bool }

// An average that forgets old values.
type Average { value: F64 = 0.0, count: Size = 0 }

fn Average.add(edit self, value: F64, weight: F64) {
  @count += 1
  @value += (value - @value) * max(1.0 / F64(@count), weight)
}

// A position on the sky, at a time in seconds on a Track's clock.
data Place { time: F64 = 0.0, ra: F64 = 0.0, dec: F64 = 0.0 }

fn Place.distance_to(self, other: Place) -> F64 { (@ra - other.ra).hypot(@dec - other.dec) }

// Returns the place that's this share of the way to another.
fn Place.toward(self, other: Place, share: F64) -> Place {
  Place {
    time: @time + (other.time - @time) * share,
    ra: @ra + (other.ra - @ra) * share,
    dec: @dec + (other.dec - @dec) * share,
  }
}

// `recent` is an average of the calm readings, and `older` is an average of `recent`. Both lag
// behind a moving star, and the line through them is its course.
type Track {
  recent: Place = Place {},
  older: Place = Place {},
  count: Size = 0,
  clock: F64 = 0.0,  // It stands still in a jolt, whose readings were left out and not missed.
}

// Returns the track of a star that's known to be standing where this reading found it.
fn Track.standing_at(reading: Reading) -> Track {
  place = Place { ra: reading.ra, dec: reading.dec }
  Track { recent: place, older: place, count: readings_for_position }
}

// Returns where a reading found the star, as a place that's this many seconds on from the clock.
fn Track.place_of(self, reading: Reading, seconds_on: F64) -> Place {
  Place { time: @clock + seconds_on, ra: reading.ra, dec: reading.dec }
}

fn Track.add(edit self, place: Place) {
  (@count, @clock) = (@count + 1, place.time)
  weight = max(1.0 / F64(@count), position_weight)
  @recent = @recent.toward(place, weight)
  @older = @older.toward(@recent, weight)
}

fn Track.expected_at(self, time: F64) -> Place {
  span = @recent.time - @older.time
  if span > 0.0 { @older.toward(@recent, (time - @older.time) / span) } else { @recent }
}

fn Track.distance_off_course(self, place: Place) -> F64 {
  place.distance_to(@expected_at(place.time))
}

// Where a star has been lately, and how far it usually wanders from there.
type Habit {
  track: Track = Track {},
  usual_distance: Average = Average {},
  usual_gap: Average = Average {},  // in seconds
}

// Returns how far a reading is from the star's recent position, or 0 if that isn't known.
fn Habit.distance_to(self, reading: Reading) -> F64 {
  if @track.count > 0 { @track.place_of(reading, 0.0).distance_to(@track.recent) } else { 0.0 }
}

// `gap` is the seconds since the reading before.
fn Habit.learn(edit self, reading: Reading, gap: F64) {
  if @track.count > 0 {
    @usual_distance.add(@distance_to(reading), distance_weight)
    @usual_gap.add(gap, distance_weight)
  }

  @track.add(@track.place_of(reading, gap))
}

// Returns how many times further than usual the star may wander, if readings have been missed. A
// gear's wave bends away from its course with the square of the time. Early in the night the usual
// distance may be that of the wave's crest, where the star hardly moves, so more is allowed.
fn Habit.allowance_at(self, time: F64) -> F64 {
  (age, usual_age) = (time - @track.recent.time, @usual_gap.value / position_weight)
  is_early = F64(@usual_distance.count) * distance_weight < 1.0
  if age > usual_age > 0.0 {
    (age / usual_age).powi(if is_early { 4 } else { 2 })
  } else {
    1.0
  }
}

// Jolts with no lull between them, as when a dither, a cloud or a pause breaks up the shaking.
type Unrest {
  since: Moment,
  limit: F64,    // how far the star could wander before
  habit: Habit,  // learned from every reading, in a jolt or not
  still_since: Moment,
  still_count: Size = 0,  // of the readings since then
}

// Takes the next reading, and returns whether there has been a lull.
fn Unrest.see(edit self, reading: Reading, gap: F64, distance: F64) -> Bool {
  @habit.learn(reading, gap)
  if distance > @limit { (@still_since, @still_count) = (reading.at, 0) } else { @still_count += 1 }
  @still_count >= readings_for_distance and reading.at - @still_since >= longest_lull
}

// A jolt that the star is in is the last of the detector's.
type State = calm | in_jolt(last_kick: Moment)

pub type Detector {
  pub readonly jolts: List<Jolt> = [],
  pub readonly strays: List<Stray> = [],
  smallest_jolt: F64,
  habit: Habit = Habit {},  // learned from the calm readings
  unrest: Unrest? = none,
  pub readonly previous: Reading? = none,
  state: State = :calm,
}
  claim are_in_order(@jolts)
  claim every jolt in @jolts { jolt.end - jolt.last_calm <= 10m }
  claim every jolt in @jolts { @previous is some(previous) and jolt.end <= previous.at }
  claim if @previous is none {
    @habit.track.count == 0 and @state is :calm and @unrest is none
  }

  // The jolt that the star is in is part of the unrest.
  claim if @unrest is some(unrest) {
    @jolts.last() is some(jolt) and unrest.since <= jolt.last_calm
  } else {
    @state is :calm
  }

  claim every i, stray in @strays {
    stray.from <= stray.at and every j in 0..i { @strays[j].at <= stray.from }
  }
  claim every stray in @strays { @previous is some(previous) and stray.at <= previous.at }

pub spec fn are_in_order(jolts: [Jolt]) -> Bool {
  every i in 0..jolts.size {
    jolts[i].last_calm <= jolts[i].end and every j in 0..i { jolts[j].end <= jolts[i].last_calm }
  }
}

// A move of less than `smallest_jolt` arcseconds isn't a jolt, however still the star has been.
pub fn Detector.new(smallest_jolt: F64) -> Detector { Detector { smallest_jolt } }

fn Detector.limit(self) -> F64 {
  max(@smallest_jolt, sudden_ratio * @habit.usual_distance.value)
}

// Drift and gears also take the star from its recent position, so it has to be off its course too.
fn Detector.is_sudden(self, place: Place) -> Bool {
  limit = sudden_ratio * @habit.usual_distance.value * @habit.allowance_at(place.time)
  off_course = @habit.track.distance_off_course(place)
  place.distance_to(@habit.track.recent) > limit
    and off_course > max(@smallest_jolt, off_course_share * limit)
}

// Drift and gears go on during a jolt, so the star may come back further along its course. The
// track's clock stopped as the jolt began, so it's behind by the jolt's whole length.
fn Detector.is_still_off_course(self, reading: Reading, jolt: Jolt) -> Bool {
  length = (reading.at - jolt.last_calm).float_seconds()
  @habit.track.distance_off_course(@habit.track.place_of(reading, length)) > @limit()
}

fn Detector.is_out_of_place(self, reading: Reading, gap: F64) -> Bool {
  is_ready = @habit.track.count >= readings_for_position
    and @habit.usual_distance.count >= readings_for_distance
  if not (is_ready and @habit.distance_to(reading) > @limit()) { return false }
  if @state is :in_jolt(_) and @jolts.last() is some(jolt) {
    @is_still_off_course(reading, jolt)
  } else {
    @is_sudden(@habit.track.place_of(reading, gap))
  }
}

// Takes the mount's next reading, and returns whether it's calm.
pub fn Detector.add(edit self, reading: Reading) -> Bool {
  require (@previous else reading).at <= reading.at

  // The jump of a shift is never a jolt, and nor is the first reading.
  claim if (old @previous)?.stretch != reading.stretch { result and @jolts == old @jolts }
  claim identical(@previous, some(reading))

  // A kick is a move from one reading to the next, and so takes no more than 30 seconds.
  claim @strays == old @strays or any is_kick in [true, false] {
    old @previous is some(before)
      and reading.follows(before)
      and @strays == old @strays + [Stray { from: before.at, at: reading.at, is_kick }]
  }

  previous = @previous else reading
  @previous = reading
  if not reading.follows(previous) { @forget_position() }
  @end_jolt_if_over(previous, reading.at)

  gap = (reading.at - previous.at).float_seconds()
  var is_stray = @is_out_of_place(reading, gap)
  if is_stray and @has_long_unrest(reading.at) {
    @take_unrest_as_usual()
    is_stray = @is_out_of_place(reading, gap)
  }

  if is_stray { @record_stray(previous, reading) }
  @follow_unrest(reading, gap)
  if @state is :calm { @habit.learn(reading, gap) }
  @state is :calm
}

// The star may be anywhere after a shift or a silence, which ends a jolt but not the unrest.
fn Detector.forget_position(edit self) {
  (@habit.track, @state) = (Track {}, :calm)
  if edit @unrest is some(unrest) { unrest.habit.track = Track {} }
}

// A jolt is over once the star has been back for more than a pause, or has long had no kick.
fn Detector.end_jolt_if_over(edit self, previous: Reading, now: Moment) {
  :in_jolt(last_kick) = @state else return
  jolt = @jolts[@jolts.size - 1]
  is_back = previous.at - jolt.end >= longest_pause
  has_stayed = now - last_kick > longest_push
  if is_back or has_stayed { @state = :calm }

  // If it came back well along its course, its old position would make another jolt at once. From
  // the new one, its very next move may be a jolt.
  has_moved_on = is_back and @habit.distance_to(previous) > @limit() / 2.0
  if has_stayed or has_moved_on { @habit.track = Track.standing_at(previous) }
}

fn Detector.has_long_unrest(self, now: Moment) -> Bool {
  @unrest is some(unrest) and now - unrest.since > longest_unrest
}

// This is how the star moves now, so a new jolt has to stand out from it.
fn Detector.take_unrest_as_usual(edit self) {
  unrest = @unrest else return
  (@habit, @unrest, @state) = (unrest.habit, none, :calm)
}

// Begins a jolt, or lengthens the one that the star is in. It also begins the unrest, if need be.
fn Detector.record_stray(edit self, previous: Reading, reading: Reading) {
  proved require @previous?.at == reading.at and previous.at <= reading.at
  proved require every jolt in @jolts { jolt.end <= previous.at }
  proved require every earlier in @strays { earlier.at <= previous.at }
  proved require reading.at - (@unrest?.since else previous.at) <= longest_unrest

  step = (reading.ra - previous.ra).hypot(reading.dec - previous.dec)
  is_kick = @state is :calm or step > @limit()
  @strays.push(Stray { from: previous.at, at: reading.at, is_kick })
  if @state is :in_jolt(_) and edit @jolts.last() is some(jolt) {
    jolt.end = reading.at
  } else {
    @jolts.push(Jolt { last_calm: previous.at, end: reading.at })
  }

  if @unrest is none {
    @unrest = Unrest { since: previous.at, limit: @limit(), habit: @habit, still_since: reading.at }
  }

  if is_kick { @state = :in_jolt(reading.at) }
}

// The unrest goes on for as long as the star is in a jolt, and then until there's a lull.
fn Detector.follow_unrest(edit self, reading: Reading, gap: F64) {
  edit unrest = @unrest else return
  is_lull = unrest.see(reading, gap, @habit.distance_to(reading))
  if is_lull and @state is :calm { @unrest = none }
}

pub fn Detector.strays_within(self, start: Moment, end: Moment) -> [Stray] {
  claim result == @strays.filter(stray => start <= stray.from and stray.at <= end)

  later = @strays[@strays.partition_point(stray => stray.from < start)..]
  later[..later.partition_point(stray => stray.at <= end)]
}

// Cuts a jolt down to an exposure: from the kick that had the star out of place as it began, to the
// last stray before it ended.
pub fn Detector.cut(self, jolt: Jolt, exposure: Exposure) -> Jolt? {
  claim if result is some(part) {
    jolt.last_calm <= part.last_calm and part.end <= jolt.end and part.end < exposure.end
  }

  strays = @strays_within(jolt.last_calm, jolt.end)
  known = strays[..strays.partition_point(stray => stray.at < exposure.end)]
  kick = known.last_where(stray => stray.is_kick and stray.at <= exposure.start)
  Jolt { last_calm: kick?.from else jolt.last_calm, end: try known.last()?.at }
}

// Returns the jolts that overlap this time.
pub fn between(jolts: [Jolt], start: Moment, end: Moment) -> [Jolt] {
  proved require are_in_order(jolts)

  claim result == jolts.filter(jolt => start <= jolt.end and jolt.last_calm <= end)

  later = jolts[jolts.partition_point(jolt => jolt.end < start)..]
  later[..later.partition_point(jolt => jolt.last_calm <= end)]
}
