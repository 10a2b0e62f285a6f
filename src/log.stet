// What one mount did in a night. This is where readings are dropped if they were taken during a
// deliberate shift, so no other module ever sees one.
import ./camera { Camera, Exposure }
import ./events { Arcseconds, Event, ShiftKind }

// The star isn't being watched while readings are further apart than this.
pub const longest_gap = 30s

pub data Reading {
  at: Moment,
  ra: Arcseconds,
  dec: Arcseconds,
  stretch: Size = 0,   // how many shifts came before it, each of which moved the intended spot
  pointing: Size = 0,  // how many of those were slews
}

// Returns whether the star was watched without a break from the earlier reading to this one.
pub fn Reading.follows(self, earlier: Reading) -> Bool {
  @stretch == earlier.stretch and @at - earlier.at <= longest_gap
}

// The time from each reading to the next, leaving out gaps of over 30 seconds or with a shift.
pub spec fn micros_watched(readings: [Reading]) -> Int {
  if readings.size < 2 { return 0 }
  (earlier, last) = (readings[readings.size - 2], readings[readings.size - 1])
  gap = last.at.micros() - earlier.at.micros()
  micros_watched(readings[..readings.size - 1])
    + if gap <= 30_000_000 and last.stretch == earlier.stretch { gap } else { 0 }
}

pub spec fn is_in_order(readings: [Reading]) -> Bool {
  every i in 0..readings.size {
    every j in 0..i {
      readings[j].at <= readings[i].at and readings[j].pointing <= readings[i].pointing
    }
  }
}

// A shift lasts until the mount has settled from it, and from any before it.
pub data Shift { kind: ShiftKind, start: Moment, settled: Moment }

pub type Log {
  pub readonly readings: List<Reading> = [],
  pub readonly shifts: List<Shift> = [],
  pub readonly camera: Camera = Camera.new(),
  pub readonly earliest: Moment? = none,
  pub readonly latest: Moment? = none,
  pub readonly slews: List<Moment> = [],  // when each began
}
  // No reading that's kept was taken during a shift or its settling.
  claim every reading in @readings { not is_shifting(@shifts, reading.at) }

  // A reading is numbered by the shifts and the slews that came before it.
  claim every reading in @readings {
    reading.stretch == @shifts.count(shift => shift.start <= reading.at)
      and reading.pointing == slews_by(@shifts, reading.at)
  }
  claim @slews == @shifts.filter(shift => shift.kind is :slew).map(shift => shift.start)
  claim @slews.is_sorted()

  claim is_in_order(@readings)
  claim every i in 0..@shifts.size {
    every j in 0..i {
      @shifts[j].start <= @shifts[i].start and @shifts[j].settled <= @shifts[i].settled
    }
  }
  claim every shift in @shifts { @latest is some(latest) and shift.start <= latest }
  claim every reading in @readings { @latest is some(latest) and reading.at <= latest }
  claim every exposure in @camera.exposures { @latest is some(latest) and exposure.end <= latest }

pub spec fn is_shifting(shifts: [Shift], at: Moment) -> Bool {
  any shift in shifts { shift.start <= at <= shift.settled }
}

pub spec fn slews_by(shifts: [Shift], at: Moment) -> Int {
  shifts.count(shift => shift.kind is :slew and shift.start <= at)
}

pub fn Log.new() -> Log { Log {} }

// Events have to come in order of time, and a shift before any reading with the same time.
pub fn Log.accepts(self, event: Event) -> Bool {
  if @latest is some(latest) and event.at < latest { return false }
  not (event.action is :shift(_, _) and @readings.last()?.at == event.at)
}

pub fn Log.add(edit self, event: Event) {
  require @accepts(event)

  claim @earliest == (old @earliest else event.at) and @latest == event.at
  claim are_shifts_after(@shifts, old @shifts, event)
  claim are_readings_after(@readings, old @readings, @shifts, event)
  claim @camera.is_after(old @camera, event)

  @camera.add(event)
  (@earliest, @latest) = (@earliest else event.at, event.at)
  match event.action {
    :guide(ra, dec) => @add_reading(event.at, ra, dec)
    :shift(kind, settle) => @add_shift(event.at, kind, settle)
    :start | :end => {}
  }
}

fn Log.add_reading(edit self, at: Moment, ra: Arcseconds, dec: Arcseconds) {
  proved require @latest == at

  if @shifts.last() is some(shift) and at <= shift.settled { return }
  @readings.push(Reading { at, ra, dec, stretch: @shifts.size, pointing: @slews.size })
}

fn Log.add_shift(edit self, at: Moment, kind: ShiftKind, settle: Duration) {
  proved require @latest == at and every reading in @readings { reading.at < at }

  settled = max(at + settle, @shifts.last()?.settled else at)
  @shifts.push(Shift { kind, start: at, settled })
  if kind is :slew { @slews.push(at) }
}

// A shift is recorded with all of its settling time, and never forgotten.
spec fn are_shifts_after(shifts: [Shift], before: [Shift], event: Event) -> Bool {
  if event.action is :shift(kind, settle) {
    shifts.size == before.size + 1
      and shifts[..before.size] == before
      and shifts[before.size].kind == kind
      and shifts[before.size].start == event.at
      and shifts[before.size].settled
        == max(event.at + settle, before.last()?.settled else event.at)
  } else {
    shifts == before
  }
}

// Every reading that no shift excuses is kept as it was logged, and none is made up.
spec fn are_readings_after(
  readings: [Reading],
  before: [Reading],
  shifts: [Shift],
  event: Event,
) -> Bool {
  identical(readings.first_items(before.size), before)
    and if event.action is :guide(ra, dec) and not is_shifting(shifts, event.at) {
      readings.size == before.size + 1
        and readings.last() is some(kept)
        and kept.at == event.at
        and identical(kept.ra, ra)
        and identical(kept.dec, dec)
    } else {
      readings.size == before.size
    }
}

// Returns the readings from `start` up to, but not including, `end`.
pub fn Log.readings_between(self, start: Moment, end: Moment) -> [Reading] {
  require start <= end

  claim identical(result, @readings.filter(reading => start <= reading.at < end))
  claim is_in_order(result)

  first = @readings.partition_point(reading => reading.at < start)
  after = @readings.partition_point(reading => reading.at < end)
  @readings[first..after]
}

// A shift's time runs from its start up to, but not including, the moment when it has settled.
pub spec fn is_spent_shifting(shifts: [Shift], micro: Int) -> Bool {
  any shift in shifts { shift.start.micros() <= micro < shift.settled.micros() }
}

// Counts the microseconds one by one, so that overlapping shifts can't be counted twice.
pub spec fn micros_shifting(shifts: [Shift], from: Int, to: Int) -> Int {
  range_list(from, to).count(micro => is_spent_shifting(shifts, micro))
}

proof fn all_spent_shifting(shifts: [Shift], origin: Int, from: Int, to: Int) {
  require origin <= from <= to, every micro in from..to { is_spent_shifting(shifts, micro) }

  claim micros_shifting(shifts, origin, to) == micros_shifting(shifts, origin, from) + to - from
}

proof fn none_spent_shifting(shifts: [Shift], origin: Int, from: Int, to: Int) {
  require origin <= from <= to, every micro in from..to { not is_spent_shifting(shifts, micro) }

  claim micros_shifting(shifts, origin, to) == micros_shifting(shifts, origin, from)
}

// Returns how much of an exposure went on shifts and their settling.
pub fn Log.shifting_time(self, exposure: Exposure) -> Duration {
  claim 0s <= result <= exposure.length()
  claim result.micros() == micros_shifting(@shifts, exposure.start.micros(), exposure.end.micros())

  spec origin = exposure.start.micros()
  first = @shifts.partition_point(shift => shift.settled <= exposure.start)
  var total = 0s, counted_to = exposure.start
  for index in first..@shifts.size {
    invariant total.micros() == micros_shifting(@shifts, origin, counted_to.micros())
    invariant every i in 0..index {
      min(@shifts[i].settled, exposure.end) <= max(@shifts[i].start, counted_to)
    }

    shift = @shifts[index]
    if shift.start >= exposure.end { break }
    start = max(shift.start, counted_to)
    end = min(shift.settled, exposure.end)
    if start < end {
      proof none_spent_shifting(@shifts, origin, counted_to.micros(), start.micros())
      proof all_spent_shifting(@shifts, origin, start.micros(), end.micros())
      total += end - start
      counted_to = end
    }
  }

  proof none_spent_shifting(@shifts, origin, counted_to.micros(), exposure.end.micros())
  total
}
