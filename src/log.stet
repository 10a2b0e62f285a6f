// What one mount did in a night. This is where readings are dropped if they were taken during a
// deliberate shift, so no other module ever sees one.
import ./events { Arcseconds, Event, ShiftKind }

// The star isn't being watched while readings are further apart than this.
pub const longest_gap = 30s

pub data Reading {
  at: Moment,
  ra: Arcseconds,
  dec: Arcseconds,
  stretch: Size = 0,   // how many shifts came before it, each of which moved the intended spot
  pointing: Size = 0,  // how many of those were slews
}

// Returns whether the star was watched without a break from the earlier reading to this one.
pub fn Reading.follows(self, earlier: Reading) -> Bool {
  @stretch == earlier.stretch and @at - earlier.at <= longest_gap
}

// The time from each reading to the next, leaving out gaps of over 30 seconds or with a shift.
pub spec fn micros_watched(readings: [Reading]) -> Int {
  if readings.size < 2 { return 0 }
  (earlier, last) = (readings[readings.size - 2], readings[readings.size - 1])
  gap = last.at.micros() - earlier.at.micros()
  micros_watched(readings[..readings.size - 1])
    + if gap <= 30_000_000 and last.stretch == earlier.stretch { gap } else { 0 }
}

pub spec fn is_in_order(readings: [Reading]) -> Bool {
  every i in 0..readings.size {
    every j in 0..i {
      readings[j].at <= readings[i].at and readings[j].pointing <= readings[i].pointing
    }
  }
}

// A shift lasts until the mount has settled from it, and from any before it.
pub data Shift { kind: ShiftKind, start: Moment, settled: Moment }

// An exposure is abandoned if the next one starts before it has ended.
pub type Shutter = open | closed | abandoned

// While the shutter is open, `end` is the time of the log's latest event.
pub data Exposure { start: Moment, end: Moment, shutter: Shutter } where start <= end

pub fn Exposure.length(self) -> Duration { @end - @start }

pub type Log {
  pub readonly readings: List<Reading> = [],
  pub readonly shifts: List<Shift> = [],
  pub readonly exposures: List<Exposure> = [],
  pub readonly lone_ends: List<Moment> = [],  // the times of the ends that ended no exposure
  pub readonly earliest: Moment? = none,
  pub readonly latest: Moment? = none,
  pub readonly slews: List<Moment> = [],  // when each began

  // How many of the last exposures are pairs, whose `start` came while none was open, and whose
  // `end` has the same time. The last may be open still. They have no length unless an `end` comes
  // next.
  pub readonly pairs: Size = 0,
}
  claim @pairs <= @exposures.size
  claim every i in @exposures.size - @pairs..@exposures.size {
    @exposures[i].shutter is :open
      or (@exposures[i].shutter is :closed and @exposures[i].end == @exposures[i].start)
  }

  // No reading that's kept was taken during a shift or its settling.
  claim every reading in @readings { not is_shifting(@shifts, reading.at) }

  // A reading is numbered by the shifts and the slews that came before it.
  claim every reading in @readings {
    reading.stretch == @shifts.count(shift => shift.start <= reading.at)
      and reading.pointing == slews_by(@shifts, reading.at)
  }
  claim @slews.size == @shifts.count(shift => shift.kind is :slew)
  claim @slews == @shifts.filter(shift => shift.kind is :slew).map(shift => shift.start)
  claim @slews.is_sorted()

  // No moment is in two exposures.
  claim every i in 0..@exposures.size {
    every j in 0..i { @exposures[j].end <= @exposures[i].start }
  }

  claim every i in 0..@exposures.size - 1 { @exposures[i].shutter is not :open }
  claim is_in_order(@readings)
  claim every i in 0..@shifts.size {
    every j in 0..i {
      @shifts[j].start <= @shifts[i].start and @shifts[j].settled <= @shifts[i].settled
    }
  }
  claim every shift in @shifts { @latest is some(latest) and shift.start <= latest }
  claim every reading in @readings { @latest is some(latest) and reading.at <= latest }
  claim every exposure in @exposures { @latest is some(latest) and exposure.end <= latest }

pub spec fn is_shifting(shifts: [Shift], at: Moment) -> Bool {
  any shift in shifts { shift.start <= at <= shift.settled }
}

pub spec fn slews_by(shifts: [Shift], at: Moment) -> Int {
  shifts.count(shift => shift.kind is :slew and shift.start <= at)
}

pub fn Log.new() -> Log { Log {} }

// Events have to come in order of time, and a shift before any reading with the same time.
pub fn Log.accepts(self, event: Event) -> Bool {
  if @latest is some(latest) and event.at < latest { return false }
  not (event.action is :shift(_, _) and @readings.last()?.at == event.at)
}

pub fn Log.add(edit self, event: Event) {
  require @accepts(event)

  claim @earliest == (old @earliest else event.at) and @latest == event.at

  // A shift is recorded with all of its settling time, and never forgotten.
  claim if event.action is :shift(kind, settle) {
    @shifts.size == (old @shifts).size + 1
      and @shifts[..@shifts.size - 1] == old @shifts
      and @shifts[@shifts.size - 1].kind == kind
      and @shifts[@shifts.size - 1].start == event.at
      and @shifts[@shifts.size - 1].settled
        == max(event.at + settle, (old @shifts).last()?.settled else event.at)
  } else {
    @shifts == old @shifts
  }

  // Every other reading is kept as it was logged, and none is made up.
  claim identical(@readings.first_items((old @readings).size), old @readings)
  claim if event.action is :guide(ra, dec) and not is_shifting(@shifts, event.at) {
    @readings.size == (old @readings).size + 1
      and @readings.last() is some(kept)
      and kept.at == event.at
      and identical(kept.ra, ra)
      and identical(kept.dec, dec)
  } else {
    @readings.size == (old @readings).size
  }

  // Each `start` opens an exposure, which runs until the next `start` or `end`.
  claim @exposures.size == (old @exposures).size + if event.action is :start { 1 } else { 0 }
  claim if event.action is :start {
    @exposures.last() == Exposure { start: event.at, end: event.at, shutter: :open }
  }

  // But if that `start` has an `end` with the same time right after it, the `end` is taken first.
  spec last = (old @exposures).size - 1
  spec is_swapped = event.action is :end
    and last >= 1
    and (old @exposures)[last - 1].shutter is :abandoned
    and (old @exposures)[last].shutter is :open
    and (old @exposures)[last].start == event.at

  // And if an `end` follows pairs, each of their exposures runs until the next one begins.
  spec was_shut = every before in old @exposures { before.shutter is not :open }
  spec first_pair = (old @exposures).size - old @pairs
  spec is_chain = event.action is :end and was_shut and old @pairs > 0
  claim every i, before in old @exposures {
    if is_chain and i >= first_pair {
      @exposures[i] == Exposure {
        ..before,
        end: if i == last { event.at } else { (old @exposures)[i + 1].start },
      }
    } else if is_swapped and i == last - 1 {
      @exposures[i] == Exposure { ..before, shutter: :closed }
    } else if before.shutter is :open and not is_swapped {
      @exposures[i].start == before.start
        and @exposures[i].end == event.at
        and (@exposures[i].shutter is :closed) == (event.action is :end)
        and (@exposures[i].shutter is :abandoned) == (event.action is :start)
    } else {
      @exposures[i] == before
    }
  }

  // An `end` that finds no exposure open is noted, or else the first pair's is.
  claim if is_chain {
    @lone_ends == old @lone_ends + [(old @exposures)[first_pair].start]
  } else if event.action is :end and was_shut {
    @lone_ends == old @lone_ends + [event.at]
  } else {
    @lone_ends == old @lone_ends
  }

  claim @pairs == match event.action {
    :start => if was_shut { old @pairs + 1 } else { 0 }
    :end => if not was_shut and (old @exposures)[last].start == event.at { old @pairs } else { 0 }
    :guide(_, _) | :shift(_, _) => old @pairs
  }

  at = event.at
  was_open = @exposures.last()?.shutter == :open
  settled = @shifts.last()?.settled
  (@earliest, @latest) = (@earliest else at, at)
  run_on(edit @exposures, event)
  match event.action {
    :guide(ra, dec) => {
      if settled is some(moment) and at <= moment { return }
      @readings.push(Reading { at, ra, dec, stretch: @shifts.size, pointing: @slews.size })
    }
    :shift(kind, settle) => {
      @shifts.push(Shift { kind, start: at, settled: max(at + settle, settled else at) })
      if kind is :slew { @slews.push(at) }
    }
    :start => {
      @exposures.push(Exposure { start: at, end: at, shutter: :open })
      @pairs = if was_open { 0 } else { @pairs + 1 }
    }
    :end => {
      if not was_open {
        @lone_ends.push(chain(edit @exposures[@exposures.size - @pairs..], at))
      }

      if not was_open or @exposures.last()?.start != at { @pairs = 0 }
    }
  }
}

// An `end` has followed these pairs, so in each of them one exposure ended as the next began.
// Returns the time of the `end` that has no start.
fn chain(edit pairs: [Exposure], end: Moment) -> Moment {
  for i in 0..pairs.size {
    pairs[i] = Exposure { ..pairs[i], end: pairs.get(i + 1)?.start else end }
  }

  pairs.first()?.start else end
}

// Lengthens the open exposure to this event, which may end it.
fn run_on(edit exposures: [Exposure], event: Event) {
  last = Size.of(exposures.size - 1) else return
  start = exposures[last].start
  if exposures[last].shutter is not :open { return }

  // When one exposure starts as another ends, the `start` may be written first.
  is_tie = event.action is :end and event.at == start
  if is_tie and edit exposures.get(last - 1) is some(earlier) and earlier.shutter is :abandoned {
    earlier = Exposure { ..earlier, shutter: :closed }
    return
  }

  shutter: Shutter = match event.action {
    :start => :abandoned
    :end => :closed
    :guide(_, _) | :shift(_, _) => :open
  }

  exposures[last] = Exposure { start, end: event.at, shutter }
}

// Returns the readings from `start` up to, but not including, `end`.
pub fn Log.readings_between(self, start: Moment, end: Moment) -> [Reading] {
  require start <= end

  claim identical(result, @readings.filter(reading => start <= reading.at < end))
  claim is_in_order(result)

  first = @readings.partition_point(reading => reading.at < start)
  after = @readings.partition_point(reading => reading.at < end)
  @readings[first..after]
}

// A shift's time runs from its start up to, but not including, the moment when it has settled.
pub spec fn is_spent_shifting(shifts: [Shift], micro: Int) -> Bool {
  any shift in shifts { shift.start.micros() <= micro < shift.settled.micros() }
}

// Counts the microseconds one by one, so that overlapping shifts can't be counted twice.
pub spec fn micros_shifting(shifts: [Shift], from: Int, to: Int) -> Int {
  range_list(from, to).count(micro => is_spent_shifting(shifts, micro))
}

proof fn all_spent_shifting(shifts: [Shift], origin: Int, from: Int, to: Int) {
  require origin <= from <= to, every micro in from..to { is_spent_shifting(shifts, micro) }

  claim micros_shifting(shifts, origin, to) == micros_shifting(shifts, origin, from) + to - from
}

proof fn none_spent_shifting(shifts: [Shift], origin: Int, from: Int, to: Int) {
  require origin <= from <= to, every micro in from..to { not is_spent_shifting(shifts, micro) }

  claim micros_shifting(shifts, origin, to) == micros_shifting(shifts, origin, from)
}

// Returns how much of an exposure went on shifts and their settling.
pub fn Log.shifting_time(self, exposure: Exposure) -> Duration {
  claim 0s <= result <= exposure.length()
  claim result.micros() == micros_shifting(@shifts, exposure.start.micros(), exposure.end.micros())

  spec origin = exposure.start.micros()
  first = @shifts.partition_point(shift => shift.settled <= exposure.start)
  var total = 0s, counted_to = exposure.start
  for index in first..@shifts.size {
    invariant total.micros() == micros_shifting(@shifts, origin, counted_to.micros())
    invariant every i in 0..index {
      min(@shifts[i].settled, exposure.end) <= max(@shifts[i].start, counted_to)
    }

    shift = @shifts[index]
    if shift.start >= exposure.end { break }
    start = max(shift.start, counted_to)
    end = min(shift.settled, exposure.end)
    if start < end {
      proof none_spent_shifting(@shifts, origin, counted_to.micros(), start.micros())
      proof all_spent_shifting(@shifts, origin, start.micros(), end.micros())
      total += end - start
      counted_to = end
    }
  }

  proof none_spent_shifting(@shifts, origin, counted_to.micros(), exposure.end.micros())
  total
}
