// Turns the lines of one mount's log into its readings, jolts, flutters and fits.
import ./camera { Exposure }
import ./events { Event }
import ./fit { Fit }
import ./flutter { Flutter }
import ./history { History, micros_on_target }
import ./jolts { Detector, Jolt }
import ./lines { Dates, Lines, Skipped }
import ./log { Log, is_shifting }
import ./ranch { Mount, duration }
import ./shape { own_readings }

pub type Telescope {
  pub readonly mount: Mount,
  pub readonly log: Log = Log.new(),

  // Every event is kept, because one that comes late, or moves the night, means starting again. Of
  // the first `used`, those on the night's dates are in the log.
  lines: Lines = Lines.new(),
  used: Size = 0,
  dates: Dates = Dates {},
  other_nights: Skipped? = none,

  pub readonly detector: Detector,
  pub readonly flutters: List<Flutter> = [],
  history: History,
}
  // However late a shift's line came, no reading from its time is left in the log.
  claim @used <= @lines.events.size
  claim every event in @lines.events[..@used] {
    if event.action is :shift(_, settle) and @dates.has(event.at) {
      every reading in @log.readings { not event.at <= reading.at <= event.at + settle }
    }
  }
  claim every event in @lines.events[..@used] {
    if @dates.has(event.at) { is_recorded(event, @log) }
  }

  // The log begins and ends with lines of its own night.
  claim if @log.earliest is some(time) { @dates.has(time) and is_on_a_line(time, @lines.events) }
  claim if @log.latest is some(time) { @dates.has(time) and is_on_a_line(time, @lines.events) }

  claim flutter.are_in_order(@flutters)

  // The jolts and the fits come from the log's readings and the mount's gears.
  claim identical(@detector.previous, @log.readings.last())
  claim identical(@history.readings, @log.readings)
  claim @history.periods.size == @mount.gears.size
  claim every i, gear in @mount.gears {
    Duration.from_float_seconds(gear.period) == @history.periods[i]
  }

spec fn is_on_a_line(time: Moment, events: [Event]) -> Bool {
  any event in events { event.at == time }
}

// Whether the log has this event's shift or exposure, or else its reading or a shift to excuse it.
// No exposure runs on through an `end`.
spec fn is_recorded(event: Event, log: Log) -> Bool {
  match event.action {
    :shift(kind, settle) => any shift in log.shifts {
      shift.kind == kind and shift.start == event.at and shift.settled >= event.at + settle
    }
    :guide(ra, dec) => is_shifting(log.shifts, event.at) or any reading in log.readings {
      reading.at == event.at and identical(reading.ra, ra) and identical(reading.dec, dec)
    }
    :start => any exposure in log.camera.exposures { exposure.start == event.at }
    :end => log.latest is some(latest) and event.at <= latest and log.camera.is_cut_at(event.at)
  }
}

pub fn Telescope.new(mount: Mount) -> Telescope {
  periods = mount.gears.map(gear => duration(gear.period))
  Telescope { mount, detector: Detector.new(mount.tolerance), history: History.new(periods) }
}

// The line has no effect on the log until `catch_up`.
pub fn Telescope.add_line(edit self, line: [u8]) {
  claim if events.parse(line, duration(@mount.settle)) returns some(parsed) {
    identical(@lines.events, old @lines.events + [parsed.event])
  }

  @lines.add(line, duration(@mount.settle))
}

pub fn Telescope.skipped(self) -> Skipped? {
  @lines.unreadable?.with_more(@other_nights) else @other_nights
}

pub fn Telescope.damaged_shifts(self) -> List<Size> { @lines.damaged_shifts(@dates) }

pub spec fn Telescope.is_caught_up(self) -> Bool { @used == @lines.events.size }

// Works through the new lines, and returns the earliest time on any line that came into the night
// or left it.
pub fn Telescope.catch_up(edit self) -> Moment? {
  claim @is_caught_up() and identical(@lines, old @lines)

  // New lines settle the night afresh. Those over a day from the middle are counted as skipped.
  claim if (old self).is_caught_up() {
    @dates == old @dates and @other_nights == old @other_nights
  } else {
    @dates.are_those_of(@lines.events)
      and (@other_nights?.count else 0) == @lines.events.count(event => not @dates.has(event.at))
  }

  if @used == @lines.events.size { return none }
  dates = @lines.dates()
  @other_nights = @lines.outside(dates)
  moved = if dates == @dates {
    none
  } else {
    earliest_of(@lines.events, time => dates.has(time) != @dates.has(time))
  }

  added = earliest_of(@lines.events[@used..], time => dates.has(time))
  if moved is none { @go_on(dates) } else { @start_again(dates) }
  @used = @lines.events.size
  changed_at = try [moved, added].filter_map(time => time).min()
  flutter.update(edit @flutters, @log.readings, changed_at)
  changed_at
}

fn earliest_of(events: [Event], is_wanted: fn(Moment) -> Bool) -> Moment? {
  events.filter_map(event => if is_wanted(event.at) { event.at } else { none }).min()
}

// Adds the new events to the log, for as long as they come in order.
fn Telescope.go_on(edit self, dates: Dates) {
  proved require every event in @lines.events { dates.has(event.at) == @dates.has(event.at) }

  claim @dates == dates
  claim every event in @lines.events {
    if dates.has(event.at) { is_recorded(event, @log) }
  }

  @dates = dates
  for index in @used..@lines.events.size {
    event = @lines.events[index]
    if not dates.has(event.at) { continue }
    if not @log.accepts(event) { return @start_again(dates) }
    @apply(event)
  }
}

// A shift may be logged after the readings that it excuses, so the events are put in order and
// everything is worked out afresh.
fn Telescope.start_again(edit self, dates: Dates) {
  claim @dates == dates
  claim every event in @lines.events {
    if dates.has(event.at) { is_recorded(event, @log) }
  }

  (@used, @dates, @log, @detector) = (0, dates, Log.new(), Detector.new(@mount.tolerance))
  @history = History.new(@history.periods)
  sorted = @lines.events.sorted_by(event => (event.at, event.action is not :shift(_, _)))
  for index, event in sorted {
    invariant every earlier in sorted[..index] {
      if dates.has(earlier.at) { is_recorded(earlier, @log) }
    }

    if dates.has(event.at) { @apply(event) }
  }
}

fn Telescope.apply(edit self, event: Event) {
  proved require @dates.has(event.at) and is_on_a_line(event.at, @lines.events)

  claim is_recorded(event, @log)
  claim every earlier: Event {
    if is_recorded(earlier, old @log) { is_recorded(earlier, @log) }
  }

  count = @log.readings.size
  @log.add(event)
  reading = @log.readings.get(count) else return
  is_calm = @detector.add(reading)
  @history.add(reading, is_calm)
}

pub fn Telescope.jolts_between(self, start: Moment, end: Moment) -> [Jolt] {
  jolts.between(@detector.jolts, start, end)
}

// Returns the last fit that was made before this time. There's one as soon as there's a reading.
pub fn Telescope.fit_before(self, time: Moment) -> read Fit? {
  claim if result is some(known) { known.at < time }
  claim (result is not none) == any reading in @log.readings { reading.at < time }
  claim if result is some(known) {
    known.waves.size == @mount.gears.size
      and every gear, wave in known.waves { @has_watched(wave.turns, gear, time) }
  }

  // This follows from the claim above, but the proof of `fit_in_hindsight` needs it spelled out,
  // because `has_watched` is opaque.
  claim if result is some(known) {
    every gear, wave in known.waves { wave.turns < 3 or @has_watched(3, gear, time) }
  }

  claim if result is some(known) {
    @log.readings.last_where(reading => reading.at < time)?.pointing == known.pointing
  }

  @history.fit_before(time)
}

pub fn Telescope.latest_fit(self) -> read Fit? { @fit_before((try @log.latest) + 1us) }

// Returns the last fit before the mount's next slew, or so far, if all of the exposure's readings
// are of that fit's target.
pub fn Telescope.fit_in_hindsight(self, exposure: Exposure) -> read Fit? {
  claim if result is some(known) {
    every reading in own_readings(@log, exposure) { reading.pointing == known.pointing }
  }

  claim if result is some(known) {
    every gear, wave in known.waves { wave.turns < 3 or @has_watched_on_target(gear, exposure) }
  }

  next_slew = @log.slews.get(@log.slews.partition_point(slew => slew < exposure.end))
  known = try @fit_before(next_slew else (try @log.latest) + 1us)
  first = try @log.readings_between(exposure.start, exposure.end).first()
  if first.pointing == known.pointing { known } else { none }
}

// Whether the log's readings from before this time cover so many of the gear's periods, counting
// only those that no slew separates from the last of them.
pub spec fn Telescope.has_watched(self, turns: Int, gear: Int, time: Moment) -> Bool {
  opaque

  @mount.gears.get(gear) is some(found)
    and Duration.from_float_seconds(found.period) is some(period)
    and @log.readings.last_where(reading => reading.at < time) is some(last)
    and micros_on_target(@log.readings, last.pointing, last.at) >= turns * period.micros()
}

// Whether all of the exposure's readings are of one target, whose readings cover three of the
// gear's periods.
pub spec fn Telescope.has_watched_on_target(self, gear: Int, exposure: Exposure) -> Bool {
  opaque

  @mount.gears.get(gear) is some(found)
    and Duration.from_float_seconds(found.period) is some(period)
    and any last in @log.readings {
      micros_on_target(@log.readings, last.pointing, last.at) >= 3 * period.micros()
        and every reading in own_readings(@log, exposure) { reading.pointing == last.pointing }
    }
}
