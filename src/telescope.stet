// Turns the lines of one mount's log into its readings, jolts and fits.
import ./events { Event, Mistake }
import ./fit { Fit }
import ./history { History, micros_on_target }
import ./jolts { Detector, Jolt }
import ./log { Log, is_shifting }
import ./ranch { Mount, duration }

// One line with a wild date would otherwise stretch the night to reach it.
const longest_night = 24h

// How many of a log's lines couldn't be used, and what was wrong with the first.
pub data Skipped { count: Size, line_number: Size, mistake: Mistake }

pub fn Skipped.describe(self) -> Text {
  "{@count.with_noun("line", "lines")} skipped, starting at line {@line_number}: {@mistake.message}"
}

pub type Telescope {
  pub readonly mount: Mount,
  pub readonly log: Log = Log.new(),
  pub readonly skipped: Skipped? = none,
  line_count: Size = 0,

  // Every event is kept, because one that comes late means starting again. The first `used` are in
  // the log.
  events: List<Event> = [],
  used: Size = 0,

  pub readonly detector: Detector,
  history: History,
}
  // However late a shift's line came, no reading from its time is left in the log.
  claim @used <= @events.size
  claim every event in @events[..@used] {
    if event.action is :shift(_, settle) {
      every reading in @log.readings { not event.at <= reading.at <= event.at + settle }
    }
  }
  claim every event in @events[..@used] { is_recorded(event, @log) }

  // The jolts and the fits come from the log's readings and the mount's gears.
  claim identical(@detector.previous, @log.readings.last())
  claim identical(@history.readings, @log.readings)
  claim @history.periods.size == @mount.gears.size
  claim every i, gear in @mount.gears {
    Duration.from_float_seconds(gear.period) == @history.periods[i]
  }

// Whether the log has this event's shift or exposure, or else its reading or a shift to excuse it.
// No exposure runs on through an `end`.
spec fn is_recorded(event: Event, log: Log) -> Bool {
  match event.action {
    :shift(kind, settle) => any shift in log.shifts {
      shift.kind == kind and shift.start == event.at and shift.settled >= event.at + settle
    }
    :guide(ra, dec) => is_shifting(log.shifts, event.at) or any reading in log.readings {
      reading.at == event.at and identical(reading.ra, ra) and identical(reading.dec, dec)
    }
    :start => any exposure in log.exposures { exposure.start == event.at }
    :end => log.latest is some(latest) and event.at <= latest and every exposure in log.exposures {
      event.at <= exposure.start or (exposure.end <= event.at and exposure.shutter is not :open)
    }
  }
}

pub fn Telescope.new(mount: Mount) -> Telescope {
  periods = mount.gears.map(gear => duration(gear.period))
  Telescope { mount, detector: Detector.new(mount.tolerance), history: History.new(periods) }
}

// The line has no effect on the log until `catch_up`.
pub fn Telescope.add_line(edit self, line: [u8]) {
  // An event is kept, unless it's over a day from the first. Then it's reported.
  claim if events.parse(line, duration(@mount.settle)) returns some(event) {
    if (old @events).first() is some(first)
        and (event.at.micros() - first.at.micros()).abs() > 86_400_000_000 {
      identical(@events, old @events) and @skipped?.count == ((old @skipped)?.count else 0) + 1
    } else {
      identical(@events, old @events + [event])
    }
  }

  @line_count += 1
  parsed = events.parse(line, duration(@mount.settle)) catch mistake { return @skip(mistake) }
  event = parsed else return
  if @events.first() is some(first) and (event.at - first.at).abs() > longest_night {
    return @skip(:other_night)
  }

  @events.push(event)
}

fn Telescope.skip(edit self, mistake: Mistake) {
  earlier = @skipped else Skipped { count: 0, line_number: @line_count, mistake }
  @skipped = Skipped { ..earlier, count: earlier.count + 1 }
}

pub spec fn Telescope.is_caught_up(self) -> Bool { @used == @events.size }

// Works through the new lines, and returns the earliest time on any of them.
pub fn Telescope.catch_up(edit self) -> Moment? {
  claim @is_caught_up() and identical(@events, old @events)

  earliest = try @events[@used..].min_by(event => event.at)?.at
  for index in @used..@events.size {
    invariant every event in @events[..index] { is_recorded(event, @log) }

    if not @log.accepts(@events[index]) {
      @start_again()
      break
    }

    @apply(@events[index])
  }

  @used = @events.size
  earliest
}

// A shift may be logged after the readings that it excuses, so the events are put in order and
// everything is worked out afresh.
fn Telescope.start_again(edit self) {
  claim every event in @events { is_recorded(event, @log) }

  (@used, @log, @detector) = (0, Log.new(), Detector.new(@mount.tolerance))
  @history = History.new(@history.periods)
  sorted = @events.sorted_by(event => (event.at, event.action is not :shift(_, _)))
  for index, event in sorted {
    invariant every earlier in sorted[..index] { is_recorded(earlier, @log) }

    @apply(event)
  }
}

fn Telescope.apply(edit self, event: Event) {
  claim is_recorded(event, @log)
  claim every earlier: Event {
    if is_recorded(earlier, old @log) { is_recorded(earlier, @log) }
  }

  count = @log.readings.size
  @log.add(event)
  reading = @log.readings.get(count) else return
  is_calm = @detector.add(reading)
  @history.add(reading, is_calm)
}

pub fn Telescope.jolts_between(self, start: Moment, end: Moment) -> [Jolt] {
  jolts.between(@detector.jolts, start, end)
}

// Returns the last fit that was made before this time. There's one as soon as there's a reading.
pub fn Telescope.fit_before(self, time: Moment) -> read Fit? {
  claim if result is some(known) { known.at < time }
  claim (result is not none) == any reading in @log.readings { reading.at < time }
  claim if result is some(known) {
    known.waves.size == @mount.gears.size
      and every gear, wave in known.waves { @has_watched(wave.turns, gear, time) }
  }

  claim if result is some(known) {
    every gear, wave in known.waves { wave.turns < 3 or @has_watched(3, gear, time) }
  }

  @history.fit_before(time)
}

pub fn Telescope.latest_fit(self) -> read Fit? { @fit_before((try @log.latest) + 1us) }

// Whether the log's readings from before this time cover so many of the gear's periods, counting
// only those that no slew separates from the last of them.
pub spec fn Telescope.has_watched(self, turns: Int, gear: Int, time: Moment) -> Bool {
  opaque

  @mount.gears.get(gear) is some(found)
    and Duration.from_float_seconds(found.period) is some(period)
    and @log.readings.last_where(reading => reading.at < time) is some(last)
    and micros_on_target(@log.readings, last.pointing, last.at) >= turns * period.micros()
}
