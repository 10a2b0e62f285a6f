// Turns the lines of one mount's log into its readings, jolts and fits.
import ./events { Event, Mistake }
import ./fit { Fit }
import ./history { History, micros_on_target }
import ./jolts { Detector, Jolt }
import ./log { Log }
import ./ranch { Mount, duration }

// One line with a wild date would otherwise stretch the night to reach it.
const longest_night = 24h

// How many of a log's lines couldn't be used, and what was wrong with the first.
pub data Skipped { count: Size, line_number: Size, mistake: Mistake }

pub fn Skipped.describe(self) -> Text {
  "{@count.with_noun("line", "lines")} skipped, starting at line {@line_number}: {@mistake.message}"
}

pub type Telescope {
  pub readonly mount: Mount,
  pub readonly log: Log = Log.new(),
  pub readonly skipped: Skipped? = none,
  line_count: Size = 0,

  // Every event is kept, because one that comes late means starting again. The first `used` are in
  // the log.
  events: List<Event> = [],
  used: Size = 0,

  pub readonly detector: Detector,
  history: History,
}
  // The jolts and the fits come from the log's readings and the mount's gears.
  claim identical(@detector.previous, @log.readings.last())
  claim identical(@history.readings, @log.readings)
  claim @history.periods.size == @mount.gears.size
  claim every i, gear in @mount.gears {
    Duration.from_float_seconds(gear.period) == @history.periods[i]
  }

pub fn Telescope.new(mount: Mount) -> Telescope {
  periods = mount.gears.map(gear => duration(gear.period))
  Telescope { mount, detector: Detector.new(mount.tolerance), history: History.new(periods) }
}

// The line has no effect on the log until `catch_up`.
pub fn Telescope.add_line(edit self, line: [u8]) {
  @line_count += 1
  parsed = events.parse(line, duration(@mount.settle)) catch mistake { return @skip(mistake) }
  event = parsed else return
  if @events.first() is some(first) and (event.at - first.at).abs() > longest_night {
    return @skip(:other_night)
  }

  @events.push(event)
}

fn Telescope.skip(edit self, mistake: Mistake) {
  earlier = @skipped else Skipped { count: 0, line_number: @line_count, mistake }
  @skipped = Skipped { ..earlier, count: earlier.count + 1 }
}

// Works through the new lines, and returns the earliest time on any of them.
pub fn Telescope.catch_up(edit self) -> Moment? {
  earliest = try @events[@used..].min_by(event => event.at)?.at
  for index in @used..@events.size {
    if not @log.accepts(@events[index]) {
      @start_again()
      break
    }

    @apply(@events[index])
  }

  @used = @events.size
  earliest
}

// A shift may be logged after the readings that it excuses, so the events are put in order and
// everything is worked out afresh.
fn Telescope.start_again(edit self) {
  (@log, @detector) = (Log.new(), Detector.new(@mount.tolerance))
  @history = History.new(@history.periods)
  for event in @events.sorted_by(event => (event.at, event.action is not :shift(_, _))) {
    @apply(event)
  }
}

fn Telescope.apply(edit self, event: Event) {
  count = @log.readings.size
  @log.add(event)
  reading = @log.readings.get(count) else return
  is_calm = @detector.add(reading)
  @history.add(reading, is_calm)
}

pub fn Telescope.jolts_between(self, start: Moment, end: Moment) -> [Jolt] {
  jolts.between(@detector.jolts, start, end)
}

// Returns the last fit that was made before this time. There's one as soon as there's a reading.
pub fn Telescope.fit_before(self, time: Moment) -> read Fit? {
  claim if result is some(known) { known.at < time }
  claim (result is not none) == any reading in @log.readings { reading.at < time }
  claim if result is some(known) {
    known.waves.size == @mount.gears.size
      and every gear, wave in known.waves { @has_watched(wave.turns, gear, time) }
  }

  @history.fit_before(time)
}

// Whether the log's readings from before this time cover so many of the gear's periods, counting
// only those that no slew separates from the last of them.
pub spec fn Telescope.has_watched(self, turns: Int, gear: Int, time: Moment) -> Bool {
  @mount.gears.get(gear) is some(found)
    and Duration.from_float_seconds(found.period) is some(period)
    and @log.readings.last_where(reading => reading.at < time) is some(last)
    and micros_on_target(@log.readings, last.pointing, last.at) >= turns * period.micros()
}
