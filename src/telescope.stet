// Turns the lines of one mount's log into its readings, jolts and fits.
import ./events { Event, Mistake }
import ./fit { Fit, Fitter }
import ./jolts { Detector, Jolt }
import ./log { Log, Reading }
import ./ranch { Mount, duration }

// How often the fit is recorded, so that each exposure can be explained by what was known then.
const fit_interval = 20s

// One line with a wild date would otherwise stretch the night to reach it.
const longest_night = 24h

// How many of a log's lines couldn't be used, and what was wrong with the first.
pub data Skipped { count: Size, line_number: Size, mistake: Mistake }

pub fn Skipped.describe(self) -> Text {
  "{@count.with_noun("line", "lines")} skipped, starting at line {@line_number}: {@mistake.message}"
}

pub type Telescope {
  pub readonly mount: Mount,
  pub readonly log: Log = Log.new(),
  pub readonly skipped: Skipped? = none,
  line_count: Size = 0,

  // Every event is kept, because one that comes late means starting again. The first `used` are in
  // the log.
  events: List<Event> = [],
  used: Size = 0,

  pub readonly detector: Detector,
  fitter: Fitter? = none,
  was_calm: Bool = false,
  fits: List<Fit> = [],
}

pub fn Telescope.new(mount: Mount) -> Telescope {
  Telescope { mount, detector: Detector.new(mount.tolerance) }
}

// The line has no effect on the log until `catch_up`.
pub fn Telescope.add_line(edit self, line: [u8]) {
  @line_count += 1
  parsed = events.parse(line, duration(@mount.settle)) catch mistake { return @skip(mistake) }
  event = parsed else return
  if @events.first() is some(first) and (event.at - first.at).abs() > longest_night {
    return @skip(:other_night)
  }

  @events.push(event)
}

fn Telescope.skip(edit self, mistake: Mistake) {
  earlier = @skipped else Skipped { count: 0, line_number: @line_count, mistake }
  @skipped = Skipped { ..earlier, count: earlier.count + 1 }
}

// Works through the new lines, and returns the earliest time on any of them.
pub fn Telescope.catch_up(edit self) -> Moment? {
  earliest = try @events[@used..].min_by(event => event.at)?.at
  for index in @used..@events.size {
    if not @log.accepts(@events[index]) {
      @start_again()
      break
    }

    @apply(@events[index])
  }

  @used = @events.size
  earliest
}

// A shift may be logged after the readings that it excuses, so the events are put in order and
// everything is worked out afresh.
fn Telescope.start_again(edit self) {
  (@log, @detector, @fitter, @fits) = (Log.new(), Detector.new(@mount.tolerance), none, [])
  for event in @events.sorted_by(event => (event.at, event.action is not :shift(_, _))) {
    @apply(event)
  }
}

fn Telescope.apply(edit self, event: Event) {
  count = @log.readings.size
  @log.add(event)
  reading = @log.readings.get(count) else return
  is_calm = @detector.add(reading)
  if is_calm { @add_to_fit(reading) }
  @was_calm = is_calm
}

fn Telescope.add_to_fit(edit self, reading: Reading) {
  is_new_fit = not (@fitter is some(current) and current.can_go_on_to(reading))
  if is_new_fit {
    @fitter = Fitter.new(@mount.gears.map(gear => duration(gear.period)), reading)
  }

  edit fitter = @fitter else panic("the first reading makes a fitter")
  fitter.add(reading, @was_calm and reading.follows(fitter.previous))
  is_due = @fits.last() is some(last) and reading.at - last.at >= fit_interval
  if is_new_fit or is_due { @fits.push(fitter.fit()) }
}

pub fn Telescope.jolts_between(self, start: Moment, end: Moment) -> [Jolt] {
  jolts.between(@detector.jolts, start, end)
}

// Returns the last fit that was made before this time. There's one as soon as there's a reading.
pub fn Telescope.fit_before(self, time: Moment) -> read Fit? {
  claim if result is some(known) { known.at < time }

  @fits.get(@fits.partition_point(known => known.at < time) - 1)
}
