// Keeps the fits that were made of one mount through the night, so that each exposure can be
// explained by what was known then.
import ./fit { Fit, Fitter }
import ./log { Reading }

// How often the fit is recorded.
const fit_interval = 20s

pub type History {
  pub readonly periods: List<Duration>,  // of the mount's gears
  fitter: Fitter? = none,
  was_calm: Bool = false,
  fits: List<Fit> = [],
}

pub fn History.new(periods: [Duration]) -> History { History { periods } }

// Takes the mount's next reading. Only the calm ones are fitted.
pub fn History.add(edit self, reading: Reading, is_calm: Bool) {
  was_calm = replace(edit @was_calm, is_calm)
  if not is_calm { return }

  is_new_fit = not (@fitter is some(current) and current.can_go_on_to(reading))
  if is_new_fit { @fitter = Fitter.new(@periods, reading) }

  edit fitter = @fitter else panic("the first reading makes a fitter")
  fitter.add(reading, was_calm and reading.follows(fitter.previous))
  is_due = @fits.last() is some(last) and reading.at - last.at >= fit_interval
  if is_new_fit or is_due { @fits.push(fitter.fit()) }
}

// Returns the last fit that was made before this time.
pub fn History.fit_before(self, time: Moment) -> read Fit? {
  claim if result is some(known) { known.at < time }

  @fits.get(@fits.partition_point(known => known.at < time) - 1)
}
