// Keeps the fits that were made of one mount through the night, so that each exposure can be
// explained by what was known then.
import ./fit { Fit, Fitter }
import ./log { Reading, is_in_order, micros_watched }

part proofs/history

// How often the fit is recorded.
const fit_interval = 20s

pub type History {
  pub readonly periods: List<Duration>,  // of the mount's gears
  fitter: Fitter? = none,
  was_calm: Bool = false,
  fits: List<Fit> = [],
  pub readonly readings: ProofOnly<List<Reading>> = proof_only([]),  // all that it was given
}
  // No fit has more turns than were watched by then, since the slew before it.
  claim every fit in @fits {
    fit.has_turns_within(@periods, micros_on_target(@readings, fit.pointing, fit.at))
  }

  // Each target has a fit from its first reading on, so an older target's is never the latest.
  claim every reading in @readings {
    any fit in @fits { fit.pointing == reading.pointing and fit.at <= reading.at }
  }
  claim every fit in @fits {
    any reading in @readings { fit.pointing == reading.pointing and fit.at == reading.at }
  }
  claim every i in 0..@fits.size {
    every j in 0..i {
      @fits[j].at <= @fits[i].at and @fits[j].pointing <= @fits[i].pointing
    }
  }

  claim is_in_order(@readings)
  claim (@fitter is none) == (@readings.size == 0)
  claim if @fitter is some(fitter) and @readings.last() is some(last) {
    fitter.periods == @periods
      and fitter.previous.pointing == last.pointing
      and fitter.previous.at <= last.at
      and (not @was_calm or identical(fitter.previous, last))
      and fitter.watched.micros() <= micros_on_target(@readings, last.pointing, fitter.previous.at)
  }

// For how long the star was watched, up to this moment, between one slew and the next.
pub spec fn micros_on_target(readings: [Reading], pointing: Int, until: Moment) -> Int {
  micros_watched(readings.filter(reading => reading.pointing == pointing and reading.at <= until))
}

pub fn History.new(periods: [Duration]) -> History {
  claim result.periods == periods and result.readings.size == 0

  History { periods }
}

// Takes the mount's next reading. Only the calm ones are fitted.
pub fn History.add(edit self, reading: Reading, is_calm: Bool) {
  proved require every earlier in @readings {
    earlier.at <= reading.at and earlier.pointing <= reading.pointing
  }

  proved require is_calm or @readings.last()?.pointing == reading.pointing

  claim identical(@readings, old @readings + [reading]) and @periods == old @periods

  proof watching_adds_time(@readings, reading)
  @readings = proof_only(@readings + [reading])
  was_calm = replace(edit @was_calm, is_calm)
  if not is_calm { return }

  is_new_fit = not (@fitter is some(current) and current.can_go_on_to(reading))
  if is_new_fit { @fitter = Fitter.new(@periods, reading) }

  edit fitter = @fitter else panic("the first reading makes a fitter")
  fitter.add(reading, was_calm and reading.follows(fitter.previous))
  is_due = @fits.last() is some(last) and reading.at - last.at >= fit_interval
  if is_new_fit or is_due { @fits.push(fitter.fit()) }
}

// Returns the last fit that was made before this time.
pub fn History.fit_before(self, time: Moment) -> read Fit? {
  claim if result is some(known) { known.at < time }
  claim if @readings.last_where(reading => reading.at < time) is some(last) {
    result is some(known)
      and known.pointing == last.pointing
      and known.has_turns_within(@periods, micros_on_target(@readings, last.pointing, last.at))
  } else {
    result is none
  }

  proof {
    if @readings.last_where(reading => reading.at < time) is some(last) {
      prove every fit in @fits {
        if fit.at <= last.at {
          micros_on_target(@readings, last.pointing, fit.at)
            <= micros_on_target(@readings, last.pointing, last.at)
        }
      } by {
        later_is_longer(@readings, last.pointing, fit.at, last.at)
      }
    }
  }

  @fits.get(@fits.partition_point(known => known.at < time) - 1)
}
