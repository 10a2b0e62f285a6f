// Wording that the screen and the owners' reports share.
import zone { Zone }
import ./fit { Fit, Wave, turns_to_blame }
import ./night { Verdict }
import ./ranch { Mount }
import ./telescope { Telescope }

pub fn arcseconds(value: F64) -> Text { "{value.to_fixed(2)}\"" }

pub fn minutes(tenths: Int) -> Text { "{tenths / 10}.{tenths % 10}" }

pub fn stopwatch(time: Duration) -> Text {
  "{time.seconds() / 60}:{(time.seconds() % 60).zero_pad(2)}"
}

pub fn verdict(mount: Mount, given: Verdict) -> Text {
  if given.exposure.shutter is :abandoned { return "never ended" }
  text: Text = match given.cause {
    none => if given.judgment.grade is :usable { "usable" } else { "too few readings" }
    some(:gear(index)) => "spoiled by a gear ({mount.gears[index].name})"
    some(:likely_gear(index)) => "spoiled, likely by a gear ({mount.gears[index].name})"
    some(:drift) => "spoiled by drift"
    some(:wind) => "spoiled by wind"
    some(:rough_air) => "spoiled by rough air"
    some(:too_early) => "spoiled, too early to tell why"
    some(:unexplained) => "spoiled, cause unknown"
  }

  if given.exposure.shutter is :open { "so far {text}" } else { text }
}

// A gear's size isn't given until the gear could be blamed.
pub fn wave(fitted: Wave) -> Text {
  if fitted.turns < turns_to_blame { return "{fitted.turns} of {turns_to_blame} turns watched" }
  "±{arcseconds(fitted.amplitude())} after {fitted.turns} turns"
}

fn rate(per_second: F64) -> Text {
  rounded = (per_second * 60.0).round_to(2)
  "{if rounded < 0.0 { "-" } else { "+" }}{arcseconds(rounded.abs())}"
}

pub fn drift(fit: Fit) -> Text {
  is_ra_known = fit.waves.all(fitted => fitted.turns > 0)
  ra: Text = if is_ra_known { rate(fit.ra_drift) } else { "?" }
  "RA {ra} Dec {rate(fit.dec_drift)} a minute"
}

// Returns a line for each kind of thing that's wrong in a mount's log.
pub fn warnings(telescope: Telescope, local: Zone) -> List<Text> {
  var found = List<Text>()
  if telescope.skipped() is some(skipped) { found.push(skipped.describe()) }

  damaged = telescope.damaged_shifts()
  if not damaged.is_empty() {
    shifts = damaged.size.with_noun("damaged shift", "damaged shifts")
    noun = if damaged.size == 1 { "line" } else { "lines" }
    numbers = damaged.map(number => "{number}").join(", ")
    found.push("{shifts} took the usual settling time, at {noun} {numbers}")
  }

  ends = telescope.log.camera.lone_ends
  if ends.first() is some(first) {
    which = if ends.size == 1 { "at" } else { "the first at" }
    time = local.format("%H:%M:%S", first)
    found.push("{ends.size.with_noun("end", "ends")} with no start, {which} {time}")
  }

  found
}
