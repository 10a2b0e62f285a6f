// What the tests build logs from. Their times are seconds into a night.
import ./events { Event }
import ./log { Log }

pub fn at(second: Int) -> Moment { Moment.from_seconds(1_799_460_000 + second) }

pub fn guide(second: Int, ra: F64 = 0.0, dec: F64 = 0.0) -> Event {
  Event { at: at(second), action: :guide(ra, dec) }
}

pub fn start(second: Int) -> Event { Event { at: at(second), action: :start } }
pub fn end(second: Int) -> Event { Event { at: at(second), action: :end } }

pub fn dither(second: Int, settle: Duration) -> Event {
  Event { at: at(second), action: :shift(:dither, settle) }
}

pub fn slew(second: Int, settle: Duration) -> Event {
  Event { at: at(second), action: :shift(:slew, settle) }
}

pub fn log_of(events: [Event]) -> Log {
  var log = Log.new()
  for event in events.sorted_by(event => (event.at, event.action is not :shift(_, _))) {
    log.add(event)
  }

  log
}
