// The lines of a mount's log, such as `2027-01-09T03:00:02Z guide 0.31 -0.12`.
import time
import ./ranch { Seconds, duration }

// How far a star is from its intended spot. No two points on the sky are over 180 degrees apart.
pub type Arcseconds = F64 where -648_000.0 <= it <= 648_000.0

pub type Action =
  | guide(ra: Arcseconds, dec: Arcseconds)
  | start  // of an exposure
  | end
  | shift(kind: ShiftKind, settle: Duration)

// A dither is a nudge. A slew spins the gears to a new position.
pub type ShiftKind = dither | slew

pub data Event { at: Moment, action: Action }

pub table Mistake | message: Str {
  bad_time        | "it doesn't begin with a time such as 2027-01-09T03:00:00Z"
  bad_action      | "expected guide RA DEC, start, end, dither or slew"
  bad_offset      | "RA and DEC have to be arcseconds, from -648000 to 648000"
  bad_settle      | "the time to settle has to be from 0 to 86400 seconds"
  other_night     | "its time is over a day from the middle of the log"
}

// Programs on Windows often begin a file with this.
const byte_order_mark = "\u{feff}"

fn parse_offset(word: [u8]) -> Arcseconds {
  number = word.to_float() else fail Mistake.bad_offset
  Arcseconds.of(number) else fail Mistake.bad_offset
}

fn parse_settle(word: [u8]) -> Duration {
  number = word.to_float() else fail Mistake.bad_settle
  duration(Seconds.of(number) else fail Mistake.bad_settle)
}

// Returns none for a blank line or a comment.
pub fn parse(line: [u8], usual_settle: Duration) -> Event? {
  words = (line.strip_prefix(byte_order_mark) else line).cut('#').0.words().list()
  stamp = try words.first()
  at = time.parse(stamp) else fail Mistake.bad_time
  action: Action = match words[1..] {
    ["guide", ra, dec] => :guide(parse_offset(ra), parse_offset(dec))
    ["start"] => :start
    ["end"] => :end
    ["dither"] => :shift(:dither, usual_settle)
    ["dither", seconds] => :shift(:dither, parse_settle(seconds))
    ["slew"] => :shift(:slew, usual_settle)
    ["slew", seconds] => :shift(:slew, parse_settle(seconds))
    else => fail Mistake.bad_action
  }

  Event { at, action }
}

pub fn Event.line(self) -> Text {
  action: Text = match @action {
    :guide(ra, dec) => "guide {ra} {dec}"
    :start => "start"
    :end => "end"
    :shift(kind, settle) => "{kind.name} {settle.float_seconds()}"
  }

  "{time.format(@at)} {action}"
}
