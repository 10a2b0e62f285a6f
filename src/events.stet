// The lines of a mount's log, such as `2027-01-09T03:00:02Z guide 0.31 -0.12`.
import time
import ./ranch { Seconds, duration }

// How far a star is from its intended spot. No two points on the sky are over 180 degrees apart.
pub type Arcseconds = F64 where -648_000.0 <= it <= 648_000.0

pub type Action =
  | guide(ra: Arcseconds, dec: Arcseconds)
  | start  // of an exposure
  | end
  | shift(kind: ShiftKind, settle: Duration)

// A dither is a nudge. A slew spins the gears to a new position.
pub type ShiftKind = dither | slew

pub data Event { at: Moment, action: Action }

// A shift is damaged if the rest of its line can't be read.
pub data Parsed { event: Event, is_damaged: Bool = false }

pub table Mistake | message: Str {
  bad_time        | "it doesn't begin with a time such as 2027-01-09T03:00:00Z"
  bad_action      | "expected guide RA DEC, start, end, dither or slew"
  bad_offset      | "RA and DEC have to be arcseconds, from -648000 to 648000"
  other_night     | "it's over a day from the log's middle"
}

// Programs on Windows often begin a file with this.
const byte_order_mark = "\u{feff}"

fn parse_offset(word: [u8]) -> Arcseconds {
  number = word.to_float() else fail Mistake.bad_offset
  Arcseconds.of(number) else fail Mistake.bad_offset
}

// Returns none if these words aren't a number of seconds, or nothing at all.
fn parse_settle(words: [[u8]], usual: Duration) -> Duration? {
  match words {
    [] => usual
    [seconds] => duration(try Seconds.of(try seconds.to_float()))
    else => none
  }
}

// A damaged shift still moved the star, so it's never refused.
fn parse_shift(at: Moment, kind: ShiftKind, rest: [[u8]], usual_settle: Duration) -> Parsed {
  settle = parse_settle(rest, usual_settle)
  Parsed {
    event: Event { at, action: :shift(kind, settle else usual_settle) },
    is_damaged: settle is none,
  }
}

// Returns none for a blank line or a comment.
pub fn parse(line: [u8], usual_settle: Duration) -> Parsed? {
  words = (line.strip_prefix(byte_order_mark) else line).cut('#').0.words().list()
  stamp = try words.first()
  at = time.parse(stamp) else fail Mistake.bad_time
  action: Action = match words[1..] {
    ["guide", ra, dec] => :guide(parse_offset(ra), parse_offset(dec))
    ["start"] => :start
    ["end"] => :end
    ["dither", ..] => return parse_shift(at, :dither, words[2..], usual_settle)
    ["slew", ..] => return parse_shift(at, :slew, words[2..], usual_settle)
    else => fail Mistake.bad_action
  }

  Parsed { event: Event { at, action } }
}

pub fn Event.line(self) -> Text {
  action: Text = match @action {
    :guide(ra, dec) => "guide {ra} {dec}"
    :start => "start"
    :end => "end"
    :shift(kind, settle) => "{kind.name} {settle.float_seconds()}"
  }

  "{time.format(@at)} {action}"
}
