// The lines of one mount's log as they were written, and which of them belong to its night.
import ./events { Event, Mistake, Parsed }

// A line with a wild date would otherwise stretch the night to reach it.
const reach_of_a_night = 24h

// How many of a log's lines couldn't be used, and what was wrong with the first.
pub data Skipped { count: Size, line_number: Size, mistake: Mistake }

pub fn Skipped.describe(self) -> Text {
  "{@count.with_noun("line", "lines")} skipped, starting at line {@line_number}: {@mistake.message}"
}

pub fn Skipped.with_more(self, more: Skipped?) -> Skipped {
  other = more else return self
  first = if @line_number < other.line_number { self } else { other }
  Skipped { ..first, count: @count + other.count }
}

pub type Lines {
  pub readonly events: List<Event> = [],  // of every readable line, whatever its date
  pub readonly unreadable: Skipped? = none,
  others: List<Size> = [],   // for each line that has no event, how many events came before it
  damaged: List<Size> = [],  // positions in `events`
  span: (Moment, Moment)? = none,
}
  claim every event in @events { @span is some((first, last)) and first <= event.at <= last }
  claim (@span is none) == (@events.size == 0)

pub fn Lines.new() -> Lines { Lines {} }

pub fn Lines.add(edit self, line: [u8], usual_settle: Duration) {
  claim if events.parse(line, usual_settle) returns some(parsed) {
    identical(@events, old @events + [parsed.event])
  } else {
    identical(@events, old @events)
  }

  found = events.parse(line, usual_settle) catch mistake {
    line_number = @events.size + @others.size + 1
    @unreadable = Skipped { count: 1, line_number, mistake }.with_more(@unreadable)
    none
  }

  Parsed { event, is_damaged } = found else return @others.push(@events.size)
  if is_damaged { @damaged.push(@events.size) }
  (first, last) = @span else (event.at, event.at)
  @span = (min(first, event.at), max(last, event.at))
  @events.push(event)
}

fn Lines.number_of(self, event: Size) -> Size {
  event + @others.partition_point(before => before <= event) + 1
}

// Whether this is the middle one of the events' times, or the earlier if there are two.
spec fn is_middle(time: Moment, events: [Event]) -> Bool {
  2 * events.count(event => event.at < time) < events.size
    and 2 * events.count(event => event.at <= time) >= events.size
}

// Which lines belong to the night. With no middle time to go by, they all do.
pub data Dates { middle: Moment? = none }

pub fn Dates.has(self, time: Moment) -> Bool {
  not (@middle is some(middle) and (time - middle).abs() > reach_of_a_night)
}

// Whether these dates have exactly the events that are within a day of the middle time.
pub spec fn Dates.are_those_of(self, events: [Event]) -> Bool {
  every middle: Moment {
    if is_middle(middle, events) {
      every event in events {
        @has(event.at) == ((event.at.micros() - middle.micros()).abs() <= 86_400_000_000)
      }
    }
  }
}

pub fn Lines.dates(self) -> Dates {
  claim result.are_those_of(@events)

  // If most of the lines were written in one day, no other line can cost the log any of them.
  claim every from: Moment {
    if 2 * @events.count(event => from <= event.at <= from + 24h) > @events.size {
      every event in @events {
        if from <= event.at <= from + 24h { result.has(event.at) }
      }
    }
  }

  // Nearly every log fits in a day, and `watch` then needn't sort it again each second.
  (first, last) = @span else return Dates {}
  if last - first <= reach_of_a_night { return Dates {} }
  Dates { middle: middle_time(@events) }
}

fn middle_time(events: [Event]) -> Moment {
  require events.size > 0

  claim is_middle(result, events)

  events.sorted_by(event => event.at)[(events.size - 1) / 2].at
}

pub fn Lines.outside(self, dates: Dates) -> Skipped? {
  claim (result?.count else 0) == @events.count(event => not dates.has(event.at))

  if dates.middle is none { return none }
  first = try @events.find_where(event => not dates.has(event.at))
  count = @events.count(event => not dates.has(event.at))
  Skipped { count, line_number: @number_of(first), mistake: :other_night }
}

// Returns the line numbers of the damaged shifts on these dates.
pub fn Lines.damaged_shifts(self, dates: Dates) -> List<Size> {
  @damaged.filter(event => dates.has(@events[event].at)).map(event => @number_of(event))
}
