// Makes a mount's exposures out of the `start` and `end` lines in its log.
//
// When one exposure ends as the next begins, the `start` may be written before the `end`. Such a
// tie is read as it's written, until there's a reason to take its `end` first.
import ./events { Event }

// An exposure is abandoned if the next one starts before it has ended.
pub type Shutter = open | closed | abandoned

// While the shutter is open, `end` is the time of the log's latest event.
pub data Exposure { start: Moment, end: Moment, shutter: Shutter } where start <= end

pub fn Exposure.length(self) -> Duration { @end - @start }

pub type Camera {
  pub readonly exposures: List<Exposure> = [],
  pub readonly lone_ends: List<Moment> = [],  // the times of the ends that ended no exposure

  // How many of the last exposures are pairs, which are ties that came while none was open. They
  // have no length unless an `end` comes next. The last may be open, and yet to show if it's a tie.
  pairs: Size = 0,
}
  // No moment is in two exposures.
  claim every i in 0..@exposures.size {
    every j in 0..i { @exposures[j].end <= @exposures[i].start }
  }

  // Only the last can be open, and only the next one's `start` abandons one.
  claim every i in 0..@exposures.size - 1 { @exposures[i].shutter is not :open }
  claim every i, exposure in @exposures {
    if exposure.shutter is :abandoned {
      i + 1 < @exposures.size - @pairs and exposure.end == @exposures[i + 1].start
    }
  }

  claim @pairs <= @exposures.size
  claim every pair in @exposures[@exposures.size - @pairs..] {
    pair.shutter is :open or pair.end == pair.start
  }

pub fn Camera.new() -> Camera { Camera {} }

fn Camera.is_open(self) -> Bool { @exposures.last()?.shutter == :open }

// Takes the log's next event.
pub fn Camera.add(edit self, event: Event) {
  proved require every exposure in @exposures { exposure.end <= event.at }

  claim @is_after(old self, event)

  // What an `end` has ended stays ended.
  claim if event.action is :end { @is_cut_at(event.at) }
  claim every time: Moment {
    if time <= event.at and (old self).is_cut_at(time) { @is_cut_at(time) }
  }

  match event.action {
    :start => @add_start(event.at)
    :end => @add_end(event.at)
    :guide(_, _) | :shift(_, _) => @run_on(event.at)
  }
}

fn Camera.run_on(edit self, at: Moment) {
  proved require every exposure in @exposures { exposure.end <= at }

  if edit @exposures.last() is some(last) and last.shutter is :open {
    last = Exposure { ..last, end: at }
  }
}

fn Camera.add_start(edit self, at: Moment) {
  proved require every exposure in @exposures { exposure.end <= at }

  if edit @exposures.last() is some(last) and last.shutter is :open {
    last = Exposure { ..last, end: at, shutter: :abandoned }
    @pairs = 0
  } else {
    @pairs += 1
  }

  @exposures.push(opened_at(at))
}

fn Camera.add_end(edit self, at: Moment) {
  proved require every exposure in @exposures { exposure.end <= at }

  claim @is_after_end(old self, at)

  // This `end` makes a tie, whose `start` seemed to abandon an exposure.
  is_tie = @is_open() and @exposures.last()?.start == at
  if is_tie and @exposures.get(@exposures.size - 2)?.shutter == :abandoned {
    return take_ends_first(edit @exposures, edit @lone_ends, 1)
  }

  // This `end` follows pairs, so the last of them left an exposure open.
  if @pairs > 0 and not @is_open() { take_ends_first(edit @exposures, edit @lone_ends, @pairs) }

  close(edit @exposures, edit @lone_ends, at)
  if not is_tie { @pairs = 0 }
}

fn opened_at(at: Moment) -> Exposure { Exposure { start: at, end: at, shutter: :open } }

// Ends the last exposure, or notes a lone `end` if there's none that's waiting for one.
fn close(edit exposures: List<Exposure>, edit lone_ends: List<Moment>, at: Moment) {
  if edit exposures.last() is some(last) and last.shutter is not :closed {
    last = Exposure { ..last, end: at, shutter: :closed }
  } else {
    lone_ends.push(at)
  }
}

// The last `count` exposures each began with a tie. This reads them again with each `end` first.
fn take_ends_first(edit exposures: List<Exposure>, edit lone_ends: List<Moment>, count: Size) {
  proved require 1 <= count <= exposures.size

  // The first tie's `end` ends the exposure before it, or else is a lone one.
  spec first = (old exposures).size - count
  spec is_lone = first == 0 or (old exposures)[first - 1].shutter is :closed
  spec noted = if is_lone { old lone_ends + [(old exposures)[first].start] } else { old lone_ends }
  spec kept = if is_lone { first } else { first - 1 }
  claim exposures.size == (old exposures).size and lone_ends == noted
  claim are_back_to_back(exposures, old exposures, kept)

  for done, tie in exposures.split_off(exposures.size - count) {
    invariant if done == 0 {
      exposures == (old exposures)[..first] and lone_ends == old lone_ends
    } else {
      are_back_to_back(exposures, old exposures, kept) and lone_ends == noted
    }

    close(edit exposures, edit lone_ends, tie.start)
    exposures.push(opened_at(tie.start))
  }
}

// Whether, after the first `kept`, each exposure ends as the next begins, and the last is open.
spec fn are_back_to_back(exposures: [Exposure], before: [Exposure], kept: Int) -> Bool {
  exposures.size <= before.size and every i, now in exposures {
    if i < kept {
      now == before[i]
    } else if i == exposures.size - 1 {
      now.start == before[i].start and now.end == now.start and now.shutter is :open
    } else {
      now.start == before[i].start and now.end == before[i + 1].start and now.shutter is :closed
    }
  }
}

// Whether no exposure runs on through this time, and no pair's can come to.
pub spec fn Camera.is_cut_at(self, time: Moment) -> Bool {
  every i, exposure in @exposures {
    time <= exposure.start
      or (exposure.end <= time
        and exposure.shutter is not :open
        and (i < @exposures.size - @pairs
          or @exposures.get(i + 1) is some(next) and next.start <= time))
  }
}

// Whether this is exactly what the event makes of `before`. Each `start` opens an exposure, which
// runs until the next `start` or `end`.
pub spec fn Camera.is_after(self, before: Camera, event: Event) -> Bool {
  match event.action {
    :start => @exposures.size == before.exposures.size + 1
      and @has_run_on(before, event.at, :abandoned)
      and @exposures.last() == Exposure { start: event.at, end: event.at, shutter: :open }
      and @pairs == if before.is_shut() { before.pairs + 1 } else { 0 }
    :end => @is_after_end(before, event.at)
    :guide(_, _) | :shift(_, _) => @exposures.size == before.exposures.size
      and @has_run_on(before, event.at, :open)
      and @pairs == before.pairs
  }
}

spec fn Camera.is_shut(self) -> Bool {
  every exposure in @exposures { exposure.shutter is not :open }
}

// Whether an exposure that was open now runs to this time, with this shutter, and no other
// exposure or lone `end` has changed.
spec fn Camera.has_run_on(self, before: Camera, at: Moment, shutter: Shutter) -> Bool {
  @lone_ends == before.lone_ends and every i, was in before.exposures {
    @exposures.get(i) is some(now)
      and if was.shutter is :open {
        now.start == was.start and now.end == at and now.shutter == shutter
      } else {
        now == was
      }
  }
}

spec fn Camera.is_after_end(self, before: Camera, at: Moment) -> Bool {
  if @exposures.size != before.exposures.size { return false }
  if not before.is_shut() { return @is_after_end_while_open(before, at) }
  if before.pairs > 0 { return @is_after_end_of_pairs(before, at) }
  @pairs == 0 and @exposures == before.exposures and @lone_ends == before.lone_ends + [at]
}

// The `end` closes the open exposure, unless that has just abandoned another, which it closes
// instead.
spec fn Camera.is_after_end_while_open(self, before: Camera, at: Moment) -> Bool {
  require @exposures.size == before.exposures.size > 0

  last = before.exposures.size - 1
  is_tie = before.exposures[last].start == at
  if @pairs != (if is_tie { before.pairs } else { 0 }) { return false }
  if is_tie and last >= 1 and before.exposures[last - 1].shutter is :abandoned {
    @lone_ends == before.lone_ends and every i, was in before.exposures {
      @exposures[i] == if i == last - 1 { Exposure { ..was, shutter: :closed } } else { was }
    }
  } else {
    @has_run_on(before, at, :closed)
  }
}

// Each pair's exposure runs until the next one begins, and the first pair's `end` is a lone one.
spec fn Camera.is_after_end_of_pairs(self, before: Camera, at: Moment) -> Bool {
  require @exposures.size == before.exposures.size >= before.pairs > 0

  first = before.exposures.size - before.pairs
  @pairs == 0
    and @lone_ends == before.lone_ends + [before.exposures[first].start]
    and @exposures[..first] == before.exposures[..first]
    and every i in first..@exposures.size {
      @exposures[i].start == before.exposures[i].start
        and @exposures[i].end == (before.exposures.get(i + 1)?.start else at)
        and @exposures[i].shutter is :closed
    }
}
