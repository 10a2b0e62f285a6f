// Where the time went while a mount's shutter was open.
import ./night { Verdict }

// What an owner may be told cost the most.
pub type Fault = gears | alignment | weather | unexplained

pub table Outcome | title: Str            | fault: Fault? {
  usable          | "Usable"              | none
  gears           | "Gears"               | :gears
  alignment       | "Alignment (drift)"   | :alignment
  wind            | "Weather (wind)"      | :weather
  rough_air       | "Weather (rough air)" | :weather
  unexplained     | "Unexplained"         | :unexplained
  shifting        | "Shifts and settling" | none
  unjudged        | "Not judged"          | none
}

const outcome_count = Outcome.all.size

pub fn Outcome.is_fault(self) -> Bool { @fault is not none }

claim not Outcome.shifting.is_fault()

// Returns what became of an exposure, going by its readings so far.
pub fn outlook(verdict: Verdict) -> Outcome {
  if verdict.exposure.shutter is :abandoned { return :unjudged }
  match verdict.cause {
    none => if verdict.judgment.grade is :usable { :usable } else { :unjudged }
    some(:gear(_) | :likely_gear(_)) => :gears
    some(:drift) => :alignment
    some(:wind) => :wind
    some(:rough_air) => :rough_air
    some(:too_early | :unexplained) => :unexplained
  }
}

// An exposure doesn't count either way until it has ended.
pub fn outcome_of(verdict: Verdict) -> Outcome {
  claim (result is :usable)
    == (verdict.exposure.shutter is :closed
      and verdict.judgment.grade is :usable
      and verdict.cause is none)
  claim result is not :shifting

  // No fault is charged with an exposure that it wasn't blamed for.
  spec is_closed = verdict.exposure.shutter is :closed
  claim (result is :gears) == (is_closed and verdict.cause is some(:gear(_) | :likely_gear(_)))
  claim (result is :alignment) == (is_closed and verdict.cause is some(:drift))
  claim (result is :wind) == (is_closed and verdict.cause is some(:wind))
  claim (result is :rough_air) == (is_closed and verdict.cause is some(:rough_air))
  claim result.is_fault() == (is_closed and verdict.cause is not none)

  if verdict.exposure.shutter is :open { :unjudged } else { outlook(verdict) }
}

// The microseconds of each outcome.
pub type Breakdown { times: [Int; outcome_count] }
  claim every time in @times { time >= 0 }

pub fn Breakdown.time(self, outcome: Outcome) -> Int { @times[Int(outcome)] }

pub fn Breakdown.total(self) -> Int { @times.sum() }

pub fn Breakdown.of(verdicts: [Verdict]) -> Breakdown {
  // Each exposure's time is counted once, and its shifts are never counted as anything else.
  claim result.times.sum() == verdicts.sum(verdict => verdict.exposure.length().micros())
  claim result.time(:shifting) == verdicts.sum(verdict => verdict.judgment.shifting.micros())

  // The rest of it goes to its own outcome.
  claim every outcome: Outcome {
    outcome is :shifting
      or result.time(outcome) == verdicts.sum(verdict => {
        tracked = verdict.exposure.length().micros() - verdict.judgment.shifting.micros()
        if outcome_of(verdict) == outcome { tracked } else { 0 }
      })
  }

  var times = [0; outcome_count]
  for verdict in verdicts {
    shifting = verdict.judgment.shifting.micros()
    times[Int(Outcome.shifting)] += shifting
    times[Int(outcome_of(verdict))] += verdict.exposure.length().micros() - shifting
  }

  Breakdown { times }
}

fn Breakdown.cost(self, fault: Fault) -> Int {
  Outcome.all.sum(outcome => if outcome.fault == fault { @time(outcome) } else { 0 })
}

// Returns the first of the faults that cost the most, or none if none cost anything.
pub fn Breakdown.worst_fault(self) -> Fault? {
  Fault.all.filter(fault => @cost(fault) > 0).max_by(fault => @cost(fault))
}

fn to_tenths(micros: Int) -> Int { (micros + 3_000_000) / 6_000_000 }

// Returns each outcome's time in tenths of a minute. It's the running total that's rounded, so that
// the figures which an owner sees still add up.
pub fn Breakdown.tenths(self) -> List<(Outcome, Int)> {
  claim result.map(row => row.0) == Outcome.all

  // They add up to the whole time, to the nearest tenth.
  claim (result.sum(row => row.1) * 6_000_000 - @times.sum()).abs() <= 3_000_000

  // Each is less than a tenth from its true time, so what cost nothing is shown as nothing.
  claim every row in result { (row.1 * 6_000_000 - @time(row.0)).abs() < 6_000_000 }

  var rows = List<(Outcome, Int)>(), total = 0
  for outcome in Outcome.all {
    rows.push((outcome, to_tenths(total + @time(outcome)) - to_tenths(total)))
    total += @time(outcome)
  }

  rows
}
