// Counts the complete turns of a gear that have been watched.

// A turn is only complete if the star was seen in each of this many equal parts of it.
const sector_count = 4

// `turn` is the latest of the `visits` turns in which the star was seen in this part.
type Sector { turn: Int = -1, visits: Size = 0 }

pub type Turns {
  pub readonly period: Duration,
  pub readonly first: Moment,
  pub readonly last: Moment,
  pub readonly watched: Duration = 0s,
  sectors: [Sector; sector_count] = [Sector {}; sector_count],
} where period > 0s
  claim 0s <= @watched <= @last - @first

pub fn Turns.new(period: Duration, at: Moment) -> Turns {
  require period > 0s

  claim result.period == period and result.first == at and result.last == at
  claim result.watched == 0s

  Turns { period, first: at, last: at }
}

// `is_unbroken` says whether the star has been watched since the last call.
pub fn Turns.see(edit self, at: Moment, is_unbroken: Bool) {
  require at >= @last

  claim @period == old @period and @first == old @first and @last == at
  claim @watched == old @watched + if is_unbroken { at - old @last } else { 0s }

  if is_unbroken { @watched += at - @last }
  @last = at
  position = (at - @first) * sector_count / @period
  edit sector = @sectors[position % sector_count]
  if sector.turn != position / sector_count {
    sector = Sector { turn: position / sector_count, visits: sector.visits + 1 }
  }
}

// The gaps that dithers leave in one turn can be made up in others.
pub fn Turns.complete(self) -> Int {
  // No turn is counted before the gear has had the time to make it, with the star being watched.
  claim result * @period.micros() <= @watched.micros() <= (@last - @first).micros()

  var turns = @watched / @period
  for sector in @sectors { turns = min(turns, sector.visits) }
  turns
}
