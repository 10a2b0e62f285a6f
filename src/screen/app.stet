// What the attendant has chosen to look at.
import zone { Zone }
import ../night { Night, Verdict }
import ../report
import ../words
import ./timeline { Timeline }

// What there is to look at. `errors` says, for each mount, why its log can't be read.
pub data Scene { night: read Night, errors: [Text?], local: read Zone }

// Returns what's wrong with a mount's log, if anything.
pub fn Scene.warnings(self, mount: Size) -> List<Text> {
  if @errors[mount] is some(error) { return ["can't read {error}"] }
  words.warnings(@night.telescopes[mount], @local)
}

const window_lengths = [5m, 15m, 30m, 1h, 2h, 4h, 8h, 16h, 24h]

pub table Page | title: Str {
  ranch        | "Ranch"
  mount        | "Mount"
  exposure     | "Exposure"
  report       | "Report"
}

pub type App {
  pub page: Page = :ranch,
  pub mount: Size = 0,
  pub is_help_open: Bool = false,
  pub notice: Text? = none,

  // The time that's being looked back at, or none while following the logs. It isn't an exposure's
  // number, so that going to a neighbor shows the same moment.
  pub readonly cursor: Moment? = none,
  zoom: Size = 2,
}

pub fn App.new() -> App { App {} }

// These stop at either end.
pub fn App.turn_page(edit self, step: Int) { @page = Page.all.get(Int(@page) + step) else @page }

pub fn App.move_to_mount(edit self, night: Night, step: Int) {
  @mount = (@mount + step).clamp(0, night.telescopes.size - 1)
}

// Chooses the first mount of another owner, going round from the last owner to the first.
pub fn App.move_to_owner(edit self, night: Night, step: Int) {
  owners = report.owners(night)
  current = owners.find(night.telescopes[@mount].mount.owner) else panic("every owner is listed")
  owner = owners[(current + step).floor_mod(owners.size)]
  @mount = night.telescopes.find_where(telescope => telescope.mount.owner == owner)
    else panic("every owner has a mount")
}

// Returns the position of the chosen mount's exposure that's at the cursor, or else its latest.
pub fn App.exposure(self, night: Night) -> Size? {
  verdicts = night.verdicts[@mount]
  last = try Size.of(verdicts.size - 1)
  cursor = @cursor else return last
  max(verdicts.partition_point(verdict => verdict.exposure.start <= cursor) - 1, 0)
}

// The same, but none while following the logs.
pub fn App.pinned_exposure(self, night: Night) -> Size? {
  if @cursor is none { none } else { @exposure(night) }
}

fn middle(verdict: Verdict) -> Moment { verdict.exposure.start + verdict.exposure.length() / 2 }

// A time can't tell apart exposures that start together, so those of no length are passed over.
pub fn App.go_to_earlier_exposure(edit self, night: Night) {
  verdicts = night.verdicts[@mount]
  index = @exposure(night) else return
  start = verdicts[index].exposure.start
  earlier = verdicts.last_where(verdict => verdict.exposure.start < start)
  @cursor = middle(earlier else verdicts[index])
}

// Going past the latest exposure follows the logs again.
pub fn App.go_to_later_exposure(edit self, night: Night) {
  verdicts = night.verdicts[@mount]
  index = @exposure(night) else return @follow_logs()
  @cursor = verdicts.get(index + 1).map(middle)
}

pub fn App.follow_logs(edit self) { @cursor = none }

pub fn App.zoom_in(edit self) { @zoom = max(@zoom - 1, 0) }
pub fn App.zoom_out(edit self) { @zoom = min(@zoom + 1, window_lengths.size - 1) }

// Returns the time to show across this many columns, or none until there's an event.
pub fn App.timeline(self, night: Night, columns: Size) -> Timeline? {
  (first, latest) = try night.span()
  length = window_lengths[@zoom]
  end = min(latest, if @cursor is some(cursor) { cursor + length / 2 } else { latest })
  Timeline { start: max(first, end - length), length, columns }
}
