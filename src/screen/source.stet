// Keeps the night on the screen up to date, from real logs or from the demo.
import zone { Zone }
import extra/term_ui as ui
import ../demo { Player }
import ../feed { Feed }
import ../night { Night }
import ../report

const poll_interval = 1s
const demo_interval = 100ms
const demo_speeds = [20, 120, 600, 1]

// The logs are called stale once none has had an event for this long.
const stale_after = 2m

pub data Playback { player: Player, speed: Size = 0, is_paused: Bool = false }

pub type Source = logs(Feed) | demo(Playback)

// Call this in each pass of the view. It has the timers, and the keys that control the source.
pub fn Source.drive(edit self, edit night: Night) {
  match edit self {
    :logs(feed) => if ui.every("poll", poll_interval) { feed.poll(edit night) }
    :demo(playback) => {
      if ui.is_pressed(:char(' ')) { playback.is_paused = not playback.is_paused }
      if ui.is_pressed(:char('f')) { playback.speed = (playback.speed + 1) % demo_speeds.size }
      if not playback.is_paused and ui.every("play", demo_interval) {
        playback.player.advance(demo_interval * demo_speeds[playback.speed], edit night)
      }
    }
  }
}

pub fn Source.errors(self, night: Night) -> List<Text?> {
  match self {
    :logs(feed) => feed.errors
    :demo(_) => List<Text?>.filled(night.telescopes.size, none)
  }
}

pub fn Source.status(self, night: Night) -> Text {
  match self {
    :demo(playback) if playback.is_paused => "demo paused"
    :demo(playback) => "demo ×{demo_speeds[playback.speed]}"
    :logs(_) => match night.span() {
      none => "waiting for logs"
      some((_, latest)) => if Clock.now() - latest > stale_after { "logs ended" } else { "live" }
    }
  }
}

// Returns what to tell the attendant.
pub fn Source.write_reports(self, night: Night, local: Zone) -> Text {
  :logs(feed) = self else return "The demo has no folder to write reports in."
  report.save_all(feed.folder, night, feed.errors, local) catch e {
    return "Can't save the reports: {e}"
  }

  "Wrote {report.owners(night).size.with_noun("report", "reports")} in the night's folder."
}
