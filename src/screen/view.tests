import zone { Zone }
import extra/tui
import ../helpers { dither, exposures, night_of, readings, start, worm }
import ../night { Night }

fn push(second: Int, from: Int) -> F64 {
  if from <= second < from + 20 { 6.0 } else { 0.0 }
}

// M0 has a bad worm, M1 and M2 share a gust, and M2 is bumped later and is still exposing.
fn sample_night() -> Night {
  night_of([
    exposures(8) + readings(0, 1600, second => 4.0 * worm(second)) + [dither(1690, 30s)],
    exposures(8) + readings(0, 1600, second => push(second, 500)),
    exposures(8)
      + [start(1600)]
      + readings(0, 1701, second => push(second, 501) + push(second, 1100)),
    [],
  ])
}

fn frame_after(keys: Str, night: Night, size: (Int, Int) = (80, 24)) -> tui.Frame {
  var app = App.new(), session = ui.Session.new(size)
  errors = List<Text?>.filled(night.telescopes.size, none)
  local = Zone.new_utc()
  session.send_keys(keys)
  session.render((edit provider) => with ui.View = edit provider {
    show(edit app, Scene { night, errors, local }, "live")
  })
}

fn screen_after(keys: Str) -> Text { frame_after(keys, sample_night()).text() }

const left = "\x1b[D"
const right = "\x1b[C"
const down = "\x1b[B"

test "the ranch page marks each exposure, and lines up the gusts" {
  expect screen_after("").lines()[..6].join("\n") == `
    Mesa  1 Ranch  2 Mount                                        live  02:28:20 UTC
    Mount   Owner   Smear now       Usable ╷02:00       ╷02:10       ╷02:20
    M0      Ann     settling           0%  ?───?────?───?───?────?───G───G────
    M1      Ann     silent 1:40       87%  ╺━━━╺━━━━W─≈─╺━━━╺━━━━╺━━━╺━━━╺━━━━
    M2      Ann     0.00" usable      75%  ╺━━━╺━━━━W─≈─╺━━━╺━━━━?─!─╺━━━╺━━━━╺━
    M3      Ann     no log yet
    `
}

test "the arrows step back through the exposures, and forward to the present" {
  expect screen_after(left).contains("looking back")
  expect screen_after(left + right).contains("looking back")
  expect screen_after(left + each(right + right, "n")) == screen_after("")
}

test "a log's bad lines are pointed out" {
  var night = sample_night()
  night.add_line(1, "oops")
  expect frame_after("", night).text().contains("*M1")
  expect frame_after(down, night).text().contains("1 line skipped, starting at line 1617")
}

test "the mount page has the fit, the neighbors' jolts and the latest sketches" {
  screen = screen_after("\r")
  expect screen.contains("worm 400s ±4.00\" after 3 turns")
  expect screen.contains("neighbors                    2                      1")
  expect screen.contains("#8 02:23") and screen.contains("1.23\" gear")
}

test "looking back shows the fit as it was then" {
  screen = screen_after("2" + left.repeat(3))
  expect screen.contains("worm 400s 2 of 3 turns watched") and screen.contains("#5 02:13")
}

test "a neighbor is shown at the same moment" {
  screen = screen_after("2" + left.repeat(5) + down)
  expect screen.contains("M1  Ann") and screen.contains("#3 02:06") and screen.contains(" wind")
}
