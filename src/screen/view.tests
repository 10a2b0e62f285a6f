import zone { Zone }
import extra/tui
import ../demo
import ../events { Event }
import ../helpers {
  at, dither, end, exposures, night_of, ranch_of, ranch_with, readings, shake, start, worm_wave,
}
import ../night { Night }
import ../ranch { Gear }

fn push(second: Int, from: Int) -> F64 {
  if from <= second < from + 20 { 6.0 } else { 0.0 }
}

// M0 has a bad worm, M1 and M2 share a gust, and M2 is bumped later and is still exposing.
fn sample_night() -> Night {
  night_of([
    exposures(8) + readings(0, 1600, second => 4.0 * worm_wave(second)) + [dither(1690, 30s)],
    exposures(8) + readings(0, 1600, second => push(second, 500)),
    exposures(8)
      + [start(1600)]
      + readings(0, 1701, second => push(second, 501) + push(second, 1100)),
    [],
  ])
}

fn frame_after(keys: Str, night: Night, size: (Int, Int) = (80, 24)) -> tui.Frame {
  var app = App.new(), session = ui.Session.new(size)
  errors = List<Text?>.filled(night.telescopes.size, none)
  local = Zone.new_utc()
  session.send_keys(keys)
  session.render((edit provider) => with ui.View = edit provider {
    show(edit app, Scene { night, errors, local }, "live")
  })
}

fn screen_after(keys: Str) -> Text { frame_after(keys, sample_night()).text() }

const left = "\x1b[D"
const right = "\x1b[C"
const down = "\x1b[B"

test "the ranch page marks each exposure, and lines up the gusts" {
  expect screen_after("").lines()[..6].join("\n") == `
    Mesa  1 Ranch  2 Mount  3 Exposure  4 Report                  live  02:28:20 UTC
    Mount   Owner   Smear now       Usable ╷02:00       ╷02:10       ╷02:20
    M0      Ann     settling           0%  G───G────G───G───G────G───G───G────
    M1      Ann     silent 1:40       87%  ╺━━━╺━━━━W─≈─╺━━━╺━━━━╺━━━╺━━━╺━━━━
    M2      Ann     0.00" usable      75%  ╺━━━╺━━━━W─≈─╺━━━╺━━━━?─!─╺━━━╺━━━━╺━
    M3      Ann     no log yet
    `
}

test "a jolt is marked and plotted as the mount's own until a neighbor shares a kick" {
  shaking =
    readings(0, 600, second => if 100 <= second < 500 { 8.0 * F64(second % 3) } else { 0.0 })
  night = night_of([shaking, readings(0, 600, second => push(second, 400))])
  rows = frame_after("", night).text().lines().map(row => row.char_list())
  (own, gust) = (rows[2].find('!'), rows[2].find('≈'))
  expect own is some(first) and gust is some(second) and first < second
  expect rows[3].find('≈') == gust and not rows[3].has('!')

  // This row goes through the middle of the plot of RA.
  styles = [false, true].map(is_gust => palette.jolt_mark(is_gust).1)
  runs = frame_after("2", night).runs()[4]
  expect runs.map(run => run.style).filter(style => styles.has(style)) == styles
}

test "the arrows step back through the exposures, and forward to the present" {
  expect screen_after(left).contains("looking back")
  expect screen_after(left + right).contains("looking back")
  expect screen_after(left + each(right + right, "n")) == screen_after("")
}

test "a log's bad lines are pointed out" {
  var night = sample_night()
  night.add_line(1, "oops")
  expect frame_after("", night).text().contains("*M1")
  expect frame_after(down, night).text().contains("1 line skipped, starting at line 1617")
}

test "each kind of warning marks the mount, and has a line of its own" {
  var night = sample_night()
  night.add_line(0, "{at(1700)} dither 10s")
  night.refresh()
  expect frame_after("", night).text().contains("*M0")

  night.add_line(0, "oops")
  night.add_line(0, end(1700).line())
  night.refresh()
  screen = frame_after(each("1", "2", "3"), night).text()
  expect screen.contains("\n1 damaged shift took the usual settling time, at line 1618\n")
  expect screen.contains("\n1 line skipped, starting at line 1619")
  expect screen.contains("\n1 end with no start, at 02:28:20\n")
}

test "the mount page has the fit, the neighbors' jolts and the latest sketches" {
  screen = screen_after("\r")
  expect screen.contains("worm 400s ±4.00\" after 3 turns")
  expect screen.contains("neighbors                      2                     1")
  expect screen.contains("#8 02:23") and screen.contains("1.22\" gear")
}

test "looking back shows the fit as it was then" {
  screen = screen_after("2" + left.repeat(3))
  expect screen.contains("worm 400s 2 of 3 turns watched") and screen.contains("#5 02:13")
}

test "an exposure's fit isn't one from just after its end" {
  expect screen_after("2" + left.repeat(2)).contains("worm 400s 2 of 3 turns watched")
}

test "an exposure's sketch and its page show nothing from before or after it" {
  events = [start(100), end(200)] + readings(100, 200, worm_wave)
  (calm, wild) = (
    night_of([events + readings(90, 100, _ => 0.0) + readings(200, 210, _ => 0.0)]),
    night_of([events + readings(90, 100, _ => 0.9) + readings(200, 210, _ => -9.0)]),
  )

  expect frame_after("3", wild).text() == frame_after("3", calm).text()
  expect cards(wild) == cards(calm) and cards(calm).contains("#1 02:01")
}

// Returns the part of the mount page that has the sketches.
fn cards(night: Night) -> Text {
  lines = frame_after("2", night).text().lines()
  lines.last_items(9)
    .map(line => Text.from_chars(line.char_list()[min(38, line.char_count())..]))
    .join("\n")
}

test "a neighbor is shown at the same moment" {
  screen = screen_after("2" + left.repeat(5) + down)
  expect screen.contains("M1  Ann") and screen.contains("#3 02:06") and screen.contains(" wind")
}

test "the exposure page takes the smear apart" {
  geared = screen_after("\r\r")
  expect geared.contains("#8 from 02:23:20 for 3:20") and geared.contains("by a gear (worm)")
  expect geared.contains("Gear 100%") and geared.contains("Drift 0%") and geared.contains("Wind 0%")

  windy = screen_after("3" + left.repeat(5) + down)
  expect windy.contains("spoiled by wind") and windy.contains("Wind 100%")
}

test "the exposure page gives a gear no share before its third turn" {
  screen = screen_after("3" + left.repeat(3))
  expect screen.contains("likely by a gear") and screen.contains("Unsure 100%")
  expect screen.contains("Gear 0%")

  short = night_of([exposures(5) + readings(0, 1000, second => 4.0 * worm_wave(second))])
  early = frame_after("3", short).text()
  expect early.contains("too early to tell") and early.contains("Unsure 100%")
  expect early.contains("Gear 0%")
}

test "an open exposure's verdict is marked as provisional" {
  expect screen_after("3" + down + down).contains("so far usable")
}

test "every page can be drawn at any size, for any mount" {
  night = sample_night()
  for size in [(0, 0), (1, 1), (12, 5), (45, 12), (250, 70)] {
    for page in ["1", "2", "3", "4", "?"] {
      expect frame_after(page + (down + left + "-").repeat(4), night, size).rows == size.1
      expect frame_after(page + down + left + "+", night_of([[]]), size).rows == size.1
    }
  }
}

test "the report page goes round the owners" {
  night = Night.new(demo.ranch(3))
  for (keys, owner) in [("4", "Ada"), ("4" + right, "Bruno"), ("4" + left, "Chiyo")] {
    expect frame_after(keys, night).text().contains("the night's breakdown for {owner}")
  }
}

test "the help opens and closes" {
  expect screen_after("?").contains("Write every owner's report")
  expect screen_after("?q") == screen_after("")
}

type Choices = List<u8> where it.size <= 30

test "no keys lose the header or the hints" (choices: Choices) {
  pushed = exposures(2) + readings(0, 300, second => push(second, 100))
  keys: List<Str> = ["1", "2", "3", "4", "\r", "\x1b[A", down, left, right, "n", "+", "-"]
  typed = choices.map(choice => keys[choice % keys.size]).join("")
  screen = frame_after(typed, night_of([pushed, [start(5), start(5)], []])).text()
  expect screen.starts_with("Mesa") and screen.contains("q quit")
}

test "a start that was logged twice doesn't stop the left arrow" {
  night = night_of([exposures(3) + [start(400)] + readings(0, 600, worm_wave)])
  expect frame_after("3" + left.repeat(5), night).text().contains("#1 from 02:00:00")
}

// An exposure of five minutes, in which RA is this far off to each side by turns.
fn shaken_by(size: F64) -> List<Event> {
  [start(0), end(300)] + readings(0, 300, second => shake(second, size))
}

// The first three of these five neighbors shake.
fn night_in_rough_air() -> Night {
  night_of([1.5, 1.5, 1.5, 0.1, 0.1].map(shaken_by), ranch_of(5, spacing: 3.0))
}

test "the timelines mark rough minutes, and the exposures that they spoiled" {
  lines = frame_after("", night_in_rough_air()).text().lines().map(line => Text(line))
  expect lines[2] == "M0      Ann     idle               0%  R~~~~~~"
  expect lines[5] == "M3      Ann     idle             100%  ╺━━━━━━"
  expect lines[21] == "━ usable  G gear  D drift  W wind  R rough air  ? unknown  · unjudged"
  expect lines[22] == "≈ gust  ! jolt  ~ rough minute"
  expect frame_after("2", night_in_rough_air()).text().contains("exposures   R~~~~~~~~~~\n")
}

test "a rough minute is marked with no exposure, and keeps a chosen one's highlight" {
  night = night_of([shaken_by(0.75), shaken_by(0.75)[2..]])
  expect frame_after("", night).text().lines()[2..4].all(line => line.ends_with("  ~~~~~~~"))

  runs = frame_after("2" + left, night)
      .runs()
      .first_where(row => row[0].text.starts_with("exposures"))
    else panic("the page has this row")
  expect runs.any(run => run.text == "~~~~~~~~~~~" and run.style.reverse)
}

test "a rough minute never hides a letter, a gust or a jolt" {
  // Both shake all night and share a gust, and the first is bumped as well.
  logs = [900, 5000].map(bump => {
    exposures(6) + readings(0, 1200, second => {
      3.0 * F64(second % 2) + 5.0 * (push(second, 500) + push(second, bump))
    })
  })

  expect frame_after("", night_of(logs)).text().lines()[2].ends_with(" R~~~R~~~~W~≈~R~~~?~!~~R~~~")
}

test "the mount page gives the latest flutter in view, and how many shared it" {
  screen = frame_after("2", night_in_rough_air()).text()
  expect screen.contains("2 of 4 neighbors shared a flutter of 3.00\" at 02:04")
  expect screen.contains("1.50\" rough\n")

  // The air calms down, one neighbor stops guiding, and the last minute has too few readings.
  logged = shaken_by(1.5) + [start(1500), end(1700)] + readings(1500, 1742, _ => 0.0)
  night = night_of([logged, logged, shaken_by(1.5)])
  expect frame_after("2", night)
    .text()
    .contains("0 of 1 neighbor shared a flutter of 0.00\" at 02:28")
  expect frame_after("2++" + left, night)
    .text()
    .contains("2 of 2 neighbors shared a flutter of 3.00\" at 02:04")
  expect frame_after("2" + down.repeat(2) + "++", night).text().contains("flutter     none in view")
}

test "the exposure page has rough air's share beside the others, and their scale" {
  screen = frame_after("3", night_in_rough_air()).text()
  for words in [
    "by rough air", "Wind 0%", "Rough 103%", "Rest 0%", "Unsure -3%", "-1.5\" to 1.5\"",
  ] {
    expect screen.contains(words)
  }

  expect screen_after("\r\r").contains("Rough 0%")
}

test "all of the help fits on the screen" {
  screen = screen_after("?")
  expect help_text.lines().all(line => screen.contains(line)) and help_text.contains("~ is a rough")
}

// Returns the first few of six exposures of five minutes, which a gear of this name spoils.
fn spoiled_by(name: Str, count: Size = 6) -> Night {
  logged = exposures(count, 300) + readings(0, 300 * count, second => 3.0 * worm_wave(second))
  night_of([logged], ranch_with([Gear { name, period: 400.0 }]))
}

test "the timelines and the sketches mark a likely gear as they do any gear" {
  night = spoiled_by("worm")
  row = Text(frame_after("", night).text().lines()[2])
  expect row.count("G") == 6 and not row.contains("?")

  screen = frame_after("2" + left.repeat(6), night).text()
  expect screen.contains("#1 02:00") and screen.count("\" gear") == 3
  expect screen.lines().any(line => line.starts_with("exposures") and line.count("G") == 6)
}

// Returns these columns of the first exposure's page, below its headings.
fn first_exposure(night: Night, from: Size, to: Size) -> List<Text> {
  lines = frame_after("3" + left.repeat(6), night).text().lines()
  lines[2..].map(line => Text.from_chars(line.pad_end(80).char_list()[from..to]).trim_end())
}

test "the exposure page gives a likely gear in full, and keeps its parts and shares" {
  name = each("worm", "pulley", "main worm wheel, second harmonic")
  (early, late) = (spoiled_by(name, 1), spoiled_by(name))
  expect first_exposure(early, 0, 32).has("spoiled, too early to tell why")
  expect first_exposure(late, 0, 32).join(" ").contains("spoiled, likely by a gear ({name})")
  expect first_exposure(late, 32, 80) == first_exposure(early, 32, 80)
  expect first_exposure(late, 32, 80).any(line => line.starts_with("Unsure 100%"))
}
