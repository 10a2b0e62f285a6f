// A made-up night on a made-up ranch, in which each mount's fault is known.
import io
import json
import math { tau }
import random { Rng }
import ./events { Event }
import ./night { Night }
import ./ranch { Gear, Mount, Ranch, duration }

pub const dusk = Moment.from_seconds(1_799_460_000)  // 2027-01-09T02:00:00Z
pub const full_night = 9h

// The sizes of the gears' errors are in arcseconds, and the drift is in arcseconds a minute.
pub table Flaw | worm: F64 | pulley: F64 | drift: F64 {
  sound        | 0.4       | 0.1         | 0.05
  worn_worm    | 1.7       | 0.2         | 0.05
  bad_pulley   | 0.4       | 1.5         | 0.05
  misaligned   | 0.4       | 0.1         | 0.85
  snagging     | 0.4       | 0.1         | 0.05
  foggy        | 0.4       | 0.1         | 0.05
}

const flaws: List<Flaw> = [
  :worn_worm,
  :sound,
  :misaligned,
  :sound,
  :bad_pulley,
  :snagging,
  :sound,
  :misaligned,
  :sound,
  :worn_worm,
  :foggy,
]

const owners: List<Text> = ["Ada", "Bruno", "Chiyo", "Dmitri", "Esi", "Farid", "Greta"]
const piers_in_a_row = 6

pub fn flaw_of(index: Size) -> Flaw { flaws[index % flaws.size] }

pub fn ranch(count: Size = 24) -> Ranch {
  require count > 0

  mounts = List.filled_by(count, index => {
    (row, column) = (index / piers_in_a_row, index % piers_in_a_row)
    Mount {
      name: "{Char(u8('A' + row % 26))}{column + 1 + row / 26 * piers_in_a_row}",
      owner: owners[index % owners.size],
      east: 6.0 * F64(column),
      north: 8.0 * F64(row),
      gears: [
        Gear { name: "worm", period: [479.0, 383.0, 598.0, 240.0][index % 4] },
        Gear { name: "pulley", period: [76.0, 53.0, 122.0][index % 3] },
      ],
      settle: 15.0,
    }
  })

  Ranch { name: "Dark Mesa", mounts }
}

// A gust or a snag. Its times are in seconds since dusk, and its strength is in arcseconds.
data Push { start: F64, length: F64, strength: F64, angle: F64 }

fn Push.offset(self, second: F64) -> (F64, F64) {
  age = second - @start
  if not 0.0 <= age < @length { return (0.0, 0.0) }
  size = @strength * (1.0 - 0.7 * age / @length) * (0.75 + 0.25 * (1.9 * age).cos())
  sway = @angle + 0.35 * (0.8 * age).sin()
  (size * sway.cos(), size * sway.sin())
}

fn random_pushes(edit rng: Rng, length: Duration, spacing: F64) -> List<Push> {
  var pushes = List<Push>(), second = 0.0
  loop {
    second += 60.0 - spacing * (1.0 - rng.float()).ln()
    if second > length.float_seconds() { return pushes }
    pushes.push(Push {
      start: second,
      length: 15.0 + 25.0 * rng.float(),
      strength: 4.0 + 6.0 * rng.float(),
      angle: tau * rng.float(),
    })
  }
}

// Every mount is given the same gusts. Each blows from the west, and is strongest along one row.
fn gusts_at(mount: Mount, length: Duration) -> List<Push> {
  var weather = random.new(2027)
  var gusts = random_pushes(edit weather, length, 700.0)
  for edit gust in gusts {
    distance = (mount.north - 8.0 * F64(weather.below(4))) / 14.0
    gust.start += mount.east / 10.0
    gust.strength *= (-distance * distance).exp()
  }

  gusts
}

// The air is rough over the whole ranch between these times since dusk. It comes and goes slowly,
// or it would be a gust.
const rough_from = 2h
const rough_until = 3h + 10m
const time_to_roughen = 8m

// Returns how far the air throws the star about in each direction, in arcseconds RMS.
fn roughness(second: Int) -> F64 {
  time = Duration.from_seconds(second)
  depth = min(time - rough_from, rough_until - time)
  1.3 * (depth.float_seconds() / time_to_roughen.float_seconds()).clamp(0.0, 1.0)
}

type Simulation {
  mount: Mount,
  flaw: Flaw,
  rng: Rng,
  pushes: List<Push>,
  gear_offset: F64 = 0.0,  // in seconds, which a slew changes
  shifted_at: F64 = 0.0,
  second: Int = 0,
  events: List<Event> = [],
}

fn Simulation.log(edit self, action: events.Action) {
  @events.push(Event { at: dusk + Duration.from_seconds(@second), action })
}

fn Simulation.gear_error(self, second: F64) -> F64 {
  turned = tau * (second + @gear_offset)
  @flaw.worm * (turned / @mount.gears[0].period).sin()
    + @flaw.pulley * (turned / @mount.gears[1].period).sin()
}

// Logs a reading every 2 seconds. The star is put back on its spot at each shift, and rings for a
// while.
fn Simulation.track(edit self, seconds: Int) {
  for _ in 0..seconds / 2 {
    now = F64(@second)
    age = now - @shifted_at
    drift = @flaw.drift * age / 60.0
    ringing = if age < @mount.settle { 12.0 * (-age / 4.0).exp() * age.cos() } else { 0.0 }
    noise = max(0.25, roughness(@second))
    var ra = @gear_error(now) + 0.3 * drift + ringing + noise * @rng.normal()
    var dec = drift - ringing + noise * @rng.normal()
    for push in @pushes {
      (pushed_ra, pushed_dec) = push.offset(now)
      (ra, dec) = (ra + pushed_ra, dec + pushed_dec)
    }

    is_fogged = @flaw is :foggy and @second % 3000 > 2300
    if not is_fogged { @log(:guide(ra.round_to(2), dec.round_to(2))) }
    @second += 2
  }
}

fn Simulation.shift(edit self, kind: events.ShiftKind) {
  if kind is :slew { @gear_offset = 1000.0 * @rng.float() }
  @shifted_at = F64(@second)
  @log(:shift(kind, duration(@mount.settle)))
  @track(20)
}

// Returns the log of the mount at this position in `ranch`.
pub fn log_of(mount: Mount, index: Size, length: Duration) -> List<Event> {
  var rng = random.stream(9, index), pushes = gusts_at(mount, length)
  flaw = flaw_of(index)
  if flaw is :snagging { pushes.append(random_pushes(edit rng, length, 500.0)) }
  var simulation = Simulation { mount, flaw, rng, pushes, second: index * 37 % 120 }

  exposure = [300, 240, 300, 180, 300][index % 5]
  exposures_on_a_target = (3h + 10m * (index % 7)).seconds() / exposure
  for count in 0..(length.seconds() - simulation.second) / (exposure + 20) {
    simulation.shift(if count % exposures_on_a_target == 0 { :slew } else { :dither })
    simulation.log(:start)
    simulation.track(exposure)
    simulation.log(:end)
  }

  simulation.events
}

// Plays the made-up logs into a night, as if they were being written.
pub type Player { logs: List<List<Event>>, played: List<Size>, now: Moment = dusk }

pub fn Player.new(made_up: Ranch, length: Duration = full_night) -> Player {
  mounts = made_up.mounts
  Player {
    logs: List.filled_by(mounts.size, index => log_of(mounts[index], index, length)),
    played: List.filled(mounts.size, Size(0)),
  }
}

pub fn Player.advance(edit self, time: Duration, edit night: Night) {
  @now += time
  for mount, edit played in @played {
    while @logs[mount].get(played) is some(event) and event.at <= @now {
      night.add_line(mount, event.line())
      played += 1
    }
  }

  night.refresh()
}

// Writes the ranch file and the logs, as ranch.json and night/ in this folder. Nothing that's
// already there is replaced, in case it's real.
pub fn save(folder: Path, made_up: Ranch, length: Duration = full_night) {
  io.make_folders("{folder}/night")
  io.save_new("{folder}/ranch.json", json.pretty(json.encode(made_up)))
  for index, mount in made_up.mounts {
    lines = log_of(mount, index, length).map(event => "{event.line()}\n")
    io.save_new("{folder}/night/{mount.name}.log", lines.join(""))
  }
}
