import ./helpers { at, dither, mount, readings }

type Neighbor = parked | calm | jolted(second: Int) | calm_from(second: Int)

fn telescope_of(neighbor: Neighbor) -> Telescope {
  var made = Telescope.new(mount("N"))
  if neighbor is :parked { return made }
  first = if neighbor is :calm_from(from) { from } else { 0 }
  for event in readings(first, 200, second => if neighbor == :jolted(second) { 5.0 } else { 0.0 }) {
    made.add_line(event.line())
  }

  _ = made.catch_up()
  made
}

// Returns whether a jolt between seconds 99 and 100 is a gust.
fn is_gust_among(neighbors: [Neighbor]) -> Bool {
  kick = Stray { from: at(99), at: at(100), is_kick: true }
  is_gust(kick, List.filled_by(neighbors.size, i => Size(i)), neighbors.map(telescope_of))
}

test "a jolt that nobody shares isn't a gust" {
  expect not is_gust_among([]) and not is_gust_among([:parked]) and not is_gust_among([:calm])
}

test "a neighbor's jolt has to come within seconds" {
  expect is_gust_among([:jolted(each(95, 100, 105))])
  expect not is_gust_among([:jolted(each(94, 106, 120))])
}

test "one neighbor is enough among three, but it takes two in a crowd" {
  expect is_gust_among([:jolted(100), :calm, :calm, :parked, :parked])
  expect not is_gust_among([:jolted(100), :calm, :calm, :calm])
  expect is_gust_among([:jolted(100), :jolted(102), :calm, :calm])
}

test "a neighbor that began guiding later doesn't make a crowd" {
  expect not is_gust_among([:jolted(100), :calm, :calm, :calm_from(99)])
  expect is_gust_among([:jolted(100), :calm, :calm, :calm_from(each(100, 130, 131))])
}

type Second = Int where 0 <= it <= 60

test "a neighbor is in the crowd exactly when its star was watched as I was kicked" (
  before: Second,
  length: Second,
  is_shift: Bool,
) {
  // No reading is kept from `first` to `last`, because of a shift or else a cloud.
  (first, last) = (110 - before, 110 - before + length)
  logged = readings(0, first, _ => 0.0) + readings(last + 1, 200, _ => 0.0)
  var away = Telescope.new(mount("N"))
  for event in logged { away.add_line(event.line()) }
  if is_shift { away.add_line(dither(first, 1s * length).line()) }
  _ = away.catch_up()

  is_break = is_shift or (last + 1) - (first - 1) > 30
  was_watched = not is_break or last < 99 or first > 100
  others = [Neighbor.jolted(100), :calm, :calm].map(telescope_of)
  kick = Stray { from: at(99), at: at(100), is_kick: true }
  expect is_gust(kick, [0, 1, 2, 3], others + [away]) == not was_watched
}
