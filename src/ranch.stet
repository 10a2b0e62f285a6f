// The ranch file, which says who owns each mount, where it stands and what gears it has.
import json { Json }

// A mount's name and an owner's name each become the name of a file.
pub type Name = Text where is_name(it), "has to be usable as a file's name"

fn is_name(text: Str) -> Bool {
  not text.is_blank()
    and not text.starts_with(".")
    and text.chars.all(char => char != '/' and not char.is_unsafe_to_print())
}

// A log covers one night, so nothing in it takes longer than a day.
pub type Seconds = F64 where 0.0 <= it <= 86_400.0, "has to be from 0 to 86400 seconds"
pub type Period = F64 where 1.0 <= it <= 86_400.0, "has to be from 1 to 86400 seconds"
pub type Positive = F64 where it > 0.0, "has to be above 0"

pub fn duration(seconds: Seconds) -> Duration {
  Duration.from_float_seconds(seconds) else panic("a day fits in a Duration")
}

pub data Gear { name: Name, period: Period }

pub data Mount {
  name: Name,
  owner: Name,
  east: F64,  // in meters, from any point on the ranch
  north: F64,
  gears: List<Gear> = [],
  tolerance: Positive = 1.0,  // the most smear that a usable exposure has, in arcseconds
  settle: Seconds = 30.0,     // for a shift whose line in the log gives no time
}

pub data Ranch {
  name: Name,
  neighbor_distance: Positive = 15.0,  // in meters
  mounts: List<Mount>,
}
  where not @mounts.is_empty(), "has no mounts",
    has_distinct_names(@mounts), "has two mounts with the same name"

Ranch is Json

fn has_distinct_names(mounts: [Mount]) -> Bool {
  Set.of(mounts.map(mount => copy mount.name)).size == mounts.size
}

// An unknown field is refused, since a misspelled one would leave its default in force.
pub fn Ranch.parse(bytes: [u8]) -> Ranch {
  json.decode_strict<Ranch>(bytes, accepts_non_finite: false)
}

fn Mount.distance_to(self, other: Mount) -> F64 { (@east - other.east).hypot(@north - other.north) }

pub spec fn are_within(reach: F64, a: Mount, b: Mount) -> Bool {
  (a.east - b.east).hypot(a.north - b.north) <= reach
}

// Returns the positions in `mounts` of this mount's neighbors, the nearest first.
pub fn Ranch.neighbors_of(self, index: Size) -> List<Size> {
  require index < @mounts.size

  // Each other mount that's within reach is listed once, and nothing else is.
  claim every other in result { other < @mounts.size }
  claim every other in 0..@mounts.size {
    is_neighbor = other != index and are_within(@neighbor_distance, @mounts[index], @mounts[other])
    result.count_of(other) == if is_neighbor { 1 } else { 0 }
  }

  mount = @mounts[index]
  var neighbors = List<Size>()
  for other in 0..@mounts.size {
    if other != index and mount.distance_to(@mounts[other]) <= @neighbor_distance {
      neighbors.push(other)
    }
  }

  neighbors.sorted_by(other => mount.distance_to(@mounts[other]))
}
