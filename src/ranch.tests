fn ranch_with(mounts: Str) -> Text { `{"name": "Mesa", "mounts": [` + mounts + "]}" }

fn mount_at(name: Str, east: Int, more: Str = "") -> Text {
  "\{\"name\": \"{name}\", \"owner\": \"Ann\", \"east\": {east}, \"north\": 0{more}}"
}

fn refusal(mounts: Str) -> Text {
  _ = Ranch.parse(ranch_with(mounts)) catch e { return "{e}" }
  "accepted"
}

test "a mount is read with its gears and its defaults" {
  gears = `, "gears": [{"name": "worm", "period": 478.7}]`
  ranch = Ranch.parse(ranch_with(mount_at("A1", 0, gears)))
  expect ranch.mounts[0].gears == [Gear { name: "worm", period: 478.7 }]
  expect ranch.mounts[0].tolerance == 1.0 and ranch.mounts[0].settle == 30.0
}

test "neighbors are the mounts within reach, the nearest first" {
  mounts = [mount_at("A", 0), mount_at("B", 15), mount_at("C", -4), mount_at("D", 16)]
  ranch = Ranch.parse(ranch_with(mounts.join(",")))
  expect ranch.neighbors_of(0) == [2, 1]
  expect ranch.neighbors_of(3) == [1]
}

test "a mistake in the file is refused, and named" {
  expect refusal("").contains("has no mounts")
  expect refusal(mount_at("A", 0) + "," + mount_at("A", 5)).contains("the same name")
  expect refusal(mount_at(each("", "..", "a/b"), 0)).contains("a file's name")
  expect refusal(mount_at("A", 0, `, "tolerance": 0`)).contains("above 0")
  expect refusal(mount_at("A", 0, `, "tolerence": 2`)).contains("tolerence")
  expect refusal(mount_at("A", 0, `, "gears": [{"name": "g", "period": 0}]`)).contains("from 1")
}
