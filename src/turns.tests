import ./helpers { at }

// Returns the turns of an 80-second gear after this long, if the star is seen at these seconds.
fn turns_after(seconds: Int, is_seen: fn(Int) -> Bool) -> Int {
  var turns = Turns.new(80s, at(0))
  for second in 0..=seconds {
    if is_seen(second) { turns.see(at(second), is_seen(second - 1)) }
  }

  turns.complete()
}

test "a turn counts once it's complete" {
  expect turns_after(0, _ => true) == 0
  expect turns_after(239, _ => true) == 2
  expect turns_after(240, _ => true) == 3
}

test "turns that nobody watched don't count" {
  expect turns_after(8000, second => second <= 80 or second >= 7920) == 2
}

test "watching the same half of every turn never completes one" {
  expect turns_after(8000, second => second % 80 < 40) == 0
}

test "a gap in one turn is made up in another" {
  // The second turn's first quarter is missed, and 21 seconds of watching with it.
  expect turns_after(260, second => not (80 <= second < 100)) == 2
  expect turns_after(261, second => not (80 <= second < 100)) == 3
}
