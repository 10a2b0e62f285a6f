import ./helpers { at }

// Returns the turns of an 80-second gear after this long, if the star is seen at these seconds.
fn turns_after(seconds: Int, is_seen: fn(Int) -> Bool) -> Int {
  var turns = Turns.new(80s, at(0))
  for second in 0..=seconds {
    if is_seen(second) { turns.see(at(second), is_seen(second - 1)) }
  }

  turns.complete()
}

test "a turn counts once it's complete" {
  expect turns_after(0, _ => true) == 0
  expect turns_after(239, _ => true) == 2
  expect turns_after(240, _ => true) == 3
}

test "turns that nobody watched don't count" {
  expect turns_after(8000, second => second <= 80 or second >= 7920) == 2
}

test "watching the same half of every turn never completes one" {
  expect turns_after(8000, second => second % 80 < 40) == 0
}

test "a gap in one turn is made up in another" {
  // The second turn's first quarter is missed, and 21 seconds of watching with it.
  expect turns_after(260, second => not (80 <= second < 100)) == 2
  expect turns_after(261, second => not (80 <= second < 100)) == 3
}

type Gap = Int where 0 <= it <= 100

test "the count is the least of the periods watched and each quarter's turns" (
  steps: List<(Gap, Bool)>,
) {
  var turns = Turns.new(20s, at(0)), second = 0, watched = 0, seen = Set<Int>()
  for (gap, is_unbroken) in steps {
    second += gap
    turns.see(at(second), is_unbroken)
    if is_unbroken { watched += gap }
    seen.add(second / 5)

    quarters = [0, 1, 2, 3].map(quarter => seen.count(part => part % 4 == quarter))
    expect turns.complete() == (quarters + [watched / 20]).min()
  }
}

test "each quarter has to be seen in three different turns" {
  // The last quarter is seen many times, but only in the first two turns.
  expect turns_after(8000, second => second < 160 or second % 80 < 60) == 2
  expect turns_after(8000, second => second < 160 or second % 80 < 60 or second == 799) == 3
}
