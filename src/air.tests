import ./helpers { at }

// Each pair is a minute of the night and its flutter.
fn flutters(pairs: [(Int, F64)]) -> List<Flutter> {
  pairs.map(((minute, size)) => Flutter { minute: at(60 * minute), size })
}

fn is_rough_beside(mine: F64, theirs: [F64]) -> Bool {
  // One more neighbor shook hard, but only in the minutes before and after.
  neighbors = theirs.map(size => flutters([(1, size)])) + [flutters([(0, 9.0), (2, 9.0)])]
  not Air { tolerance: 1.0, mine: flutters([(1, mine)]), theirs: neighbors }.rough_minutes()
    .is_empty()
}

test "my flutter and my neighbor's both have to be over my tolerance" {
  expect is_rough_beside(1.01, [1.01])
  expect not is_rough_beside(1.0, [5.0]) and not is_rough_beside(1.5, [1.0])
}

test "a neighbor's flutter has to be at least half of mine" {
  expect is_rough_beside(3.0, [each(1.5, 30.0)]) and not is_rough_beside(3.0, [1.49])
}

test "a rough minute takes one neighbor, and half of those that have a flutter then" {
  expect not is_rough_beside(3.0, [])
  expect is_rough_beside(3.0, [3.0, 0.2]) and is_rough_beside(3.0, [3.0, 0.2, 0.2, 3.0])
  expect not is_rough_beside(3.0, [3.0, 0.2, 0.2])
}

test "a spell lasts through a lull of 10 minutes, and has its rough minutes' largest flutter" {
  // Nobody shares minute 5.
  mine = flutters([(0, 2.0), (1, 3.0), (5, 9.0), (12, 2.5), (24, 2.0)])
  theirs = flutters([(0, 2.0), (1, 2.0), (5, 2.0), (12, 4.0), (24, 2.0)])
  expect Air { tolerance: 1.0, mine, theirs: [theirs] }.spells() == [
    Spell { start: at(0), end: at(13 * 60), flutter: 3.0 },
    Spell { start: at(24 * 60), end: at(25 * 60), flutter: 2.0 },
  ]
}

test "spells hold every rough minute, and part only at lulls of over 10 minutes" (steps: List<u8>) {
  var minutes = List<(Int, F64)>(), lulls = 0
  for step in steps {
    lull = Int(step % 14)
    if minutes.is_empty() or lull > 10 { lulls += 1 }
    minutes.push(((minutes.last()?.0 else 0) + 1 + lull, 2.0 + F64(step / 14)))
  }

  mine = flutters(minutes)
  spells = Air { tolerance: 1.0, mine, theirs: [mine] }.spells()
  var held = List<Flutter>()
  for spell in spells {
    inside = mine.filter(own => spell.start <= own.minute < spell.end)
    expect inside.first()?.minute == spell.start and inside.last()?.minute == spell.end - 1m
    expect inside.map(own => own.size).max() == spell.flutter
    held.append(inside)
  }

  expect held == mine and spells.size == lulls
}
