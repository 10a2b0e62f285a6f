import ../events { Event }
import ../helpers { end, night_of, start }

type Seconds = Int where 0 <= it <= 2

test "each arrow goes through every exposure that has any length, in order" (
  taken: List<(Seconds, Seconds)>,
) {
  var lines = List<Event>(), second = 0
  for (rest, length) in taken {
    lines.extend([start(second + rest), end(second + rest + length)])
    second += rest + length
  }

  night = night_of([lines])
  var app = App.new(), back = List<Size?>(), forth = List<Size?>()
  for _ in taken {
    back.push_unique(app.exposure(night))
    app.go_to_earlier_exposure(night)
  }

  for _ in taken {
    forth.push_unique(app.exposure(night))
    app.go_to_later_exposure(night)
  }

  expect back.reversed() == forth and app.cursor is none
  expect forth.filter_map(index => index).is_sorted()
  for index, (_, length) in taken { expect length == 0 or forth.has(index) }
}
