import ./helpers { at, end, guide, log_of, start }
import ./model { exposures_in }

test "an exposure is closed, abandoned or still open" {
  log = log_of([end(1), start(2), end(5), end(6), start(7), start(9), guide(12)])
  expect log.camera.exposures == [
    Exposure { start: at(2), end: at(5), shutter: :closed },
    Exposure { start: at(7), end: at(9), shutter: :abandoned },
    Exposure { start: at(9), end: at(12), shutter: :open },
  ]
}

type Tick = Int where 0 <= it <= 4

test "starts and ends with many ties make a plain model's exposures" (marks: List<(Tick, Bool)>) {
  events = marks.first_items(12)
    .map(((second, is_start)) => if is_start { start(second) } else { end(second) })
    .sorted_by(event => event.at)
  expect log_of(events).camera.exposures == exposures_in(events)
}
