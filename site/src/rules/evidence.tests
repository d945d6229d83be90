import ./air { Column }
import ./point { at_meters, meter }
import ./round { Trail }

fn upright_at(places: [Int]) -> Air {
  columns = places.map(x => Column { foot: at_meters(x, 700), top: at_meters(x, 700) })
  Air { columns, radius: 100 * meter }
}

// A glider with a lag of 3 flies east from 800 m, past columns at 1000 m and 1400 m.
fn crossing(ticks: Size, glider: Glider = :scout) -> List<Log> {
  var flight = Flight(upright_at([1000, 1400]), 3, glider, at_meters(800, 700))
  flight.follow(List.filled_by(ticks, tick => at_meters(820 + 20 * tick, 700)))
  [Log { glider, trails: [Trail { fixes: flight.fixes }] }]
}

test "only the true sketch with the true lag agrees completely" (shift: Shift) {
  percent = agreement(crossing(45), shift, upright_at([1000, 1400]))
  expect (percent == 100) == (shift == 3)
}

test "agreement counts both lift that's unexplained and lift that was never felt" {
  expect agreement(crossing(45), 3, upright_at([])) == 0
  expect agreement(crossing(45), 3, upright_at([1000])) == 50
  expect agreement(crossing(45), 3, upright_at([1000, 1200, 1400])) == 66
}

test "there's nothing to agree with until the gauge has shown lift" {
  expect agreement(crossing(8), 0, upright_at([1000])) is none
  expect agreement(crossing(9), 0, upright_at([1000])) is not none
}

test "every second counts alike, whichever glider flew it, and a glider's own sink isn't lift" {
  expect agreement(crossing(8, glider: :mail), 3, upright_at([1000])) is none

  // The scout crosses both columns, and the mail only the first.
  logs = crossing(45) + crossing(20, glider: :mail)
  expect agreement(logs, 3, upright_at([1000, 1400])) == 100
  expect agreement(logs, 3, upright_at([1000])) == 66
  expect agreement(logs, 3, upright_at([1400])) == 33
}

test "each stretch of climbing has one peak, which the shift moves back along the trail" {
  expect peaks(crossing(45)[0].trails[0].fixes, 0) == [13, 33]
  expect peaks(crossing(45)[0].trails[0].fixes, 3) == [10, 30]
  expect peaks(crossing(5)[0].trails[0].fixes, 8).is_empty()
}
