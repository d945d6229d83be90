import ./air { Column }
import ./point { at_meters, meter }

fn upright_at(places: [Int]) -> Air {
  columns = places.map(x => Column { foot: at_meters(x, 700), top: at_meters(x, 700) })
  Air { columns, radius: 100 * meter }
}

// A scout with a lag of 3 flies east from 800 m, past columns at 1000 m and 1400 m.
fn crossing(ticks: Size) -> List<Trail> {
  var flight = Flight(upright_at([1000, 1400]), 3, :scout, at_meters(800, 700))
  flight.follow(List.filled_by(ticks, tick => at_meters(820 + 20 * tick, 700)))
  [Trail { fixes: flight.fixes }]
}

test "only the true sketch with the true lag agrees completely" (shift: Shift) {
  percent = agreement(crossing(45), shift, upright_at([1000, 1400]))
  expect (percent == 100) == (shift == 3)
}

test "agreement counts both lift that's unexplained and lift that was never felt" {
  expect agreement(crossing(45), 3, upright_at([])) == 0
  expect agreement(crossing(45), 3, upright_at([1000])) == 50
  expect agreement(crossing(45), 3, upright_at([1000, 1200, 1400])) == 66
}

test "there's nothing to agree with until the gauge has shown lift" {
  expect agreement(crossing(8), 0, upright_at([1000])) is none
  expect agreement(crossing(9), 0, upright_at([1000])) is not none
}

test "each stretch of climbing has one peak, which the shift moves back along the trail" {
  expect peaks(crossing(45)[0].fixes, 0) == [13, 33]
  expect peaks(crossing(45)[0].fixes, 3) == [10, 30]
  expect peaks(crossing(5)[0].fixes, 8).is_empty()
}
