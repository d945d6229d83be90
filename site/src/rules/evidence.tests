import ./air { Column }
import ./point { at_meters, meter }

fn upright_at(places: [Int]) -> Air {
  columns = places.map(x => Column { foot: at_meters(x, 700), top: at_meters(x, 700) })
  Air { columns, radius: 100 * meter }
}

// A glider with a lag of 3 flies east from 800 m, past columns at 1000 m and 1400 m.
fn crossing(ticks: Size, glider: Glider = :scout) -> List<Log> {
  var flight = Flight(upright_at([1000, 1400]), 3, glider, at_meters(800, 700))
  flight.follow(List.filled_by(ticks, tick => at_meters(820 + 20 * tick, 700)))
  [Log { glider, trails: [Trail { fixes: flight.fixes, run_on: flight.run_on() }] }]
}

test "only the true sketch with the true lag agrees completely" (shift: Shift) {
  percent = agreement(crossing(45), shift, upright_at([1000, 1400]))
  expect (percent == 100) == (shift == 3)
}

test "agreement counts both lift that's unexplained and lift that was never felt" {
  expect agreement(crossing(45), 3, upright_at([])) == 0
  expect agreement(crossing(45), 3, upright_at([1000])) == 50
  expect agreement(crossing(45), 3, upright_at([1000, 1200, 1400])) == 66
}

test "there's nothing to agree with until the gauge has shown lift" {
  expect agreement(crossing(8), 0, upright_at([1000])) is none
  expect agreement(crossing(9), 0, upright_at([1000])) is not none
}

test "every second counts alike, whichever glider flew it, and a glider's own sink isn't lift" {
  expect agreement(crossing(8, glider: :mail), 3, upright_at([1000])) is none

  // The scout crosses both columns, and the mail only the first.
  logs = crossing(45) + crossing(20, glider: :mail)
  expect agreement(logs, 3, upright_at([1000, 1400])) == 100
  expect agreement(logs, 3, upright_at([1000])) == 66
  expect agreement(logs, 3, upright_at([1400])) == 33
}

test "each stretch of climbing has one peak, which the shift moves back along the trail" {
  expect peaks(crossing(45)[0].trails[0], 0) == [13, 33]
  expect peaks(crossing(45)[0].trails[0], 3) == [10, 30]
  expect peaks(crossing(5)[0].trails[0], 8).is_empty()
}

// The mail lands on tick 32, which is the first on which it meets the lift of a column at 1000 m.
fn landing(columns: [Int]) -> List<Log> {
  var flight = Flight(upright_at(columns), 3, :mail, at_meters(270, 700))
  flight.follow(List.filled_by(40, tick => at_meters(290 + 20 * tick, 700)))
  [Log { glider: :mail, trails: [Trail { fixes: flight.fixes, run_on: flight.run_on() }] }]
}

test "a landing in still air is no lift, wherever the slider is" (shift: Shift) {
  expect agreement(landing([]), shift, upright_at([])) is none
}

test "lift that was met on landing counts, once the slider brings it into the log" {
  expect agreement(landing([1000]), 2, upright_at([1000])) is none
  expect agreement(landing([1000]), 3, upright_at([1000])) == 100
  expect agreement(landing([1000]), 4, upright_at([1000])) == 0
}
