import ./air { Column }
import ./point { at_meters }

const upright = Column { foot: at_meters(1000, 700), top: at_meters(1000, 700) }
const one_column = Air { columns: [upright], radius: 100 * meter }

fn fly_east(glider: Glider, lag: Lag, from: Int, ticks: Size) -> Flight {
  var flight = Flight(one_column, lag, glider, at_meters(from, 700))
  flight.follow(List.filled_by(ticks, tick => at_meters(from + 20 * (tick + 1), 700)))
  flight
}

test "a leg through still air costs height" {
  expect fly_east(:scout, 3, 100, 10).latest().height == 126 * meter
  expect fly_east(:mail, 3, 100, 10).latest().height == 102 * meter
}

test "height answers to lift at once, and the gauge three ticks later" {
  fixes = fly_east(:scout, 3, 880, 6).fixes
  expect fixes.map(fix => fix.height) == [15000, 14760, 14808, 15080, 15512, 16040, 16600]
  expect fixes.map(fix => fix.gauge) == [-240, -240, -240, -240, -240, 48, 272]
}

test "the gauge peaks past the center by the lag" (lag: Lag) {
  peak = fly_east(:scout, lag, 800, 25).fixes.max_by(fix => fix.gauge)
  expect peak?.place == at_meters(1000 + 20 * lag, 700)
}

test "the gauge carries on from one leg into the next" {
  var flight = fly_east(:scout, 4, 880, 6)
  flight.follow(List.filled_by(4, tick => at_meters(1020 + 20 * tick, 700)))
  expect flight.fixes == fly_east(:scout, 4, 880, 10).fixes
}

test "a glider that lands goes no further, even toward lift" {
  flight = fly_east(:mail, 2, 100, 60)
  expect flight.has_landed() and flight.latest().place == at_meters(740, 700)
}

test "the gauge runs on only after a landing, which in still air reads as still air" (
  glider: Glider,
  lag: Lag,
) {
  expect fly_east(glider, lag, 1200, 20).run_on().is_empty()
  expect fly_east(glider, lag, 1100, 64).run_on() == List.filled(8, -glider.sink)
}

// The mail meets its first lift, of 1.52 m, on tick 32, when it has only 1.2 m left to lose.
test "the gauge runs on as late as ever, and a landing reads the rate at which it came down" {
  flight = fly_east(:mail, 3, 270, 40)
  expect flight.fixes[30..].map(fix => fix.height) == [600, 120, 0]
  expect flight.run_on() == [-480, -480, -328, -480, -480, -480, -480, -480]
}
