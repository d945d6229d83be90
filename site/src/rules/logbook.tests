import ./air { Column }
import ./landscape { deal }
import ./point { at_meters }

// The scout flies 63 ticks and lands, and then 30 more. Two launches miss, after 34 and 32 ticks.
fn played_round() -> Round {
  var round = Round(deal(:first, 1))
  for (x, y) in [(504, 154), (1114, 164), (1724, 164), (1724, 774)] {
    expect round.fly_leg([at_meters(x, y)])
  }

  for place in [at_meters(2300, 764), at_meters(0, 0)] {
    expect round.launch([Column { foot: place, top: place }])
  }

  round
}

fn lengths(logs: [Log]) -> List<List<Int>> {
  logs.map(log => log.trails.map(trail => trail.fixes.size - 1))
}

test "the scout's flights share a log, and each launch has its own" {
  logs = watched_logs(played_round(), 2, none)
  expect logs.map(log => log.glider) == [:scout, :mail, :mail]
  expect lengths(logs) == [[63, 30], [34], [32]]
}

test "only the flight that's being played is cut off" {
  round = played_round()
  expect lengths(watched_logs(round, latest_log(round, :scout), 5)) == [[63, 5], [34], [32]]
  expect lengths(watched_logs(round, latest_log(round, :mail), 0)) == [[63, 30], [34], [0]]
}

test "steps reach every second of every flight in order, and stop at the ends" {
  log = watched_logs(played_round(), 0, none)[0]
  flown = List.filled_by(63, i => Second { flight: 0, tick: i + 1 })
    + List.filled_by(30, i => Second { flight: 1, tick: i + 1 })
  expect log.step(none, :earlier) == flown[0] and log.step(none, :later) == flown[0]
  for i, second in flown {
    expect log.step(second, :earlier) == flown[max(i - 1, 0)]
    expect log.step(second, :later) == flown[min(i + 1, 92)]
  }
}

test "there's nowhere to step before the first leg" (way: Way) {
  expect watched_logs(Round(deal(:first, 1)), 0, none)[0].step(none, way) is none
}

fn have_run_on(logs: [Log]) -> List<List<Bool>> {
  logs.map(log => log.trails.map(trail => not trail.run_on.is_empty()))
}

test "a gauge doesn't run on until its landing has been watched" {
  round = played_round()
  expect have_run_on(watched_logs(round, 2, 31)) == [[true, false], [true], [false]]
  expect have_run_on(watched_logs(round, 2, 32)) == [[true, false], [true], [true]]
  expect have_run_on(watched_logs(round, 0, 5)) == [[true, false], [true], [true]]
}
