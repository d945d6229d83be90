import ../rules/point { at_meters, meter }
import ../rules/round { Trail }
import ./camera { Pose }

// At this size, a meter is two pixels.
fn close_camera() -> Camera { Camera(Spot { x: 4820.0, y: 2820.0 }, Pose {}) }

// Each flight is given by how far east it is at each tick, along a line 100 m from the north edge.
fn log_of(flights: [List<Int>]) -> Log {
  trails = flights.map(places => Trail {
    fixes: places.map(x => Fix { place: at_meters(x, 100), height: 100 * meter, gauge: 0 }),
  })

  Log { glider: :scout, trails }
}

fn clicked(log: Log, x: Int, pixels_south: F64) -> (Int, Int)? {
  click = close_camera().spot_of(at_meters(x, 100)) + Spot { y: pixels_south }
  second_near(close_camera(), log, click).map(second => (second.flight, second.tick))
}

test "a click marks the nearest second if it's within 12 pixels of any part of the trail" {
  log = log_of([[100, 120, 140, 160]])
  expect clicked(log, 131, 12.0) == (0, 2) and clicked(log, 129, -12.0) == (0, 1)
  expect clicked(log, 131, 12.1) is none and clicked(log, 140, -12.1) is none
  expect clicked(log, 166, 0.0) == (0, 3) and clicked(log, 167, 0.0) is none
}

test "the release is no second, and a log with only that has nothing to click" {
  expect clicked(log_of([[100, 120]]), 100, 0.0) == (0, 1)
  expect clicked(log_of([[100]]), 100, 0.0) is none
}

test "the earliest second wins a tie, within a flight or between two" {
  log = log_of([[100, 120, 140, 120, 120], [120, 140, 160]])
  expect clicked(log, 120, 3.0) == (0, 1) and clicked(log, 130, 0.0) == (0, 1)
  expect clicked(log, 140, 0.0) == (0, 2) and clicked(log, 160, 0.0) == (1, 2)
}
