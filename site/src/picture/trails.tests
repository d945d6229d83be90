import ../rules/point { at_meters, meter }
import ./aircraft { Aircraft, aircraft_corners }
import ./camera { Pose, between }

// The glider is 10 m higher at each tick, starting from 100 m.
fn with_readings(readings: [Int]) -> Trail {
  fixes = List.filled_by(readings.size, tick => Fix {
    place: at_meters(20 * tick, 0),
    height: (100 + 10 * tick) * meter,
    gauge: readings[tick],
  })

  Trail { fixes }
}

test "a strong peak is labeled with the height at which it was felt, and a weak one isn't" {
  trail = with_readings([-240, -240, 200, 500, 300, -240, 100, -240])
  expect strong_peaks(trail, 0).map(height_label) == ["130 m"]
  expect strong_peaks(trail, 2).map(height_label) == ["110 m"]
}

test "a label that's under the glider moves aside, and the others stay as they were" {
  spots = [Spot {}, Spot { x: 10.0 }]
  expect place_labels(spots, [], []) == [some(Spot { y: -34.0 }), Spot { x: 10.0, y: 34.0 }]
  expect place_labels(spots, [], [Spot { y: -40.0 }])
    == [some(Spot { y: -54.0 }), Spot { x: 10.0, y: 34.0 }]
}

// Whether the line through these corners runs over a label, which is at most 56 by 18 pixels.
fn crosses(corners: [Spot], label: Spot) -> Bool {
  for i, corner in corners {
    for step in 0..4 {
      gap = between(corner, corners[(i + 1) % corners.size], F64(step) / 4.0) - label
      if gap.x.abs() < 28.0 and gap.y.abs() < 9.0 { return true }
    }
  }

  false
}

test "a peak keeps its label, clear of the glider and its shadow, wherever the glider is" {
  size = each(Spot { x: 370.0, y: 436.0 }, Spot { x: 1076.0, y: 520.0 })
  camera = Camera(size, Pose { tilt: each(0.0, 1.08) })
  heading = each(0.0, 0.8, 1.6, 4.0)
  aircraft = Aircraft { glider: :scout, over: Spot { x: 1200.0, y: 700.0 }, height: 150.0, heading }
  corners = aircraft_corners(camera, aircraft)
  for x in -70..=70 by 7 {
    for y in -90..=90 by 5 {
      spot = corners[0] + Spot { x: F64(x), y: F64(y) }
      label = place_labels([spot], [], corners)[0] else panic("the label was left out")
      expect not corners.chunks(corners.size / 2).any(shape => crosses(shape, label))
    }
  }
}

// At this size, a meter is two pixels.
fn close_camera() -> Camera { Camera(Spot { x: 4820.0, y: 2820.0 }, Pose {}) }

// Each flight is given by how far east it is at each tick, along a line 100 m from the north edge.
fn log_of(flights: [List<Int>]) -> Log {
  trails = flights.map(places => Trail {
    fixes: places.map(x => Fix { place: at_meters(x, 100), height: 100 * meter, gauge: 0 }),
  })

  Log { glider: :scout, trails }
}

fn clicked(log: Log, x: Int, pixels_south: F64) -> (Int, Int)? {
  click = close_camera().spot_of(at_meters(x, 100)) + Spot { y: pixels_south }
  second_near(close_camera(), log, click).map(second => (second.flight, second.tick))
}

test "a click marks the nearest second if it's within 12 pixels of any part of the trail" {
  log = log_of([[100, 120, 140, 160]])
  expect clicked(log, 131, 12.0) == (0, 2) and clicked(log, 129, -12.0) == (0, 1)
  expect clicked(log, 131, 12.1) is none and clicked(log, 140, -12.1) is none
  expect clicked(log, 166, 0.0) == (0, 3) and clicked(log, 167, 0.0) is none
}

test "the release is no second, and a log with only that has nothing to click" {
  expect clicked(log_of([[100, 120]]), 100, 0.0) == (0, 1)
  expect clicked(log_of([[100]]), 100, 0.0) is none
}

test "the earliest second wins a tie, within a flight or between two" {
  log = log_of([[100, 120, 140, 120, 120], [120, 140, 160]])
  expect clicked(log, 120, 3.0) == (0, 1) and clicked(log, 130, 0.0) == (0, 1)
  expect clicked(log, 140, 0.0) == (0, 2) and clicked(log, 160, 0.0) == (1, 2)
}
