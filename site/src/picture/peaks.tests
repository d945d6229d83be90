import ../rules/point { at_meters, meter }

// The glider is 10 m higher at each tick, starting from 100 m.
fn with_readings(readings: [Int]) -> Trail {
  fixes = List.filled_by(readings.size, tick => Fix {
    place: at_meters(20 * tick, 0),
    height: (100 + 10 * tick) * meter,
    gauge: readings[tick],
  })

  Trail { fixes }
}

test "a strong peak is labeled with the height at which it was felt, and a weak one isn't" {
  trail = with_readings([-240, -240, 200, 500, 300, -240, 100, -240])
  expect labeled_peaks(trail, 0).map(height_label) == ["130 m"]
  expect labeled_peaks(trail, 2).map(height_label) == ["110 m"]
}

test "a peak that's met just above the ground isn't labeled as if it were on it" {
  expect height_label(Fix { place: at_meters(0, 0), height: 32, gauge: 0 }) == "1 m"
}
