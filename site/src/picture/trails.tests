import ../rules/point { at_meters, meter }

// The glider is 10 m higher at each tick, starting from 100 m.
fn with_readings(readings: [Int]) -> List<Fix> {
  List.filled_by(readings.size, tick => Fix {
    place: at_meters(20 * tick, 0),
    height: (100 + 10 * tick) * meter,
    gauge: readings[tick],
  })
}

test "a strong peak is labeled with the height at which it was felt, and a weak one isn't" {
  fixes = with_readings([-240, -240, 200, 500, 300, -240, 100, -240])
  expect strong_peaks(fixes, 0).map(height_label) == ["130 m"]
  expect strong_peaks(fixes, 2).map(height_label) == ["110 m"]
}
