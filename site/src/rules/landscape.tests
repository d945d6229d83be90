import ./field { field_at }

test "a number always deals the same landscape, and the next number another" {
  expect deal(:breeze, 7) == deal(:breeze, 7)
  expect deal(:breeze, 7).air != deal(:breeze, 8).air
}

test "a landscape is what its level promises" (level: Level, number: Number) {
  landscape = deal(level, number)
  bare = landscape.briefing.bare_fields
  expect landscape.air.columns.size == level.columns
  expect Set.of(bare).size == level.columns + level.decoys
  expect landscape.air.columns.all(column => bare.has(field_at(column.foot)))
  expect not arrives(landscape.briefing.course, landscape.air, [])
}

test "the lag differs from one landscape to another" {
  lags = List.filled_by(40, i => deal(:breeze, i + 1).lag)
  expect Set.of(lags) == Set.of([2, 3, 4, 5, 6, 7])
}
