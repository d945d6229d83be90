import ./point { at_meters }

test "a number always deals the same landscape, and the next number another" {
  expect deal(:breeze, 7) == deal(:breeze, 7)
  expect deal(:breeze, 7).air != deal(:breeze, 8).air
}

test "a landscape is what its level promises" (level: Level, number: Number) {
  landscape = deal(level, number)
  bare = landscape.briefing.bare_fields
  expect landscape.air.columns.size == level.columns
  expect Set.of(bare).size == level.columns + level.decoys
  expect landscape.air.columns.all(column => bare.has(field_at(column.foot)))
  expect bare == bare.sorted_by(field => field.across * 100 + field.down)
  expect not arrives(landscape.briefing.course, landscape.air, landscape.lag, [])
}

test "every column leans within 60° of the wind that's shown" (level: Level, number: Number) {
  landscape = deal(level, number)
  wind = landscape.briefing.wind
  downwind = F64(wind.south).atan2(F64(wind.east))
  for column in landscape.air.columns {
    lean = F64(column.top.y - column.foot.y).atan2(F64(column.top.x - column.foot.x))
    expect column.top != column.foot and (lean - downwind).abs().to_degrees() < 60.0
  }
}

test "the lag differs from one landscape to another" {
  lags = List.filled_by(40, i => deal(:breeze, i + 1).lag)
  expect Set.of(lags) == Set.of([2, 3, 4, 5, 6, 7])
}

fn leaning_east(foot: Int, top: Int) -> Column {
  Column { foot: at_meters(foot, 700), top: at_meters(top, 700) }
}

// The start, the columns and the goal all lie on one line, and the trial flight has to succeed.
fn is_good_with(goal: Int, columns: List<Column>) -> Bool {
  course = Course { start: at_meters(200, 700), goal: at_meters(goal, 700) }
  air = Air { columns, radius: 160 * meter }
  expect arrives(course, air, 3, columns)
  is_good_puzzle(course, air, 3)
}

// Each puzzle that's refused below fails just one of the dealer's checks.
test "the dealer refuses a goal so near that the lean doesn't matter" {
  expect is_good_with(1730, [leaning_east(600, 900)])
  expect not is_good_with(1700, [leaning_east(600, 900)])
}

test "the dealer refuses a goal so far that a sketch 15 m off falls short" {
  expect is_good_with(1742, [leaning_east(600, 900)])
  expect not is_good_with(1743, [leaning_east(600, 900)])
}

test "the dealer refuses a column that the mail can do without" {
  expect not is_good_with(2200, [leaning_east(600, 900), leaning_east(900, 1500)])
}

test "the order of the bare fields doesn't give away the true ones" {
  first_is_true = List.filled_by(40, i => {
    landscape = deal(:first, i + 1)
    landscape.briefing.bare_fields[0] == field_at(landscape.air.columns[0].foot)
  })

  expect first_is_true.has(true) and first_is_true.has(false)
}
