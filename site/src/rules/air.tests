import ./point { at_meters }

const leaning = Column { foot: at_meters(1000, 700), top: at_meters(1200, 600) }
const breezy = Air { columns: [leaning], radius: 100 * meter }

test "a column's center moves along its lean with height" {
  expect leaning.center_at(50 * meter) == at_meters(1050, 675)
  expect breezy.lift_at(at_meters(1000, 700), 0) == 800
  expect breezy.lift_at(at_meters(1150, 625), 150 * meter) == 800
  expect breezy.lift_at(at_meters(1000, 700), 150 * meter) == 0
}

test "lift weakens toward the edge" {
  expect breezy.lift_at(at_meters(1050, 700), 0) == 600
  expect breezy.lift_at(at_meters(1000, 790), 0) == 152
  expect breezy.lift_at(at_meters(900, 700), 0) == 0
}

test "lift dies away beneath the clouds" {
  for (height, lift) in [(170, 800), (185, 400), (200, 0)] {
    expect breezy.lift_at(leaning.center_at(height * meter), height * meter) == lift
  }
}

test "columns that overlap don't add up" {
  doubled = Air { ..breezy, columns: [leaning, leaning.moved(50 * meter, 0)] }
  expect doubled.lift_at(at_meters(1050, 700), 0) == 800
}
