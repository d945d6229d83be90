import ./point { at_meters }

fn column(foot: Int, top: Int) -> Column {
  Column { foot: at_meters(foot, 500), top: at_meters(top, 500) }
}

const pair = [column(100, 400), column(1000, 1000)]

// The sketch after a drag of 50 m to the east.
fn dragged_from(x: Int, y: Int) -> List<Column>? {
  (try grip_at(pair, at_meters(x, y), 30 * meter)).dragged(pair, at_meters(x + 50, y))
}

test "an end moves by itself, and doesn't jump to the pointer" {
  expect dragged_from(110, 510) == [column(150, 400), pair[1]]
  expect dragged_from(390, 490) == [column(100, 450), pair[1]]
}

test "the line moves the whole column" {
  expect dragged_from(250, 525) == [column(150, 450), pair[1]]
  expect dragged_from(250, 535) is none
}

test "a drag on an upright column leans it" {
  expect dragged_from(1000, 500) == [pair[0], column(1000, 1050)]
}

test "a new column runs from the press to the pointer" {
  sketch = new_grip(pair, at_meters(1500, 500)).dragged(pair, at_meters(1700, 500))
  expect sketch == [pair[0], pair[1], column(1500, 1700)]
}

test "a column that's dragged by its line stops at the map's edge, with its lean" {
  grip = grip_at(pair, at_meters(250, 500), 30 * meter) else panic("the line was missed")
  expect grip.dragged(pair, at_meters(20, 500)) == [column(0, 300), pair[1]]
}
