import ./point { at_meters }

const home = at_meters(100, 100)

test "a line is flown a stride at a time, round its corners" {
  path = path_along(home, [at_meters(140, 100), at_meters(140, 150)])
  expect path == [(120, 100), (140, 100), (140, 120), (140, 140)].map(((x, y)) => at_meters(x, y))
}

test "a long line is cut short" {
  expect path_along(home, [at_meters(2000, 100)]).last() == at_meters(700, 100)
}

test "a trembling hand goes nowhere" {
  expect path_along(home, [at_meters(105, 100), at_meters(95, 110), home]).is_empty()
}

test "the glider keeps its speed whatever is drawn" (from: Point, line: List<Point>) {
  path = [from] + path_along(from, line)
  for tick in 1..path.size {
    expect stride - 3 <= path[tick - 1].distance(path[tick]) <= stride
  }
}
