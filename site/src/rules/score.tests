import ./landscape { deal }
import ./point { at_meters }

const dealt = deal(:first, 1)
const leaning = Column { foot: at_meters(1000, 700), top: at_meters(1200, 700) }

fn stars_after(sketches: [List<Column>]) -> Size {
  var round = Round(dealt)
  for sketch in sketches { expect round.launch(sketch) }
  stars(round).count()
}

fn off_by(meters: Int) -> List<Column> {
  dealt.air.columns.map(column => column.moved(meters * meter, 0))
}

test "a miss counts both the place and the lean" {
  expect miss(leaning, leaning.moved(30 * meter, 40 * meter)) == 50
  expect miss(leaning, Column { foot: leaning.middle(), top: leaning.middle() }) == 33
}

test "a column is matched with the nearest one in the sketch" {
  near = leaning.moved(10 * meter, 0)
  expect nearest_match(leaning, [leaning.moved(0, 500 * meter), near])?.sketched == near
  expect nearest_match(leaning, []) is none
}

test "there's a star each for arriving, for the first launch and for accuracy" {
  expect stars_after([off_by(25)]) == 3
  expect stars_after([off_by(26)]) == 2
  expect stars_after([off_by(500), off_by(0)]) == 2
  expect stars_after([off_by(500), off_by(26)]) == 1
  expect stars_after([off_by(500), off_by(500), off_by(500)]) == 0
}

test "one rough column among three loses the star for accuracy" {
  landscape = deal(:cross_country, 1)
  var round = Round(landscape), sketch = landscape.air.columns
  rough = each(0..3)
  sketch[rough] = sketch[rough].moved(26 * meter, 0)
  expect round.launch(sketch)
  expect stars(round) == Stars { is_delivered: true, is_first_launch: true, is_accurate: false }
}
