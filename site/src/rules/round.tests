import ./landscape { Number, deal }
import ./level { Level }
import ./point { at_meters, meter }

const dealt = deal(:first, 1)
const start = dealt.briefing.course.start
const wrong = [Column { foot: at_meters(0, 0), top: at_meters(0, 0) }]

// Thirty ticks to and fro beside the start, where there's no lift.
const loitering = [200, 0, 200, 0].map(south => start.moved(0, south * meter))

test "a leg uses up a leg and some height" {
  var round = Round(dealt)
  expect round.fly_leg([start.moved(0, 200 * meter)])
  expect round.legs_left == 9 and round.scout().height == 126 * meter
}

test "a slip of the hand costs nothing" {
  var round = Round(dealt)
  expect not round.fly_leg([start.moved(59 * meter, 0)]) and not round.fly_leg([])
  expect round.fly_leg([start.moved(60 * meter, 0)])
}

test "a scout that has landed is winched up where it lies, for an extra leg" {
  var round = Round(dealt)
  for _ in 0..3 { expect round.fly_leg(loitering) }
  landed = round.scout()
  expect landed.height == 0 and round.legs_left == 7

  expect round.fly_leg([landed.place.moved(-100 * meter, 0)])
  expect round.legs_left == 5 and round.scout().height == 138 * meter
  expect round.scout_trails()[1].fixes[0].place == landed.place
}

test "a scout that's only just in the air isn't winched, and comes down partway along its leg" {
  var round = Round(dealt)
  for _ in 0..2 { expect round.fly_leg(loitering) }
  low = round.scout()
  expect low.height == 6 * meter

  expect round.fly_leg([low.place.moved(-200 * meter, 0)])
  expect round.scout().height == 0 and round.scout().place == low.place.moved(-60 * meter, 0)
  expect round.legs_left == 7 and round.scout_trails().size == 1
}

test "the winch is free on the last leg" {
  var round = Round(dealt)
  for south in [60, 0, 60] { expect round.fly_leg([start.moved(0, south * meter)]) }
  for _ in 0..5 { expect round.fly_leg(loitering) }
  expect round.legs_left == 1 and round.scout().height == 0

  expect round.fly_leg(loitering)
  expect round.legs_left == 0 and round.scout().height == 78 * meter
}

test "the legs run out, but the mail can still go" {
  var round = Round(dealt)
  while round.legs_left > 0 { expect round.fly_leg(loitering) }
  expect not round.fly_leg(loitering)
  expect round.launch(dealt.air.columns) and round.outcome == :delivered
}

test "the air stays hidden until the third launch has failed" {
  var round = Round(dealt)
  for _ in 0..3 { expect round.secret() is none and round.launch(wrong) }
  expect round.outcome == :lost and round.secret() == Secret { air: dealt.air, lag: 4 }
  expect not round.launch(dealt.air.columns) and not round.fly_leg(loitering)
}

test "a launch needs a sketch of every column" {
  var round = Round(deal(:breeze, 1))
  expect not round.launch(wrong) and round.launch_count() == 0
}

test "giving up loses an open round, but can't spoil a win" {
  var open = Round(dealt), won = Round(dealt)
  expect won.launch(dealt.air.columns)
  open.give_up()
  won.give_up()
  expect open.outcome == :lost and won.outcome == :delivered
}

test "only the first level tells its lag" {
  expect Round(dealt).told_lag() == 4 and Round(deal(:breeze, 1)).told_lag() is none
}

fn is_won_by(landscape: Landscape, sketch: [Column]) -> Bool {
  var round = Round(landscape)
  expect round.launch(sketch)
  round.outcome == :delivered
}

test "a sketch 15 m off wins in any order, and an upright one doesn't" (
  level: Level,
  number: Number,
) {
  landscape = deal(level, number)
  columns = landscape.air.columns
  for (east, south) in [(0, 0), (15, 0), (-15, 0), (0, 15), (0, -15)] {
    sketch = columns.map(column => column.moved(east * meter, south * meter))
    expect is_won_by(landscape, sketch) and is_won_by(landscape, sketch.reversed())
  }

  upright = columns.map(column => Column { foot: column.middle(), top: column.middle() })
  expect not is_won_by(landscape, upright)
}
