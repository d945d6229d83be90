import ./point { at_meters, stride }

const course = Course { start: at_meters(200, 700), goal: at_meters(2100, 700) }
const west = Column { foot: at_meters(600, 500), top: at_meters(850, 600) }
const east = Column { foot: at_meters(1250, 900), top: at_meters(1500, 950) }

fn air_of(columns: List<Column>) -> Air { Air { columns, radius: 160 * meter } }

fn arrives(sketch: List<Column>) -> Bool {
  course.is_completed_by(course.fly(air_of(sketch), air_of([west, east]), 3))
}

test "a true sketch gets the glider to the goal, in whichever order it was drawn" {
  expect arrives([west, east])
  expect course.route(air_of([east, west])) == course.route(air_of([west, east]))
}

test "a sketch that's a little off still gets there" {
  expect arrives([west.moved(15 * meter, 0), east.moved(0, -15 * meter)])
}

test "a missing, misplaced or upright column brings the glider down" {
  expect not arrives([])
  expect not arrives([west])
  expect not arrives([west, east.moved(0, 150 * meter)])
  expect not arrives([Column { ..west, top: west.foot }, east])
}

test "the pilot circles the sketched center all the way up, and leaves near the clouds" {
  fixes = course.fly(air_of([west]), air_of([west]), 3).fixes
  climbing = fixes[35..55]
  expect climbing.all(
    fix => 40 * meter < fix.place.distance(west.center_at(fix.height)) < 60 * meter
  )
  expect fixes.any(fix => fix.height > 179 * meter)
}

test "a glider that touches down at the goal hasn't reached it" {
  for (goal, is_reached) in [(870, true), (890, false)] {
    short = Course { ..course, goal: at_meters(goal, 700) }
    flight = short.fly(air_of([]), air_of([]), 3)
    expect short.is_at_goal(flight.latest().place) and short.is_completed_by(flight) == is_reached
  }
}

test "any sketch gives a route that ends, with no jumps" (first: Column, second: Column) {
  route = [course.start] + course.route(air_of([first, second]))
  expect route.size < 600
  for tick in 1..route.size { expect route[tick - 1].distance(route[tick]) <= stride }
}
