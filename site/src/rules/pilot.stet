// The mail glider's pilot, who trusts a sketch completely. The whole route is worked out before the
// launch, by flying it in imagination through the sketched air. It's then flown without a glance at
// the gauge, whatever the true air does.
import ./air { Air, Column, cloud_base }
import ./flight { Flight, Lag }
import ./point { Point, has_no_jumps, in_meters, meter }

pub const goal_radius = 50 * meter
const circle_radius = 50 * meter

// The pilot leaves a column one more turn after reaching this height in it.
const leaving_height = cloud_base - 30 * meter
const ticks_in_a_turn = 16

// The pilot gives up on a column that hasn't been climbed in this many ticks.
const patience = 200

pub data Course { start: Point, goal: Point }

pub fn Course.is_at_goal(self, place: Point) -> Bool {
  place.squared_distance(@goal) <= goal_radius * goal_radius
}

// How many meters a place is from the edge of the goal. It's none on the edge, or inside it.
pub fn Course.shortfall(self, place: Point) -> Int? {
  // Nobody is told that they missed by nothing.
  claim result != 0
  claim ((result else 0) * meter - max(0, place.distance(@goal) - 50 * meter)).abs() <= meter / 2

  gap = in_meters(place.distance(@goal) - goal_radius)
  if gap > 0 { gap } else { none }
}

// Whether the flight ends over the goal, and still in the air.
pub fn Course.is_completed_by(self, flight: Flight) -> Bool {
  spec end = flight.fixes[flight.fixes.size - 1]
  claim result == (end.height > 0 and end.place.distance(@goal) <= 50 * meter)

  @is_at_goal(flight.latest().place) and not flight.has_landed()
}

// Climbs each sketched column, from west to east, and then glides to the goal.
pub fn Course.route(self, sketch: Air) -> List<Point> {
  claim terminates
  claim @is_at_goal(result.last() else @start)
  claim has_no_jumps(@start, result)

  var imagined = Flight(sketch, 1, :mail, @start)
  for column in sketch.columns.sorted_by(column => column.middle().x) {
    climb(edit imagined, column)
  }

  var route = imagined.fixes[1..].map(fix => fix.place)
  var place = route.last() else @start
  while not @is_at_goal(place) {
    invariant has_no_jumps(@start, route) and place == (route.last() else @start)
    decreases place.squared_distance(@goal)

    place = place.step_toward(@goal)
    route.push(place)
  }

  route
}

// Flies the route that the sketch calls for, through the true air.
pub fn Course.fly(self, sketch: Air, truth: Air, lag: Lag) -> Flight {
  claim terminates
  claim never panics

  spec route = @route(sketch)
  claim identical(result.air, truth) and result.lag == lag and result.glider == :mail

  // The true air has no say in the path, except by ending it on the ground.
  claim result.fixes[0].place == @start and result.fixes.size <= route.size + 1
  claim every tick in 1..result.fixes.size { result.fixes[tick].place == route[tick - 1] }
  claim result.fixes.size == route.size + 1 or result.has_landed()

  var flight = Flight(truth, lag, :mail, @start)
  flight.follow(@route(sketch))
  flight
}

fn climb(edit imagined: Flight, column: Column) {
  claim imagined.fixes[0] == old imagined.fixes[0]

  var ticks_at_top = 0
  for _ in 0..patience {
    if ticks_at_top == ticks_in_a_turn or imagined.has_landed() { return }
    now = imagined.latest()
    center = column.center_at(now.height)
    imagined.advance(now.place.step_toward(next_on_circle(center, now.place)))
    is_circling = now.place.distance(center) < 2 * circle_radius
    if is_circling and now.height >= leaving_height { ticks_at_top += 1 }
  }
}

// The point on the circle that's a sixteenth of a turn ahead of the glider. The sides of a 5, 12,
// 13 triangle turn by about that much, with no need for sines.
fn next_on_circle(center: Point, glider: Point) -> Point {
  (east, south) = (glider.x - center.x, glider.y - center.y)
  length = 13 * center.distance(glider)
  if length == 0 { return center.moved(circle_radius, 0) }
  center.moved(
    (12 * east - 5 * south) * circle_radius / length,
    (5 * east + 12 * south) * circle_radius / length,
  )
}
