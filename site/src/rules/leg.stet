// Turns a line that the player drew into a leg that a glider can fly.
import ./point { Point, stride }

// A leg's length in ticks. Anything under the shortest is taken for a slip of the hand.
pub const shortest_leg = 3
pub const longest_leg = 30

// The place at the end of each tick, for a glider that makes for each point of the line in turn.
pub fn path_along(from: Point, line: [Point]) -> List<Point> {
  claim result.size <= longest_leg

  var path = List<Point>(), place = from
  for target in line {
    while path.size < longest_leg and place.distance(target) >= stride {
      place = place.step_toward(target)
      path.push(place)
    }
  }

  path
}
