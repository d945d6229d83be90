// Turns a line that the player drew into a leg that a glider can fly.
import ./point { Point, has_no_jumps, stride }

// A leg's length in ticks. Anything under the shortest is taken for a slip of the hand.
pub const shortest_leg = 3
pub const longest_leg = 30

// The place at the end of each tick, for a glider that makes for each point of the line in turn.
pub fn path_along(from: Point, line: [Point]) -> List<Point> {
  claim terminates
  claim result.size <= longest_leg
  claim has_no_jumps(from, result)

  // The leg goes all the way to the line's end, unless that's too far.
  claim if line.last() is some(end) {
    result.size == longest_leg or (result.last() else from).distance(end) < stride
  }

  var path = List<Point>(), place = from
  for target in line {
    invariant has_no_jumps(from, path) and place == (path.last() else from)

    while path.size < longest_leg and place.distance(target) >= stride {
      place = place.step_toward(target)
      path.push(place)
    }
  }

  path
}
