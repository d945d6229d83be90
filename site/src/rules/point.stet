// Places on the map. The rules count in whole centimeters and whole ticks, so that a flight comes
// out the same on every machine. A tick is one second.
part point_proofs

pub const meter = 100
pub const map_width = 2400 * meter
pub const map_depth = 1400 * meter

// How far a glider moves in a tick.
pub const stride = 20 * meter

pub type East = Int where 0 <= it <= map_width
pub type South = Int where 0 <= it <= map_depth

pub data Point { x: East, y: South }

// The place on the map that's nearest to these coordinates.
pub fn on_map(x: Int, y: Int) -> Point {
  Point { x: x.clamp(0, map_width), y: y.clamp(0, map_depth) }
}

pub fn at_meters(x: Int, y: Int) -> Point { on_map(x * meter, y * meter) }

pub fn in_meters(length: Int) -> Int { (length + meter / 2).floor_div(meter) }

pub fn Point.moved(self, east: Int, south: Int) -> Point { on_map(@x + east, @y + south) }

pub fn Point.squared_distance(self, other: Point) -> Size {
  (east, south) = (other.x - @x, other.y - @y)
  east * east + south * south
}

// This rounds up, so that a step toward a place that's very near is no longer than a stride.
pub fn Point.distance(self, other: Point) -> Int {
  claim result >= 0 and result * result >= @squared_distance(other)
  claim result == 0 or (result - 1) * (result - 1) < @squared_distance(other)

  squared = @squared_distance(other)
  if squared == 0 { 0 } else { (squared - 1).isqrt() + 1 }
}

// Where one tick's flight toward the target ends, which may be past it.
pub fn Point.step_toward(self, target: Point) -> Point {
  claim is_within_a_stride(self, result)
  claim if @distance(target) >= stride {
    result.squared_distance(target) < @squared_distance(target)
  }

  gap = @distance(target)
  if gap == 0 { return self }
  end = @moved((target.x - @x) * stride / gap, (target.y - @y) * stride / gap)
  proof step_is_short(target.x - @x, target.y - @y, gap, end.x - @x, end.y - @y)
  proof if gap >= stride { step_gains(self, target, gap, end) }
  end
}

pub spec fn is_within_a_stride(from: Point, to: Point) -> Bool {
  (to.x - from.x) * (to.x - from.x) + (to.y - from.y) * (to.y - from.y) <= stride * stride
}

// Whether a glider could fly through these places, one on each tick.
pub spec fn has_no_jumps(from: Point, path: [Point]) -> Bool {
  every i in 0..path.size {
    is_within_a_stride(if i == 0 { from } else { path[i - 1] }, path[i])
  }
}

expect at_meters(100, 100).step_toward(at_meters(400, 500)) == at_meters(112, 116)
expect at_meters(5, 100).step_toward(at_meters(0, 100)) == at_meters(0, 100)
expect at_meters(5, 100).step_toward(at_meters(5, 100)) == at_meters(5, 100)
expect on_map(0, 0).step_toward(on_map(1, 1)) == at_meters(10, 10)
expect in_meters(149) == 1 and in_meters(150) == 2
