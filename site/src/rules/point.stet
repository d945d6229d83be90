// Places on the map. The rules count in whole centimeters and whole ticks, so that a flight comes
// out the same on every machine. A tick is one second.

pub const meter = 100
pub const map_width = 2400 * meter
pub const map_depth = 1400 * meter

// How far a glider moves in a tick.
pub const stride = 20 * meter

pub type East = Int where 0 <= it <= map_width
pub type South = Int where 0 <= it <= map_depth

pub data Point { x: East, y: South }

// The place on the map that's nearest to these coordinates.
pub fn on_map(x: Int, y: Int) -> Point {
  Point { x: x.clamp(0, map_width), y: y.clamp(0, map_depth) }
}

pub fn at_meters(x: Int, y: Int) -> Point { on_map(x * meter, y * meter) }

pub fn in_meters(length: Int) -> Int { (length + meter / 2).floor_div(meter) }

pub fn Point.moved(self, east: Int, south: Int) -> Point { on_map(@x + east, @y + south) }

pub fn Point.squared_distance(self, other: Point) -> Size {
  (east, south) = (other.x - @x, other.y - @y)
  east * east + south * south
}

// This rounds up, so that a step toward a place that's very near is no longer than a stride.
pub fn Point.distance(self, other: Point) -> Int {
  squared = @squared_distance(other)
  if squared == 0 { 0 } else { (squared - 1).isqrt() + 1 }
}

// Where one tick's flight toward the target ends, which may be past it.
pub fn Point.step_toward(self, target: Point) -> Point {
  gap = @distance(target)
  if gap == 0 { return self }
  @moved((target.x - @x) * stride / gap, (target.y - @y) * stride / gap)
}

expect at_meters(100, 100).step_toward(at_meters(400, 500)) == at_meters(112, 116)
expect at_meters(5, 100).step_toward(at_meters(0, 100)) == at_meters(0, 100)
expect at_meters(5, 100).step_toward(at_meters(5, 100)) == at_meters(5, 100)
expect on_map(0, 0).step_toward(on_map(1, 1)) == at_meters(10, 10)
expect in_meters(149) == 1 and in_meters(150) == 2
