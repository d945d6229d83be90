// Plain geometry, for the map, the chart and the dial alike.

// A position on the canvas in pixels, or on the land in meters.
pub data Spot { x: F64 = 0.0, y: F64 = 0.0 }
pub Spot is vector

pub fn Spot.length(self) -> F64 { @x.hypot(@y) }
pub fn Spot.angle(self) -> F64 { @y.atan2(@x) }
pub fn between(from: Spot, to: Spot, share: F64) -> Spot { from + (to - from) * share }
pub fn toward(angle: F64) -> Spot { Spot { x: angle.cos(), y: angle.sin() } }

// The distance to the nearest spot on the line between two others.
pub fn Spot.distance_to_line(self, from: Spot, to: Spot) -> F64 {
  (along, offset) = (to - from, self - from)
  if along.length() == 0.0 { return offset.length() }
  share = (offset.x * along.x + offset.y * along.y) / along.length().powi(2)
  (self - between(from, to, share.clamp(0.0, 1.0))).length()
}

// The top left and bottom right corners of the least upright box that holds these spots.
pub fn extremes(spots: [Spot]) -> (Spot, Spot) {
  require not spots.is_empty()

  var low = spots[0], high = spots[0]
  for spot in spots {
    low = Spot { x: min(low.x, spot.x), y: min(low.y, spot.y) }
    high = Spot { x: max(high.x, spot.x), y: max(high.y, spot.y) }
  }

  (low, high)
}
