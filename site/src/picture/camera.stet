// Where things go on the canvas. One camera gives both the flat map and the tilted view, so that
// one can glide into the other.
import math { pi }
import ../rules/air { cloud_base }
import ../rules/point { Point, map_depth, map_width, meter, on_map }
import ./corner { Corner }

// Heights are drawn taller than life, or every column would seem to be lying down.
const height_stretch = 2.8

// The gap in pixels between the land and the canvas's edge.
pub const padding = 10.0

pub const land_width = F64(map_width / meter)
pub const land_depth = F64(map_depth / meter)
pub const land_thickness = 16.0
pub const sky_height = F64(cloud_base / meter)

// A position on the canvas in pixels, or on the land in meters.
pub data Spot { x: F64 = 0.0, y: F64 = 0.0 }
pub Spot is vector

// Both are in radians. With no tilt, the camera looks straight down.
pub data Pose { turn: F64 = 0.0, tilt: F64 = 0.0 }
pub Pose is vector

pub type Camera {
  center: Spot,
  pub readonly scale: F64,
  pub readonly tilt: F64,
  // How far a meter to the east, to the south or upward moves a thing on the canvas.
  pub readonly east: Spot,
  pub readonly south: Spot,
  up: Spot,
}

pub fn Spot.length(self) -> F64 { @x.hypot(@y) }
pub fn Spot.angle(self) -> F64 { @y.atan2(@x) }
pub fn between(from: Spot, to: Spot, share: F64) -> Spot { from + (to - from) * share }
pub fn toward(angle: F64) -> Spot { Spot { x: angle.cos(), y: angle.sin() } }

// The distance to the nearest spot on the line between two others.
pub fn Spot.distance_to_line(self, from: Spot, to: Spot) -> F64 {
  (along, offset) = (to - from, self - from)
  if along.length() == 0.0 { return offset.length() }
  share = (offset.x * along.x + offset.y * along.y) / along.length().powi(2)
  (self - between(from, to, share.clamp(0.0, 1.0))).length()
}

pub fn meters(length: Int) -> F64 { F64(length) / F64(meter) }
pub fn on_land(place: Point) -> Spot { Spot { x: meters(place.x), y: meters(place.y) } }

pub fn land_corners() -> List<Spot> {
  [(0.0, 0.0), (land_width, 0.0), (land_width, land_depth), (0.0, land_depth)].map(
    ((x, y)) => Spot { x, y }
  )
}

// On a tall canvas, the map is turned so that east is up.
pub fn stands_on_end(size: Spot) -> Bool { size.y > size.x }

pub fn scale_to_fit(extent: Spot, room: Spot) -> F64 {
  max(min((room.x - 2.0 * padding) / extent.x, (room.y - 2.0 * padding) / extent.y), 0.01)
}

// Fits the land and its sky to as much of the canvas as the zoom buttons leave.
pub fn Camera.new(size: Spot, pose: Pose) -> Camera {
  turn = pose.turn - (if stands_on_end(size) { pi / 2.0 } else { 0.0 })
  unfitted = scaled(Spot {}, 1.0, turn, pose.tilt)
  var low = Spot {}, high = Spot {}
  for corner in land_corners() {
    for height in [-land_thickness, sky_height] {
      spot = unfitted.project(corner, height)
      low = Spot { x: min(low.x, spot.x), y: min(low.y, spot.y) }
      high = Spot { x: max(high.x, spot.x), y: max(high.y, spot.y) }
    }
  }

  room = size - Corner(size).cut
  scale = scale_to_fit(high - low, room)
  scaled((room - (low + high) * scale) / 2.0, scale, turn, pose.tilt)
}

fn scaled(center: Spot, scale: F64, turn: F64, tilt: F64) -> Camera {
  Camera {
    center,
    scale,
    tilt,
    east: Spot { x: turn.cos(), y: turn.sin() * tilt.cos() } * scale,
    south: Spot { x: -turn.sin(), y: turn.cos() * tilt.cos() } * scale,
    up: Spot { y: -height_stretch * tilt.sin() } * scale,
  }
}

// The same view, enlarged about the canvas's top left corner and then slid by some pixels.
pub fn Camera.zoomed(self, zoom: F64, slide: Spot) -> Camera {
  Camera {
    center: @center * zoom + slide,
    scale: @scale * zoom,
    tilt: @tilt,
    east: @east * zoom,
    south: @south * zoom,
    up: @up * zoom,
  }
}

pub fn Camera.project(self, land: Spot, height: F64) -> Spot {
  @center
    + @east * (land.x - land_width / 2.0)
    + @south * (land.y - land_depth / 2.0)
    + @up * height
}

pub fn Camera.spot_of(self, place: Point, height: Int = 0) -> Spot {
  @project(on_land(place), meters(height))
}

// The length on the land, in centimeters, that this many pixels cover.
pub fn Camera.length_of(self, pixels: F64) -> Int {
  (pixels / @scale * F64(meter)).to_int_clamped()
}

// The place on the ground that's under a pixel, or the nearest one on the map.
pub fn Camera.place_at(self, pixel: Spot) -> Point {
  offset = pixel - @project(Spot {}, 0.0)
  area = (@east.x * @south.y - @east.y * @south.x) / F64(meter)
  on_map(
    ((offset.x * @south.y - offset.y * @south.x) / area).round().to_int_clamped(),
    ((offset.y * @east.x - offset.x * @east.y) / area).round().to_int_clamped(),
  )
}
