// Where things go on the canvas. One camera gives both the flat map and the tilted view, so that
// one can glide into the other.
import math { pi }
import ../rules/flight { Fix }
import ../rules/point { Point, meter, on_map }
import ./corner { Corner }
import ./land {
  land_corners, land_depth, land_thickness, land_width, meters, on_land, scale_to_fit, sky_height,
  stands_on_end,
}
import ./spot { Spot, extremes }

// Heights are drawn taller than life, or every column would seem to be lying down.
const height_stretch = 2.8

// Both are in radians. With no tilt, the camera looks straight down.
pub data Pose { turn: F64 = 0.0, tilt: F64 = 0.0 }
pub Pose is vector

pub type Camera {
  center: Spot,
  pub readonly scale: F64,
  pub readonly tilt: F64,
  // How far a meter to the east, to the south or upward moves a thing on the canvas.
  pub readonly east: Spot,
  pub readonly south: Spot,
  up: Spot,
}

// Fits the land and its sky to as much of the canvas as the zoom buttons leave.
pub fn Camera.new(size: Spot, pose: Pose) -> Camera {
  turn = pose.turn - (if stands_on_end(size) { pi / 2.0 } else { 0.0 })
  unfitted = scaled(Spot {}, 1.0, turn, pose.tilt)
  (low, high) = extremes(land_corners().flat_map(corner => [
    unfitted.project(corner, -land_thickness),
    unfitted.project(corner, sky_height),
  ]))

  room = size - Corner(size).cut
  scale = scale_to_fit(high - low, room)
  scaled((room - (low + high) * scale) / 2.0, scale, turn, pose.tilt)
}

fn scaled(center: Spot, scale: F64, turn: F64, tilt: F64) -> Camera {
  Camera {
    center,
    scale,
    tilt,
    east: Spot { x: turn.cos(), y: turn.sin() * tilt.cos() } * scale,
    south: Spot { x: -turn.sin(), y: turn.cos() * tilt.cos() } * scale,
    up: Spot { y: -height_stretch * tilt.sin() } * scale,
  }
}

// The same view, enlarged about the canvas's top left corner and then slid by some pixels.
pub fn Camera.zoomed(self, zoom: F64, slide: Spot) -> Camera {
  Camera {
    center: @center * zoom + slide,
    scale: @scale * zoom,
    tilt: @tilt,
    east: @east * zoom,
    south: @south * zoom,
    up: @up * zoom,
  }
}

pub fn Camera.project(self, land: Spot, height: F64) -> Spot {
  @center
    + @east * (land.x - land_width / 2.0)
    + @south * (land.y - land_depth / 2.0)
    + @up * height
}

pub fn Camera.spot_of(self, place: Point, height: Int = 0) -> Spot {
  @project(on_land(place), meters(height))
}

pub fn Camera.aloft(self, fix: Fix) -> Spot { @spot_of(fix.place, height: fix.height) }

// The length on the land, in centimeters, that this many pixels cover.
pub fn Camera.length_of(self, pixels: F64) -> Int {
  (pixels / @scale * F64(meter)).to_int_clamped()
}

// The place on the ground that's under a pixel, or the nearest one on the map.
pub fn Camera.place_at(self, pixel: Spot) -> Point {
  offset = pixel - @project(Spot {}, 0.0)
  area = (@east.x * @south.y - @east.y * @south.x) / F64(meter)
  on_map(
    ((offset.x * @south.y - offset.y * @south.x) / area).round().to_int_clamped(),
    ((offset.y * @east.x - offset.x * @east.y) / area).round().to_int_clamped(),
  )
}
