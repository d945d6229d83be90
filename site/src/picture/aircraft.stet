// The gliders themselves.
import ../rules/flight { Fix, Glider }
import ./bounds { Bounds, bounds_of }
import ./camera { Camera }
import ./land { meters, on_land }
import ./pen { Pen, ink, line, polygon, stroke }
import ./spot { Spot, toward }

// The right half of a glider, in pixels, with its nose along x.
const half_outline = [
  (13.0, 0.0), (11.0, 1.8), (5.5, 2.3), (4.6, 12.0), (3.0, 22.0), (1.2, 22.0), (0.0, 11.0),
  (-0.5, 2.0), (-11.0, 0.9), (-12.0, 6.0), (-14.5, 6.0), (-14.5, 0.0),
]

// A glider's position is in meters, and its heading in radians from east.
pub data Aircraft { glider: Glider, over: Spot, height: F64, heading: F64 }

// The glider on its way along the last tick of a trail, with this share of it behind it.
pub fn aircraft_on(glider: Glider, fixes: [Fix], share: F64) -> Aircraft {
  last = fixes.size - 1
  (earlier, from, to) = (fixes[max(last - 2, 0)], fixes[max(last - 1, 0)], fixes[last])
  step = on_land(to.place) - on_land(from.place)
  earlier_step = on_land(from.place) - on_land(earlier.place)
  Aircraft {
    glider,
    over: on_land(from.place) + step * share,
    height: meters(from.height) + meters(to.height - from.height) * share,
    heading: (earlier_step * (1.0 - share) + step * share).angle(),
  }
}

pub fn draw_aircraft(pen: Pen, camera: Camera, aircraft: Aircraft) {
  polygon(pen, shadow(camera, aircraft), "rgb(22 38 58 / 0.28)")
  line(pen, plumb_line(camera, aircraft), "rgb(255 255 255 / 0.6)", 1.0)
  color = if aircraft.glider == :mail { "#ffd23f" } else { "#fff" }
  polygon(pen, body(camera, aircraft), color)
  stroke(pen, ink, 1.0)
}

pub fn aircraft_bounds(camera: Camera, aircraft: Aircraft) -> List<Bounds> {
  [body(camera, aircraft), shadow(camera, aircraft), plumb_line(camera, aircraft)].map(
    corners => bounds_of(corners, beyond: 0.5)
  )
}

fn plumb_line(camera: Camera, aircraft: Aircraft) -> List<Spot> {
  [camera.project(aircraft.over, 0.0), camera.project(aircraft.over, aircraft.height)]
}

pub fn body(camera: Camera, aircraft: Aircraft) -> List<Spot> {
  spot = camera.project(aircraft.over, aircraft.height)
  silhouette(camera, aircraft.heading).map(corner => spot + corner)
}

// Seen from above, only the gap between a glider and its shadow shows how high it is.
pub fn shadow(camera: Camera, aircraft: Aircraft) -> List<Spot> {
  gap = Spot { x: 0.09, y: 0.12 } * aircraft.height * (1.0 - camera.tilt.sin())
  spot = camera.project(aircraft.over, 0.0) + gap
  silhouette(camera, aircraft.heading).map(corner => spot + corner * 0.9)
}

// A glider keeps about the same size on any screen, since at true scale it would be a speck.
fn silhouette(camera: Camera, heading: F64) -> List<Spot> {
  ahead = toward(heading)
  size = (camera.scale * 2.6).clamp(0.7, 1.1) * (1.0 + 0.25 * camera.tilt.sin()) / camera.scale
  forward = plump(camera.east * ahead.x + camera.south * ahead.y, camera) * size
  right = plump(camera.south * ahead.x - camera.east * ahead.y, camera) * size
  half_outline.map(((x, y)) => forward * x + right * y)
    + half_outline.reversed().map(((x, y)) => forward * x - right * y)
}

// Takes back most of the tilt's squashing, which would leave a wing thinner than its outline.
fn plump(spot: Spot, camera: Camera) -> Spot {
  Spot { x: spot.x, y: spot.y * max(1.0, 0.8 / camera.tilt.cos()) }
}
