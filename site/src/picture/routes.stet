// Flights that haven't been flown yet: the mail glider's route, and the scout's next leg.
import browser
import ../rules/flight { Fix }
import ../rules/point { Point }
import ./camera { Camera }
import ./colors { sketch_color }
import ./pen { Pen, Tag, disc, line }
import ./spot { Spot }

// The flight that the mail glider's pilot expects. Its circles would only clutter the flat map, so
// it fades in with the tilt.
pub fn draw_route(pen: Pen, camera: Camera, fixes: [Fix]) {
  pen.global_alpha = camera.tilt.sin()
  spots = fixes.map(fix => camera.aloft(fix))
  line(pen, spots, "rgb(255 255 255 / 0.55)", 3.5)
  line(pen, spots, sketch_color, 1.6, dashes: [4.0, 4.0])
  pen.global_alpha = 1
}

// The leg that would be flown if the player let go now, with a dot for each tick.
pub fn draw_intended_leg(pen: Pen, camera: Camera, from: Point, path: [Point]) {
  if path.is_empty() { return }
  spots = path.map(place => camera.spot_of(place))
  line(pen, [camera.spot_of(from)] + spots, "rgb(22 38 58 / 0.45)", 5.5)
  for spot in spots { disc(pen, spot, 1.8, "#fff") }
}

pub fn leg_tag(camera: Camera, path: [Point]) -> Tag? {
  Tag { center: camera.spot_of(try path.last()) - Spot { y: 18.0 }, words: "{path.size} s" }
}
