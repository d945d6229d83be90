// The trails that gliders leave, colored by their gauges.
import browser
import ../rules/evidence { Shift, peaks, reading_for }
import ../rules/flight { Fix }
import ../rules/point { Point, in_meters }
import ../rules/round { Trail }
import ./camera { Camera, Spot }
import ./colors { color_of }
import ./columns { sketch_color }
import ./pen { Pen, disc, ink, line, stroke, tag }

// Two height labels nearer than this many pixels would overlap.
const label_room = Spot { x: 50.0, y: 20.0 }

// In the tilted view, a shadow and a curtain of plumb lines tie a trail to the ground.
pub fn draw_trail_shadow(pen: Pen, camera: Camera, fixes: [Fix]) {
  if camera.tilt == 0.0 { return }

  line(pen, fixes.map(fix => camera.spot_of(fix.place)), "rgb(22 38 58 / 0.2)", 2.0)
  pen.begin_path()
  for tick in 0..fixes.size by 3 {
    (below, above) = (camera.spot_of(fixes[tick].place), aloft(camera, fixes[tick]))
    pen.move_to(below.x, below.y)
    pen.line_to(above.x, above.y)
  }

  stroke(pen, "rgb(255 255 255 / 0.14)", 1.0)
}

pub fn draw_trail(pen: Pen, camera: Camera, fixes: [Fix], shift: Shift) {
  spots = fixes.map(fix => aloft(camera, fix))
  width = (camera.scale * 13.0).clamp(3.5, 7.0)
  line(pen, spots, "rgb(22 38 58 / 0.75)", width + 2.5)
  for tick in 1..fixes.size {
    // Each color is centered on the place where that tick's air was met.
    next = spots[min(tick + 1, spots.size - 1)]
    piece = [(spots[tick - 1] + spots[tick]) / 2.0, spots[tick], (spots[tick] + next) / 2.0]
    if reading_for(fixes, tick, shift) is some(reading) {
      line(pen, piece, color_of(reading).css(), width)
    } else {
      disc(pen, spots[tick], 1.5, "#fff")
    }
  }
}

// Marks the best of each stretch of lift with the height at which it was met.
pub fn draw_peaks(pen: Pen, camera: Camera, trails: [Trail], shift: Shift) {
  var labels = List<Spot>()
  for fix in trails.flat_map(trail => peaks(trail.fixes, shift).map(tick => trail.fixes[tick])) {
    spot = aloft(camera, fix)
    disc(pen, spot, 4.5, ink)
    disc(pen, spot, 2.5, "#fff")
    label = spot - Spot { y: 17.0 }
    if labels.any(other => overlap(label, other)) { continue }
    labels.push(label)
    tag(pen, label, "{in_meters(fix.height)} m", color: ink, backing: "#fff3d6")
  }
}

// The flight that the mail glider's pilot expects. Its circles would only clutter the flat map, so
// it fades in with the tilt.
pub fn draw_route(pen: Pen, camera: Camera, fixes: [Fix]) {
  pen.global_alpha = camera.tilt.sin()
  spots = fixes.map(fix => aloft(camera, fix))
  line(pen, spots, "rgb(255 255 255 / 0.55)", 3.5)
  line(pen, spots, sketch_color, 1.6, dashes: [4.0, 4.0])
  pen.global_alpha = 1
}

// The leg that would be flown if the player let go now, with a dot for each tick.
pub fn draw_intended_leg(pen: Pen, camera: Camera, from: Point, path: [Point]) {
  end = path.last() else return
  spots = path.map(place => camera.spot_of(place))
  line(pen, [camera.spot_of(from)] + spots, "rgb(22 38 58 / 0.45)", 5.5)
  for spot in spots { disc(pen, spot, 1.8, "#fff") }
  tag(pen, camera.spot_of(end) - Spot { y: 18.0 }, "{path.size} s")
}

fn aloft(camera: Camera, fix: Fix) -> Spot { camera.spot_of(fix.place, height: fix.height) }

fn overlap(a: Spot, b: Spot) -> Bool {
  (a.x - b.x).abs() < label_room.x and (a.y - b.y).abs() < label_room.y
}
