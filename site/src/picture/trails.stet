// The trails that gliders leave, colored by their gauges.
import browser
import ../rules/evidence { Shift, reading_for }
import ../rules/flight { Fix }
import ../rules/round { Trail }
import ./camera { Camera }
import ./colors { color_of }
import ./pen { Pen, disc, line, stroke }

// In the tilted view, a shadow and a curtain of plumb lines tie a trail to the ground.
pub fn draw_trail_shadow(pen: Pen, camera: Camera, fixes: [Fix]) {
  if camera.tilt == 0.0 { return }

  line(pen, fixes.map(fix => camera.spot_of(fix.place)), "rgb(22 38 58 / 0.2)", 2.0)
  pen.begin_path()
  for tick in 0..fixes.size by 3 {
    (below, above) = (camera.spot_of(fixes[tick].place), camera.aloft(fixes[tick]))
    pen.move_to(below.x, below.y)
    pen.line_to(above.x, above.y)
  }

  stroke(pen, "rgb(255 255 255 / 0.14)", 1.0)
}

pub fn draw_trail(pen: Pen, camera: Camera, trail: Trail, shift: Shift) {
  width = trail_width(camera)
  line(pen, trail.fixes.map(fix => camera.aloft(fix)), "rgb(22 38 58 / 0.75)", width + 2.5)
  draw_readings(pen, camera, trail, shift, width)
}

pub fn draw_thin_trail(pen: Pen, camera: Camera, trail: Trail, shift: Shift) {
  width = trail_width(camera) / 2.0
  line(pen, trail.fixes.map(fix => camera.aloft(fix)), "rgb(22 38 58 / 0.45)", width + 1.2)

  // In a faint trail, round ends would overlap and show as darker beads.
  pen.line_cap = :butt
  draw_readings(pen, camera, trail, shift, width)
  pen.line_cap = :round
}

fn trail_width(camera: Camera) -> F64 { (camera.scale * 13.0).clamp(3.5, 7.0) }

fn draw_readings(pen: Pen, camera: Camera, trail: Trail, shift: Shift, width: F64) {
  spots = trail.fixes.map(fix => camera.aloft(fix))
  for tick in 1..spots.size {
    // Each color is centered on the place where that tick's air was met.
    next = spots[min(tick + 1, spots.size - 1)]
    piece = [(spots[tick - 1] + spots[tick]) / 2.0, spots[tick], (spots[tick] + next) / 2.0]
    if reading_for(trail, tick, shift) is some(reading) {
      line(pen, piece, color_of(reading).css(), width)
    } else {
      disc(pen, spots[tick], 1.5, "#fff")
    }
  }
}
