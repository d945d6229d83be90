// The marked second on the map, and the second that a click there marks.
import browser
import math { tau }
import ../rules/flight { Fix }
import ../rules/logbook { Log, Second }
import ./bounds { Bounds, bounds_of }
import ./camera { Camera }
import ./colors { mark_color }
import ./pen { Pen, ink, line, stroke }
import ./spot { Spot }

// How many pixels from a trail a click can be, and still mark it.
const click_reach = 12.0

const mark_radius = 9.0
const mark_width = 5.5

// In the tilted view, this ties the mark to the ground.
pub fn draw_plumb_line(pen: Pen, camera: Camera, fix: Fix) {
  line(pen, [camera.aloft(fix), camera.spot_of(fix.place)], mark_color, 2.0)
}

// An open ring, which leaves the second's color showing.
pub fn draw_mark(pen: Pen, camera: Camera, fix: Fix) {
  spot = camera.aloft(fix)
  pen.begin_path()
  pen.arc(spot.x, spot.y, mark_radius, 0, tau)
  stroke(pen, ink, mark_width)
  stroke(pen, mark_color, 3.0)
}

pub fn mark_bounds(camera: Camera, fix: Fix) -> Bounds {
  bounds_of([camera.aloft(fix)], beyond: mark_radius + mark_width / 2.0)
}

// The second that a click marks, if it's within reach of the trail. The earliest wins a tie.
pub fn second_near(camera: Camera, log: Log, click: Spot) -> Second? {
  // When the map is zoomed, a click can be on the trail and yet out of reach of any second's end.
  is_on_trail = log.seconds().any(second => {
    fixes = log.trails[second.flight].fixes
    (from, to) = (camera.aloft(fixes[second.tick - 1]), camera.aloft(fixes[second.tick]))
    click.distance_to_line(from, to) <= click_reach
  })

  if not is_on_trail { return none }
  log.seconds().min_by(second => (camera.aloft(log.fix_at(second)) - click).length())
}
