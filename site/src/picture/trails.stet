// The trails that gliders leave, colored by their gauges.
import browser
import math { tau }
import ../rules/air { meters_high }
import ../rules/evidence { Shift, peaks, reading_for }
import ../rules/flight { Fix }
import ../rules/logbook { Log, Second }
import ../rules/point { Point }
import ../rules/round { Trail }
import ./bounds { Bounds, bounds_of }
import ./camera { Camera }
import ./colors { color_of, mark_color, sketch_color }
import ./labels { Surroundings, place_labels }
import ./pen { Pen, Tag, disc, ink, line, stroke }
import ./spot { Spot }

// How many pixels from a trail a click can be, and still mark it.
const click_reach = 12.0

const mark_radius = 9.0
const mark_width = 5.5
const dot_radius = 4.5

// How many pixels a label would rather keep from a trail, so that it doesn't seem to belong to it.
const trail_room = Spot { x: 24.0, y: 10.0 }

// A weaker climb than this is too far from a core, or too near the clouds, to be worth a label.
const weakest_peak = 150

// In the tilted view, a shadow and a curtain of plumb lines tie a trail to the ground.
pub fn draw_trail_shadow(pen: Pen, camera: Camera, fixes: [Fix]) {
  if camera.tilt == 0.0 { return }

  line(pen, fixes.map(fix => camera.spot_of(fix.place)), "rgb(22 38 58 / 0.2)", 2.0)
  pen.begin_path()
  for tick in 0..fixes.size by 3 {
    (below, above) = (camera.spot_of(fixes[tick].place), aloft(camera, fixes[tick]))
    pen.move_to(below.x, below.y)
    pen.line_to(above.x, above.y)
  }

  stroke(pen, "rgb(255 255 255 / 0.14)", 1.0)
}

pub fn draw_trail(pen: Pen, camera: Camera, trail: Trail, shift: Shift) {
  width = trail_width(camera)
  line(pen, trail.fixes.map(fix => aloft(camera, fix)), "rgb(22 38 58 / 0.75)", width + 2.5)
  draw_readings(pen, camera, trail, shift, width)
}

pub fn draw_thin_trail(pen: Pen, camera: Camera, trail: Trail, shift: Shift) {
  width = trail_width(camera) / 2.0
  line(pen, trail.fixes.map(fix => aloft(camera, fix)), "rgb(22 38 58 / 0.45)", width + 1.2)

  // In a faint trail, round ends would overlap and show as darker beads.
  pen.line_cap = :butt
  draw_readings(pen, camera, trail, shift, width)
  pen.line_cap = :round
}

fn trail_width(camera: Camera) -> F64 { (camera.scale * 13.0).clamp(3.5, 7.0) }

fn draw_readings(pen: Pen, camera: Camera, trail: Trail, shift: Shift, width: F64) {
  spots = trail.fixes.map(fix => aloft(camera, fix))
  for tick in 1..spots.size {
    // Each color is centered on the place where that tick's air was met.
    next = spots[min(tick + 1, spots.size - 1)]
    piece = [(spots[tick - 1] + spots[tick]) / 2.0, spots[tick], (spots[tick] + next) / 2.0]
    if reading_for(trail, tick, shift) is some(reading) {
      line(pen, piece, color_of(reading).css(), width)
    } else {
      disc(pen, spots[tick], 1.5, "#fff")
    }
  }
}

// In the tilted view, this ties the mark to the ground.
pub fn draw_plumb_line(pen: Pen, camera: Camera, fix: Fix) {
  line(pen, [aloft(camera, fix), camera.spot_of(fix.place)], mark_color, 2.0)
}

// An open ring, which leaves the second's color showing.
pub fn draw_mark(pen: Pen, camera: Camera, fix: Fix) {
  spot = aloft(camera, fix)
  pen.begin_path()
  pen.arc(spot.x, spot.y, mark_radius, 0, tau)
  stroke(pen, ink, mark_width)
  stroke(pen, mark_color, 3.0)
}

pub fn mark_bounds(camera: Camera, fix: Fix) -> Bounds {
  bounds_of([aloft(camera, fix)], beyond: mark_radius + mark_width / 2.0)
}

pub fn trail_bounds(camera: Camera, trail: Trail) -> List<Bounds> {
  trail.fixes.map(fix => bounds_of([
    aloft(camera, fix) - trail_room,
    aloft(camera, fix) + trail_room,
  ]))
}

// The second that a click marks, if it's within reach of the trail. The earliest wins a tie.
pub fn second_near(camera: Camera, log: Log, click: Spot) -> Second? {
  // When the map is zoomed, a click can be on the trail and yet out of reach of any second's end.
  is_on_trail = log.seconds().any(second => {
    fixes = log.trails[second.flight].fixes
    (from, to) = (aloft(camera, fixes[second.tick - 1]), aloft(camera, fixes[second.tick]))
    click.distance_to_line(from, to) <= click_reach
  })

  if not is_on_trail { return none }
  log.seconds().min_by(second => (aloft(camera, log.fix_at(second)) - click).length())
}

// Marks the best of each stretch of lift with the height at which it was met. On a zoomed map, a
// peak that's out of view has no label.
pub fn draw_peaks(pen: Pen, camera: Camera, trails: [Trail], shift: Shift, around: Surroundings) {
  tags = trails
    .flat_map(trail => strong_peaks(trail, shift))
    .map(fix => Tag { center: aloft(camera, fix), words: height_label(fix) })
    .filter(tag => around.canvas.overlaps(dot_bounds(tag.center)))

  places = place_labels(tags.map(tag => tag.bounds(pen)), Surroundings {
    ..around,
    fixed: around.fixed + tags.map(tag => dot_bounds(tag.center)),
  })

  // A line stops at its label's edge, since it would show through a faint one.
  for i, tag in tags {
    if places[i] is some(place) {
      line(pen, [tag.center, place.edge_toward(tag.center)], ink, 1.2)
    }
  }

  for i, tag in tags {
    place = places[i] else continue
    Tag { ..tag, center: place.center() }.draw(pen, color: ink, backing: "#fff3d6")
  }

  for tag in tags {
    disc(pen, tag.center, dot_radius, ink)
    disc(pen, tag.center, dot_radius - 2.0, "#fff")
  }
}

fn dot_bounds(center: Spot) -> Bounds { bounds_of([center], beyond: dot_radius) }

fn height_label(fix: Fix) -> Text { "{meters_high(fix.height)} m" }

fn strong_peaks(trail: Trail, shift: Shift) -> List<Fix> {
  peaks(trail, shift)
    .filter(tick => reading_for(trail, tick, shift) is some(reading) and reading >= weakest_peak)
    .map(tick => trail.fixes[tick])
}

// The flight that the mail glider's pilot expects. Its circles would only clutter the flat map, so
// it fades in with the tilt.
pub fn draw_route(pen: Pen, camera: Camera, fixes: [Fix]) {
  pen.global_alpha = camera.tilt.sin()
  spots = fixes.map(fix => aloft(camera, fix))
  line(pen, spots, "rgb(255 255 255 / 0.55)", 3.5)
  line(pen, spots, sketch_color, 1.6, dashes: [4.0, 4.0])
  pen.global_alpha = 1
}

// The leg that would be flown if the player let go now, with a dot for each tick.
pub fn draw_intended_leg(pen: Pen, camera: Camera, from: Point, path: [Point]) {
  if path.is_empty() { return }
  spots = path.map(place => camera.spot_of(place))
  line(pen, [camera.spot_of(from)] + spots, "rgb(22 38 58 / 0.45)", 5.5)
  for spot in spots { disc(pen, spot, 1.8, "#fff") }
}

pub fn leg_tag(camera: Camera, path: [Point]) -> Tag? {
  Tag { center: camera.spot_of(try path.last()) - Spot { y: 18.0 }, words: "{path.size} s" }
}

fn aloft(camera: Camera, fix: Fix) -> Spot { camera.spot_of(fix.place, height: fix.height) }
