// Everything that the map shows at one moment, and the order in which it's drawn.
import browser
import ../rules/air { Air }
import ../rules/evidence { Shift }
import ../rules/flight { Fix }
import ../rules/landscape { Briefing }
import ../rules/logbook { Log, scout_log }
import ../rules/point { Point }
import ./aircraft { Aircraft }
import ./camera { Camera }
import ./columns {
  draw_dashed_rings, draw_sketch_axes, draw_sketch_bodies, foot_knob, height_marks, height_tags,
  letter_knob,
}
import ./ground { draw_ground }
import ./land { meters }
import ./landmarks { course_tags, draw_course, draw_field_hints }
import ./mark { draw_plumb_line }
import ./overlays { Overlay }
import ./peaks { draw_peaks, surroundings, trail_bounds }
import ./pen { Pen, Tag }
import ./rising_air { TrueAir, draw_clouds, draw_rising_air, number_knob }
import ./routes { draw_intended_leg, draw_route, leg_tag }
import ./spot { Spot }
import ./trails { draw_thin_trail, draw_trail, draw_trail_shadow }

// How strongly the logs that aren't chosen are drawn.
const faint_opacity = 0.7

pub data Scene {
  size: Spot,
  briefing: Briefing,
  wind_corner: Spot,
  logs: List<Log>,
  chosen_log: Size,
  mark: Fix?,
  shift: Shift,
  sketch: Air,
  has_handles: Bool,
  touched_column: Size?,
  has_hints: Bool,
  route: List<Fix>,
  truth: TrueAir?,
  aircraft: Aircraft,
  scout_place: Point,
  intended_leg: List<Point>,
  crosshair: Point?,
}

pub fn draw_scene(pen: Pen, camera: Camera, ground: HTMLCanvasElement, scene: Scene) {
  chosen = scene.logs[scene.chosen_log]
  ring_height = scene.mark.map(fix => meters(fix.height)) else scene.aircraft.height
  draw_ground(pen, camera, ground)
  for trail in chosen.trails { draw_trail_shadow(pen, camera, trail.fixes) }
  draw_course(pen, camera, scene.briefing.course)
  if scene.has_hints { draw_field_hints(pen, camera, scene.briefing.bare_fields) }
  if scene.truth is some(truth) {
    draw_rising_air(pen, camera, truth)
    draw_clouds(pen, camera, truth)
    if scene.mark is not none { draw_dashed_rings(pen, camera, scene.sketch, ring_height) }
  } else {
    draw_sketch_bodies(pen, camera, scene.sketch)
    draw_dashed_rings(pen, camera, scene.sketch, ring_height)
    draw_route(pen, camera, scene.route)
  }

  draw_other_logs(pen, camera, scene)
  if scene.mark is some(fix) { draw_plumb_line(pen, camera, fix) }
  for trail in chosen.trails { draw_trail(pen, camera, trail, scene.shift) }
  draw_sketch_axes(pen, camera, scene.sketch)
  draw_intended_leg(pen, camera, scene.scout_place, scene.intended_leg)

  // Anything that goes on top of the peaks' labels is an overlay, or it might cover one.
  overlays = scene.overlays(camera)
  draw_scout_peaks(pen, camera, scene, overlays)
  for overlay in overlays { overlay.draw(pen, camera) }
}

// From the lowest to the topmost.
fn Scene.overlays(self, camera: Camera) -> List<Overlay> {
  var overlays = List<Overlay>()
  for tag in course_tags(camera, @briefing.course) { overlays.push(:course_tag(tag)) }

  // Only the column that's being touched shows its heights, since they cover part of the trail.
  var heights = List<Tag>()
  if @has_handles {
    for index, column in @sketch.columns {
      if @touched_column == index {
        for ends in height_marks(camera, column) { overlays.push(:height_mark(ends)) }
        heights = height_tags(camera, column)
      }

      overlays.push(:knob(foot_knob(camera, column)))
      overlays.push(:knob(letter_knob(camera, column, index)))
    }
  }

  if leg_tag(camera, @intended_leg) is some(tag) { overlays.push(:leg_tag(tag)) }
  overlays.push(:aircraft(@aircraft))

  // The heights can't move aside for the glider, so they go over it.
  for tag in heights { overlays.push(:height_tag(tag)) }
  if @truth is some(truth) {
    for i, column in @sketch.columns { overlays.push(:knob(letter_knob(camera, column, i))) }
    for i, column in truth.air.columns { overlays.push(:knob(number_knob(camera, column, i))) }
  }

  if @crosshair is some(place) { overlays.push(:crosshair(camera.spot_of(place))) }
  overlays.push(:wind(@briefing.wind, @wind_corner))
  if @mark is some(fix) { overlays.push(:mark(fix)) }
  overlays
}

fn draw_other_logs(pen: Pen, camera: Camera, scene: Scene) {
  pen.global_alpha = faint_opacity
  for number, log in scene.logs {
    if number == scene.chosen_log { continue }
    for trail in log.trails { draw_thin_trail(pen, camera, trail, scene.shift) }
  }

  pen.global_alpha = 1
}

// The peaks still help with the sketch while a miss is being read, so then they only fade, and keep
// their labels off its trail if they can.
fn draw_scout_peaks(pen: Pen, camera: Camera, scene: Scene, overlays: [Overlay]) {
  chosen = scene.logs[scene.chosen_log]
  if chosen.glider == :mail and scene.aircraft.glider == :mail { return }

  var around = surroundings(pen, camera, scene.size, overlays)
  if chosen.glider == :mail {
    around.trail = trail_bounds(camera, chosen.trails[0])
    pen.global_alpha = faint_opacity
  }

  draw_peaks(pen, camera, scene.logs[scout_log].trails, scene.shift, around)
  pen.global_alpha = 1
}
