// Everything that the map shows at one moment, and the order in which it's drawn.
import browser
import ../rules/air { Air }
import ../rules/evidence { Shift }
import ../rules/flight { Fix }
import ../rules/landscape { Briefing }
import ../rules/logbook { Log, scout_log }
import ../rules/point { Point }
import ./aircraft { Aircraft, aircraft_corners, draw_aircraft }
import ./camera { Camera, Spot, meters }
import ./columns {
  axis, draw_dashed_rings, draw_height_labels, draw_letter, draw_sketch_axes, draw_sketch_bodies,
  draw_sketch_handles,
}
import ./ground { draw_ground }
import ./landmarks {
  draw_course, draw_course_labels, draw_crosshair, draw_field_hints, draw_wind, label_spot,
}
import ./pen { Pen }
import ./rising_air { TrueAir, draw_clouds, draw_column_numbers, draw_rising_air, number_spot }
import ./trails {
  draw_intended_leg, draw_mark, draw_peaks, draw_plumb_line, draw_route, draw_thin_trail,
  draw_trail, draw_trail_shadow,
}

// How strongly the logs that aren't chosen are drawn.
const faint_opacity = 0.7

pub data Scene {
  briefing: Briefing,
  wind_corner: Spot,
  logs: List<Log>,
  chosen_log: Size,
  mark: Fix?,
  shift: Shift,
  sketch: Air,
  has_handles: Bool,
  touched_column: Size?,
  has_hints: Bool,
  route: List<Fix>,
  truth: TrueAir?,
  aircraft: Aircraft,
  scout_place: Point,
  intended_leg: List<Point>,
  crosshair: Point?,
}

pub fn draw_scene(pen: Pen, camera: Camera, ground: HTMLCanvasElement, scene: Scene) {
  chosen = scene.logs[scene.chosen_log]
  ring_height = scene.mark.map(fix => meters(fix.height)) else scene.aircraft.height
  draw_ground(pen, camera, ground)
  for trail in chosen.trails { draw_trail_shadow(pen, camera, trail.fixes) }
  draw_course(pen, camera, scene.briefing.course)
  if scene.has_hints { draw_field_hints(pen, camera, scene.briefing.bare_fields) }
  if scene.truth is some(truth) {
    draw_rising_air(pen, camera, truth)
    draw_clouds(pen, camera, truth)
    if scene.mark is not none { draw_dashed_rings(pen, camera, scene.sketch, ring_height) }
  } else {
    draw_sketch_bodies(pen, camera, scene.sketch)
    draw_dashed_rings(pen, camera, scene.sketch, ring_height)
    draw_route(pen, camera, scene.route)
  }

  draw_other_logs(pen, camera, scene)
  if scene.mark is some(fix) { draw_plumb_line(pen, camera, fix) }
  for trail in chosen.trails { draw_trail(pen, camera, trail, scene.shift) }
  draw_sketch_axes(pen, camera, scene.sketch)
  draw_scout_peaks(pen, camera, scene)
  draw_course_labels(pen, camera, scene.briefing.course)
  if scene.has_handles {
    draw_sketch_handles(pen, camera, scene.sketch, scene.touched_column)
  }

  draw_intended_leg(pen, camera, scene.scout_place, scene.intended_leg)
  draw_aircraft(pen, camera, scene.aircraft)
  if scene.has_handles {
    draw_height_labels(pen, camera, scene.sketch, scene.touched_column)
  }

  if scene.truth is some(truth) {
    for index, column in scene.sketch.columns { draw_letter(pen, camera, column, index) }
    draw_column_numbers(pen, camera, truth)
  }

  if scene.crosshair is some(place) { draw_crosshair(pen, camera.spot_of(place)) }
  draw_wind(pen, camera, scene.briefing.wind, scene.wind_corner)
  if scene.mark is some(fix) { draw_mark(pen, camera, fix) }
}

fn draw_other_logs(pen: Pen, camera: Camera, scene: Scene) {
  pen.global_alpha = faint_opacity
  for number, log in scene.logs {
    if number == scene.chosen_log { continue }
    for trail in log.trails { draw_thin_trail(pen, camera, trail, scene.shift) }
  }

  pen.global_alpha = 1
}

// The peaks still help with the sketch while a miss is being read, so then they only fade, and keep
// their labels off its trail.
fn draw_scout_peaks(pen: Pen, camera: Camera, scene: Scene) {
  chosen = scene.logs[scene.chosen_log]
  if chosen.glider == :mail and scene.aircraft.glider == :mail { return }

  course = scene.briefing.course
  var taken: List<Spot> = [label_spot(camera, course.start), label_spot(camera, course.goal)]
  if scene.has_handles or scene.truth is not none {
    taken += scene.sketch.columns.flat_map(column => axis(camera, column))
  }

  if scene.truth is some(truth) {
    taken += truth.air.columns.map(column => number_spot(camera, column))
  }

  if chosen.glider == :mail {
    taken += chosen.trails[0].fixes.map(fix => camera.spot_of(fix.place, height: fix.height))
    pen.global_alpha = faint_opacity
  }

  glider = aircraft_corners(camera, scene.aircraft)
  draw_peaks(pen, camera, scene.logs[scout_log].trails, scene.shift, taken, glider)
  pen.global_alpha = 1
}
