// Everything that the map shows at one moment, and the order in which it's drawn.
import browser
import ../rules/air { Air, Column }
import ../rules/evidence { Shift }
import ../rules/flight { Fix }
import ../rules/landscape { Briefing }
import ../rules/logbook { Log, scout_log }
import ../rules/point { Point }
import ./aircraft { Aircraft, aircraft_bounds, draw_aircraft }
import ./bounds { Bounds, bounds_of }
import ./camera { Camera }
import ./colors { sketch_color }
import ./columns {
  axis, draw_dashed_rings, draw_letter, draw_sketch_axes, draw_sketch_bodies, draw_sketch_handles,
  height_marks, height_tags, knob_radius,
}
import ./corner { buttons_bounds }
import ./ground { draw_ground }
import ./labels { Surroundings }
import ./land { meters }
import ./landmarks {
  course_tags, draw_course, draw_crosshair, draw_field_hints, draw_wind, wind_bounds,
}
import ./mark { draw_mark, draw_plumb_line, mark_bounds }
import ./peaks { draw_peaks, trail_bounds }
import ./pen { Pen }
import ./rising_air { TrueAir, draw_clouds, draw_column_numbers, draw_rising_air, number_spot }
import ./routes { draw_intended_leg, draw_route, leg_tag }
import ./spot { Spot }
import ./trails { draw_thin_trail, draw_trail, draw_trail_shadow }

// How strongly the logs that aren't chosen are drawn.
const faint_opacity = 0.7

// A label this many pixels inside the canvas is clear of its rounded corners too.
const edge_margin = 2.0

pub data Scene {
  size: Spot,
  briefing: Briefing,
  wind_corner: Spot,
  logs: List<Log>,
  chosen_log: Size,
  mark: Fix?,
  shift: Shift,
  sketch: Air,
  has_handles: Bool,
  touched_column: Size?,
  has_hints: Bool,
  route: List<Fix>,
  truth: TrueAir?,
  aircraft: Aircraft,
  scout_place: Point,
  intended_leg: List<Point>,
  crosshair: Point?,
}

fn Scene.column_with_heights(self) -> Column? {
  if @has_handles { @sketch.columns.get(try @touched_column) } else { none }
}

pub fn draw_scene(pen: Pen, camera: Camera, ground: HTMLCanvasElement, scene: Scene) {
  chosen = scene.logs[scene.chosen_log]
  ring_height = scene.mark.map(fix => meters(fix.height)) else scene.aircraft.height
  draw_ground(pen, camera, ground)
  for trail in chosen.trails { draw_trail_shadow(pen, camera, trail.fixes) }
  draw_course(pen, camera, scene.briefing.course)
  if scene.has_hints { draw_field_hints(pen, camera, scene.briefing.bare_fields) }
  if scene.truth is some(truth) {
    draw_rising_air(pen, camera, truth)
    draw_clouds(pen, camera, truth)
    if scene.mark is not none { draw_dashed_rings(pen, camera, scene.sketch, ring_height) }
  } else {
    draw_sketch_bodies(pen, camera, scene.sketch)
    draw_dashed_rings(pen, camera, scene.sketch, ring_height)
    draw_route(pen, camera, scene.route)
  }

  draw_other_logs(pen, camera, scene)
  if scene.mark is some(fix) { draw_plumb_line(pen, camera, fix) }
  for trail in chosen.trails { draw_trail(pen, camera, trail, scene.shift) }
  draw_sketch_axes(pen, camera, scene.sketch)
  draw_intended_leg(pen, camera, scene.scout_place, scene.intended_leg)
  draw_scout_peaks(pen, camera, scene)
  for tag in course_tags(camera, scene.briefing.course) { tag.draw(pen) }
  if scene.has_handles {
    draw_sketch_handles(pen, camera, scene.sketch, scene.touched_column)
  }

  if leg_tag(camera, scene.intended_leg) is some(tag) { tag.draw(pen) }
  draw_aircraft(pen, camera, scene.aircraft)
  if scene.column_with_heights() is some(column) {
    for tag in height_tags(camera, column) { tag.draw(pen, backing: sketch_color) }
  }

  if scene.truth is some(truth) {
    for index, column in scene.sketch.columns { draw_letter(pen, camera, column, index) }
    draw_column_numbers(pen, camera, truth)
  }

  if scene.crosshair is some(place) { draw_crosshair(pen, camera.spot_of(place)) }
  draw_wind(pen, camera, scene.briefing.wind, scene.wind_corner)
  if scene.mark is some(fix) { draw_mark(pen, camera, fix) }
}

fn draw_other_logs(pen: Pen, camera: Camera, scene: Scene) {
  pen.global_alpha = faint_opacity
  for number, log in scene.logs {
    if number == scene.chosen_log { continue }
    for trail in log.trails { draw_thin_trail(pen, camera, trail, scene.shift) }
  }

  pen.global_alpha = 1
}

// The peaks still help with the sketch while a miss is being read, so then they only fade, and keep
// their labels off its trail if they can.
fn draw_scout_peaks(pen: Pen, camera: Camera, scene: Scene) {
  chosen = scene.logs[scene.chosen_log]
  if chosen.glider == :mail and scene.aircraft.glider == :mail { return }

  around = Surroundings {
    canvas: bounds_of([Spot {}, scene.size], beyond: -edge_margin),
    fixed: fixed_bounds(pen, camera, scene),
    passing: passing_bounds(pen, camera, scene),
    trail: if chosen.glider == :mail { trail_bounds(camera, chosen.trails[0]) } else { [] },
  }

  if chosen.glider == :mail { pen.global_alpha = faint_opacity }
  draw_peaks(pen, camera, scene.logs[scout_log].trails, scene.shift, around)
  pen.global_alpha = 1
}

// Whatever is drawn after the peaks has to be here or in `passing_bounds`, or it may cover a label.
// Only the crosshair is left to do that, as a pointer would.
fn fixed_bounds(pen: Pen, camera: Camera, scene: Scene) -> List<Bounds> {
  var knobs = List<Spot>()
  if scene.has_handles {
    knobs += scene.sketch.columns.flat_map(column => axis(camera, column))
  }

  if scene.truth is some(truth) {
    knobs += scene.sketch.columns.map(column => axis(camera, column)[1])
    knobs += truth.air.columns.map(column => number_spot(camera, column))
  }

  knobs.map(knob => bounds_of([knob], beyond: knob_radius))
    + course_tags(camera, scene.briefing.course).map(tag => tag.bounds(pen))
    + wind_bounds(pen, camera, scene.wind_corner)
    + [buttons_bounds(scene.size)]
}

fn passing_bounds(pen: Pen, camera: Camera, scene: Scene) -> List<Bounds> {
  var passing = aircraft_bounds(camera, scene.aircraft)
  if scene.mark is some(fix) { passing.push(mark_bounds(camera, fix)) }
  if leg_tag(camera, scene.intended_leg) is some(tag) { passing.push(tag.bounds(pen)) }
  if scene.column_with_heights() is some(column) {
    passing += height_marks(camera, column).map(ends => bounds_of(ends, beyond: 1.0))
    passing += height_tags(camera, column).map(tag => tag.bounds(pen))
  }

  passing
}
