// The start, the goal, the bare fields, the wind and the keyboard's crosshair.
import browser
import math { tau }
import ../rules/field { Field }
import ../rules/pilot { Course, goal_radius }
import ../rules/proposal { Offset }
import ./camera { Camera, Spot, meters, on_land, toward }
import ./pen { Pen, disc, fill, ink, line, polygon, stroke, tag, write }

// Begins a path round a level circle, whose center and radius are in meters.
pub fn ring(pen: Pen, camera: Camera, center: Spot, height: F64, radius: F64) {
  spot = camera.project(center, height)
  across = radius * camera.scale
  pen.begin_path()
  pen.ellipse(spot.x, spot.y, across, across * camera.tilt.cos(), 0, 0, tau)
}

pub fn draw_course(pen: Pen, camera: Camera, course: Course) {
  ring(pen, camera, on_land(course.start), 0.0, 24.0)
  fill(pen, "rgb(255 255 255 / 0.45)")
  stroke(pen, "#fff", 2.0)
  tag(pen, camera.spot_of(course.start) + Spot { x: -30.0, y: 30.0 }, "Start")

  ring(pen, camera, on_land(course.goal), 0.0, meters(goal_radius))
  fill(pen, "rgb(255 255 255 / 0.55)")
  stroke(pen, "#fff", 2.5)
  foot = camera.spot_of(course.goal)
  top = foot - Spot { y: 30.0 }
  polygon(pen, [top, top + Spot { x: 19.0, y: 6.5 }, top + Spot { y: 13.0 }], "#d7263d")
  line(pen, [foot, top], ink, 2.0)
  tag(pen, foot + Spot { y: 28.0 }, "Goal")
}

// Points out where a column might stand.
pub fn draw_field_hints(pen: Pen, camera: Camera, bare_fields: [Field]) {
  for field in bare_fields {
    disc(pen, camera.spot_of(field.center()), 11.0, "#ffb347")
    write(pen, camera.spot_of(field.center()), "?", ink)
  }
}

// An arrow and a mark for north in the corner, which turn with the camera.
pub fn draw_wind(pen: Pen, camera: Camera, wind: Offset) {
  center = Spot { x: 46.0, y: 46.0 }
  along = toward((camera.east * F64(wind.east) + camera.south * F64(wind.south)).angle())
  across = Spot { x: -along.y, y: along.x }
  disc(pen, center, 24.0, "rgb(22 38 58 / 0.85)")
  line(pen, [center - along * 14.0, center + along * 5.0], "#fff", 3.0)
  neck = center + along * 4.0
  polygon(pen, [center + along * 17.0, neck + across * 7.0, neck - across * 7.0], "#fff")
  north = center - toward(camera.south.angle()) * 27.0
  disc(pen, north, 8.0, ink)
  write(pen, north, "N", "#ffb347")
  tag(pen, center + Spot { y: 46.0 }, "Wind")
}

pub fn draw_crosshair(pen: Pen, center: Spot) {
  for (color, width) in [("#fff", 4.5), (ink, 2.0)] {
    for quarter in 0..4 {
      arm = toward(F64(quarter) * tau / 4.0)
      line(pen, [center + arm * 5.0, center + arm * 14.0], color, width)
    }
  }
}
