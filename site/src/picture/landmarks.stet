// The start, the goal, the bare fields, the wind and the keyboard's crosshair.
import browser
import math { tau }
import ../rules/field { Field }
import ../rules/pilot { Course, goal_radius }
import ../rules/point { Point }
import ../rules/proposal { Offset }
import ./bounds { Bounds, bounds_of }
import ./camera { Camera, Pose }
import ./land { land_corners, meters, on_land }
import ./pen { Pen, Tag, disc, fill, ink, line, polygon, ring, stroke, write }
import ./spot { Spot, toward }

const wind_radius = 24.0
const north_radius = 8.0

pub fn draw_course(pen: Pen, camera: Camera, course: Course) {
  ring(pen, camera, on_land(course.start), 0.0, 24.0)
  fill(pen, "rgb(255 255 255 / 0.45)")
  stroke(pen, "#fff", 2.0)

  ring(pen, camera, on_land(course.goal), 0.0, meters(goal_radius))
  fill(pen, "rgb(255 255 255 / 0.55)")
  stroke(pen, "#fff", 2.5)
  foot = camera.spot_of(course.goal)
  top = foot - Spot { y: 30.0 }
  polygon(pen, [top, top + Spot { x: 19.0, y: 6.5 }, top + Spot { y: 13.0 }], "#d7263d")
  line(pen, [foot, top], ink, 2.0)
}

pub fn course_tags(camera: Camera, course: Course) -> List<Tag> {
  [
    Tag { center: label_spot(camera, course.start), words: "Start" },
    Tag { center: label_spot(camera, course.goal), words: "Goal" },
  ]
}

// A label goes below its place, unless that's near the land's lower edge.
fn label_spot(camera: Camera, place: Point) -> Spot {
  spot = camera.spot_of(place)
  lowest = land_corners().map(corner => camera.project(corner, 0.0).y).max() else spot.y
  spot + Spot { y: if lowest - spot.y < 70.0 { -44.0 } else { 34.0 } }
}

// A corner for the wind's arrow where, on the flat map, it hides neither the start nor the goal.
// The zoom buttons have the fourth corner.
pub fn wind_corner(size: Spot, course: Course) -> Spot {
  flat = Camera(size, Pose {})
  ends = [flat.spot_of(course.start), flat.spot_of(course.goal)]
  corners = [
    Spot { x: 46.0, y: 46.0 },
    Spot { x: size.x - 46.0, y: 46.0 },
    Spot { x: 46.0, y: size.y - 66.0 },
  ]
  corners.first_where(corner => ends.all(end => (end - corner).length() > 110.0)) else corners[0]
}

// Points out where a column might stand.
pub fn draw_field_hints(pen: Pen, camera: Camera, bare_fields: [Field]) {
  for field in bare_fields {
    disc(pen, camera.spot_of(field.center()), 11.0, "#ffb347")
    write(pen, camera.spot_of(field.center()), "?", ink)
  }
}

// An arrow and a mark for north, which turn with the camera.
pub fn draw_wind(pen: Pen, camera: Camera, wind: Offset, center: Spot) {
  along = toward((camera.east * F64(wind.east) + camera.south * F64(wind.south)).angle())
  across = Spot { x: -along.y, y: along.x }
  disc(pen, center, wind_radius, "rgb(22 38 58 / 0.85)")
  line(pen, [center - along * 14.0, center + along * 5.0], "#fff", 3.0)
  neck = center + along * 4.0
  polygon(pen, [center + along * 17.0, neck + across * 7.0, neck - across * 7.0], "#fff")
  north = north_spot(camera, center)
  disc(pen, north, north_radius, ink)
  write(pen, north, "N", "#ffb347")
  wind_tag(center).draw(pen)
}

pub fn wind_bounds(pen: Pen, camera: Camera, center: Spot) -> List<Bounds> {
  [
    bounds_of([center], beyond: wind_radius),
    bounds_of([north_spot(camera, center)], beyond: north_radius),
    wind_tag(center).bounds(pen),
  ]
}

fn north_spot(camera: Camera, wind: Spot) -> Spot { wind - toward(camera.south.angle()) * 27.0 }

fn wind_tag(wind: Spot) -> Tag { Tag { center: wind + Spot { y: 46.0 }, words: "Wind" } }

pub fn draw_crosshair(pen: Pen, center: Spot) {
  for (color, width) in [("#fff", 4.5), (ink, 2.0)] {
    for quarter in 0..4 {
      arm = toward(F64(quarter) * tau / 4.0)
      line(pen, [center + arm * 5.0, center + arm * 14.0], color, width)
    }
  }
}
