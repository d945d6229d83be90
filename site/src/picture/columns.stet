// Columns of air, as the player has sketched them.
import browser
import ../rules/air { Air, Column, cloud_base, meters_high }
import ../rules/point { meter }
import ./camera { Camera }
import ./colors { sketch_color }
import ./land { meters, on_land, sky_height }
import ./pen { Knob, Pen, Tag, line, outline, ring, stroke }
import ./spot { Spot, between, toward }

const sketch_wash = "rgb(122 72 235 / 0.17)"
const mark_spacing = 50 * meter

// All the air that a column takes up. A stack of level circles has the same outline as a thick,
// round-ended line, once the canvas is squashed as the circles are.
pub fn fill_body(pen: Pen, camera: Camera, column: Column, radius: F64, color: Str) {
  squash = camera.tilt.cos()
  ends = axis(camera, column).map(end => Spot { x: end.x, y: end.y / squash })
  pen.save()
  pen.scale(1, squash)

  // A line of no length isn't drawn at all, so an upright column's is given a little.
  line(pen, [ends[0], ends[1] + Spot { x: 0.01 }], color, 2.0 * radius * camera.scale)
  pen.restore()
}

pub fn axis(camera: Camera, column: Column) -> List<Spot> {
  [camera.spot_of(column.foot), camera.spot_of(column.top, height: cloud_base)]
}

pub fn ring_at(pen: Pen, camera: Camera, column: Column, height: F64, radius: F64) {
  ring(pen, camera, center_at(column, height), height, radius)
}

pub fn center_at(column: Column, height: F64) -> Spot {
  between(on_land(column.foot), on_land(column.top), height / sky_height)
}

pub fn draw_sketch_bodies(pen: Pen, camera: Camera, sketch: Air) {
  radius = meters(sketch.radius)
  for column in sketch.columns {
    fill_body(pen, camera, column, radius, sketch_wash)
    rings = if camera.tilt > 0.0 { 4 } else { 1 }
    for i in 0..=rings {
      ring_at(pen, camera, column, sky_height * F64(i) / F64(rings), radius)
      stroke(pen, "rgb(106 53 214 / 0.4)", 1.2)
    }
  }
}

// A dashed ring is where a column would be met by a glider at this height.
pub fn draw_dashed_rings(pen: Pen, camera: Camera, sketch: Air, height: F64) {
  for column in sketch.columns {
    ring_at(pen, camera, column, height, meters(sketch.radius))
    stroke(pen, sketch_color, 1.6, dashes: [5.0, 6.0])
  }
}

pub fn draw_sketch_axes(pen: Pen, camera: Camera, sketch: Air) {
  for column in sketch.columns {
    outline(pen, axis(camera, column))
    stroke(pen, "rgb(255 255 255 / 0.85)", 4.5)
    stroke(pen, sketch_color, 2.5)
  }
}

pub fn foot_knob(camera: Camera, column: Column) -> Knob {
  Knob { center: camera.spot_of(column.foot), color: sketch_color }
}

pub fn letter_knob(camera: Camera, column: Column, index: Size) -> Knob {
  Knob { center: axis(camera, column)[1], color: sketch_color, name: column_name(index) }
}

pub fn column_name(index: Size) -> Text { "{Char(u8('A') + u8(index))}" }

// A scale of heights beside the axis, to line up with the heights of the trail's peaks.
pub fn height_marks(camera: Camera, column: Column) -> List<List<Spot>> {
  side = side_of(axis(camera, column))
  var marks = List<List<Spot>>()
  for height in 0..=cloud_base by mark_spacing {
    spot = camera.spot_of(column.center_at(height), height: height)
    marks.push([spot - side * 6.0, spot + side * 6.0])
  }

  marks
}

// That scale's figures.
pub fn height_tags(camera: Camera, column: Column) -> List<Tag> {
  ends = axis(camera, column)
  side = side_of(ends)
  spacing = if (ends[1] - ends[0]).length() > 80.0 { cloud_base / 2 } else { cloud_base }
  var tags = List<Tag>()
  for height in 0..=cloud_base by spacing {
    spot = camera.spot_of(column.center_at(height), height: height)
    center = spot + Spot { x: side.x * 38.0, y: side.y * 23.0 }
    tags.push(Tag { center, words: "{meters_high(height)} m" })
  }

  tags
}

// A step at right angles to an axis, and down the canvas.
fn side_of(ends: [Spot]) -> Spot {
  along = toward((ends[1] - ends[0]).angle())
  Spot { x: -along.y, y: along.x } * (if along.x < 0.0 { -1.0 } else { 1.0 })
}
