// Paints the countryside once for each landscape, at a pixel to the meter. Only the bare fields
// mean anything. It's given just the briefing, so no tree or hedge can hint at a column.
import browser
import math { tau }
import random { Rng }
import ../rules/field { Field, field_at, field_size, fields_across, fields_down }
import ../rules/landscape { Briefing }
import ./camera { Camera }
import ./land { land_corners, land_depth, land_thickness, land_width, meters, on_land }
import ./pen { Pen, disc, line, polygon }
import ./spot { Spot, between, toward }

const crops = [
  "#b5cc92", "#a7c388", "#c3d39b", "#9dba84", "#d5d7a0", "#e0d9a4", "#b0c99b", "#c9d6a6",
]

const bare_earth = "#7d5c47"
const leaves = ["#5f8a5c", "#6c965f", "#547f58"]

// Hedges wander from the grid by up to this many meters, which is well within a field's headland.
const wander = 22.0

pub fn paint_ground(briefing: Briefing) -> HTMLCanvasElement {
  canvas = document.create_element("canvas")
  canvas.width = land_width
  canvas.height = land_depth
  pen = canvas.get_context("2d") else return canvas
  pen.line_join = :round

  var rng = random.new(briefing.number)
  fields = List.filled_by(fields_across * fields_down, i => Field {
    across: i % fields_across,
    down: i / fields_across,
  })

  for field in fields { paint_field(pen, edit rng, briefing, field) }
  for field in fields { paint_hedges(pen, edit rng, corners(field, briefing.number)) }
  for field in fields {
    if field == field_at(briefing.course.goal) {
      paint_village(pen, edit rng, on_land(briefing.course.goal))
    } else if not briefing.bare_fields.has(field) and rng.chance(0.09) {
      paint_copse(pen, edit rng, on_land(field.center()))
    }
  }

  canvas
}

// Lays the painted ground under the camera, on a slab of earth that shows when it's tilted.
pub fn draw_ground(pen: Pen, camera: Camera, ground: HTMLCanvasElement) {
  rim = land_corners()
  for i, corner in rim {
    next = rim[(i + 1) % rim.size]
    (left, right) = (camera.project(next, 0.0), camera.project(corner, 0.0))
    if left.x >= right.x { continue }
    side = [
      left,
      right,
      camera.project(corner, -land_thickness),
      camera.project(next, -land_thickness),
    ]
    polygon(pen, side, if i % 2 == 0 { "#6b4f3d" } else { "#533c2f" })
  }

  origin = camera.project(Spot {}, 0.0)
  pen.save()
  pen.transform(camera.east.x, camera.east.y, camera.south.x, camera.south.y, origin.x, origin.y)
  pen.draw_image(ground, 0, 0)
  pen.restore()
}

// A field's corners, clockwise from the northwest. Neighbors get the same answer for a shared one.
fn corners(field: Field, seed: Int) -> List<Spot> {
  [(0, 0), (1, 0), (1, 1), (0, 1)].map(((east, south)) => {
    (across, down) = (field.across + east, field.down + south)
    var rng = random.stream(seed, 1 + across + 100 * down)
    stray = Spot {
      x: if 0 < across < fields_across { rng.float() * 2.0 - 1.0 } else { 0.0 },
      y: if 0 < down < fields_down { rng.float() * 2.0 - 1.0 } else { 0.0 },
    }

    Spot { x: meters(across * field_size), y: meters(down * field_size) } + stray * wander
  })
}

fn paint_field(pen: Pen, edit rng: Rng, briefing: Briefing, field: Field) {
  around = corners(field, briefing.number)
  first = rng.below(4)
  (a, b, c, d) =
    (around[first], around[(first + 1) % 4], around[(first + 2) % 4], around[(first + 3) % 4])
  is_bare = briefing.bare_fields.has(field)
  polygon(pen, around, if is_bare { bare_earth } else { crops[rng.below(crops.size)] })
  if not is_bare and rng.chance(0.45) {
    share = 0.3 + 0.4 * rng.float()
    polygon(pen, [a, between(a, b, share), between(d, c, share), d], crops[rng.below(crops.size)])
  }

  furrows = if is_bare { 16 } else { rng.below(2) * 12 }
  color = if is_bare { "rgb(48 28 18 / 0.3)" } else { "rgb(70 100 50 / 0.08)" }
  for i in 1..furrows {
    share = F64(i) / F64(furrows)
    line(pen, [between(a, b, share), between(d, c, share)], color, 4.5)
  }
}

fn paint_hedges(pen: Pen, edit rng: Rng, around: [Spot]) {
  line(pen, around[..3], "rgb(92 128 84 / 0.5)", 3.5)
  for side in 0..2 {
    if not rng.chance(0.3) { continue }
    start = rng.float() * 0.6
    for i in 0..rng.between(2, 6) {
      paint_tree(pen, edit rng, between(around[side], around[side + 1], start + 0.075 * F64(i)))
    }
  }
}

fn paint_copse(pen: Pen, edit rng: Rng, center: Spot) {
  for _ in 0..46 {
    paint_tree(pen, edit rng, center + toward(rng.float() * tau) * 68.0 * rng.float().sqrt())
  }
}

fn paint_tree(pen: Pen, edit rng: Rng, at: Spot) {
  radius = 7.0 + 5.0 * rng.float()
  disc(pen, at + Spot { x: 4.0, y: 4.0 }, radius, "rgb(30 55 40 / 0.22)")
  disc(pen, at, radius, leaves[rng.below(leaves.size)])
  disc(pen, at - Spot { x: 2.0, y: 2.0 }, radius * 0.5, "rgb(220 240 170 / 0.2)")
}

// A ring of houses round the green where the mail is due.
fn paint_village(pen: Pen, edit rng: Rng, green: Spot) {
  for i in 0..11 {
    outward = toward(tau * F64(i) / 11.0 + 0.2 * rng.float())
    center = green + outward * (78.0 + 24.0 * rng.float())
    (eave, ridge) = (outward * 9.0, Spot { x: -outward.y, y: outward.x } * 13.0)
    for (side, color) in [(eave, "#b9654b"), (eave * -1.0, "#d98a68")] {
      polygon(
        pen,
        [center - ridge, center + ridge, center + ridge + side, center - ridge + side],
        color,
      )
    }
  }
}
