// The true columns, which are shown once the round is over.
import browser
import math { pi, tau }
import ../rules/air { Air, Column }
import ./camera { Camera }
import ./columns { axis, center_at, fill_body, ring_at }
import ./land { meters, on_land, sky_height }
import ./pen { Knob, Pen, disc, line, stroke }
import ./spot { Spot, toward }

const ring_count = 6
const mote_count = 44
const seconds_to_rise = 9.0
const seconds_to_appear = 1.2

// Successive multiples of this never bunch up, so they scatter the motes evenly.
const golden_ratio = 0.618034

// A cloud's puffs: how far across and up each is, and its size, all in radii of the column.
const puffs = [
  (-0.85, 0.1, 0.3), (0.88, 0.1, 0.28), (-0.5, 0.22, 0.42), (0.5, 0.24, 0.44), (0.0, 0.34, 0.54),
]

// The air, and how long it has been on show.
pub data TrueAir { air: Air, seconds: F64 }

fn TrueAir.opacity(self) -> F64 { min(@seconds / seconds_to_appear, 1.0) }

pub fn draw_rising_air(pen: Pen, camera: Camera, truth: TrueAir) {
  radius = meters(truth.air.radius)
  rise = truth.seconds / seconds_to_rise
  pen.global_alpha = truth.opacity()
  for column in truth.air.columns {
    fill_body(pen, camera, column, radius, "rgb(255 176 59 / 0.3)")
    fill_body(pen, camera, column, radius * 0.6, "rgb(255 130 40 / 0.24)")
    for i in 0..ring_count {
      share = (rise + F64(i) / F64(ring_count)).floor_mod(1.0)
      ring_at(pen, camera, column, share * sky_height, radius)
      stroke(pen, "rgb(255 226 150 / {0.9 * (share * pi).sin()})", 1.6)
    }

    draw_motes(pen, camera, column, radius, rise)
    line(pen, axis(camera, column), "#e8590c", 3.0)
  }

  pen.global_alpha = 1
}

// A column's number, as the debrief gives it. It goes just past the foot, clear of the letter of a
// column that's sketched upright there.
pub fn number_knob(camera: Camera, column: Column, index: Size) -> Knob {
  ends = axis(camera, column)
  center = ends[0] + toward((ends[0] - ends[1]).angle()) * 20.0
  Knob { center, color: "#c2410c", name: "{index + 1}" }
}

// Specks that spiral up the column, to show the air moving.
fn draw_motes(pen: Pen, camera: Camera, column: Column, radius: F64, rise: F64) {
  for i in 0..mote_count {
    share = (1.5 * rise + F64(i) * golden_ratio).floor_mod(1.0)
    spread = radius * (F64(i) / F64(mote_count)).sqrt() * 0.9
    over = center_at(column, share * sky_height) + toward(F64(i) + share * tau) * spread
    color = "rgb(255 250 225 / {(share * pi).sin()})"
    disc(pen, camera.project(over, share * sky_height), 1.7, color)
  }
}

// A cloud caps each column. From above it would hide everything, so it fades in with the tilt.
pub fn draw_clouds(pen: Pen, camera: Camera, truth: TrueAir) {
  size = meters(truth.air.radius) * camera.scale
  pen.global_alpha = truth.opacity() * min(camera.tilt, 1.0).powi(3)
  for column in truth.air.columns {
    base = camera.project(on_land(column.top), sky_height)
    for (color, lift) in [("#cfdeee", 0.0), ("#fff", 0.07)] {
      for (across, up, radius) in puffs {
        disc(
          pen,
          base + Spot { x: across, y: -up - lift } * size,
          (radius - lift / 3.0) * size,
          color,
        )
      }
    }
  }

  pen.global_alpha = 1
}
