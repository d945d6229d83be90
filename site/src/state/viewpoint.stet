// Where the land is seen from.
import math { tau }
import extra/gestures { Motion, Placement }
import ../picture/camera { Camera, Pose }
import ../picture/land { stands_on_end }
import ../picture/spot { Spot }
import ../rules/flight { Fix }
import ../rules/point { Point }
import ./playback

const tilted = Pose { turn: -0.2, tilt: 1.08 }

// A map that stands on end is swung round, so that the course isn't seen from behind.
const tilted_on_end = Pose { turn: 0.5, tilt: 0.85 }

const glide_milliseconds = 800.0
const radians_a_pixel = 0.006
const closest_zoom = 4.0

// A place that's brought into view is put this many pixels inside the canvas's edge.
const elbow_room = 40.0

// The canvas's size, in pixels.
pub var size = Spot {}
var pose = Pose {}
var placement = Placement {}

pub live camera =
  Camera(@size, @pose).zoomed(@placement.scale, Spot { x: @placement.x, y: @placement.y })

pub live can_zoom_in = @placement.scale < closest_zoom
pub live can_zoom_out = @placement.scale > 1.0

pub fn resize(to: Spot) {
  @size = to
  keep_land_in_view()
}

// Pans and zooms, as a pinch, a drag or the wheel asks.
pub fn follow(motion: Motion) {
  @placement.follow(motion, min_scale: 1.0, max_scale: closest_zoom)
  keep_land_in_view()
}

// Zooms by a factor, and brings a glider or the mark as near to the middle as the land's edges
// allow.
pub fn zoom_on(fix: Fix, factor: F64) {
  middle = @size / 2.0
  slide = middle - @camera.aloft(fix)
  follow(Motion { x: middle.x, y: middle.y, dx: slide.x, dy: slide.y, scale: factor })
}

// Looks this many pixels further right and down.
pub fn pan(pixels: Spot) {
  follow(Motion { x: 0.0, y: 0.0, dx: -pixels.x, dy: -pixels.y })
}

pub fn bring_into_view(place: Point, height: Int = 0) {
  spot = @camera.spot_of(place, height: height)
  pan(Spot { x: overhang(spot.x, @size.x), y: overhang(spot.y, @size.y) })
}

fn overhang(pixel: F64, length: F64) -> F64 {
  min(pixel - elbow_room, 0.0) + max(pixel + elbow_room - length, 0.0)
}

pub fn show_all() { @placement = Placement {} }

// A button that starts something on the map usually goes when it's pressed, and on a phone it's far
// below the map.
pub fn focus_map() {
  Window.focus("map")
  Window.scroll_into_view("map")
}

fn keep_land_in_view() {
  spare = @size * (@placement.scale - 1.0)
  @placement.x = @placement.x.clamp(-spare.x, 0.0)
  @placement.y = @placement.y.clamp(-spare.y, 0.0)
}

pub fn look_down() { glide_to(Pose {}) }

pub fn look_across() {
  glide_to(if stands_on_end(@size) { tilted_on_end } else { tilted })
}

// Turns the land by a drag of this many pixels.
pub fn swing(right: F64, down: F64) {
  glide_to.stop()
  turn = @pose.turn - right * radians_a_pixel
  @pose = Pose {
    // Whole turns are dropped, so that the way back to the map is the short one.
    turn: turn - tau * (turn / tau).round(),
    tilt: (@pose.tilt - down * radians_a_pixel).clamp(0.3, 1.42),
  }
}

action glide_to(target: Pose) {
  restart if running

  from = @pose
  if from != target and not playback.prefers_stillness() {
    start = await Window.next_frame()
    loop {
      share = (await Window.next_frame() - start) / glide_milliseconds
      if share >= 1.0 { break }
      @pose = from + (target - from) * (share * share * (3.0 - 2.0 * share))
    }
  }

  @pose = target
}
