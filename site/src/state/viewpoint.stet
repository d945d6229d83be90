// Where the land is seen from.
import math { tau }
import ../picture/camera { Pose }
import ./playback

const tilted = Pose { turn: -0.2, tilt: 1.08 }
const glide_milliseconds = 800.0
const radians_a_pixel = 0.006

pub var pose = Pose {}

pub fn look_down() { glide_to(Pose {}) }

pub fn look_across() { glide_to(tilted) }

// Turns the land by a drag of this many pixels.
pub fn swing(right: F64, down: F64) {
  glide_to.stop()
  turn = @pose.turn - right * radians_a_pixel
  @pose = Pose {
    // Whole turns are dropped, so that the way back to the map is the short one.
    turn: turn - tau * (turn / tau).round(),
    tilt: (@pose.tilt - down * radians_a_pixel).clamp(0.3, 1.42),
  }
}

action glide_to(target: Pose) {
  restart if running

  from = @pose
  if from != target and not playback.prefers_stillness() {
    start = await Window.next_frame()
    loop {
      share = (await Window.next_frame() - start) / glide_milliseconds
      if share >= 1.0 { break }
      @pose = from + (target - from) * (share * share * (3.0 - 2.0 * share))
    }
  }

  @pose = target
}
