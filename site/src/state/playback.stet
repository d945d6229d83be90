// A flight is worked out all at once, and then played back so that it can be watched.

// How many ticks of the newest flight have been shown, while it's being played.
var playhead: F64? = none

pub live is_playing = @playhead is not none

// How much of the latest tick that's shown has been flown, from 0 to 1.
pub live share_of_tick = if @playhead is some(ticks) { 1.0 + ticks - ticks.ceil() } else { 1.0 }

pub live ticks_shown: Size? = @playhead.map(ticks => ticks.ceil().to_int_clamped())

pub fn prefers_stillness() -> Bool { Window.matches_media("(prefers-reduced-motion: reduce)") }

pub action play(from: Int, to: Int, ticks_a_second: F64) {
  restart if running

  if prefers_stillness() { return }
  var ticks = F64(from)
  @playhead = ticks
  var last_frame = await Window.next_frame()
  while ticks < F64(to) {
    @playhead = ticks
    now = await Window.next_frame()
    ticks += (now - last_frame) / 1000.0 * ticks_a_second
    last_frame = now
  }

  @playhead = none
}

pub fn skip_to_end() {
  play.stop()
  @playhead = none
}
