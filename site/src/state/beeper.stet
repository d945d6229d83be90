// The gauge's voice. Like a real one, it beeps higher the faster it reads a climb, and it's just as
// late as the needle.
import browser
import ./game
import ./playback

// A browser allows sound only after a click, so this is made when the sound is first turned on.
var audio: AudioContext? = none
pub var is_on = false

// Flights are played much faster than life, so only every other tick is heard.
live beat = game.current_trail.fixes.size / 2

pub fn toggle() {
  @is_on = not @is_on
  if @audio is none and window.supports("AudioContext") { @audio = AudioContext() }
}

task beep_in_lift {
  run while @is_on and playback.is_playing
  restart on @beat

  if pitch_for(game.current_fix.gauge) is some(pitch) { beep(@audio else return, pitch) }
}

// In hertz. The gauge is silent unless it reads a climb.
fn pitch_for(climb: Int) -> F64? {
  if climb > 0 { 480.0 + F64(climb) } else { none }
}

expect pitch_for(-240) is none and pitch_for(0) is none and pitch_for(400) == 880.0

fn beep(context: AudioContext, pitch: F64) {
  now = context.current_time
  tone = OscillatorNode(context, frequency: pitch, type: :triangle)
  volume = GainNode(context)
  volume.gain.set_value_at_time(0.0, now)
  volume.gain.linear_ramp_to_value_at_time(0.12, now + 0.01)
  volume.gain.linear_ramp_to_value_at_time(0.0, now + 0.08)
  tone.connect(volume)
  volume.connect(context.destination)
  tone.start(now)
  tone.stop(now + 0.08)
}
