// Which log is being read back. It isn't saved, and nothing here changes the round or the sketch.
import ../rules/logbook { scout_log }
import ./game
import ./playback

pub var chosen: Size = scout_log

pub live log = game.logs[@chosen]

tested claim if playback.is_playing { @chosen == game.current_log }

// Turns to the log of the glider that's on the instruments.
pub fn start() { @chosen = game.current_log }

pub fn choose(number: Size) {
  if not playback.is_playing { @chosen = number }
}
