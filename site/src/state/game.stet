// The round that's being played, and as much of it as the player has been shown.
import ../rules/landscape { deal }
import ../rules/point { Point }
import ../rules/round { Round, Trail }
import ./playback

const scout_ticks_a_second = 16.0

pub var round = Round(deal(:first, 1))

pub live briefing = @round.briefing()

pub live scout_trails = {
  var trails = @round.scout_trails()
  trails[trails.size - 1] = playback.so_far(trails[trails.size - 1])
  trails
}

// The trail of the glider that the instruments are in.
pub live current_trail = @scout_trails[@scout_trails.size - 1]
pub live current_fix = @current_trail.fixes[@current_trail.fixes.size - 1]

pub fn fly_leg(line: [Point]) {
  first_tick = if @round.scout().height == 0 { 0 } else { scout_ticks() }
  if not @round.fly_leg(line) { return }
  playback.play(first_tick, scout_ticks(), scout_ticks_a_second)
}

fn scout_ticks() -> Int { (@round.scout_trails().last()?.fixes.size else 1) - 1 }
