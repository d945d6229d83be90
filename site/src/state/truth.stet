// The true air, once the player may see it.
import ../picture/rising_air { TrueAir }
import ./game
import ./playback

// A still picture is of this moment, when the columns have fully appeared.
const still_seconds = 2.0

var seconds = 0.0

pub live secret = if game.phase == :over { game.round.secret() } else { none }
pub live air = @secret.map(found => TrueAir { air: found.air, seconds: @seconds })

task keep_time {
  restart on @secret

  @seconds = 0.0
  if @secret is none { return }
  if playback.prefers_stillness() {
    @seconds = still_seconds
    return
  }

  start = await Window.next_frame()
  loop { @seconds = (await Window.next_frame() - start) / 1000.0 }
}
