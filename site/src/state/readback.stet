// Which log is being read back, and which of its seconds is marked. Neither is saved, and nothing
// here changes the round or the sketch.
import ../picture/mark { second_near }
import ../picture/spot { Spot }
import ../rules/evidence { read_back }
import ../rules/logbook { Second, Way, scout_log }
import ./game
import ./guesses
import ./hand
import ./playback
import ./viewpoint

pub var chosen: Size = scout_log
pub var mark: Second? = none

pub live log = game.logs[@chosen]
pub live marked_fix = @mark.map(second => @log.fix_at(second))
pub live readout = @mark.map(second => read_back(@log, second, guesses.shift, hand.sketch))
pub live can_mark = not playback.is_playing and not @log.seconds().is_empty()

tested claim if playback.is_playing { @chosen == game.current_log and @mark is none }
tested claim if @mark is some(second) { @log.has(second) }

// Turns to the log of the glider that's on the instruments.
pub fn start() {
  @chosen = game.current_log
  clear_mark()
}

pub fn choose(number: Size) {
  if playback.is_playing or number == @chosen { return }
  @chosen = number
  clear_mark()
}

// A click that finds no second leaves the mark where it is.
fn move_mark(to: Second?) {
  if @can_mark and to is not none { @mark = to }
}

pub fn click_map(at: Spot) { move_mark(second_near(viewpoint.camera, @log, at)) }

// A zoomed map follows the mark, unless that would pull it from under the hand.
pub fn go_to(second: Second?) {
  move_mark(second)
  if @marked_fix is some(fix) and not hand.is_holding {
    viewpoint.bring_into_view(fix.place, height: fix.height)
  }
}

pub fn step(way: Way) { go_to(@log.step(@mark, way)) }

pub fn clear_mark() { @mark = none }
