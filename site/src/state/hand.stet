// What the player's hand is doing on the map. Nothing reaches the round until the hand lets go, so
// a gesture that's interrupted leaves no mark.
import ../rules/leg { path_along, shortest_leg }
import ../rules/point { Point, meter }
import ./game
import ./playback

// A line that starts this near the scout is taken to start at the scout.
const scout_size = 45 * meter

type Gesture = drawing_leg(line: List<Point>)

var gesture: Gesture? = none
var pointer: Point? = none

pub live is_holding = @gesture is not none

pub live intended_leg = {
  line = match @gesture {
    some(:drawing_leg(drawn)) => drawn
    none => if @pointer is some(place) and not playback.is_playing { [place] } else { [] }
  }

  path = path_along(game.round.scout().place, line)
  if game.round.can_scout() and path.size >= shortest_leg { path } else { [] }
}

pub fn press(place: Point) {
  playback.skip_to_end()
  @gesture = :drawing_leg([])
  move_to(place)
}

pub fn move_to(place: Point) {
  @pointer = place
  if edit @gesture is some(:drawing_leg(line)) {
    is_on_scout = line.is_empty() and place.distance(game.round.scout().place) < scout_size
    if not is_on_scout { line.push(place) }
  }
}

pub fn release() {
  if @gesture.take() is some(:drawing_leg(line)) { game.fly_leg(line) }
}

pub fn cancel() { @gesture = none }

pub fn leave() { @pointer = none }
