// What the player's hand is doing on the map. Nothing reaches the round or the sketch until the
// hand lets go, so a gesture that's interrupted leaves no mark.
import ../rules/grip { Grip, grip_at, new_grip }
import ../rules/leg { path_along, shortest_leg }
import ../rules/point { Point, meter }
import ./game
import ./guesses
import ./playback
import ./readback
import ./viewpoint

// A line that starts this near the scout is taken to start at the scout.
const scout_size = 45 * meter

// How near to a sketched column a press has to be to take hold of it.
const reach_in_pixels = 20.0

// To look is to see the land in 3D. To survey is to see the flat map once the round is over.
pub type Tool = fly | sketch | look | survey

type Gesture = drawing_leg(line: List<Point>) | shaping(grip: Grip, to: Point) | swinging

pub var tool = Tool.fly
var gesture: Gesture? = none
var pointer: Point? = none

// A grip knows its column by its index, so the sketch mustn't change while one is held. See
// actions.stet for how that's kept.
tested claim if @gesture is some(:shaping(grip, _)) {
  grip.index == guesses.columns.size and grip.column.foot == grip.from
    or guesses.columns.get(grip.index) == grip.column
}

pub live is_holding = @gesture is not none
pub live is_swinging = @gesture is some(:swinging)
live reach = viewpoint.camera.length_of(reach_in_pixels)

// The index of the sketched column that's held, or that a press would take hold of.
pub live touched_column: Size? = match (@gesture, @pointer) {
  (some(:shaping(grip, _)), _) => grip.index
  (none, some(place)) if @tool == :sketch => grip_at(guesses.columns, place, @reach)?.index
  else => none
}

pub live has_room_to_sketch = guesses.columns.size < game.briefing.level.columns

// The sketch as it would be if the hand let go now.
pub live sketch = game.round.imagine(match @gesture {
  some(:shaping(grip, to)) => grip.dragged(guesses.columns, to)
  else => guesses.columns
})

// The leg that would be flown if the hand let go now, or clicked where it's hovering.
pub live intended_leg = {
  line = match (@gesture, @pointer) {
    (some(:drawing_leg(drawn)), _) => drawn
    (none, some(place)) if @tool == :fly and not playback.is_playing => [place]
    else => []
  }

  path = path_along(game.round.scout().place, line)
  if game.round.can_scout() and path.size >= shortest_leg { path } else { [] }
}

pub fn can_choose(chosen: Tool) -> Bool {
  match chosen {
    :fly | :sketch => game.phase is :scouting | :mail_down
    :look => true
    :survey => game.phase == :over
  }
}

pub fn choose(chosen: Tool) {
  cancel()
  if chosen == @tool or not can_choose(chosen) { return }
  if chosen != :look { game.return_to_scout() }
  @tool = chosen
  if chosen == :look { viewpoint.look_across() } else { viewpoint.look_down() }
}

pub fn press(place: Point) {
  if @tool != :look { playback.skip_to_end() }
  @gesture = match @tool {
    :fly => :drawing_leg([])
    :sketch => :shaping(grip_for(place) else return, place)
    :look => :swinging
    :survey => return
  }

  move_to(place)
}

fn grip_for(place: Point) -> Grip? {
  if grip_at(guesses.columns, place, @reach) is some(grip) { return grip }
  if @has_room_to_sketch { new_grip(guesses.columns, place) } else { none }
}

pub fn move_to(place: Point) {
  @pointer = place
  match edit @gesture {
    some(:drawing_leg(line)) => {
      is_on_scout = line.is_empty() and place.distance(game.round.scout().place) < scout_size
      if not is_on_scout { line.push(place) }
    }
    some(:shaping(_, to)) => to = place
    some(:swinging) | none => {}
  }
}

pub fn release() {
  match @gesture.take() {
    some(:drawing_leg(line)) => if game.fly_leg(line) { readback.start() }
    some(:shaping(grip, to)) => guesses.set_columns(grip.dragged(guesses.columns, to))
    some(:swinging) | none => {}
  }
}

pub fn cancel() { @gesture = none }

pub fn leave() { @pointer = none }
