// The keyboard's stand-in for the pointer. It drives the same hand, so it can do all the same
// things.
import ../picture/spot { Spot }
import ../rules/point { Point, meter }
import ./game
import ./hand
import ./readback
import ./viewpoint

const step = 20 * meter
const fine_step = 4 * meter

// How many pixels of dragging an arrow key stands for in the 3D view.
const drag_pixels = 25.0

// Where the crosshair is, while the keys are in use.
pub var place: Point? = none

table direction_of(name: Str) -> Spot? {
  "ArrowLeft"  => Spot { x: -1.0 }
  "ArrowRight" => Spot { x: 1.0 }
  "ArrowUp"    => Spot { y: -1.0 }
  "ArrowDown"  => Spot { y: 1.0 }
  else         => none
}

pub fn press_key(event: KeyEvent) {
  if event.ctrl or event.alt or event.meta { return }

  if direction_of(event.key) is some(direction) {
    match (hand.tool, event.shift) {
      (:look, false) => viewpoint.swing(direction.x * drag_pixels, direction.y * drag_pixels)
      (:look, true) => viewpoint.pan(direction * drag_pixels)
      (_, false) => nudge(direction, step)
      (_, true) => nudge(direction, fine_step)
    }
  } else if event.key is " " | "Enter" {
    if not event.repeat { press_or_release(is_click: event.key == "Enter") }
  } else {
    return
  }

  event.prevent_default()
}

pub fn hide() { @place = none }

fn nudge(direction: Spot, length: Int) {
  camera = viewpoint.camera
  from = camera.spot_of(@place else game.round.scout().place)
  to = camera.place_at(from + direction * (camera.scale * F64(length / meter)))
  @place = to
  hand.move_to(to)
  viewpoint.bring_into_view(to)
}

fn press_or_release(is_click: Bool = false) {
  // In 3D there's nothing to hold, since the arrows turn the land by themselves.
  if hand.tool == :look { return }

  at = @place else return
  if hand.tool == :survey {
    if is_click { readback.click_map(viewpoint.camera.spot_of(at)) }
  } else if hand.is_holding {
    hand.release()
  } else {
    hand.press(at)
    if is_click { hand.release() }
  }
}
