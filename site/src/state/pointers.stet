// Sorts the mouse and the fingers on the map into the hand's gestures and the camera's moves. One
// finger, or the main button, is the hand. Two fingers, or any other button, move the map.
import extra/gestures
import ../picture/spot { Spot }
import ../rules/point { Point }
import ./cursor
import ./hand
import ./readback
import ./repeats
import ./viewpoint

var pointers = gestures.Pointers.new()
var is_moving_map = false

fn place_under(event: PointerEvent) -> Point {
  viewpoint.camera.place_at(Spot { x: event.x, y: event.y })
}

pub fn press(event: PointerEvent) {
  if not repeats.lets_through_to_map(event) { return }

  hand.cancel()
  cursor.hide()
  @pointers.press(event)
  @is_moving_map = @pointers.count() > 1 or event.button != 0
  if not @is_moving_map { hand.press(place_under(event)) }
}

pub fn move(event: PointerEvent) {
  motion = @pointers.move(event)
  is_held_by_keys = hand.is_holding and @pointers.count() == 0
  if @is_moving_map {
    viewpoint.follow(motion else return)
  } else if hand.is_swinging {
    if motion is some(drag) { viewpoint.swing(drag.dx, drag.dy) }
  } else if not is_held_by_keys {
    hand.move_to(place_under(event))
  }
}

pub fn lift(event: PointerEvent) {
  is_click = @pointers.lift(event) and not @is_moving_map
  if is_click and (hand.is_swinging or hand.tool == :survey) {
    readback.click_map(Spot { x: event.x, y: event.y })
  }

  hand.release()
  if @pointers.count() == 0 { @is_moving_map = false }
}

pub fn cancel(event: PointerEvent) {
  @pointers.cancel(event)
  hand.cancel()
  if @pointers.count() == 0 { @is_moving_map = false }
}

pub fn wheel(event: PointerEvent) {
  event.prevent_default()
  if not hand.is_holding { viewpoint.follow(gestures.wheel(event, always_zooms: true)) }
}
