// Sorts the mouse and the fingers on the map into the hand's gestures and the camera's moves. One
// finger, or the main button, is the hand. Two fingers, or any other button, move the map.
import extra/gestures
import ../picture/spot { Spot }
import ../rules/point { Point }
import ./cursor
import ./hand
import ./readback
import ./viewpoint

// Two presses that are this close are one double click.
const double_click_milliseconds = 500.0
const double_click_pixels = 24.0

// Where a press was in the window, and when.
type Press { spot: Spot, time: F64 }

var pointers = gestures.Pointers.new()
var is_moving_map = false
var press_off_map: Press? = none
var is_second_press = false

fn place_under(event: PointerEvent) -> Point {
  viewpoint.camera.place_at(Spot { x: event.x, y: event.y })
}

fn press_of(event: PointerEvent) -> Press {
  Press { spot: Spot { x: event.client_x, y: event.client_y }, time: event.time_stamp }
}

// A button may close a dialog or scroll the page, and leave the map under a second click.
fn is_meant_for_a_button(second: Press) -> Bool {
  first = @press_off_map else return false
  second.time - first.time < double_click_milliseconds
    and (second.spot - first.spot).length() < double_click_pixels
}

pub fn press_elsewhere(event: PointerEvent) {
  @is_second_press = is_meant_for_a_button(press_of(event))
  @press_off_map = press_of(event)
}

// Whether a click only finishes a double click or tap. A key's click has a count of 0, and not
// every browser counts taps.
pub fn is_second_click(event: PointerEvent) -> Bool {
  event.click_count > 1 or (event.click_count == 1 and @is_second_press)
}

pub fn press(event: PointerEvent) {
  // The page takes any press that reaches it for one that's off the map.
  event.stop_propagation()
  if is_meant_for_a_button(press_of(event)) { return }

  @press_off_map = none
  hand.cancel()
  cursor.hide()
  @pointers.press(event)
  @is_moving_map = @pointers.count() > 1 or event.button != 0
  if not @is_moving_map { hand.press(place_under(event)) }
}

pub fn move(event: PointerEvent) {
  motion = @pointers.move(event)
  is_held_by_keys = hand.is_holding and @pointers.count() == 0
  if @is_moving_map {
    viewpoint.follow(motion else return)
  } else if hand.is_swinging {
    if motion is some(drag) { viewpoint.swing(drag.dx, drag.dy) }
  } else if not is_held_by_keys {
    hand.move_to(place_under(event))
  }
}

pub fn lift(event: PointerEvent) {
  is_click = @pointers.lift(event) and not @is_moving_map
  if is_click and (hand.is_swinging or hand.tool == :survey) {
    readback.click_map(Spot { x: event.x, y: event.y })
  }

  hand.release()
  if @pointers.count() == 0 { @is_moving_map = false }
}

pub fn cancel(event: PointerEvent) {
  @pointers.cancel(event)
  hand.cancel()
  if @pointers.count() == 0 { @is_moving_map = false }
}

pub fn wheel(event: PointerEvent) {
  event.prevent_default()
  if not hand.is_holding { viewpoint.follow(gestures.wheel(event, always_zooms: true)) }
}
