// Keeps a double click, a double tap or a held Enter from doing more than was meant. A button may
// close a dialog, scroll the page or go away, and leave the map or another Erase under the repeat.
//
// Every press is heard here once, as it goes down. The map's go to `lets_through_to_map`. All
// others go to `hear_off_map`, from the page, or from the help, whose dialog keeps its presses to
// itself.
import ../picture/spot { Spot }

// Two presses that are this close are one double click.
const double_click_milliseconds = 500.0
const double_click_pixels = 24.0

// Where a press was in the window, and when.
type Press { spot: Spot, time: F64 }

// The press that the next one might repeat. It's none after one on the map, where two quick clicks
// are meant to fly two legs.
var repeatable: Press? = none

// Whether the latest press off the map was a repeat. Its click only comes once it's let go.
var was_repeat = false

fn press_of(event: PointerEvent) -> Press {
  Press { spot: Spot { x: event.client_x, y: event.client_y }, time: event.time_stamp }
}

fn is_repeat(press: Press) -> Bool {
  first = @repeatable else return false
  press.time - first.time < double_click_milliseconds
    and (press.spot - first.spot).length() < double_click_pixels
}

pub fn hear_off_map(event: PointerEvent) {
  @was_repeat = is_repeat(press_of(event))
  @repeatable = press_of(event)
}

// Returns false if this press only repeats one that was off the map.
pub fn lets_through_to_map(event: PointerEvent) -> Bool {
  // Otherwise the page would hear it too, and take it for one that's off the map.
  event.stop_propagation()
  if is_repeat(press_of(event)) { return false }
  @repeatable = none
  true
}

// A button that mustn't be repeated asks this of each click, and gives its keys to
// `ignore_held_enter`. A key's click has a count of 0, and not every browser counts taps.
pub fn is_repeated_click(event: PointerEvent) -> Bool {
  event.click_count > 1 or (event.click_count == 1 and @was_repeat)
}

pub fn ignore_held_enter(event: KeyEvent) {
  if event.repeat and event.key == "Enter" { event.prevent_default() }
}
