// Erase's repeats are tested with its other presses, in views/sketch.tests.
import test_tabs { BrowserTab, css, wait }
import ../picture/spot { Spot }
import ../playing { draw, instruments, open_game, point_at, press, untouched }

with test_tabs

test "a double click on the map flies two legs" {
  tab = open_game()
  point_at(tab, 1500, 300)
  tab.double_click(css("#map"))
  expect instruments(tab)[1..] == ["20 m", "8 of 10"]
}

test "a double click on a dialog's button flies nothing on the map behind it" {
  tab = open_game()
  draw(tab, [(504, 554)])
  tab.click("New landscape")
  tab.double_click("Stay")
  expect instruments(tab)[1..] == ["126 m", "9 of 10"]
}

// Presses and lets go at a place in the window, which has to be over the target.
fn press_at(tab: BrowserTab, target: Str, x: F64, y: F64, is_finger: Bool) {
  box = tab.bounding_box(target)
  press(tab, target, Spot { x: x - box.x, y: y - box.y }, is_finger: is_finger)
}

test "the map takes no second half of a double click or tap, but does take a later press there" {
  set_time_limit(2m)

  is_finger = each(false, true)
  (opener, button, legs) = each(
    ("New landscape", "Stay", 9),
    ("New landscape", "Leave it", 10),
    ("Give up", "Keep looking", 9),
    ("How to play", "Got it", 9),
  )

  tab = open_game()
  tab.resize(1440, 1400)
  wait(200ms)
  draw(tab, [(504, 554)])
  tab.click(opener)
  box = tab.bounding_box(button)
  (x, y) = (box.x + box.width / 2.0, box.y + box.height / 2.0)
  press_at(tab, button, x, y, is_finger)
  wait(200ms)
  press_at(tab, css("#map"), x + 3.0, y, is_finger)
  expect instruments(tab)[2] == "{legs} of 10"

  wait(400ms)
  press_at(tab, css("#map"), x, y, is_finger)
  expect instruments(tab)[2] == "{legs - 1} of 10"
}

test "a double click beside the help closes it, and flies nothing" {
  tab = open_game()
  tab.click("How to play")
  tab.point_at(css("dialog"), -200.0, 200.0)
  for _ in 0..2 {
    tab.pointer_down()
    tab.pointer_up()
  }

  expect tab.count(css("dialog")) == 0 and instruments(tab) == untouched
}
