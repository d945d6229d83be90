import test_tabs { css, wait }
import ../playing { color_at, draw, instruments, is_sink_blue, open_game, pixel }

with test_tabs

test "a drag in 3D turns the land and flies nothing, and Fly brings the map back" {
  tab = open_game(has_motion: true)
  draw(tab, [(504, 554)])
  tab.click("3D")
  wait(2s)
  expect color_at(tab, 2380, 20).a == 0 and not is_sink_blue(color_at(tab, 504, 664))

  expect color_at(tab, 60, 900).a == 255
  draw(tab, [(1200, 700), (600, 700)])
  expect color_at(tab, 60, 900).a == 0 and instruments(tab)[2] == "9 of 10"

  tab.click("Fly")
  wait(2s)
  expect color_at(tab, 2380, 20).a == 255 and is_sink_blue(color_at(tab, 504, 664))
}

test "zoomed in twice over, the same pixels make half the leg" {
  tab = open_game()
  draw(tab, [(814, 764)])
  expect instruments(tab)[1] == "114 m"
  tab.click("Zoom in")

  // The scout is now in the middle, where (1200, 700) was, so this is 210 m to its north.
  draw(tab, [(1200, 280)])
  expect instruments(tab)[1] == "90 m"
  tab.click("Zoom out")
  expect is_sink_blue(color_at(tab, 804, 684))
}

test "a pinch zooms in, and flies nothing" {
  tab = open_game()
  middle = pixel(tab, 1200, 700)
  expect tab.is_disabled("Zoom out")
  tab.finger_down(css("#map"), middle.x - 40.0, middle.y)
  tab.finger_down(css("#map"), middle.x + 40.0, middle.y, finger: 2)
  tab.finger_move(css("#map"), middle.x + 140.0, middle.y, finger: 2)
  tab.finger_up()
  tab.finger_up(finger: 2)
  expect tab.is_enabled("Zoom out") and instruments(tab)[2] == "10 of 10"
}

test "a zoomed map follows the crosshair" {
  tab = open_game()
  for _ in 0..2 { tab.click("Zoom in") }
  for _ in 0..25 { tab.press_in(css("#map"), "right") }

  // The crosshair is 500 m off, so if it's in view, a click at that edge flies at least as far.
  box = tab.bounding_box(css("#map"))
  tab.point_at(css("#map"), box.width - 2.0, box.height / 2.0)
  tab.pointer_down()
  tab.pointer_up()
  expect instruments(tab)[1].cut(' ').0.to_int() is some(78..=90)
}
