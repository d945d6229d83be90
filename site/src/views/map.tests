import test_tabs { wait }
import ../playing { color_at, draw, instruments, is_sink_blue, open_game }

with test_tabs

test "a drag in 3D turns the land and flies nothing, and Fly brings the map back" {
  tab = open_game(has_motion: true)
  draw(tab, [(504, 554)])
  tab.click("3D")
  wait(2s)
  expect color_at(tab, 2380, 20).a == 0 and not is_sink_blue(color_at(tab, 504, 664))

  expect color_at(tab, 60, 900).a == 255
  draw(tab, [(1200, 700), (600, 700)])
  expect color_at(tab, 60, 900).a == 0 and instruments(tab)[2] == "9 of 10"

  tab.click("Fly")
  wait(2s)
  expect color_at(tab, 2380, 20).a == 255 and is_sink_blue(color_at(tab, 504, 664))
}
