import test_tabs { css, wait }
import ./playing {
  color_at, cross_the_column, draw, hold, instruments, is_lift_red, is_sink_blue, launch, open_game,
  pixel, press_map, sketch, slide_to, true_column, untouched,
}

with test_tabs

// The lower "?" is at (900, 900), and a field is 200 m wide. Each press may be 20 m off both ways.
test "the first round in README.md goes as it says, even with an unsteady hand" {
  set_time_limit(2m)

  (east, south) = each((0, 0), (20, 20), (20, -20), (-20, 20), (-20, -20))
  tab = open_game(address: "/?level=first&landscape=1")
  draw(tab, [(900 + east, 900 + south)])
  trail = color_at(tab, 604, 798 + south / 4)
  expect instruments(tab)[2] == "9 of 10" and trail.r < 100 and trail.b > 200
  draw(tab, [(1500 - east, 900 - south)])
  expect instruments(tab)[2] == "8 of 10" and tab.has_text(css("#coach"), "Lift!")
  slide_to(tab, 4)
  sketch(tab, [(900 + east, 900 + south), (1200 - east, 900 - south)])
  expect tab.has_text(css(".sketched"), "° east")
  launch(tab)
  expect tab.is_visible("Mail delivered") and tab.count(css("aside .earned")) >= 2
}

test "a click flies a straight leg, which costs height and leaves a blue trail" {
  tab = open_game()
  expect instruments(tab) == untouched and not is_sink_blue(color_at(tab, 504, 664))
  draw(tab, [(504, 554)])
  expect instruments(tab) == ["−2.4 m/s", "126 m", "9 of 10"]
  expect is_sink_blue(color_at(tab, 504, 664))
}

test "a drag from the scout flies the line that was drawn" {
  tab = open_game()
  draw(tab, [(504, 764), (504, 554), (294, 564)])
  expect instruments(tab) == ["−2.4 m/s", "102 m", "9 of 10"]
  expect is_sink_blue(color_at(tab, 444, 564))
}

test "crossing the column gains height, and colors the trail four ticks late" {
  tab = open_game()
  cross_the_column(tab)

  // The scout is out of the lift, but the gauge doesn't know that yet.
  expect instruments(tab) == ["+1.5 m/s", "168 m", "7 of 10"]
  expect is_sink_blue(color_at(tab, 944, 904)) and not is_sink_blue(color_at(tab, 964, 904))
  expect is_lift_red(color_at(tab, 1244, 904)) and not is_lift_red(color_at(tab, 1064, 904))
}

test "the instruments follow the flight as it's played, and a new leg cuts it short" {
  tab = open_game(has_motion: true)
  draw(tab, [(504, 154)])
  wait(1s)
  expect instruments(tab)[1] is "112 m" | "114 m" | "116 m"
  draw(tab, [(294, 164)])
  wait(2s)
  expect instruments(tab) == ["−2.4 m/s", "54 m", "8 of 10"]
}

test "Escape, or a click on the scout itself, flies nothing" {
  tab = open_game()
  hold(tab, [(504, 764), (504, 400)])
  tab.press("escape")
  tab.pointer_up()
  draw(tab, [(510, 770)])
  expect instruments(tab) == untouched
}

test "a touch flies a leg, unless it's canceled or a second finger joins it" {
  tab = open_game()
  (near, far) = (pixel(tab, 504, 554), pixel(tab, 100, 100))
  tab.finger_down(css("#map"), near.x, near.y)
  tab.cancel_touch()
  expect instruments(tab) == untouched

  tab.finger_down(css("#map"), near.x, near.y)
  tab.finger_down(css("#map"), far.x, far.y, finger: 2)
  tab.finger_up(finger: 2)
  tab.finger_up()
  expect instruments(tab) == untouched

  press_map(tab, near, is_finger: true)
  expect instruments(tab) == ["−2.4 m/s", "126 m", "9 of 10"]
}

test "the right button flies nothing" {
  tab = open_game()
  tab.right_click(css("#map"))
  expect instruments(tab) == untouched
}

test "the page fits a phone, where the map stands on end and still takes a leg" {
  tab = open_game()
  tab.resize(360, 740, pixel_ratio: 3.0)
  wait(200ms)
  box = tab.bounding_box(css("#map"))
  expect box.height > box.width and not tab.overflows_horizontally(css("html"))
  draw(tab, [(504, 554)])
  expect instruments(tab)[1] == "126 m"

  // The trail's pieces are so short here that their soft ends overlap, and blending rounds down.
  color = color_at(tab, 504, 704)
  expect color.r is 65 | 66 and color.g is 132 | 133 and color.b is 223 | 224
}

test "on a phone, a launch brings the map back into view" {
  tab = open_game(has_motion: true)
  tab.resize(360, 740)
  wait(200ms)
  sketch(tab, true_column)
  launch(tab)
  wait(8s)
  expect tab.has_text(css("#coach"), "The mail is delivered")
  expect 0.0 <= tab.bounding_box(css("#map")).y < 400.0
}

test "the gauge's sound is off at first, and a flight through lift goes the same with it on" {
  tab = open_game(has_motion: true)
  expect tab.attribute("Gauge sound", "aria-pressed") == "false"
  tab.click("Gauge sound")
  expect tab.attribute("Gauge sound", "aria-pressed") == "true"
  cross_the_column(tab)
  wait(3s)
  expect instruments(tab) == ["+1.5 m/s", "168 m", "7 of 10"]
}

test "random clicks, keys and reloads never make the page panic" {
  tab = open_game()
  cross_the_column(tab)
  sketch(tab, true_column)
  tab.run_random_steps(60)
}

test "the needle swings 20° for each meter a second" {
  tab = open_game()
  expect tab.attribute(css(".needle"), "style") == "rotate: -48deg;"

  // The needle shows the late reading of +1.49 m/s, though the scout is sinking by now.
  cross_the_column(tab)
  expect tab.attribute(css(".needle"), "style") == "rotate: 29.8deg;"
}
