import test_tabs { BrowserTab, css, wait }
import ../playing {
  chart_color, chart_x, chosen_log, draw, has_mark, hold, instruments, is_mark_color, launch,
  mark_bar, mark_text, miss_and_revise, near_fit, open_crossed_game, open_game, open_phone,
  readings, revising_the_near_fit, sketch, slide_to, true_column,
}
import ../rules/landscape { deal }
import ../rules/point { at_meters, meter }
import ../rules/round { Round }

with test_tabs

const launch_second_25 = "Second 25: 53 m high. Reading −0.8 m/s. Sketch predicts +2.7 m/s."

test "a marked second gives its height, the slider's reading and the sketch's prediction" {
  tab = open_crossed_game()
  sketch(tab, true_column)
  expect not has_mark(tab) and not is_mark_color(chart_color(tab, 34.5, 0.1))
  mark_bar(tab, 35)
  expect mark_text(tab) == "Second 35: 120 m high. Reading +5.4 m/s. Sketch predicts +5.4 m/s."
  expect is_mark_color(chart_color(tab, 34.5, 0.1))
    and tab.attribute(css("#mark"), "role") == "status"
  slide_to(tab, 0)
  expect mark_text(tab) == "Second 35: 120 m high. Reading +4.1 m/s. Sketch predicts +5.4 m/s."

  slide_to(tab, 4)
  mark_bar(tab, 47)
  expect mark_text(tab).contains("Reading +1.5 m/s.")
  tab.press("right")
  expect mark_text(tab).starts_with("Second 48:") and mark_text(tab).contains("No reading.")
  for _ in 0..5 { tab.click("Next second") }
  expect mark_text(tab).starts_with("Second 51: 168 m high.")
}

test "with no mark, a key or a button takes the first second, and goes back no further" {
  tab = open_crossed_game()
  for name in ["left", "right"] {
    tab.press_in(css("#chart"), name)
    expect mark_text(tab) == "Second 1: 148 m high. Reading −2.4 m/s."
    tab.press("escape")
    expect not has_mark(tab)
  }

  for label in ["Next second", "Previous second"] {
    tab.click(label)
    expect mark_text(tab).starts_with("Second 1:")
    tab.click("Previous second")
    expect mark_text(tab).starts_with("Second 1:")
    tab.click("Clear the mark")
    expect not has_mark(tab) and tab.is_focused(css("#chart"))
  }
}

test "an empty log has nothing to mark" {
  tab = open_game()
  mark_bar(tab, 5)
  tab.press("right")
  expect not has_mark(tab) and tab.is_disabled("Next second") and tab.is_disabled("Previous second")
}

test "a missed launch is read against the sketch, even as it's dragged" {
  tab = revising_the_near_fit()
  mark_bar(tab, 25)
  expect mark_text(tab) == launch_second_25
  draw(tab, [near_fit[0], true_column[0]])
  hold(tab, [near_fit[1], true_column[1]])
  expect mark_text(tab) == "Second 25: 53 m high. Reading −0.8 m/s. Sketch predicts −0.8 m/s."
  tab.pointer_up()
  expect has_mark(tab) and tab.texts(css("#fit")) == ["100%"]
}

test "a reload drops the mark, and the launch can be read again" {
  tab = open_game()
  slide_to(tab, 4)
  sketch(tab, near_fit)
  miss_and_revise(tab)
  mark_bar(tab, 25)
  tab.reload()
  expect chosen_log(tab) == "Scout" and not has_mark(tab)
  tab.click("Launch 1")
  mark_bar(tab, 25)
  expect mark_text(tab) == launch_second_25
}

test "each scout flight counts its own seconds, and takes no reading from the next" {
  tab = open_game()
  slide_to(tab, 4)
  for end in [(504, 154), (1114, 164), (1724, 164), (1724, 774)] { draw(tab, [end]) }
  mark_bar(tab, 59)
  expect mark_text(tab) == "Flight 1, second 59: 8 m high. Reading −2.4 m/s."
  for (second, height) in [(60, 6), (61, 4), (62, 1), (63, 0)] {
    tab.press("right")
    expect mark_text(tab) == "Flight 1, second {second}: {height} m high. Reading −2.4 m/s."
  }

  tab.press("right")
  expect mark_text(tab) == "Flight 2, second 1: 148 m high. Reading −2.4 m/s."
  mark_bar(tab, 64 + 10)
  expect mark_text(tab).starts_with("Flight 2, second 10:")
    and is_mark_color(chart_color(tab, 73.5, 0.1))

  // The second flight is still in the air.
  expect instruments(tab) == ["−2.4 m/s", "78 m", "5 of 10"]
  expect readings(tab, 64 + 26, 5) == ["−2.4", "none", "none", "none", "none"]
}

test "the mark outlasts a change of tool, its own tab and a dropped hold, but not another log" {
  tab = revising_the_near_fit()
  mark_bar(tab, 25)
  for label in ["3D", "Fly", "Launch 1", "Sketch"] { tab.click(label) }
  hold(tab, [near_fit[1], (300, 300)])
  tab.key_down("escape")
  tab.key_repeat("escape")
  tab.key_up("escape")
  tab.pointer_up()
  expect mark_text(tab) == launch_second_25
  for name in ["Scout", "Launch 1"] {
    tab.click(name)
    expect not has_mark(tab)
  }
}

test "a leg clears the mark, and a slip of the hand doesn't" {
  tab = open_crossed_game()
  mark_bar(tab, 35)
  draw(tab, [(1394, 904)])
  expect has_mark(tab)
  tab.set_reduced_motion(false)
  draw(tab, [(1394, 304)])
  expect not has_mark(tab)
  mark_bar(tab, 35)
  wait(3s)
  expect not has_mark(tab) and tab.is_enabled("Next second")
}

test "a launch clears the mark at once, and nothing is marked or shown ahead while it flies" {
  tab = open_crossed_game()
  sketch(tab, near_fit)
  mark_bar(tab, 35)
  tab.set_reduced_motion(false)
  launch(tab)
  expect not has_mark(tab)
  wait(500ms)
  mark_bar(tab, 5)
  tab.press("right")
  expect not has_mark(tab) and tab.is_disabled("Next second")
  expect chart_color(tab, 2.5, 0.3).a > 0 and chart_color(tab, 23.5, 0.47).a == 0

  tab.click("Skip to the end")
  expect chart_color(tab, 23.5, 0.47).a > 0
  mark_bar(tab, 25)
  expect mark_text(tab) == launch_second_25
}

test "a mark stays in its own tab, until another tab changes the round" {
  first = open_crossed_game()
  second = open_game()
  (screen, saved) = (first.screen(), first.stored(:local, "rounds"))
  mark_bar(second, 35)
  expect has_mark(second) and first.screen() == screen and first.stored(:local, "rounds") == saved

  _ = open_game(address: "/?level=breeze&landscape=1")
  expect has_mark(second)
  draw(first, [(1394, 704)])
  expect instruments(second)[2] == "6 of 10" and not has_mark(second)
}

test "an upright phone shows the map, every log's tab, the chart and the mark's text at once" {
  set_time_limit(2m)

  (width, height) = each((390, 800), (360, 740), (375, 667), (320, 568))
  tab = open_phone("/", width, height)
  for end in [(504, 154), (1114, 164), (1724, 164), (1724, 774)] { draw(tab, [end]) }
  sketch(tab, near_fit)
  for _ in 0..2 { miss_and_revise(tab) }
  launch(tab)
  tab.tap("Scout")
  mark_bar(tab, 59, is_finger: true)
  expect mark_text(tab).starts_with("Flight 1, second 59:")

  for box in tab.bounding_boxes(css("#map, [role=tab], #chart-window, #mark, .mark-bar button")) {
    expect 0.0 <= box.x and box.x + box.width <= F64(width)
    expect 0.0 <= box.y and box.y + box.height <= F64(height)
  }

  (map, chart) = (tab.bounding_box(css("#map")), tab.bounding_box(css("#chart")))
  expect map.height > map.width and chart.height >= 90.0
  expect not chart.overlaps(tab.bounding_box(css("#mark")))
  expect not tab.overflows_horizontally(css("html, [role=tablist], #mark"))
}

// Whether the mark is drawn at this bar, counting one for each release, with room for its dot
// between the two scales, and those are at the sides of the chart's window.
fn is_mark_in_view(tab: BrowserTab, bar: Int, bars: Int) -> Bool {
  boxes = tab.bounding_boxes(css("#chart-window, #chart, .scale"))
  (frame, heights, chart, climbs) = (boxes[0], boxes[1], boxes[2], boxes[3])
  x = chart_x(chart.width, F64(bar) - 0.5, ticks: bars)
  heights.x == frame.x
    and climbs.x + climbs.width == frame.x + frame.width
    and heights.x + heights.width + 6.0 < chart.x + x < climbs.x - 6.0
    and is_mark_color(tab.color_at(css("#chart"), x, 3.0))
}

test "Right reaches every second of a long log in order, and keeps the mark and both scales in view" {
  set_time_limit(5m)

  tab = open_phone("/?level=cross_country&landscape=1", 390, 800)
  var round = Round(deal(:cross_country, 1))
  while round.can_scout() {
    (x, y) = if round.scout().place.x < 1200 * meter { (2300, 50) } else { (100, 50) }
    expect round.fly_leg([at_meters(x, y)])
    draw(tab, [(x, y)])
  }

  expect instruments(tab)[2] == "0 of 22" and tab.overflows_horizontally(css("#chart-window"))
  bars = round.scout_trails().sum(trail => trail.fixes.size)
  var start = 0
  tab.focus(css("#chart"))
  for flight, trail in round.scout_trails() {
    for tick in 1..trail.fixes.size {
      tab.press("right")
      expect mark_text(tab).starts_with("Flight {flight + 1}, second {tick}:")
      expect is_mark_in_view(tab, start + tick, bars)
    }

    start += trail.fixes.size
  }

  tab.resize(320, 568)
  wait(200ms)
  expect is_mark_in_view(tab, bars - 1, bars)
}
