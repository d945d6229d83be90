// The gauge after a landing, as the page shows it.
import test_tabs { BrowserTab, css, wait }
import ./playing {
  chart_color, color_at, draw, instruments, launch, mark_bar, mark_text, miss_and_revise, open_game,
  open_saved, readings, revising_the_near_fit, saved_journals, saved_text, sketch, slide_to,
  true_column,
}

with test_tabs

// The mail lands after 43 seconds on this, and is in lift for the last few.
const low_column = [(800, 1050), (1000, 1050)]

// Its seconds 39 to 43, with the slider right.
const last_readings: List<Text> = ["+0.5", "−0.4", "−1.7", "−3.4", "−4.8"]

// That round, as it was saved before the gauge ran on.
const saved_before = `{"journals":[{"level":"first","number":1,"moves":[{"launch":[{"foot":{"x":80000,"y":105000},"top":{"x":100000,"y":105000}}]}],"columns":[{"foot":{"x":80000,"y":105000},"top":{"x":100000,"y":105000}}],"shift":4}]}`

fn sketched_low() -> BrowserTab {
  tab = open_game()
  slide_to(tab, 4)
  sketch(tab, low_column)
  tab
}

test "a missed launch's last seconds have readings and bars, but the instruments stop with it" {
  tab = sketched_low()
  launch(tab)
  expect tab.has_text(css("#verdict"), "1032 m short")
  expect instruments(tab) == ["+0.5 m/s", "0 m", "10 of 10"]
  for label in ["Revise the sketch", "Erase column A"] { tab.click(label) }
  for (second, depth) in [(40, 0.033), (41, 0.142), (42, 0.282), (43, 0.4)] {
    middle = F64(second) - 0.5
    expect chart_color(tab, middle, 0.5 - depth + 0.02).a > 100
    expect chart_color(tab, middle, 0.5 - depth - 0.02).a == 0
  }

  expect chart_color(tab, 43.5, 0.3).a == 0
  expect readings(tab, 39, 5) == last_readings
  tab.click("Next second")
  expect mark_text(tab) == "Second 43: 0 m high. Reading −4.8 m/s."
}

test "the slider moves the readings from the ground like any others, and a reload keeps them" {
  tab = sketched_low()
  miss_and_revise(tab)
  slide_to(tab, 0)
  expect readings(tab, 41, 3) == ["+0.7", "+0.8", "+0.5"]
  slide_to(tab, 8)
  expect readings(tab, 38, 6) == ["−3.4", "−4.8", "−4.8", "−4.8", "−4.8", "−4.8"]
  slide_to(tab, 4)
  expect saved_text(saved_journals(tab)) == saved_before
  tab.reload()
  tab.click("Launch 1")
  expect readings(tab, 39, 5) == last_readings
}

test "a round that was saved before the gauge ran on gets those readings too" {
  tab = open_saved(saved_before)
  tab.click("Launch 1")
  expect readings(tab, 39, 5) == last_readings
}

test "the true column fits a launch that landed in it completely" {
  tab = sketched_low()
  miss_and_revise(tab)
  sketch(tab, true_column)
  expect tab.texts(css("#fit")) == ["100%"]
}

test "while the mail is still in the air, its latest seconds have no bars" {
  tab = sketched_low()
  tab.set_reduced_motion(false)
  launch(tab)
  wait(1s)
  shown = tab.attribute(css("#chart"), "aria-valuemax")?.to_int() else 0
  expect 19 <= shown <= 23
  has_bars = List.filled_by(5, i => chart_color(tab, F64(shown - 4 + i) - 0.5, 0.49).a > 100)
  expect has_bars == [true, false, false, false, false]
}

test "a scout that lands in a column has felt lift, and its trail is colored to the ground" {
  tab = open_game(address: "/?level=breeze&landscape=7")
  slide_to(tab, 6)
  for end in [(376, 910), (376, 490), (650, 20)] { draw(tab, [end]) }
  expect instruments(tab) == ["−2.4 m/s", "0 m", "13 of 16"] and tab.texts(css("#fit")) == ["0%"]
  expect readings(tab, 60, 1) == ["−2.4"]
  mark_bar(tab, 63)
  expect mark_text(tab) == "Second 63: 2 m high. Reading −0.9 m/s."

  // The winched scout flies off, so that it no longer hides the trail.
  draw(tab, [(1000, 47)])
  color = color_at(tab, 605, 99)
  expect (color.r, color.g, color.b) == (177, 204, 234)
}

test "the fit counts lift that was met on landing only once the slider brings it into the log" {
  tab = open_game(address: "/?level=breeze&landscape=7")
  for end in [(376, 910), (376, 490), (650, 20)] { draw(tab, [end]) }
  expect instruments(tab)[1] == "0 m" and tab.texts(css("#fit")) == ["No lift yet"]
  for shift in 1..=8 {
    slide_to(tab, shift)
    expect tab.texts(css("#fit")) == ["0%"]
  }
}

test "a scout in the air and a mail glider that has arrived have no reading for their last seconds" {
  tab = revising_the_near_fit()
  sketch(tab, true_column)
  launch(tab)
  expect tab.texts(css("#verdict")) == ["It reached the goal with 24 m of height to spare."]
  expect tab.count(css("aside .earned")) == 2

  // This log is longer than 120 ticks, so a click just beyond those finds its last second.
  mark_bar(tab, 122)
  for second in reverse 118..=121 {
    expect mark_text(tab).starts_with("Second {second}:") and mark_text(tab).contains("No reading.")
    tab.click("Previous second")
  }

  expect mark_text(tab).contains("Reading −4.8 m/s.")
  tab.click("Scout")
  expect readings(tab, 47, 2) == ["+1.5", "none"]
}

test "a scout that's 32 cm up is 1 m high, and only 0 m once it has landed" {
  tab = open_game()
  slide_to(tab, 4)
  for end in [(900, 1005), (1600, 1005), (1600, 400)] { draw(tab, [end]) }
  mark_bar(tab, 83)
  expect instruments(tab)[1] == "1 m" and mark_text(tab) == "Second 83: 1 m high. No reading."

  draw(tab, [(2000, 400)])
  expect instruments(tab)[1..] == ["0 m", "6 of 10"]
  mark_bar(tab, 83)
  expect mark_text(tab) == "Second 83: 1 m high. Reading −2.4 m/s."
  for _ in 0..2 { tab.click("Next second") }
  expect mark_text(tab) == "Second 84: 0 m high. Reading −2.4 m/s."
}
