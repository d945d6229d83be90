import random
import test_tabs { css, wait }
import ../playing {
  chart_color, chosen_log, color_at, draw, has_mark, instruments, is_sink_blue, launch,
  logs_offered, mark_bar, mark_text, miss_and_revise, near_fit, open_crossed_game,
  revising_the_near_fit, sketch, won_on_the_third_launch,
}

with test_tabs

test "a launch chooses its log, which stays chosen until a leg is flown" {
  tab = open_crossed_game()
  expect logs_offered(tab) == ["Scout"]
  sketch(tab, near_fit)
  launch(tab)
  expect tab.has_text(css("#verdict"), "852 m short") and chosen_log(tab) == "Launch 1"
  for label in ["Revise the sketch", "Fly"] {
    tab.click(label)
    expect logs_offered(tab) == ["Scout", "Launch 1"] and chosen_log(tab) == "Launch 1"
  }

  // A click on the scout itself is no leg.
  draw(tab, [(1394, 904)])
  expect chosen_log(tab) == "Launch 1"
  draw(tab, [(1394, 704)])
  expect chosen_log(tab) == "Scout"
}

test "choosing changes neither the tool, the instruments nor the fit" {
  tab = revising_the_near_fit()
  for tool in ["Fly", "Sketch", "3D"] {
    tab.click(tool)
    for name in ["Scout", "Launch 1"] {
      tab.click(name)
      expect chosen_log(tab) == name and tab.attribute(tool, "aria-pressed") == "true"
      expect instruments(tab) == ["+1.5 m/s", "168 m", "7 of 10"]
      expect tab.texts(css("#fit")) == ["68%"]
    }
  }
}

// The violet line is at −4.8 m/s for the mail glider in still air, and at −2.4 m/s for the scout.
test "the chart shows the chosen log, with the prediction for its glider" {
  tab = revising_the_near_fit()
  expect chart_color(tab, 4.0, 0.1).b == 255 and chart_color(tab, 4.0, 0.3).b < 255
  tab.click("Scout")
  expect chart_color(tab, 4.0, 0.1).a == 0 and chart_color(tab, 4.0, 0.3).b == 255
}

test "the chosen trail is drawn in full, and the other is thinner and fainter, but still blue" {
  tab = open_crossed_game()
  bare = color_at(tab, 604, 783)
  sketch(tab, near_fit)
  miss_and_revise(tab)
  (launch_in_full, faint_scout) = (color_at(tab, 604, 783), color_at(tab, 604, 904))
  beside_faint_scout = color_at(tab, 604, 911)
  expect (launch_in_full.r, launch_in_full.g, launch_in_full.b) == (38, 74, 170)
  expect not is_sink_blue(faint_scout) and faint_scout.b > faint_scout.g > faint_scout.r
  expect beside_faint_scout.b < beside_faint_scout.g

  tab.click("Scout")
  expect is_sink_blue(color_at(tab, 604, 904)) and color_at(tab, 604, 911) != beside_faint_scout
  expect launch_in_full.r < color_at(tab, 604, 783).r < bare.r - 40
}

test "no other log can be chosen while either glider's flight is playing" {
  tab = revising_the_near_fit()
  tab.set_reduced_motion(false)
  tab.click("Fly")
  draw(tab, [(1394, 304)])
  expect chosen_log(tab) == "Scout" and tab.is_disabled("Launch 1")
  wait(3s)
  expect tab.is_enabled("Launch 1")

  launch(tab)
  tab.press_in("Launch 2", "left")
  expect chosen_log(tab) == "Launch 2" and tab.is_disabled("Scout") and tab.is_disabled("Launch 1")
  tab.click("Skip to the end")
  tab.press_in("Launch 2", "left")
  expect chosen_log(tab) == "Launch 1"
}

test "a reload of an open round starts on Scout, and another landscape has only that" {
  tab = revising_the_near_fit()
  tab.reload()
  expect logs_offered(tab) == ["Scout", "Launch 1"] and chosen_log(tab) == "Scout"
  for label in ["Launch 1", "New landscape", "Leave it"] { tab.click(label) }
  expect logs_offered(tab) == ["Scout"] and chosen_log(tab) == "Scout"
}

test "a finished round offers every log, before and after a reload, and its results stay" {
  tab = won_on_the_third_launch()
  saves = (tab.stored(:local, "rounds"), tab.stored(:local, "best"))
  for _ in 0..2 {
    expect chosen_log(tab) == "Launch 3"
    for name in ["Launch 3", "Launch 2", "Launch 1", "Scout"] {
      tab.click(name)
      expect chosen_log(tab) == name
      expect tab.texts(css("#verdict")) == ["It reached the goal with 24 m of height to spare."]
      expect tab.count(css("aside .earned")) == 2 and tab.count(css("nav .earned")) == 2
      expect (tab.stored(:local, "rounds"), tab.stored(:local, "best")) == saves
    }

    tab.reload()
  }
}

test "the mark and the choice outlast giving up" {
  tab = revising_the_near_fit()
  mark_bar(tab, 25)
  text = mark_text(tab)
  for label in ["Give up", "Show the air"] { tab.click(label) }
  expect chosen_log(tab) == "Launch 1" and has_mark(tab) and mark_text(tab) == text
}

test "choosing and marking at random change nothing else on the page, or in what's saved" {
  set_time_limit(2m)

  is_over = each(false, true)
  tab = if is_over { won_on_the_third_launch() } else { revising_the_near_fit() }
  tab.click(if is_over { "Map" } else { "3D" })
  rest = css("aside, nav, .toolbar")
  before = (tab.texts(rest), tab.stored(:local, "rounds"), tab.stored(:local, "best"))
  var rng = random.new(7), marks = 0
  for _ in 0..60 {
    match rng.below(6) {
      0 => tab.click(logs_offered(tab)[rng.below(logs_offered(tab).size)])
      1 => mark_bar(tab, rng.between(1, 120))
      2 => tab.click(["Previous second", "Next second"][rng.below(2)])
      3 => tab.press_in(css("#chart"), ["left", "right", "escape"][rng.below(3)])
      else => draw(tab, [(rng.between(500, 1400), rng.between(400, 950))])
    }

    if has_mark(tab) { marks += 1 }
    expect (tab.texts(rest), tab.stored(:local, "rounds"), tab.stored(:local, "best")) == before
  }

  expect marks > 10
}
