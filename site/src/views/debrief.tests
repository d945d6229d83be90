import test_tabs { BrowserTab, css, wait }
import ../picture/spot { Spot, toward }
import ../playing {
  color_at, draw, launch, open_game, open_saved, pixel, sketch, slide_to, true_column, wrong_column,
}

with test_tabs

fn earned(tab: BrowserTab) -> List<Text> { tab.texts(css("aside .earned")) }

test "a true sketch earns three stars" {
  tab = open_game()
  sketch(tab, true_column)
  launch(tab)
  expect earned(tab).size == 3
}

test "a late, rough success earns one star, and is set beside the truth" {
  tab = open_game()
  slide_to(tab, 2)
  sketch(tab, wrong_column)
  launch(tab)

  // This is 20 m, 30 m and 40 m from the truth at the three heights that are judged.
  sketch(tab, [(906, 909), (1285, 885)])
  launch(tab)
  expect earned(tab) == ["Earned: Reach the goal"]
  expect tab.texts(css(".findings li")) == [
    "Column 1 leans 60° east. Your nearest, A, leans 62° east, 30 m off.",
    "The gauge was 4 s late. You undid 2 s.",
  ]
}

test "giving up asks first, and then shows the column where it really stands" {
  tab = open_game()
  tab.click("Give up")
  tab.click("Keep looking")
  expect color_at(tab, 1066, 897).r < 225 and not tab.is_visible("No mail today")

  tab.click("Give up")
  tab.click("Show the air")
  expect tab.is_visible("No mail today") and earned(tab).is_empty()
  expect tab.is_visible("You didn't sketch it.")
  tab.click("Map")
  wait(200ms)
  color = color_at(tab, 1066, 897)
  expect (color.r, color.g, color.b) == (232, 89, 12)
}

test "giving up sets the newest sketch beside the truth, and not one that was launched" {
  tab = open_game()
  sketch(tab, wrong_column)
  launch(tab)
  sketch(tab, [(906, 909), (1285, 885)])
  tab.click("Give up")
  tab.click("Show the air")
  expect tab.has_text(css(".findings"), "Your nearest, A, leans 62° east, 30 m off.")
  expect earned(tab).is_empty()
}

test "it's the sketch that was launched that's marked, whatever the page holds afterward" {
  rough = `[{"foot":{"x":90600,"y":90900},"top":{"x":128500,"y":88500}}]`
  exact = `[{"foot":{"x":89600,"y":90900},"top":{"x":123500,"y":88500}}]`
  (launched, held, count, off) = each((rough, exact, 2, "30 m off"), (exact, rough, 3, " 0 m off"))
  saved = "\{\"journals\":[\{\"moves\":[\{\"launch\":{launched}}],\"columns\":{held}}]}"
  tab = open_saved(saved)
  expect earned(tab).size == count and tab.count(css("nav .earned")) == count
  expect tab.has_text(css(".findings"), off)
}

// This looks to each side of a knob's figure.
fn is_knob(tab: BrowserTab, center: Spot, color: (Int, Int, Int)) -> Bool {
  [-6.5, 6.5].all(across => {
    found = tab.color_at(css("#map"), center.x + across, center.y)
    (found.r, found.g, found.b) == color
  })
}

test "the debrief's numbers and letters are on the map, and only once the round is over" {
  tab = open_game(address: "/?level=breeze&landscape=1")
  (west, east) = ([(557, 843), (826, 944)], [(1235, 565), (1546, 633)])
  numbers = [west, east].map(ends => {
    (foot, top) = (pixel(tab, ends[0].0, ends[0].1), pixel(tab, ends[1].0, ends[1].1))
    foot + toward((foot - top).angle()) * 20.0
  })

  sketch(tab, east)
  draw(tab, west)
  expect not numbers.any(spot => is_knob(tab, spot, (194, 65, 12)))
  launch(tab)
  tab.click("Map")
  findings = tab.texts(css(".findings li"))
  expect findings[0].starts_with("Column 1") and findings[0].contains("Your nearest, B,")
  expect findings[1].starts_with("Column 2") and findings[1].contains("Your nearest, A,")
  expect numbers.all(spot => is_knob(tab, spot, (194, 65, 12)))
  expect [west[1], east[1]].all(((x, y)) => is_knob(tab, pixel(tab, x, y), (106, 53, 214)))
}
