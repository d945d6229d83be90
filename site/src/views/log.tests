import test_tabs { css, wait }
import ../playing {
  chart_color, chart_end_margin, color_at, cross_the_column, is_sink_blue, launch, open_game,
  sketch, slide_to, true_column,
}

with test_tabs

test "the slider moves the trail's colors back to where the lift was" {
  tab = open_game()
  cross_the_column(tab)
  expect is_sink_blue(color_at(tab, 884, 904))
  slide_to(tab, 4)
  expect tab.texts(css("#shift")) == ["4 s"]
  expect is_sink_blue(color_at(tab, 864, 904)) and not is_sink_blue(color_at(tab, 884, 904))
}

// The scout is lowest on tick 26, at 88 m, and climbs 3.4 m on tick 30.
test "the slider moves the chart's bars, and leaves its height line alone" {
  tab = open_game()
  cross_the_column(tab)
  expect chart_color(tab, 26.0, 0.44).g == 255 and chart_color(tab, 29.5, 0.72).a == 0
  slide_to(tab, 4)
  expect chart_color(tab, 26.0, 0.44).g == 255 and chart_color(tab, 29.5, 0.72).r == 255
  expect chart_color(tab, 29.5, 0.83).a == 0
}

// The best climb is at 1104 m, and the gauge shows it 80 m later.
test "each figure of the chart's scales stands beside its line, on a desktop or a phone" {
  (width, height) = each((1440, 900), (390, 800))
  tab = open_game()
  tab.resize(width, height)
  wait(200ms)
  expect tab.texts(css(".scale span")) == ["200 m", "100 m", "0 m", "+6 m/s", "0", "−6 m/s"]
  box = tab.bounding_box(css("#chart"))
  for i, figure in tab.bounding_boxes(css(".scale span")) {
    middle = figure.y + figure.height / 2.0 - box.y
    line = chart_end_margin + F64(i % 3) * (box.height / 2.0 - chart_end_margin)
    expect (middle - line).abs() < 0.5
    expect tab.color_at(css("#chart"), 70.0, middle).a > 0
  }
}

test "the slider moves the dot that marks the best lift" {
  tab = open_game()
  cross_the_column(tab)
  expect color_at(tab, 1184, 904).b > 200 and color_at(tab, 1104, 904).b < 100
  slide_to(tab, 4)
  expect color_at(tab, 1104, 904).b > 200 and color_at(tab, 1184, 904).b < 100
}

test "the mail glider's log predicts the mail glider's sink, and not the scout's" {
  tab = open_game()
  sketch(tab, true_column)
  launch(tab)
  expect chart_color(tab, 10.0, 0.1).b == 255 and chart_color(tab, 10.0, 0.3).b < 255
}
