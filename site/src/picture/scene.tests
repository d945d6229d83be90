// These read the drawings back from the canvas, pixel by pixel.
import test_tabs { BrowserTab, TestColor, css, wait }
import ../playing {
  color_at, color_of_pixel, draw, has_mark, hold, instruments, is_mark_color, is_sink_blue,
  is_white, launch, mark_bar, mark_text, miss_and_revise, near_fit, open_crossed_game, open_game,
  pixel, point_at, press_map, sketch, tag_edge, true_column, won_on_the_third_launch,
}
import ../rules/point { at_meters, meter }
import ./camera { Pose }
import ./spot { Spot, toward }

with test_tabs

fn is_brown(color: TestColor) -> Bool { color.r < 130 and color.b < color.g < color.r }
fn is_deep_violet(color: TestColor) -> Bool { color.g < 110 and color.b > 180 }

// The pixel for a place and a height, as the 3D view first shows it.
fn pixel_aloft(tab: BrowserTab, x: Int, y: Int, height: Int) -> Spot {
  box = tab.bounding_box(css("#map"))
  camera = Camera(Spot { x: box.width, y: box.height }, Pose { turn: -0.2, tilt: 1.08 })
  camera.spot_of(at_meters(x, y), height: height * meter)
}

fn color_aloft(tab: BrowserTab, x: Int, y: Int, height: Int) -> TestColor {
  color_of_pixel(tab, pixel_aloft(tab, x, y, height))
}

test "the column's field and the decoy are brown, and the next field isn't" {
  tab = open_game()
  expect is_brown(color_at(tab, 850, 950)) and is_brown(color_at(tab, 1450, 350))
  expect not is_brown(color_at(tab, 1100, 900))
}

// This landscape's wind blows 16° south of east.
test "the wind's arrow points downwind" {
  tab = open_game(address: "/?level=breeze&landscape=1")
  center = Spot { x: 46.0, y: 46.0 }
  expect is_white(color_of_pixel(tab, center + toward(0.28) * 12.0))
  expect not is_white(color_of_pixel(tab, center + toward(-0.28) * 12.0))

  // The head is wide, and the tail is narrow.
  expect is_white(color_of_pixel(tab, center + toward(0.88) * 7.0))
  expect not is_white(color_of_pixel(tab, center - toward(-0.32) * 7.0))
}

test "hovering shows the leg that a click would fly, which stops at 600 m" {
  tab = open_game()
  (near, far) = (color_at(tab, 804, 764), color_at(tab, 1204, 764))
  point_at(tab, 1500, 764)
  expect color_at(tab, 804, 764) != near and color_at(tab, 1204, 764) == far
}

test "hovering shows no leg once they have run out" {
  tab = open_game()
  for leg in 0..10 {
    draw(tab, [(504, if leg % 2 == 0 { 694 } else { 774 })])
  }

  expect tab.texts(css("#legs")) == ["0 of 10"]
  before = color_at(tab, 804, 764)
  point_at(tab, 1500, 764)
  expect color_at(tab, 804, 764) == before
}

// At 150 m, this column is centered at 1300 m, so its ring is 170 m beyond that.
test "the dashed ring is where the sketch meets the scout's height" {
  tab = open_game()
  sketch(tab, [(1000, 500), (1400, 500)])
  is_on_ring = List.filled_by(9, i => is_deep_violet(color_at(tab, 1469, 484 + 4 * i)))
  expect is_on_ring.has(true)
}

// Ten ticks into the route, the mail glider would be over (701, 799) at 102 m.
test "the 3D view shows the pilot's route once the sketch is whole" {
  tab = open_game()
  draw(tab, [(504, 554)])
  tab.click("3D")
  before = color_aloft(tab, 701, 799, 102)
  sketch(tab, true_column)
  tab.click("3D")
  expect color_aloft(tab, 701, 799, 102) != before
}

test "the true column's cloud doesn't show until the mail has arrived" {
  tab = open_game(has_motion: true)
  sketch(tab, true_column)
  launch(tab)
  wait(3s)
  expect not is_white(color_aloft(tab, 1235, 700, 200))
  wait(5s)
  expect is_white(color_aloft(tab, 1235, 700, 200))
}

fn is_marked(tab: BrowserTab, center: Spot) -> Bool {
  [Spot { x: -9.0 }, Spot { x: 9.0 }, Spot { y: -9.0 }].all(
    offset => is_mark_color(color_of_pixel(tab, center + offset))
  )
}

// Whether dashes cross the north and south ends of a ring of 170 m, and the east one too.
fn has_dashed_ring(tab: BrowserTab, x: Int, y: Int) -> Bool {
  along = List.filled_by(9, i => 4 * i - 16)
  [y - 170, y + 170].all(end => along.any(slide => is_deep_violet(color_at(tab, x + slide, end))))
    and along.any(slide => is_deep_violet(color_at(tab, x + 169, y + slide)))
}

test "the mark is on the trail, flat or tilted" {
  tab = open_crossed_game()
  expect not is_marked(tab, pixel(tab, 1064, 904))
  mark_bar(tab, 35)
  expect is_marked(tab, pixel(tab, 1064, 904))
  tab.click("3D")
  expect is_marked(tab, pixel_aloft(tab, 1064, 904, 120))
}

test "the dashed ring moves to the marked height, also while its column is dragged" {
  tab = open_crossed_game()
  sketch(tab, true_column)
  expect not has_dashed_ring(tab, 1099, 895)
  mark_bar(tab, 35)
  expect has_dashed_ring(tab, 1099, 895)
  hold(tab, [(1235, 885), (1535, 385)])
  expect has_dashed_ring(tab, 1279, 595) and not has_dashed_ring(tab, 1099, 895)
}

test "a finished round's map has a dashed ring while there's a mark" {
  tab = won_on_the_third_launch()
  for label in ["Map", "Scout"] { tab.click(label) }
  expect not has_dashed_ring(tab, 1099, 895)
  mark_bar(tab, 35)
  expect has_dashed_ring(tab, 1099, 895)
}

test "zooming closes in on the mark, and a zoomed map follows it" {
  tab = open_crossed_game()
  mark_bar(tab, 35)
  for _ in 0..2 { tab.click("Zoom in") }
  box = tab.bounding_box(css("#map"))
  expect is_marked(tab, Spot { x: box.width, y: box.height } / 2.0)

  // Second 7 is 560 m due west, which is far off the canvas.
  mark_bar(tab, 7)
  expect is_marked(tab, Spot { x: 40.0, y: box.height / 2.0 })
}

test "in 3D, a click or a tap on the chosen trail marks it, but no drag or other button does" {
  tab = open_crossed_game()
  tab.click("3D")
  (early, late) = (pixel_aloft(tab, 704, 904, 109), pixel_aloft(tab, 1064, 904, 120))
  tab.point_at(css("#map"), late.x, late.y)
  tab.right_click(css("#map"))
  press_map(tab, pixel_aloft(tab, 1064, 904, 0))
  tab.pointer_down()
  tab.point_at(css("#map"), late.x, late.y)
  tab.point_at(css("#map"), late.x, late.y + 1.0)
  tab.pointer_up()
  expect not has_mark(tab)

  for label in ["Fly", "3D"] { tab.click(label) }
  press_map(tab, late)
  expect mark_text(tab).starts_with("Second 35:")
  press_map(tab, early, is_finger: true)
  expect mark_text(tab).starts_with("Second 17:")
}

test "with Fly and Sketch, a click on the trail keeps its meaning" {
  tab = open_crossed_game()
  sketch(tab, [(1064, 904)])
  expect tab.is_visible("Leans 0°") and not has_mark(tab)
  tab.click("Fly")
  draw(tab, [(1064, 904)])
  expect instruments(tab)[2] == "6 of 10" and not has_mark(tab)
}

test "a click in 3D marks nothing while a flight is playing" {
  tab = open_crossed_game()
  tab.set_reduced_motion(false)
  draw(tab, [(1394, 304)])
  tab.set_reduced_motion(true)
  tab.click("3D")
  press_map(tab, pixel_aloft(tab, 1064, 904, 120))
  wait(3s)
  expect not has_mark(tab)
  press_map(tab, pixel_aloft(tab, 1064, 904, 120))
  expect has_mark(tab)
}

test "a click on a finished round's map marks only the chosen trail, and saves nothing" {
  tab = won_on_the_third_launch()
  saves = (tab.stored(:local, "rounds"), tab.stored(:local, "best"))
  tab.click("Map")
  draw(tab, [(604, 904)])
  expect not has_mark(tab)

  tab.click("Scout")
  for place in [(1064, 904), (300, 200)] {
    draw(tab, [place])
    expect mark_text(tab).starts_with("Second 35:")
  }

  // The crosshair starts on the scout, at second 51.
  for name in ["left", "left", "enter"] { tab.press(name) }
  expect mark_text(tab).starts_with("Second 49:")
  expect tab.texts(css("#verdict")) == ["It reached the goal with 24 m of height to spare."]
  expect (tab.stored(:local, "rounds"), tab.stored(:local, "best")) == saves
}

test "no trail covers the words Start or Goal" {
  tab = open_game()
  (start, goal) = (pixel(tab, 504, 764), pixel(tab, 1896, 491))
  spots =
    [start, goal].flat_map(end => List.filled_by(7, i => end + Spot { x: F64(i - 3), y: 34.0 }))
  before = spots.map(spot => color_of_pixel(tab, spot))
  for end in [(504, 914), (1064, 904), (1664, 904), (1896, 800), (1896, 300)] { draw(tab, [end]) }
  expect is_sink_blue(color_at(tab, 1894, 390))
  expect spots.map(spot => color_of_pixel(tab, spot)) == before

  sketch(tab, near_fit)
  miss_and_revise(tab)
  expect spots.map(spot => color_of_pixel(tab, spot)) == before
}

test "the glider doesn't cover the heights beside a column that's being touched" {
  tab = open_game()
  sketch(tab, [(504, 704), (904, 704)])
  point_at(tab, 504, 704)
  expect tag_edge(tab, pixel(tab, 504, 704) + Spot { y: 23.0 }).all(is_deep_violet)
}
