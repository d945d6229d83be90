// These read the drawings back from the canvas, pixel by pixel.
import test_tabs { BrowserTab, TestColor, css, wait }
import ../playing { color_at, draw, launch, open_game, point_at, sketch, true_column }
import ../rules/point { at_meters, meter }
import ./camera { Pose, Spot, toward }

with test_tabs

fn is_brown(color: TestColor) -> Bool { color.r < 130 and color.b < color.g < color.r }
fn is_white(color: TestColor) -> Bool { color.r > 240 and color.g > 240 and color.b > 240 }
fn is_deep_violet(color: TestColor) -> Bool { color.g < 110 and color.b > 180 }

fn color_of_pixel(tab: BrowserTab, spot: Spot) -> TestColor {
  tab.color_at(css("#map"), spot.x, spot.y)
}

// The color at a place and a height, as the 3D view first shows it.
fn color_aloft(tab: BrowserTab, x: Int, y: Int, height: Int) -> TestColor {
  box = tab.bounding_box(css("#map"))
  camera = Camera(Spot { x: box.width, y: box.height }, Pose { turn: -0.2, tilt: 1.08 })
  color_of_pixel(tab, camera.spot_of(at_meters(x, y), height: height * meter))
}

test "the column's field and the decoy are brown, and the next field isn't" {
  tab = open_game()
  expect is_brown(color_at(tab, 850, 950)) and is_brown(color_at(tab, 1450, 350))
  expect not is_brown(color_at(tab, 1100, 900))
}

// This landscape's wind blows 16° south of east.
test "the wind's arrow points downwind" {
  tab = open_game(address: "/?level=breeze&landscape=1")
  center = Spot { x: 46.0, y: 46.0 }
  expect is_white(color_of_pixel(tab, center + toward(0.28) * 12.0))
  expect not is_white(color_of_pixel(tab, center + toward(-0.28) * 12.0))

  // The head is wide, and the tail is narrow.
  expect is_white(color_of_pixel(tab, center + toward(0.88) * 7.0))
  expect not is_white(color_of_pixel(tab, center - toward(-0.32) * 7.0))
}

test "hovering shows the leg that a click would fly, which stops at 600 m" {
  tab = open_game()
  (near, far) = (color_at(tab, 804, 764), color_at(tab, 1204, 764))
  point_at(tab, 1500, 764)
  expect color_at(tab, 804, 764) != near and color_at(tab, 1204, 764) == far
}

test "hovering shows no leg once they have run out" {
  tab = open_game()
  for leg in 0..10 {
    draw(tab, [(504, if leg % 2 == 0 { 694 } else { 774 })])
  }

  expect tab.texts(css("#legs")) == ["0 of 10"]
  before = color_at(tab, 804, 764)
  point_at(tab, 1500, 764)
  expect color_at(tab, 804, 764) == before
}

// At 150 m, this column is centered at 1300 m, so its ring is 170 m beyond that.
test "the dashed ring is where the sketch meets the scout's height" {
  tab = open_game()
  sketch(tab, [(1000, 500), (1400, 500)])
  is_on_ring = List.filled_by(9, i => is_deep_violet(color_at(tab, 1469, 484 + 4 * i)))
  expect is_on_ring.has(true)
}

// Ten ticks into the route, the mail glider would be over (701, 799) at 102 m.
test "the 3D view shows the pilot's route once the sketch is whole" {
  tab = open_game()
  draw(tab, [(504, 554)])
  tab.click("3D")
  before = color_aloft(tab, 701, 799, 102)
  sketch(tab, true_column)
  tab.click("3D")
  expect color_aloft(tab, 701, 799, 102) != before
}

test "the true column's cloud doesn't show until the mail has arrived" {
  tab = open_game(has_motion: true)
  sketch(tab, true_column)
  launch(tab)
  wait(3s)
  expect not is_white(color_aloft(tab, 1235, 700, 200))
  wait(5s)
  expect is_white(color_aloft(tab, 1235, 700, 200))
}
