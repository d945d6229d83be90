// Helpers for page tests. Places are in meters from the map's northwest corner.
//
// Landscape 1 of the first level starts at (504, 764), and has its goal at (1896, 491). Its one
// column runs from (896, 909) on the ground to (1235, 885) at the clouds, and its lag is 4.
import test_tabs { BrowserTab, TestColor, css, open_blank_tab, role, wait }
import ./picture/camera { Camera, Pose, Spot }
import ./rules/point { at_meters }

// Flights take no time unless a test asks for motion.
pub fn open_game(address: Str = "/", has_motion: Bool = false) -> BrowserTab {
  tab = open_blank_tab()
  tab.resize(1440, 900)
  tab.set_reduced_motion(not has_motion)
  tab.set_frame_rate(10)
  tab.visit(address)
  wait(200ms)
  tab
}

pub fn open_phone(address: Str, width: Int, height: Int) -> BrowserTab {
  tab = open_blank_tab()
  tab.add_touch_screen()
  tab.resize(width, height)
  tab.set_reduced_motion(true)
  tab.set_frame_rate(10)
  tab.visit(address)
  wait(200ms)
  tab
}

pub fn pixel(tab: BrowserTab, x: Int, y: Int) -> Spot {
  box = tab.bounding_box(css("#map"))
  Camera(Spot { x: box.width, y: box.height }, Pose {}).spot_of(at_meters(x, y))
}

pub fn point_at(tab: BrowserTab, x: Int, y: Int) {
  spot = pixel(tab, x, y)
  tab.point_at(css("#map"), spot.x, spot.y)
}

// Presses at the first place and moves through the rest, without letting go.
pub fn hold(tab: BrowserTab, places: [(Int, Int)]) {
  for i, (x, y) in places {
    point_at(tab, x, y)
    if i == 0 { tab.pointer_down() }
  }
}

pub fn draw(tab: BrowserTab, places: [(Int, Int)]) {
  hold(tab, places)
  tab.pointer_up()
}

pub fn color_at(tab: BrowserTab, x: Int, y: Int) -> TestColor {
  spot = pixel(tab, x, y)
  tab.color_at(css("#map"), spot.x, spot.y)
}

pub fn is_sink_blue(color: TestColor) -> Bool { (color.r, color.g, color.b) == (66, 133, 224) }
pub fn is_lift_red(color: TestColor) -> Bool { color.r > 200 and color.g < 70 and color.b < 80 }

// The gauge, the height and the legs that are left.
pub fn instruments(tab: BrowserTab) -> List<Text> { tab.texts(css("#gauge, #height, #legs")) }

// Flies south to the column's line, and then east through its core and out the other side.
pub fn cross_the_column(tab: BrowserTab) {
  draw(tab, [(504, 914)])
  draw(tab, [(814, 904)])
  draw(tab, [(1394, 904)])
}

// The chart's color in a log of under 120 ticks, at a tick and a fraction of the way up.
pub fn chart_color(tab: BrowserTab, tick: F64, share_up: F64) -> TestColor {
  box = tab.bounding_box(css("#chart"))
  x = 62.0 + (box.width - 124.0) * tick / 120.0
  tab.color_at(css("#chart"), x, box.height - 9.0 - (box.height - 18.0) * share_up)
}

pub const true_column = [(896, 909), (1235, 885)]

// This fits the crossing well, but the mail glider misses on it.
pub const near_fit = [(840, 720), (1280, 1010)]

// This is due east of the start, and too far off for the mail glider to reach.
pub const wrong_column = [(2300, 764)]

// Replaces the sketch's first column.
pub fn sketch(tab: BrowserTab, column: [(Int, Int)]) {
  tab.click("Sketch")
  if tab.is_visible("Erase column A") { tab.click("Erase column A") }
  draw(tab, column)
}

pub fn launch(tab: BrowserTab) { tab.click("Launch the mail") }

pub fn slide_to(tab: BrowserTab, shift: Int) { tab.type("Seconds of lag to undo", "{shift}") }

// Launches on a sketch that misses, and goes back to it.
pub fn miss_and_revise(tab: BrowserTab) {
  launch(tab)
  tab.click("Revise the sketch")
}

pub fn logs_offered(tab: BrowserTab) -> List<Text> { tab.texts(role(:tab)) }

pub fn chosen_log(tab: BrowserTab) -> Text { tab.texts(css("[role=tab][aria-selected=true]"))[0] }

// The ticket's usual start: the crossing is flown, and the slider is right.
pub fn open_crossed_game() -> BrowserTab {
  tab = open_game()
  slide_to(tab, 4)
  cross_the_column(tab)
  tab
}

// Clicks the middle of a bar, in a log of under 120 ticks. Each earlier flight adds one to its
// count.
pub fn mark_bar(tab: BrowserTab, bar: Int) {
  box = tab.bounding_box(css("#chart"))
  tab.point_at(css("#chart"), 62.0 + (box.width - 124.0) * (F64(bar) - 0.5) / 120.0, 40.0)
  tab.pointer_down()
  tab.pointer_up()
}

pub fn mark_text(tab: BrowserTab) -> Text { tab.texts(css("#mark")).join("") }

// Marks a bar and steps on from it, and gives each second's reading as the mark's text has it.
pub fn readings(tab: BrowserTab, bar: Int, count: Size) -> List<Text> {
  mark_bar(tab, bar)
  var found = List<Text>()
  for i in 0..count {
    if i > 0 { tab.click("Next second") }
    text = tab.texts(css("#mark span"))[1]
    found.push(if text == "No reading." { "none" } else { text.split(' ').list()[1] })
  }

  found
}

pub fn has_mark(tab: BrowserTab) -> Bool { tab.count(css("#mark b")) > 0 }

pub fn is_mark_color(color: TestColor) -> Bool { color.r < 100 and color.g > 200 and color.b > 190 }

pub fn revising_the_near_fit() -> BrowserTab {
  tab = open_crossed_game()
  sketch(tab, near_fit)
  miss_and_revise(tab)
  tab
}

pub fn won_on_the_third_launch() -> BrowserTab {
  tab = revising_the_near_fit()
  miss_and_revise(tab)
  sketch(tab, true_column)
  launch(tab)
  tab
}
