// Helpers for page tests. Places are in meters from the map's northwest corner.
//
// Landscape 1 of the first level starts at (504, 764), and has its goal at (1896, 491). Its one
// column runs from (896, 909) on the ground to (1235, 885) at the clouds, and its lag is 4.
import json
import test_tabs { BrowserTab, TestColor, css, open_blank_tab, role, wait }
import ./picture/camera { Camera, Pose }
import ./picture/spot { Spot }
import ./rules/journal { Journal }
import ./rules/point { at_meters }
import ./rules/recent { Recent }

// Flights take no time unless a test asks for motion.
pub fn open_game(address: Str = "/", has_motion: Bool = false) -> BrowserTab {
  load(open_blank_tab(), address, 1440, 900, has_motion: has_motion)
}

pub fn open_phone(address: Str, width: Int, height: Int) -> BrowserTab {
  tab = open_blank_tab()
  tab.add_touch_screen()
  load(tab, address, width, height)
}

fn load(
  tab: BrowserTab,
  address: Str,
  width: Int,
  height: Int,
  has_motion: Bool = false,
) -> BrowserTab {
  tab.resize(width, height)
  tab.set_reduced_motion(not has_motion)
  tab.set_frame_rate(10)
  tab.visit(address)
  wait(200ms)
  tab
}

pub fn saved_text(journals: List<Journal>) -> Text { json.encode(Recent { journals }) }

// Replaces the saved rounds behind the page's back, unless it's to hear of it as from another tab.
pub fn plant(tab: BrowserTab, rounds: Str, is_heard: Bool = false) {
  tab.store(:local, "rounds", rounds, is_heard: is_heard)
}

// Opens the page in a browser that has this text for its saved rounds.
pub fn open_saved(rounds: Str, address: Str = "/") -> BrowserTab {
  tab = open_game()
  plant(tab, rounds)
  tab.visit(address)
  tab
}

pub fn saved_journals(tab: BrowserTab) -> List<Journal> {
  json.decode<Recent>(tab.stored(:local, "rounds") else panic("nothing was saved")).journals
}

// Presses and lets go, this many pixels from the target's top left corner.
pub fn press(tab: BrowserTab, target: Str, spot: Spot, is_finger: Bool = false) {
  if is_finger {
    tab.finger_down(target, spot.x, spot.y)
    tab.finger_up()
  } else {
    tab.point_at(target, spot.x, spot.y)
    tab.pointer_down()
    tab.pointer_up()
  }
}

pub fn press_map(tab: BrowserTab, spot: Spot, is_finger: Bool = false) {
  press(tab, css("#map"), spot, is_finger: is_finger)
}

pub fn pixel(tab: BrowserTab, x: Int, y: Int) -> Spot {
  box = tab.bounding_box(css("#map"))
  Camera(Spot { x: box.width, y: box.height }, Pose {}).spot_of(at_meters(x, y))
}

pub fn point_at(tab: BrowserTab, x: Int, y: Int) {
  spot = pixel(tab, x, y)
  tab.point_at(css("#map"), spot.x, spot.y)
}

// Presses at the first place and moves through the rest, without letting go.
pub fn hold(tab: BrowserTab, places: [(Int, Int)]) {
  for i, (x, y) in places {
    point_at(tab, x, y)
    if i == 0 { tab.pointer_down() }
  }
}

pub fn draw(tab: BrowserTab, places: [(Int, Int)]) {
  hold(tab, places)
  tab.pointer_up()
}

pub fn color_of_pixel(tab: BrowserTab, spot: Spot) -> TestColor {
  tab.color_at(css("#map"), spot.x, spot.y)
}

pub fn color_at(tab: BrowserTab, x: Int, y: Int) -> TestColor {
  color_of_pixel(tab, pixel(tab, x, y))
}

// The colors along a tag's upper edge, above its words.
pub fn tag_edge(tab: BrowserTab, center: Spot) -> List<TestColor> {
  List.filled_by(7, i => color_of_pixel(tab, center + Spot { x: F64(3 * i - 9), y: -7.0 }))
}

pub fn is_white(color: TestColor) -> Bool { color.r > 240 and color.g > 240 and color.b > 240 }
pub fn is_sink_blue(color: TestColor) -> Bool { (color.r, color.g, color.b) == (66, 133, 224) }
pub fn is_lift_red(color: TestColor) -> Bool { color.r > 200 and color.g < 70 and color.b < 80 }

// The gauge, the height and the legs that are left.
pub fn instruments(tab: BrowserTab) -> List<Text> { tab.texts(css("#gauge, #height, #legs")) }

// The instruments before anything has been flown.
pub const untouched: List<Text> = ["−2.4 m/s", "150 m", "10 of 10"]

// Flies south to the column's line, and then east through its core and out the other side.
pub fn cross_the_column(tab: BrowserTab) {
  draw(tab, [(504, 914)])
  draw(tab, [(814, 904)])
  draw(tab, [(1394, 904)])
}

// The tests have their own figures for the chart, so that a slip in the page's would show. It has
// this many pixels to spare at each side, and at its top and its bottom.
const chart_side_margin = 62.0
pub const chart_end_margin = 9.0

// A shorter log is spread out as if it had this many ticks.
const fewest_chart_ticks = 120

// How far a tick is from the left edge of a chart that's this wide.
pub fn chart_x(width: F64, tick: F64, ticks: Int = fewest_chart_ticks) -> F64 {
  chart_side_margin + (width - 2.0 * chart_side_margin) * tick / F64(ticks)
}

// The chart's color in a short log, at a tick and a fraction of the way up.
pub fn chart_color(tab: BrowserTab, tick: F64, share_up: F64) -> TestColor {
  box = tab.bounding_box(css("#chart"))
  y = box.height - chart_end_margin - (box.height - 2.0 * chart_end_margin) * share_up
  tab.color_at(css("#chart"), chart_x(box.width, tick), y)
}

pub const true_column = [(896, 909), (1235, 885)]

// This fits the crossing well, but the mail glider misses on it.
pub const near_fit = [(840, 720), (1280, 1010)]

// This is due east of the start, and too far off for the mail glider to reach.
pub const wrong_column = [(2300, 764)]

// Replaces the sketch's first column.
pub fn sketch(tab: BrowserTab, column: [(Int, Int)]) {
  tab.click("Sketch")
  if tab.is_visible("Erase column A") { tab.click("Erase column A") }
  draw(tab, column)
}

pub fn launch(tab: BrowserTab) { tab.click("Launch the mail") }

pub fn slide_to(tab: BrowserTab, shift: Int) { tab.type("Seconds of lag to undo", "{shift}") }

// Launches on a sketch that misses, and goes back to it.
pub fn miss_and_revise(tab: BrowserTab) {
  launch(tab)
  tab.click("Revise the sketch")
}

pub fn logs_offered(tab: BrowserTab) -> List<Text> { tab.texts(role(:tab)) }

pub fn chosen_log(tab: BrowserTab) -> Text { tab.texts(css("[role=tab][aria-selected=true]"))[0] }

// A round in which the slider is right, and the scout has crossed the column.
pub fn open_crossed_game() -> BrowserTab {
  tab = open_game()
  slide_to(tab, 4)
  cross_the_column(tab)
  tab
}

// Presses the middle of a bar in a short log. Each earlier flight adds one to a bar's count.
pub fn mark_bar(tab: BrowserTab, bar: Int, is_finger: Bool = false) {
  x = chart_x(tab.bounding_box(css("#chart")).width, F64(bar) - 0.5)
  press(tab, css("#chart"), Spot { x, y: 40.0 }, is_finger: is_finger)
}

pub fn mark_text(tab: BrowserTab) -> Text { tab.texts(css("#mark")).join("") }

// Marks a bar and steps on from it, and gives each second's reading as the mark's text has it.
pub fn readings(tab: BrowserTab, bar: Int, count: Size) -> List<Text> {
  mark_bar(tab, bar)
  var found = List<Text>()
  for i in 0..count {
    if i > 0 { tab.click("Next second") }
    text = tab.texts(css("#mark span"))[1]
    found.push(if text == "No reading." { "none" } else { text.split(' ').list()[1] })
  }

  found
}

pub fn has_mark(tab: BrowserTab) -> Bool { tab.count(css("#mark b")) > 0 }

pub fn is_mark_color(color: TestColor) -> Bool { color.r < 100 and color.g > 200 and color.b > 190 }

pub fn revising_the_near_fit() -> BrowserTab {
  tab = open_crossed_game()
  sketch(tab, near_fit)
  miss_and_revise(tab)
  tab
}

pub fn won_on_the_third_launch() -> BrowserTab {
  tab = revising_the_near_fit()
  miss_and_revise(tab)
  sketch(tab, true_column)
  launch(tab)
  tab
}
