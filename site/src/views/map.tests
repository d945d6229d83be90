import random
import test_tabs { BoundingBox, BrowserTab, css, wait }
import ../picture/spot { Spot }
import ../playing {
  color_at, draw, hold, instruments, is_sink_blue, open_game, open_phone, pixel, press_map,
  saved_journals,
}
import ../rules/landscape { deal }
import ../rules/level { Level }
import ../rules/point { Point, at_meters, meter }

with test_tabs

test "a drag in 3D turns the land and flies nothing, and Fly brings the map back" {
  tab = open_game(has_motion: true)
  draw(tab, [(504, 554)])
  tab.click("3D")
  wait(2s)
  expect color_at(tab, 2380, 20).a == 0 and not is_sink_blue(color_at(tab, 504, 664))

  expect color_at(tab, 60, 900).a == 255
  draw(tab, [(1200, 700), (600, 700)])
  expect color_at(tab, 60, 900).a == 0 and instruments(tab)[2] == "9 of 10"

  tab.click("Fly")
  wait(2s)
  expect color_at(tab, 2380, 20).a == 255 and is_sink_blue(color_at(tab, 504, 664))
}

test "zoomed in twice over, the same pixels make half the leg" {
  tab = open_game()
  draw(tab, [(814, 764)])
  expect instruments(tab)[1] == "114 m"
  tab.click("Zoom in")

  // The scout is now in the middle, where (1200, 700) was, so this is 210 m to its north.
  draw(tab, [(1200, 280)])
  expect instruments(tab)[1] == "90 m"
  tab.click("Zoom out")
  expect is_sink_blue(color_at(tab, 804, 684))
}

test "a pinch zooms in, and flies nothing" {
  tab = open_game()
  middle = pixel(tab, 1200, 700)
  expect tab.is_disabled("Zoom out")
  tab.finger_down(css("#map"), middle.x - 40.0, middle.y)
  tab.finger_down(css("#map"), middle.x + 40.0, middle.y, finger: 2)
  tab.finger_move(css("#map"), middle.x + 140.0, middle.y, finger: 2)
  tab.finger_up()
  tab.finger_up(finger: 2)
  expect tab.is_enabled("Zoom out") and instruments(tab)[2] == "10 of 10"
}

test "the wheel zooms, but not while a leg is being drawn" {
  tab = open_game()
  tab.scroll_by(css("#map"), 0.0, -200.0)
  expect tab.is_enabled("Zoom out")
  tab.click("Show all")
  expect tab.is_disabled("Zoom out")

  hold(tab, [(504, 764), (504, 554)])
  tab.scroll_by(css("#map"), 0.0, -200.0)
  expect tab.is_disabled("Zoom out")
  tab.press("escape")
  tab.pointer_up()
  draw(tab, [(504, 554)])
  expect instruments(tab)[1..] == ["126 m", "9 of 10"]
}

fn first_leg_end(tab: BrowserTab) -> Point {
  :leg(line) = saved_journals(tab)[0].moves[0] else panic("no leg was flown")
  line[line.size - 1]
}

test "a zoomed map follows the crosshair each way, lying flat or standing on end" {
  set_time_limit(2m)

  (width, height) = each((1440, 900), (360, 740))
  (arrow, across, down) =
    each(("right", 0.99, 0.5), ("left", 0.01, 0.5), ("up", 0.5, 0.01), ("down", 0.5, 0.99))

  tab = open_game()
  tab.resize(width, height)
  wait(200ms)
  for _ in 0..2 { tab.click("Zoom in") }
  tab.focus(css("#map"))
  for _ in 0..25 { tab.press(arrow) }

  // The crosshair is 500 m off, so if it's in view, a click at that edge is a little farther.
  box = tab.bounding_box(css("#map"))
  press_map(tab, Spot { x: box.width * across, y: box.height * down })
  expect 500 * meter < first_leg_end(tab).distance(at_meters(504, 764)) < 560 * meter
}

test "Shift and an arrow pan a zoomed 3D view" {
  tab = open_game()
  for _ in 0..2 { tab.click("Zoom in") }
  tab.focus(css("#map"))
  for name in ["d", "shift+right", "shift+right", "shift+right", "shift+right", "f"] {
    tab.press(name)
  }

  // The scout was in the middle, and is now 100 pixels from it, which is three ticks' flight.
  tab.click(css("#map"))
  expect instruments(tab)[1] == "143 m"
}

test "the crosshair still shows on the map once the round is over" {
  tab = open_game()
  for label in ["Give up", "Show the air", "Map"] { tab.click(label) }
  for _ in 0..10 { tab.press_in(css("#map"), "up") }
  expect color_at(tab, 528, 564).g < 80
}

test "on a phone, no button hides the scout, and a line drawn from it flies a leg" {
  set_time_limit(2m)

  (width, height) = each((390, 800), (360, 640))
  (level, number) =
    each((Level.cross_country, 14), (:cross_country, 20), (:fickle, 14), (:breeze, 209))

  tab = open_phone("/?level={level.name}&landscape={number}", width, height)
  start = deal(level, number).briefing.course.start
  (x, y) = (start.x / meter, start.y / meter)
  (from, to) = (pixel(tab, x, y), pixel(tab, x + 410, y))

  map = tab.bounding_box(css("#map"))
  scout = BoundingBox {
    x: map.x + from.x - 16.0,
    y: map.y + from.y - 11.0,
    width: 32.0,
    height: 22.0,
  }

  expect not tab.bounding_boxes(css(".window button")).any(button => button.overlaps(scout))

  tab.finger_down(css("#map"), from.x, from.y)
  tab.finger_move(css("#map"), to.x, to.y)
  tab.finger_up()
  expect instruments(tab)[2] == "{level.legs - 1} of {level.legs}"
  if (level, number) == (:cross_country, 14) {
    expect (x, y) == (141, 1240) and instruments(tab)[1] == "102 m"
  }

  tab.tap("Zoom in")
  expect tab.is_enabled("Zoom out")
}

fn holds(outer: BoundingBox, inner: BoundingBox) -> Bool {
  outer.x <= inner.x
    and inner.x + inner.width <= outer.x + outer.width
    and outer.y <= inner.y
    and inner.y + inner.height <= outer.y + outer.height
}

// The land's place in the window, which the canvas has to bear out.
fn land_box(tab: BrowserTab) -> BoundingBox {
  map = tab.bounding_box(css("#map"))
  (a, b) = (pixel(tab, 0, 0), pixel(tab, 2400, 1400))
  (left, top, right, bottom) = (min(a.x, b.x), min(a.y, b.y), max(a.x, b.x), max(a.y, b.y))
  expect tab.color_at(css("#map"), right - 1.5, bottom - 1.5).a == 255
  BoundingBox { x: map.x + left, y: map.y + top, width: right - left, height: bottom - top }
}

test "in any window, all of the land and all three zoom buttons show, and no button is on the land" {
  set_time_limit(3m)

  // Phones, tablets and desktops are drawn from separately, since each has its own layout.
  (narrowest, widest) = each((320, 640), (641, 960), (961, 2600))
  tab = if widest <= 960 { open_phone("/", narrowest, 800) } else { open_game() }
  var rng = random.new(narrowest)
  sizes = [(narrowest, 330), (narrowest, 400), (narrowest, 1400), (widest, 300), (widest, 1400)]
    + List.filled_by(40, _ => (rng.between(narrowest, widest), rng.between(300, 1400)))

  for (width, height) in sizes {
    tab.resize(width, height)
    wait(200ms)
    (map, land) = (tab.bounding_box(css("#map")), land_box(tab))
    expect holds(map, land)
    expect tab.bounding_boxes(css("button")).filter(button => button.overlaps(land)) == []
    expect tab.bounding_boxes(css(".window button")).count(button => holds(map, button)) == 3
  }
}
