// Which peaks get a label, and those labels as they're read back from the canvas.
import random { Rng }
import test_tabs { BoundingBox, BrowserTab, TestColor, css, wait }
import ../playing {
  chosen_log, color_at, color_of_pixel, cross_the_column, draw, is_white, miss_and_revise,
  open_game, open_phone, pixel, plant, revising_the_near_fit, saved_text, sketch, slide_to,
  tag_edge,
}
import ../rules/air { Column }
import ../rules/evidence { peaks, reading_for }
import ../rules/flight { Fix }
import ../rules/journal { Journal }
import ../rules/landscape { deal }
import ../rules/level { Level }
import ../rules/point { Point, at_meters, meter }
import ./camera { Camera, Pose }
import ./spot { Spot }

// The glider is 10 m higher at each tick, starting from 100 m.
fn with_readings(readings: [Int]) -> Trail {
  fixes = List.filled_by(readings.size, tick => Fix {
    place: at_meters(20 * tick, 0),
    height: (100 + 10 * tick) * meter,
    gauge: readings[tick],
  })

  Trail { fixes }
}

test "a strong peak is labeled with the height at which it was felt, and a weak one isn't" {
  trail = with_readings([-240, -240, 200, 500, 300, -240, 100, -240])
  expect labeled_peaks(trail, 0).map(height_label) == ["130 m"]
  expect labeled_peaks(trail, 2).map(height_label) == ["110 m"]
}

test "a peak that's met just above the ground isn't labeled as if it were on it" {
  expect height_label(Fix { place: at_meters(0, 0), height: 32, gauge: 0 }) == "1 m"
}

// While a launch is chosen, a label is faint, and the land tints it. Pale crops tint it least.
type Backing = solid | faint | faint_over_crops

fn Backing.matches(self, color: TestColor) -> Bool {
  match self {
    :solid => color == TestColor { r: 255, g: 243, b: 214, a: 255 }
    :faint => color.r > 205 and color.g > 195 and 170 < color.b < 230
    :faint_over_crops => color.r > 225 and color.g > 225 and 180 < color.b < 220
  }
}

type Canvas { tab: BrowserTab, size: Spot, backing: Backing }

fn Canvas.has_backing(self, x: F64, y: F64) -> Bool {
  0.0 <= x < @size.x and 0.0 <= y < @size.y and @backing.matches(@tab.color_at(css("#map"), x, y))
}

// The middle of the label that has this pixel above its words, if all of its rim shows.
fn Canvas.label_under(self, pixel: Spot) -> Spot? {
  if not @has_backing(pixel.x, pixel.y) { return none }
  var top = pixel.y, left = pixel.x, right = pixel.x
  while @has_backing(pixel.x, top - 1.0) { top -= 1.0 }
  while @has_backing(left - 1.0, top + 1.0) { left -= 1.0 }
  while @has_backing(right + 1.0, top + 1.0) { right += 1.0 }

  width = (right - left).to_int_clamped()
  rim = List.filled_by(width / 2, i => (left + 1.0 + F64(2 * i), top + 15.0))
    + [5.0, 8.0, 11.0].flat_map(down => [(left - 1.0, top + down), (right + 1.0, top + down)])
  is_whole = 20 <= width <= 50 and rim.all(((x, y)) => @has_backing(x, y))
  if is_whole { Spot { x: (left + right) / 2.0, y: top + 9.0 } } else { none }
}

// The middles of the whole labels round these dots, as far as one for each. Reading a pixel is
// slow, so the search begins where a label usually is.
fn labels_round(tab: BrowserTab, dots: [Spot], backing: Backing = :solid) -> List<Spot> {
  box = tab.bounding_box(css("#map"))
  canvas = Canvas { tab, size: Spot { x: box.width, y: box.height }, backing }
  offsets =
    List.filled_by(11 * 63, i => Spot { x: F64(i / 63 * 20 - 100), y: F64(i % 63 * 3 - 101) })
  var found = List<Spot>()
  for offset in offsets.sorted_by(
    it => (it.x.abs().to_int_clamped(), (it.y + 41.0).abs().to_int_clamped())
  ) {
    for dot in dots {
      if found.size == dots.size { return found }
      spot = Spot { x: (dot.x + offset.x).floor() + 0.5, y: (dot.y + offset.y).floor() + 0.5 }
      if found.any(label => (label.x - spot.x).abs() < 22.0 and (label.y - spot.y).abs() < 10.0) {
        continue
      }

      if canvas.label_under(spot) is some(label) { found.push(label) }
    }
  }

  found
}

test "on a phone, a peak keeps its label while a missed launch is chosen" with test_tabs {
  set_time_limit(2m)

  column = each([(1000, 950), (1400, 950)], [(1150, 900), (1450, 880)], [(1300, 900), (1600, 880)])
  tab = open_phone("/", 390, 800)
  slide_to(tab, 4)
  cross_the_column(tab)
  expect labels_round(tab, [pixel(tab, 1104, 904)]).size == 1
  sketch(tab, column)
  miss_and_revise(tab)
  expect chosen_log(tab) == "Launch 1"
  expect labels_round(tab, [pixel(tab, 1104, 904)], backing: :faint).size == 1
}

// The scout is over the label's usual place, and the mail's trail and the sketch have the others.
test "on a phone, a peak's label moves out from under the scout" with test_tabs {
  tab = revising_the_near_fit()
  tab.resize(390, 800)
  wait(200ms)
  (peak, backing) = (pixel(tab, 1104, 904), Backing.faint_over_crops)
  expect tag_edge(tab, peak + Spot { x: -56.0, y: -34.0 }).all(color => backing.matches(color))
  expect not backing.matches(color_of_pixel(tab, peak + Spot { x: -21.0, y: -57.0 }))
  expect is_white(color_at(tab, 1404, 904))
}

test "near the north edge of a short window, a peak's label is whole" with test_tabs {
  set_time_limit(2m)

  (width, height) = each((1366, 650), (1280, 600))
  tab = open_game(address: "/?level=breeze&landscape=7")
  slide_to(tab, 6)
  for end in [(700, 110), (1200, 110)] { draw(tab, [end]) }
  tab.resize(width, height)
  wait(200ms)
  expect labels_round(tab, [pixel(tab, 856, 113)]).size == 1
}

fn near(edit rng: Rng, place: Point, meters: Int) -> Point {
  place.moved(rng.between(-meters, meters) * meter, rng.between(-meters, meters) * meter)
}

// The best of each stretch in which the gauge read 1.5 m/s or more. This is the tests' own model of
// `labeled_peaks`, and has to stay apart from it.
fn strong_peaks(journal: Journal) -> List<Fix> {
  journal.replay().scout_trails().flat_map(trail => {
    peaks(trail, journal.shift)
      .filter(tick => (reading_for(trail, tick, journal.shift) else 0) >= 150)
      .map(tick => trail.fixes[tick])
  })
}

// A round with a few peaks, in which the scout and the sketch are left close to the outermost
// column.
fn crowded_round(edit rng: Rng) -> Journal {
  loop {
    var journal = Journal { level: Level.all[rng.below(4)], number: rng.between(1, 9999) }
    landscape = deal(journal.level, journal.number)
    middles = landscape.air.columns.map(column => column.middle())
    center = middles.max_by(middle => (middle.y - 700 * meter).abs()) else panic("no columns")
    for _ in 0..4 { journal.moves.push(:leg([center])) }
    for _ in 0..rng.between(1, 3) { journal.moves.push(:leg([near(edit rng, center, 300)])) }
    journal.shift = landscape.lag
    for _ in 0..journal.level.columns {
      foot = near(edit rng, center, 300)
      journal.columns.push(Column { foot, top: near(edit rng, center, 400) })
    }

    if 1 <= strong_peaks(journal).size <= 3 { return journal }
  }
}

type Showing = hovering | sketching | marked | tilted | finished

test "in any round, window and view, every peak's label is whole and under nothing" with test_tabs {
  set_time_limit(5m)

  showing = each(Showing.hovering, :sketching, :marked, :tilted, :finished)
  var rng = random.new(Int(showing))
  tab = open_game()
  for (width, height) in [
    (360, 640), (390, 800), (412, 915), (768, 1024), (1280, 600), (961, 700),
  ] {
    var journal = crowded_round(edit rng)
    if showing == :finished { journal.moves.push(:give_up) }
    plant(tab, saved_text([journal]))
    tab.resize(width, height)
    tab.visit("/")
    wait(200ms)

    fixes = strong_peaks(journal)
    box = tab.bounding_box(css("#map"))
    pose = match (showing, box.height > box.width) {
      (:tilted, false) => Pose { turn: -0.2, tilt: 1.08 }
      (:tilted, true) => Pose { turn: 0.5, tilt: 0.85 }
      else => Pose {}
    }

    camera = Camera(Spot { x: box.width, y: box.height }, pose)
    dots = fixes.map(fix => camera.spot_of(fix.place, height: fix.height))
    match showing {
      :hovering => tab.point_at(css("#map"), dots[0].x, max(dots[0].y - 25.0, 5.0))
      :sketching => {
        tab.click("Sketch")
        foot = camera.spot_of(journal.columns[0].foot)
        tab.point_at(css("#map"), foot.x, foot.y)
      }
      :marked => {
        tab.click(css("#chart"))
        for _ in 0..4 { tab.press("left") }
      }
      :tilted => tab.click("3D")
      :finished => tab.click("Map")
    }

    labels = labels_round(tab, dots)
    expect labels.size == dots.size

    map = tab.bounding_box(css("#map"))
    buttons = tab.bounding_boxes(css(".window button"))
    for label in labels {
      words = BoundingBox {
        x: map.x + label.x - 20.0,
        y: map.y + label.y - 9.0,
        width: 40.0,
        height: 18.0,
      }

      expect not buttons.any(button => button.overlaps(words))
    }
  }
}
