// The peaks' labels, as they're read back from the canvas.
import test_tabs { BrowserTab, TestColor, css, wait }
import ./picture/camera { Spot }
import ./playing {
  chosen_log, cross_the_column, draw, miss_and_revise, open_game, open_phone, pixel, sketch,
  slide_to,
}

with test_tabs

// While a launch is chosen, a label is faint, and the land tints it.
fn is_backing(color: TestColor, is_faint: Bool) -> Bool {
  if is_faint {
    color.r > 205 and color.g > 195 and 170 < color.b < 230
  } else {
    color == TestColor { r: 255, g: 243, b: 214, a: 255 }
  }
}

type Canvas { tab: BrowserTab, size: Spot, is_faint: Bool }

fn Canvas.has_backing(self, x: F64, y: F64) -> Bool {
  0.0 <= x < @size.x
    and 0.0 <= y < @size.y
    and is_backing(@tab.color_at(css("#map"), x, y), @is_faint)
}

// The middle of the label that has this pixel above its words, if all of its rim shows.
fn Canvas.label_under(self, pixel: Spot) -> Spot? {
  if not @has_backing(pixel.x, pixel.y) { return none }
  var top = pixel.y, left = pixel.x, right = pixel.x
  while @has_backing(pixel.x, top - 1.0) { top -= 1.0 }
  while @has_backing(left - 1.0, top + 1.0) { left -= 1.0 }
  while @has_backing(right + 1.0, top + 1.0) { right += 1.0 }

  width = (right - left).to_int_clamped()
  rim = List.filled_by(width / 2, i => (left + 1.0 + F64(2 * i), top + 15.0))
    + [5.0, 8.0, 11.0].flat_map(down => [(left - 1.0, top + down), (right + 1.0, top + down)])
  is_whole = 20 <= width <= 50 and rim.all(((x, y)) => @has_backing(x, y))
  if is_whole { Spot { x: (left + right) / 2.0, y: top + 9.0 } } else { none }
}

// The middles of the whole labels round these dots, as far as one for each. Reading a pixel is
// slow, so the search begins where a label usually is.
fn labels_round(tab: BrowserTab, dots: [Spot], is_faint: Bool = false) -> List<Spot> {
  box = tab.bounding_box(css("#map"))
  canvas = Canvas { tab, size: Spot { x: box.width, y: box.height }, is_faint }
  offsets =
    List.filled_by(11 * 63, i => Spot { x: F64(i / 63 * 20 - 100), y: F64(i % 63 * 3 - 101) })
  var found = List<Spot>()
  for offset in offsets.sorted_by(
    it => (it.x.abs().to_int_clamped(), (it.y + 41.0).abs().to_int_clamped())
  ) {
    for dot in dots {
      if found.size == dots.size { return found }
      spot = Spot { x: (dot.x + offset.x).floor() + 0.5, y: (dot.y + offset.y).floor() + 0.5 }
      if found.any(label => (label.x - spot.x).abs() < 22.0 and (label.y - spot.y).abs() < 10.0) {
        continue
      }

      if canvas.label_under(spot) is some(label) { found.push(label) }
    }
  }

  found
}

test "on a phone, a peak keeps its label while a missed launch is chosen" {
  set_time_limit(2m)

  column = each([(1000, 950), (1400, 950)], [(1150, 900), (1450, 880)], [(1300, 900), (1600, 880)])
  tab = open_phone("/", 390, 800)
  slide_to(tab, 4)
  cross_the_column(tab)
  expect labels_round(tab, [pixel(tab, 1104, 904)]).size == 1
  sketch(tab, column)
  miss_and_revise(tab)
  expect chosen_log(tab) == "Launch 1"
  expect labels_round(tab, [pixel(tab, 1104, 904)], is_faint: true).size == 1
}

test "near the north edge of a short window, a peak's label is whole" {
  set_time_limit(2m)

  (width, height) = each((1366, 650), (1280, 600))
  tab = open_game(address: "/?level=breeze&landscape=7")
  slide_to(tab, 6)
  for end in [(700, 110), (1200, 110)] { draw(tab, [end]) }
  tab.resize(width, height)
  wait(200ms)
  expect labels_round(tab, [pixel(tab, 856, 113)]).size == 1
}
