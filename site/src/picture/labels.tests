import ./aircraft { Aircraft, aircraft_bounds, body, shadow }
import ./bounds { bounds_of }
import ./camera { Camera, Pose }
import ./spot { Spot, between }

const canvas = Bounds { left: -500, top: -500, right: 500, bottom: 500 }

fn label_at(x: Int, y: Int) -> Bounds {
  Bounds { left: x - 25, top: y - 9, right: x + 25, bottom: y + 9 }
}

test "a label that's under the glider moves aside, and the others stay as they were" {
  labels = [label_at(0, 0), label_at(10, 0)]
  expect place_labels(labels, Surroundings { canvas }) == [some(label_at(0, -34)), label_at(10, 34)]
  glider = bounds_of([Spot { y: -40.0 }], beyond: 1.0)
  expect place_labels(labels, Surroundings { canvas, passing: [glider] })
    == [some(label_at(0, -54)), label_at(10, 34)]
}

test "a label keeps off a miss's trail if there's any room, and otherwise covers it" {
  trail = Bounds { ..canvas, bottom: 75 }
  expect place_labels([label_at(0, 0)], Surroundings { canvas, trail: [trail] })
    == [some(label_at(0, 84))]
  expect place_labels([label_at(0, 0)], Surroundings { canvas, trail: [canvas] })[0] is not none
}

test "a label finds a gap that just fits, as far as 90 pixels off each way and no farther" {
  (x, y) = (each(-91, -90, 37, 90, 91), each(-91, -90, 13, 90, 91))
  gap = label_at(x, y)
  fixed: List<Bounds> = [
    Bounds { ..canvas, right: gap.left },
    Bounds { ..canvas, left: gap.right },
    Bounds { ..canvas, bottom: gap.top },
    Bounds { ..canvas, top: gap.bottom },
  ]

  expected = if x.abs() <= 90 and y.abs() <= 90 { some(gap) } else { none }
  expect place_labels([label_at(0, 0)], Surroundings { canvas, fixed }) == [expected]
}

// Whether the line through these corners runs over a label, which is at most 56 by 18 pixels.
fn crosses(corners: [Spot], label: Spot) -> Bool {
  for i, corner in corners {
    for step in 0..4 {
      gap = between(corner, corners[(i + 1) % corners.size], F64(step) / 4.0) - label
      if gap.x.abs() < 28.0 and gap.y.abs() < 9.0 { return true }
    }
  }

  false
}

test "a peak keeps its label, clear of the glider and its shadow, wherever the glider is" {
  size = each(Spot { x: 370.0, y: 436.0 }, Spot { x: 1076.0, y: 520.0 })
  camera = Camera(size, Pose { tilt: each(0.0, 1.08) })
  heading = each(0.0, 0.8, 1.6, 4.0)
  aircraft = Aircraft { glider: :scout, over: Spot { x: 1200.0, y: 700.0 }, height: 150.0, heading }
  shapes = [body(camera, aircraft), shadow(camera, aircraft)]
  around = Surroundings {
    canvas: bounds_of([Spot {}, size]),
    passing: aircraft_bounds(camera, aircraft),
  }

  half = Spot { x: 28.0, y: 9.0 }
  for x in -70..=70 by 7 {
    for y in -90..=90 by 5 {
      spot = shapes[0][0] + Spot { x: F64(x), y: F64(y) }
      places = place_labels([bounds_of([spot - half, spot + half])], around)
      label = places[0] else panic("the label was left out")
      expect not shapes.any(shape => crosses(shape, label.center()))
    }
  }
}
