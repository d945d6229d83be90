import ./bounds { bounds_of }
import ./spot { Spot }

const canvas = Bounds { left: -500, top: -500, right: 500, bottom: 500 }

fn label_at(x: Int, y: Int) -> Bounds {
  Bounds { left: x - 25, top: y - 9, right: x + 25, bottom: y + 9 }
}

test "a label that's under the glider moves aside, and the others stay as they were" {
  labels = [label_at(0, 0), label_at(10, 0)]
  expect place_labels(labels, Surroundings { canvas }) == [some(label_at(0, -34)), label_at(10, 34)]
  glider = bounds_of([Spot { y: -40.0 }], beyond: 1.0)
  expect place_labels(labels, Surroundings { canvas, passing: [glider] })
    == [some(label_at(0, -54)), label_at(10, 34)]
}

test "a label keeps off a miss's trail if there's any room, and otherwise covers it" {
  trail = Bounds { ..canvas, bottom: 75 }
  expect place_labels([label_at(0, 0)], Surroundings { canvas, trail: [trail] })
    == [some(label_at(0, 84))]
  expect place_labels([label_at(0, 0)], Surroundings { canvas, trail: [canvas] })[0] is not none
}

test "a label finds a gap that just fits, as far as 90 pixels off each way and no farther" {
  (x, y) = (each(-91, -90, 37, 90, 91), each(-91, -90, 13, 90, 91))
  gap = label_at(x, y)
  fixed: List<Bounds> = [
    Bounds { ..canvas, right: gap.left },
    Bounds { ..canvas, left: gap.right },
    Bounds { ..canvas, bottom: gap.top },
    Bounds { ..canvas, top: gap.bottom },
  ]

  expected = if x.abs() <= 90 and y.abs() <= 90 { some(gap) } else { none }
  expect place_labels([label_at(0, 0)], Surroundings { canvas, fixed }) == [expected]
}
