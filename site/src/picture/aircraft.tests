import ./camera { Pose }
import ./labels { Surroundings, place_labels }
import ./spot { between }

// Whether the line through these corners runs over a label, which is at most 56 by 18 pixels.
fn crosses(corners: [Spot], label: Spot) -> Bool {
  for i, corner in corners {
    for step in 0..4 {
      gap = between(corner, corners[(i + 1) % corners.size], F64(step) / 4.0) - label
      if gap.x.abs() < 28.0 and gap.y.abs() < 9.0 { return true }
    }
  }

  false
}

test "a peak keeps its label, clear of the glider and its shadow, wherever the glider is" {
  size = each(Spot { x: 370.0, y: 436.0 }, Spot { x: 1076.0, y: 520.0 })
  camera = Camera(size, Pose { tilt: each(0.0, 1.08) })
  heading = each(0.0, 0.8, 1.6, 4.0)
  aircraft = Aircraft { glider: :scout, over: Spot { x: 1200.0, y: 700.0 }, height: 150.0, heading }
  shapes = [body(camera, aircraft), shadow(camera, aircraft)]
  around = Surroundings {
    canvas: bounds_of([Spot {}, size]),
    passing: aircraft_bounds(camera, aircraft),
  }

  half = Spot { x: 28.0, y: 9.0 }
  for x in -70..=70 by 7 {
    for y in -90..=90 by 5 {
      spot = shapes[0][0] + Spot { x: F64(x), y: F64(y) }
      places = place_labels([bounds_of([spot - half, spot + half])], around)
      label = places[0] else panic("the label was left out")
      expect not shapes.any(shape => crosses(shape, label.center()))
    }
  }
}
