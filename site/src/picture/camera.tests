import ../rules/air { cloud_base }
import ../rules/point { at_meters }

const wide = Spot { x: 1220.0, y: 820.0 }
const tall = Spot { x: 370.0, y: 720.0 }

fn is_near(spot: Spot, x: F64, y: F64) -> Bool { (spot - Spot { x, y }).length() < 0.001 }

test "the map is centered with north up, and height moves nothing on it" {
  camera = Camera(wide, Pose {})
  expect is_near(camera.spot_of(at_meters(0, 0)), 10.0, 60.0)
  expect is_near(camera.spot_of(at_meters(2400, 1400), cloud_base), 1210.0, 760.0)
}

test "on a tall canvas, east is up" {
  camera = Camera(tall, Pose {})
  expect is_near(camera.spot_of(at_meters(2400, 0)), 10.0, 60.0)
  expect is_near(camera.spot_of(at_meters(0, 1400)), 360.0, 660.0)
}

test "with no sky to spare, the land gives up just a strip for the zoom buttons" {
  camera = Camera(Spot { x: 370.0, y: 658.0 }, Pose {})
  expect is_near(camera.spot_of(at_meters(2400, 0)), 10.0, 10.0)
  expect is_near(camera.spot_of(at_meters(0, 1400)), 360.0, 610.0)
}

test "a place is found again under its own pixel" (place: Point, is_tall: Bool) {
  camera = Camera(if is_tall { tall } else { wide }, Pose {})
  expect camera.place_at(camera.spot_of(place)) == place
}

test "however the land is turned, all of its sky is in view" (place: Point, turn: u8) {
  camera = Camera(wide, Pose { turn: F64(turn) / 40.0, tilt: 1.0 })
  (ground, cloud) = (camera.spot_of(place), camera.spot_of(place, cloud_base))
  expect 0.0 < ground.x < wide.x and 0.0 < cloud.y < ground.y < wide.y
}
