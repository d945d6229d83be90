// Columns of rising air. The true air and the player's sketch of it are both an Air.
import ./point { Point, in_meters, meter, on_map }

pub const cloud_base = 200 * meter

// How far the air at a column's center rises in a tick.
pub const core_lift = 8 * meter

// Lift dies away over this depth beneath the clouds.
const fading_depth = 30 * meter

pub type Height = Int where 0 <= it <= cloud_base
pub type Lift = Int where 0 <= it <= core_lift
pub type Radius = Int where meter <= it <= 300 * meter

// A height as the page gives it.
pub fn meters_high(height: Height) -> Int {
  // Only the ground is 0 m. From half a meter up, it's the nearest meter, and a tie goes up.
  claim (result == 0) == (height == 0)
  claim if 0 < height < 50 { result == 1 } else { -50 < result * 100 - height <= 50 }

  if height == 0 { 0 } else { max(1, in_meters(height)) }
}

// A column's center runs straight from its foot, on the ground, to its top, at the cloud base.
pub data Column { foot: Point, top: Point }

pub data Air { columns: List<Column>, radius: Radius }

pub fn Column.center_at(self, height: Height) -> Point {
  claim if height == 0 { result == @foot }
  claim if height == cloud_base { result == @top }

  // In between, it's less than a centimeter from the straight line, along each axis.
  spec rest = cloud_base - height
  claim (result.x * cloud_base - @foot.x * rest - @top.x * height).abs() < cloud_base
  claim (result.y * cloud_base - @foot.y * rest - @top.y * height).abs() < cloud_base

  on_map(
    @foot.x + (@top.x - @foot.x) * height / cloud_base,
    @foot.y + (@top.y - @foot.y) * height / cloud_base,
  )
}

pub fn Column.middle(self) -> Point { @center_at(cloud_base / 2) }

pub fn Column.moved(self, east: Int, south: Int) -> Column {
  Column { foot: @foot.moved(east, south), top: @top.moved(east, south) }
}

// Lift is strongest at the center, and falls to nothing at the edge.
fn Column.lift_at(self, radius: Radius, place: Point, height: Height) -> Lift {
  reach = radius * radius
  offset = place.squared_distance(@center_at(height))
  if offset >= reach { return 0 }
  core_lift * (reach - offset) / reach
}

// How far the air at this place and height rises in a tick.
pub fn Air.lift_at(self, place: Point, height: Height) -> Lift {
  claim height + result <= cloud_base
  claim if result > 0 {
    any column in @columns {
      place.squared_distance(column.center_at(height)) < @radius * @radius
    }
  }

  // Below 170 m, the inner half of every column's radius lifts at least 6 m, which is more than
  // either glider sinks.
  claim every column in @columns {
    is_in_core = 4 * place.squared_distance(column.center_at(height)) <= @radius * @radius
    if is_in_core and height <= 170 * meter { result >= 6 * meter }
  }

  var strongest: Lift = 0
  for column in @columns {
    strongest = max(strongest, column.lift_at(@radius, place, height))
  }

  strongest * min(cloud_base - height, fading_depth) / fading_depth
}
