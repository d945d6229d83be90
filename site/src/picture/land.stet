// The land as the pictures measure it, in meters, and how it fits on a canvas.
import ../rules/air { cloud_base }
import ../rules/point { Point, map_depth, map_width, meter }
import ./spot { Spot }

pub const land_width = F64(map_width / meter)
pub const land_depth = F64(map_depth / meter)
pub const land_thickness = 16.0
pub const sky_height = F64(cloud_base / meter)

// The gap in pixels between the land and the canvas's edge.
pub const padding = 10.0

pub fn meters(length: Int) -> F64 { F64(length) / F64(meter) }
pub fn on_land(place: Point) -> Spot { Spot { x: meters(place.x), y: meters(place.y) } }

pub fn land_corners() -> List<Spot> {
  [(0.0, 0.0), (land_width, 0.0), (land_width, land_depth), (0.0, land_depth)].map(
    ((x, y)) => Spot { x, y }
  )
}

// On a tall canvas, the map is turned so that east is up.
pub fn stands_on_end(size: Spot) -> Bool { size.y > size.x }

pub fn scale_to_fit(extent: Spot, room: Spot) -> F64 {
  max(min((room.x - 2.0 * padding) / extent.x, (room.y - 2.0 * padding) / extent.y), 0.01)
}
