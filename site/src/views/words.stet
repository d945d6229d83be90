// Numbers as the page words them.
import ../rules/air { Column, cloud_base }
import ../rules/logbook { Log, Second }
import ../rules/point { at_meters }

// Clockwise from the east, as angles run on the map.
const compass = [
  "east", "southeast", "south", "southwest", "west", "northwest", "north", "northeast",
]

// Where a mail glider lands if it misses with no shortfall.
pub const at_the_edge = "on the goal's edge, but has to arrive in the air"

// A climb in centimeters a tick, as meters a second with its sign.
pub fn climb_text(climb: Int) -> Text {
  tenths = (climb.abs() + 5) / 10
  sign = if tenths == 0 { "" } else if climb > 0 { "+" } else { "−" }
  "{sign}{tenths / 10}.{tenths % 10}"
}

// The flight is only named if the log has several.
pub fn second_text(log: Log, second: Second) -> Text {
  if log.trails.size == 1 { return "Second {second.tick}" }
  "Flight {second.flight + 1}, second {second.tick}"
}

// A column's angle from upright, and the way that it leans.
pub fn lean_text(column: Column) -> Text {
  degrees = F64(column.foot.distance(column.top)).atan2(F64(cloud_base)).to_degrees()
  if degrees < 0.5 { return "0°" }
  bearing = F64(column.top.y - column.foot.y).atan2(F64(column.top.x - column.foot.x))
  eighths = (bearing.to_degrees() / 45.0).round().to_int_clamped()
  "{degrees.to_fixed(0)}° {compass[eighths.floor_mod(8)]}"
}

expect lean_text(Column { foot: at_meters(500, 500), top: at_meters(500, 500) }) == "0°"
expect lean_text(Column { foot: at_meters(500, 500), top: at_meters(359, 359) }) == "45° northwest"
expect [-150, -4, 0, 138, 650].map(climb_text) == ["−1.5", "0.0", "0.0", "+1.4", "+6.5"]
