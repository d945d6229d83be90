// Taking hold of a sketched column, and dragging it.
import ./air { Column, cloud_base }
import ./point { Point, map_depth, map_width, meter }

pub type Part = foot | top | whole

// A hold on the column at this index, as it was when it was taken at this place.
pub data Grip { index: Size, part: Part, column: Column, from: Point }

// The hold that a press would take. An end that's within reach comes before a column's line.
pub fn grip_at(columns: [Column], place: Point, reach: Int) -> Grip? {
  var nearest: Grip? = none, least_gap = reach
  for index, column in columns {
    // The top comes last and wins a tie, so that a drag on an upright column leans it.
    for (part, end) in [(Part.foot, column.foot), (Part.top, column.top)] {
      if place.distance(end) > least_gap { continue }
      least_gap = place.distance(end)
      nearest = Grip { index, part, column, from: place }
    }
  }

  if nearest is not none { return nearest }
  index = try columns.find_where(column => distance_to_line(column, place) <= reach)
  Grip { index, part: :whole, column: columns[index], from: place }
}

// A hold on the top of a new column, whose foot is at this place.
pub fn new_grip(columns: [Column], place: Point) -> Grip {
  Grip { index: columns.size, part: :top, column: Column { foot: place, top: place }, from: place }
}

// The sketch with the held part dragged to a place.
pub fn Grip.dragged(self, columns: [Column], to: Point) -> List<Column> {
  // A drag changes no other column, and one by the line never changes the lean.
  spec held = min(@index, columns.size)
  claim result.size == max(columns.size, held + 1)
  claim every i in 0..columns.size { i == held or result[i] == columns[i] }
  claim if @part == :whole { lean_of(result[held]) == lean_of(@column) }

  (east, south) = (to.x - @from.x, to.y - @from.y)
  column = match @part {
    :foot => Column { ..@column, foot: @column.foot.moved(east, south) }
    :top => Column { ..@column, top: @column.top.moved(east, south) }
    :whole => slid(@column, east, south)
  }

  var sketch = columns.list()
  if @index < sketch.size { sketch[@index] = column } else { sketch.push(column) }
  sketch
}

// Both ends stop when either meets the map's edge.
fn slid(column: Column, east: Int, south: Int) -> Column {
  (foot, top) = (column.foot, column.top)
  column.moved(
    east.clamp(-min(foot.x, top.x), map_width - max(foot.x, top.x)),
    south.clamp(-min(foot.y, top.y), map_depth - max(foot.y, top.y)),
  )
}

spec fn lean_of(column: Column) -> (Int, Int) {
  (column.top.x - column.foot.x, column.top.y - column.foot.y)
}

fn distance_to_line(column: Column, place: Point) -> Int {
  var least = place.distance(column.foot)
  for height in 0..=cloud_base by 2 * meter {
    least = min(least, place.distance(column.center_at(height)))
  }

  least
}
