// The ground is a patchwork of square fields. Every column stands on a bare one, which gives the
// scout somewhere to start looking.
import ./point { Point, map_depth, map_width, meter, on_map }

pub const field_size = 200 * meter
pub const fields_across = map_width / field_size
pub const fields_down = map_depth / field_size

// A column's foot is at least this far from its field's hedges.
const headland = 35 * meter

pub data Field { across: Int, down: Int }

pub fn field_at(place: Point) -> Field {
  Field {
    across: min(place.x / field_size, fields_across - 1),
    down: min(place.y / field_size, fields_down - 1),
  }
}

// From west to east, and then from north to south.
pub spec fn is_in_map_order(fields: [Field]) -> Bool {
  every i in 1..fields.size {
    (fields[i - 1].across, fields[i - 1].down) <= (fields[i].across, fields[i].down)
  }
}

pub fn Field.center(self) -> Point {
  on_map(@across * field_size + field_size / 2, @down * field_size + field_size / 2)
}

// The nearest place that's well inside the same field.
pub fn clear_of_hedges(place: Point) -> Point {
  center = field_at(place).center()
  leeway = field_size / 2 - headland
  center.moved(
    (place.x - center.x).clamp(-leeway, leeway),
    (place.y - center.y).clamp(-leeway, leeway),
  )
}

expect field_at(on_map(map_width, map_depth)) == Field { across: 11, down: 6 }
expect clear_of_hedges(on_map(201 * meter, 290 * meter)) == on_map(235 * meter, 290 * meter)
