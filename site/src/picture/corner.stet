// The zoom buttons' corner of the canvas. They go in the sky beside or below the flat map, and the
// land gives way if there isn't enough of that.
import ./bounds { Bounds, bounds_of }
import ./land { land_depth, land_width, padding, scale_to_fit, stands_on_end }
import ./spot { Spot }

// In pixels. The style sheet is given these, and the margin goes all round the three buttons.
pub const button_size = 32.0
pub const button_gap = 4.0
pub const button_margin = 8.0

const breadth = button_size + 2.0 * button_margin
const length = breadth + 2.0 * (button_size + button_gap)

// `cut` is how much of the canvas's width or height the land gives up.
pub data Corner { is_column: Bool, cut: Spot }

pub fn Corner.new(canvas: Spot) -> Corner {
  land = if stands_on_end(canvas) {
    Spot { x: land_depth, y: land_width }
  } else {
    Spot { x: land_width, y: land_depth }
  }

  sky = (canvas - land * scale_to_fit(land, canvas)) / 2.0
  if sky.y > sky.x {
    return Corner { is_column: false, cut: Spot { y: cut_for(breadth, sky.y) } }
  }

  is_column = canvas.y >= length
  Corner { is_column, cut: Spot { x: cut_for(if is_column { breadth } else { length }, sky.x) } }
}

pub fn buttons_bounds(canvas: Spot) -> Bounds {
  extent = if Corner(canvas).is_column {
    Spot { x: breadth, y: length }
  } else {
    Spot { x: length, y: breadth }
  }

  bounds_of([canvas - extent, canvas], beyond: -button_margin)
}

// The land is centered in what's left, so it moves by half of a cut until it has to shrink.
fn cut_for(needed: F64, sky: F64) -> F64 { (2.0 * (needed - sky)).clamp(0.0, needed - padding) }
