// The upright box round something on the canvas, in whole pixels.
import ./spot { Spot, extremes }

pub data Bounds { left: Int, top: Int, right: Int, bottom: Int }

// The least box that reaches this far beyond each of the spots.
pub fn bounds_of(spots: [Spot], beyond: F64 = 0.0) -> Bounds {
  (low, high) = extremes(spots)
  Bounds {
    left: (low.x - beyond).floor().to_int_clamped(),
    top: (low.y - beyond).floor().to_int_clamped(),
    right: (high.x + beyond).ceil().to_int_clamped(),
    bottom: (high.y + beyond).ceil().to_int_clamped(),
  }
}

pub fn Bounds.center(self) -> Spot {
  Spot { x: F64(@left + @right), y: F64(@top + @bottom) } / 2.0
}

// Where a line from the center to a spot outside leaves the box.
pub fn Bounds.edge_toward(self, spot: Spot) -> Spot {
  way = spot - @center()
  share = min(F64(@right - @left) / way.x.abs(), F64(@bottom - @top) / way.y.abs()) / 2.0
  @center() + way * share
}

pub fn Bounds.moved(self, x: Int, y: Int) -> Bounds {
  Bounds { left: @left + x, top: @top + y, right: @right + x, bottom: @bottom + y }
}

pub fn Bounds.overlaps(self, other: Bounds) -> Bool {
  @left < other.right and other.left < @right and @top < other.bottom and other.top < @bottom
}

pub fn Bounds.holds(self, inner: Bounds) -> Bool {
  @left <= inner.left and inner.right <= @right and @top <= inner.top and inner.bottom <= @bottom
}
