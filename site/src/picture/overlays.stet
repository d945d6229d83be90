// The things that are drawn over the peaks' labels. Each kind has to say what room it takes, as
// well as how it's drawn, so the labels keep out from under it.
import browser
import ../rules/flight { Fix }
import ../rules/proposal { Offset }
import ./aircraft { Aircraft, aircraft_bounds, draw_aircraft }
import ./bounds { Bounds, bounds_of }
import ./camera { Camera }
import ./colors { sketch_color }
import ./landmarks { draw_crosshair, draw_wind, wind_bounds }
import ./mark { draw_mark, mark_bounds }
import ./pen { Knob, Pen, Tag, line }
import ./spot { Spot }

pub type Overlay =
  | knob(Knob)
  | course_tag(Tag)
  | wind(wind: Offset, center: Spot)
  | aircraft(Aircraft)
  | mark(Fix)
  | leg_tag(Tag)
  | height_mark(ends: List<Spot>)
  | height_tag(Tag)
  | crosshair(Spot)

// The labels are laid out round what's fixed. What's passing only moves the ones that it's over.
pub type Room = fixed(List<Bounds>) | passing(List<Bounds>)

pub fn Overlay.draw(self, pen: Pen, camera: Camera) {
  match self {
    :knob(knob) => knob.draw(pen)
    :course_tag(tag) | :leg_tag(tag) => tag.draw(pen)
    :wind(wind, center) => draw_wind(pen, camera, wind, center)
    :aircraft(aircraft) => draw_aircraft(pen, camera, aircraft)
    :mark(fix) => draw_mark(pen, camera, fix)
    :height_mark(ends) => line(pen, ends, sketch_color, 2.0)
    :height_tag(tag) => tag.draw(pen, backing: sketch_color)
    :crosshair(center) => draw_crosshair(pen, center)
  }
}

pub fn Overlay.room(self, pen: Pen, camera: Camera) -> Room {
  match self {
    :knob(knob) => :fixed([knob.bounds()])
    :course_tag(tag) => :fixed([tag.bounds(pen)])
    :wind(_, center) => :fixed(wind_bounds(pen, camera, center))
    :aircraft(aircraft) => :passing(aircraft_bounds(camera, aircraft))
    :mark(fix) => :passing([mark_bounds(camera, fix)])
    :leg_tag(tag) | :height_tag(tag) => :passing([tag.bounds(pen)])
    :height_mark(ends) => :passing([bounds_of(ends, beyond: 1.0)])

    // It may pass over a label, as a pointer would.
    :crosshair(_) => :passing([])
  }
}

// When a label has two places that are equally near, the order of its obstacles decides. They're
// taken in this order, and otherwise as they're drawn. A new kind needs no row.
pub table precedence(overlay: Overlay) -> Int {
  :knob(_) or :aircraft(_) => 0
  :mark(_)                 => 1
  :leg_tag(_)              => 2
  else                     => 3
}
