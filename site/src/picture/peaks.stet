// A peak is the best lift of one pass. It gets a dot on the trail, and a label with its height.
import browser
import ../rules/air { meters_high }
import ../rules/evidence { Shift, peaks, reading_for }
import ../rules/flight { Fix }
import ../rules/round { Trail }
import ./bounds { Bounds, bounds_of }
import ./camera { Camera }
import ./corner { buttons_bounds }
import ./labels { Surroundings, place_labels }
import ./overlays { Overlay, precedence }
import ./pen { Pen, Tag, disc, ink, line }
import ./spot { Spot }

const dot_radius = 4.5

// A label this many pixels inside the canvas is clear of its rounded corners too.
const edge_margin = 2.0

// How many pixels a label would rather keep from a trail, so that it doesn't seem to belong to it.
const trail_room = Spot { x: 24.0, y: 10.0 }

// A weaker climb than this is too far from a core, or too near the clouds, to be worth a label.
const weakest_peak = 150

// Marks the best of each stretch of lift with the height at which it was met. On a zoomed map, a
// peak that's out of view has no label.
pub fn draw_peaks(pen: Pen, camera: Camera, trails: [Trail], shift: Shift, around: Surroundings) {
  tags = trails
    .flat_map(trail => labeled_peaks(trail, shift))
    .map(fix => Tag { center: camera.aloft(fix), words: height_label(fix) })
    .filter(tag => around.canvas.overlaps(dot_bounds(tag.center)))

  places = place_labels(tags.map(tag => tag.bounds(pen)), Surroundings {
    ..around,
    fixed: around.fixed + tags.map(tag => dot_bounds(tag.center)),
  })

  // A line stops at its label's edge, since it would show through a faint one.
  for i, tag in tags {
    if places[i] is some(place) {
      line(pen, [tag.center, place.edge_toward(tag.center)], ink, 1.2)
    }
  }

  for i, tag in tags {
    place = places[i] else continue
    Tag { ..tag, center: place.center() }.draw(pen, color: ink, backing: "#fff3d6")
  }

  for tag in tags {
    disc(pen, tag.center, dot_radius, ink)
    disc(pen, tag.center, dot_radius - 2.0, "#fff")
  }
}

fn dot_bounds(center: Spot) -> Bounds { bounds_of([center], beyond: dot_radius) }

fn height_label(fix: Fix) -> Text { "{meters_high(fix.height)} m" }

fn labeled_peaks(trail: Trail, shift: Shift) -> List<Fix> {
  peaks(trail, shift)
    .filter(tick => reading_for(trail, tick, shift) is some(reading) and reading >= weakest_peak)
    .map(tick => trail.fixes[tick])
}

// All that the labels have to keep clear of, on a canvas of this size.
pub fn surroundings(pen: Pen, camera: Camera, size: Spot, overlays: [Overlay]) -> Surroundings {
  var around = Surroundings { canvas: bounds_of([Spot {}, size], beyond: -edge_margin) }
  for overlay in overlays.sorted_by(precedence) {
    match overlay.room(pen, camera) {
      :fixed(boxes) => around.fixed += boxes
      :passing(boxes) => around.passing += boxes
    }
  }

  around.fixed.push(buttons_bounds(size))
  around
}

pub fn trail_bounds(camera: Camera, trail: Trail) -> List<Bounds> {
  trail.fixes.map(fix => bounds_of([
    camera.aloft(fix) - trail_room,
    camera.aloft(fix) + trail_room,
  ]))
}
