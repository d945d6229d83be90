// Finds room on the canvas for the peaks' labels.
import ./bounds { Bounds }

// A label goes at most this many pixels from its dot, across and also up or down.
const reach = 90

// A label is 18 pixels high, and at most 56 wide. The first row of set places is far enough from
// the dot to leave the trail's colors showing. Each further row clears a label in the one before,
// and a place at the side clears one that's straight above or below the dot.
const first_row = 34
const second_row = 54
const third_row = 76
const side = 56

// Set places keep a label still while other things move. They're given across and down from its
// dot, and the best come first. A label is usually straight above or below, where its line is
// shortest.
const usual_offsets: List<(Int, Int)> = [
  (0, -first_row),
  (0, first_row),
  (0, -second_row),
  (0, second_row),
]

// One that's crowded out of those tries the sides, then the corners, and then farther off.
const wider_offsets: List<(Int, Int)> = usual_offsets
  + [(-side, 0), (side, 0)]
  + [(-side, -first_row), (side, -first_row), (-side, first_row), (side, first_row)]
  + [(0, -third_row), (0, third_row), (-reach, 0), (reach, 0)]

// A label has to be inside the canvas, and clear of all that's fixed or passing. It only covers the
// trail if there's no other room.
pub data Surroundings {
  canvas: Bounds,
  fixed: List<Bounds> = [],
  passing: List<Bounds> = [],
  trail: List<Bounds> = [],
}

// Each label is given as it would be if it were centered on its dot.
pub fn place_labels(labels: [Bounds], around: Surroundings) -> List<Bounds?> {
  claim result.size == labels.size

  // A label is whole, near its dot, inside the canvas, and clear of everything, other labels too.
  claim every i in 0..labels.size {
    if result[i] is some(place) {
      is_near(place, labels[i]) and is_free(place, i, result, around)
    }
  }

  // It's only left out if there's no such place.
  claim every i in 0..labels.size {
    if result[i] is none {
      every place: Bounds {
        not (is_near(place, labels[i]) and is_free(place, i, result, around))
      }
    }
  }

  // Labels take their usual places as if nothing were passing, so that a glider only moves the ones
  // that it's over.
  var places = List<Bounds?>(), taken = around.fixed + around.trail
  for label in labels {
    invariant every place: Bounds {
      if is_clear(place, taken) {
        is_clear(place, around.fixed) and is_apart(place, none, places)
      }
    }

    usual = first_room(label, usual_offsets, around.canvas, taken)
    if usual is some(place) { taken.push(place) }
    places.push(if usual is some(place) and is_clear(place, around.passing) { usual } else { none })
  }

  var obstacles = around.fixed + around.passing + places.filter_map(place => place)
  for i, label in labels {
    invariant every place: Bounds {
      is_clear(place, obstacles)
        == (is_clear(place, around.fixed)
          and is_clear(place, around.passing)
          and is_apart(place, none, places))
    }

    invariant every j in 0..i {
      places[j] is not none or has_no_room(labels[j], around.canvas, obstacles)
    }

    if places[i] is not none { continue }
    place = best_room(label, around.canvas, obstacles, around.trail) else continue
    places[i] = place
    obstacles.push(place)
  }

  places
}

spec fn is_same_size(a: Bounds, b: Bounds) -> Bool {
  a.right - a.left == b.right - b.left and a.bottom - a.top == b.bottom - b.top
}

spec fn is_near(place: Bounds, label: Bounds) -> Bool {
  is_same_size(place, label)
    and (place.left - label.left).abs() <= 90
    and (place.top - label.top).abs() <= 90
}

spec fn is_free(place: Bounds, own: Int, places: [Bounds?], around: Surroundings) -> Bool {
  around.canvas.holds(place)
    and is_clear(place, around.fixed)
    and is_clear(place, around.passing)
    and is_apart(place, own, places)
}

// Whether a place is clear of every label but its own.
spec fn is_apart(place: Bounds, own: Int?, places: [Bounds?]) -> Bool {
  every i in 0..places.size {
    if i != own and places[i] is some(other) { not other.overlaps(place) }
  }
}

spec fn has_no_room(label: Bounds, canvas: Bounds, obstacles: [Bounds]) -> Bool {
  every place: Bounds {
    not (is_near(place, label) and canvas.holds(place) and is_clear(place, obstacles))
  }
}

fn is_clear(place: Bounds, obstacles: [Bounds]) -> Bool {
  not obstacles.any(thing => thing.overlaps(place))
}

fn first_room(
  label: Bounds,
  offsets: [(Int, Int)],
  canvas: Bounds,
  obstacles: [Bounds],
) -> Bounds? {
  proved require every (x, y) in offsets { x.abs() <= reach and y.abs() <= reach }
  claim if result is some(place) {
    is_near(place, label) and canvas.holds(place) and is_clear(place, obstacles)
  }

  for (x, y) in offsets {
    place = label.moved(x, y)
    if canvas.holds(place) and is_clear(place, obstacles) { return place }
  }

  none
}

// One of the set places if it can be, or else the nearest, and on the trail only as a last resort.
fn best_room(label: Bounds, canvas: Bounds, obstacles: [Bounds], trail: [Bounds]) -> Bounds? {
  claim if result is some(place) {
    is_near(place, label) and canvas.holds(place) and is_clear(place, obstacles)
  } else {
    has_no_room(label, canvas, obstacles)
  }

  area = Bounds {
    left: max(label.left - reach, canvas.left),
    top: max(label.top - reach, canvas.top),
    right: min(label.right + reach, canvas.right),
    bottom: min(label.bottom + reach, canvas.bottom),
  }

  last_resort = try nearest_room(label, area, obstacles)
  with_trail = obstacles + trail
  first_room(label, wider_offsets, canvas, with_trail)
    else nearest_room(label, area, with_trail)
    else last_resort
}

// Of the clear places for a label in an area, the one that's nearest to its dot.
fn nearest_room(label: Bounds, area: Bounds, obstacles: [Bounds]) -> Bounds? {
  claim if result is some(place) {
    is_same_size(place, label) and area.holds(place) and is_clear(place, obstacles)
  } else {
    every place: Bounds {
      not (is_same_size(place, label) and area.holds(place) and is_clear(place, obstacles))
    }
  }

  (width, height) = (label.right - label.left, label.bottom - label.top)
  if area.right - area.left < width or area.bottom - area.top < height { return none }

  nearest = label.moved(
    0.clamp(area.left - label.left, area.right - label.right),
    0.clamp(area.top - label.top, area.bottom - label.bottom),
  )

  inside = obstacles.filter(thing => thing.overlaps(area))
  blocker = inside.first_where(thing => thing.overlaps(nearest)) else return nearest

  // Any other place is above the blocker, below it, or level with it and to one side.
  level = Bounds {
    ..area,
    top: max(area.top, blocker.top - height + 1),
    bottom: min(area.bottom, blocker.bottom + height - 1),
  }

  above = nearest_room(label, Bounds { ..area, bottom: blocker.top }, inside)
  below = nearest_room(label, Bounds { ..area, top: blocker.bottom }, inside)
  left = nearest_room(label, Bounds { ..level, right: blocker.left }, inside)
  right = nearest_room(label, Bounds { ..level, left: blocker.right }, inside)
  nearer(label, nearer(label, above, below), nearer(label, left, right))
}

fn nearer(label: Bounds, first: Bounds?, second: Bounds?) -> Bounds? {
  (some(a), some(b)) = (first, second) else return if first is none { second } else { first }
  if squared_gap(label, a) <= squared_gap(label, b) { a } else { b }
}

fn squared_gap(from: Bounds, to: Bounds) -> Int {
  (to.left - from.left).pow(2) + (to.top - from.top).pow(2)
}
