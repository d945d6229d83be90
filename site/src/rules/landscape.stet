// Deals landscapes. The trial flight and what makes a fair puzzle are claims on the type, so
// there's no way to make a Landscape whose goal can't be reached, or whose columns don't matter.
import random
import ./air { Air, Column }
import ./field { Field, field_at, is_in_map_order }
import ./flight { Lag }
import ./level { Level }
import ./pilot { Course }
import ./point { meter }
import ./proposal { Offset, propose }

pub const last_number = 9999

// A level and a number always give the same landscape.
pub type Number = Int where 1 <= it <= last_number

// A sketch that's off by this much, all in one direction, still has to get the glider there.
const forgiven_error = 15 * meter

// Each column is this far east of the last, so a small error can't change the order of visits.
const least_spacing = 150 * meter

// All that the player may know of a landscape before finding it out.
pub data Briefing {
  level: Level,
  number: Number,
  course: Course,
  wind: Offset,
  bare_fields: List<Field>,
}

pub type Landscape { pub readonly briefing: Briefing, pub readonly air: Air, pub readonly lag: Lag }
  // A trial flight that knows the columns has reached the goal.
  claim @briefing.course.is_completed_by(@briefing.course.fly(@air, @air, @lag))
  // It's what its level promises.
  claim @air.columns.size == @briefing.level.columns
  claim if @briefing.level == :first { @lag == 4 } else { 2 <= @lag <= 7 }
  // The puzzle is fair.
  claim is_spaced(@air.columns)
  claim needs_each_column(@briefing.course, @air, @lag)
  claim needs_the_lean(@briefing.course, @air, @lag)
  claim forgives_15_meters(@briefing.course, @air, @lag)
  // Every column stands on a bare field. They're listed as they lie on the map, so that their order
  // doesn't tell the true ones from the decoys.
  claim every column in @air.columns { @briefing.bare_fields.has(field_at(column.foot)) }
  claim @briefing.bare_fields.size == @briefing.level.columns + @briefing.level.decoys
  claim is_in_map_order(@briefing.bare_fields)

// These say what a fair puzzle is. They have their own figures, so that a slip in the dealer's
// doesn't change them too.
spec fn is_spaced(columns: [Column]) -> Bool {
  every i in 1..columns.size {
    columns[i].middle().x >= columns[i - 1].middle().x + 150 * meter
  }
}

spec fn needs_each_column(course: Course, truth: Air, lag: Lag) -> Bool {
  every needed in truth.columns {
    not wins(course, truth, lag, truth.columns.filter(column => column != needed))
  }
}

// This is about one upright sketch, and not all of them.
spec fn needs_the_lean(course: Course, truth: Air, lag: Lag) -> Bool {
  upright = truth.columns.map(column => Column { foot: column.middle(), top: column.middle() })
  not wins(course, truth, lag, upright)
}

spec fn forgives_15_meters(course: Course, truth: Air, lag: Lag) -> Bool {
  wins(course, truth, lag, truth.columns.map(column => column.moved(15 * meter, 0)))
    and wins(course, truth, lag, truth.columns.map(column => column.moved(-15 * meter, 0)))
    and wins(course, truth, lag, truth.columns.map(column => column.moved(0, 15 * meter)))
    and wins(course, truth, lag, truth.columns.map(column => column.moved(0, -15 * meter)))
}

// Whether a launch on this sketch would deliver the mail.
spec fn wins(course: Course, truth: Air, lag: Lag, sketch: [Column]) -> Bool {
  opaque
  course.is_completed_by(course.fly(Air { columns: sketch, radius: truth.radius }, truth, lag))
}

pub fn deal(level: Level, number: Number) -> Landscape {
  claim result.briefing.level == level and result.briefing.number == number

  var rng = random.stream(number, Int(level))
  lag = Lag.of(if level.tells_lag { 4 } else { rng.between(2, 7) }) else panic("lag out of range")
  loop {
    proposal = propose(edit rng, level) else continue
    course = proposal.course
    air = Air { columns: proposal.columns, radius: level.radius * meter }
    if not course.is_completed_by(course.fly(air, air, lag)) { continue }
    if not is_good_puzzle(course, air, lag) { continue }

    bare_fields = proposal.bare_fields(edit rng, level.decoys)
    briefing = Briefing { level, number, course, wind: proposal.wind, bare_fields }
    return Landscape { briefing, air, lag }
  }
}

// A good puzzle needs every column, and doesn't need a perfect hand. Only one upright sketch is
// tried, through the columns' middles, and another may still win.
fn is_good_puzzle(course: Course, truth: Air, lag: Lag) -> Bool {
  claim if result { is_spaced(truth.columns) }
  claim if result { needs_each_column(course, truth, lag) }
  claim if result { needs_the_lean(course, truth, lag) }
  claim if result { forgives_15_meters(course, truth, lag) }

  columns = truth.columns
  for i in 1..columns.size {
    if columns[i].middle().x - columns[i - 1].middle().x < least_spacing { return false }
  }

  for needed in columns {
    if arrives(course, truth, lag, columns.filter(column => column != needed)) { return false }
  }

  upright = columns.map(column => Column { foot: column.middle(), top: column.middle() })
  if arrives(course, truth, lag, upright) { return false }

  [(1, 0), (-1, 0), (0, 1), (0, -1)].all(((east, south)) => {
    nudged = columns.map(column => column.moved(east * forgiven_error, south * forgiven_error))
    arrives(course, truth, lag, nudged)
  })
}

fn arrives(course: Course, truth: Air, lag: Lag, sketch: List<Column>) -> Bool {
  claim result == wins(course, truth, lag, sketch)

  course.is_completed_by(course.fly(Air { ..truth, columns: sketch }, truth, lag))
}
