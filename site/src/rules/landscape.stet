// Deals landscapes. The trial flight is a claim on the type, so there's no way to make a Landscape
// whose goal can't be reached.
import random
import ./air { Air, Column }
import ./field { Field }
import ./flight { Lag }
import ./level { Level }
import ./pilot { Course }
import ./point { meter }
import ./proposal { Offset, propose }

pub const last_number = 9999

// A level and a number always give the same landscape.
pub type Number = Int where 1 <= it <= last_number

// A sketch that's off by this much, all in one direction, still has to get the glider there.
const forgiven_error = 15 * meter

// Each column is this far east of the last, so a small error can't change the order of visits.
const least_spacing = 150 * meter

// All that the player may know of a landscape before finding it out.
pub data Briefing {
  level: Level,
  number: Number,
  course: Course,
  wind: Offset,
  bare_fields: List<Field>,
}

pub type Landscape { pub readonly briefing: Briefing, pub readonly air: Air, pub readonly lag: Lag }
  // A trial flight that knows the columns has reached the goal.
  claim @briefing.course.is_completed_by(@briefing.course.fly(@air, @air, @lag))

pub fn deal(level: Level, number: Number) -> Landscape {
  claim result.briefing.level == level and result.briefing.number == number

  var rng = random.stream(number, Int(level))
  lag = Lag.of(if level.tells_lag { 4 } else { rng.between(2, 7) }) else panic("lag out of range")
  loop {
    proposal = propose(edit rng, level) else continue
    course = proposal.course
    air = Air { columns: proposal.columns, radius: level.radius * meter }
    if not course.is_completed_by(course.fly(air, air, lag)) { continue }
    if not is_good_puzzle(course, air) { continue }

    bare_fields = proposal.bare_fields(edit rng, level.decoys)
    briefing = Briefing { level, number, course, wind: proposal.wind, bare_fields }
    return Landscape { briefing, air, lag }
  }
}

// A good puzzle needs every column and its lean, and doesn't need a perfect hand.
fn is_good_puzzle(course: Course, truth: Air) -> Bool {
  columns = truth.columns
  for i in 1..columns.size {
    if columns[i].middle().x - columns[i - 1].middle().x < least_spacing { return false }
  }

  for needed in columns {
    if arrives(course, truth, columns.filter(column => column != needed)) { return false }
  }

  upright = columns.map(column => Column { foot: column.middle(), top: column.middle() })
  if arrives(course, truth, upright) { return false }

  [(1, 0), (-1, 0), (0, 1), (0, -1)].all(((east, south)) => {
    nudged = columns.map(column => column.moved(east * forgiven_error, south * forgiven_error))
    arrives(course, truth, nudged)
  })
}

fn arrives(course: Course, truth: Air, sketch: List<Column>) -> Bool {
  course.is_completed_by(course.fly(Air { ..truth, columns: sketch }, truth, 1))
}
