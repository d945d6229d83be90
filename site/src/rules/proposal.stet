// Makes up landscapes at random. Nothing here has to be right, since landscape.stet tries each one
// before it's dealt.
import random { Rng }
import ./air { Column }
import ./field { Field, clear_of_hedges, field_at, fields_across, fields_down, is_in_map_order }
import ./level { Level }
import ./pilot { Course }
import ./point { Point, at_meters, map_depth, map_width, meter }

// Nothing is put nearer than this many meters to the map's edge.
const margin = 120

// A distance to the east and to the south, in meters.
pub data Offset { east: Int, south: Int }

pub data Proposal { course: Course, wind: Offset, columns: List<Column> }

fn Offset.plus(self, other: Offset) -> Offset {
  Offset { east: @east + other.east, south: @south + other.south }
}

// Lays out a chain of glides and climbs. Returns none if it doesn't fit on the map.
pub fn propose(edit rng: Rng, level: Level) -> Proposal? {
  claim if result is some(proposal) { proposal.columns.size == level.columns }

  wind = eastward(edit rng, level.drift)
  var chain: List<Offset> = [Offset { east: 0, south: 0 }]
  var end = chain[0]
  for i in 0..level.columns {
    // A glide meets a column above its foot, so the foot is set back upwind.
    upwind = Offset { east: -wind.east / 4, south: -wind.south / 4 }
    glide = if i == 0 { rng.between(470, 560) } else { rng.between(580, 660) }
    foot = end.plus(eastward(edit rng, glide)).plus(upwind)
    end = foot.plus(wind).plus(scatter(edit rng, level.scatter))
    chain.extend([foot, end])
  }

  chain.push(end.plus(eastward(edit rng, rng.between(680, 780))))
  places = try centered(chain)
  columns = List.filled_by(level.columns, i => Column {
    foot: clear_of_hedges(places[2 * i + 1]),
    top: places[2 * i + 2],
  })

  Proposal { course: Course { start: places[0], goal: places[places.size - 1] }, wind, columns }
}

// The columns' own fields and some decoys, in an order that doesn't tell them apart.
pub fn Proposal.bare_fields(self, edit rng: Rng, decoys: Size) -> List<Field> {
  claim result.size == @columns.size + decoys and is_in_map_order(result)
  claim every column in @columns { result.has(field_at(column.foot)) }

  var bare = @columns.map(column => field_at(column.foot))
  ends = [field_at(@course.start), field_at(@course.goal)]
  wanted = bare.size + decoys
  while bare.size < wanted {
    field = Field { across: rng.between(2, fields_across - 3), down: rng.below(fields_down) }
    if not bare.has(field) and not ends.has(field) { bare.push(field) }
  }

  bare.sorted_by(field => (field.across, field.down))
}

// An offset of this length, in any direction that isn't westward.
fn eastward(edit rng: Rng, length: Int) -> Offset {
  south = rng.between(-length, length)
  Offset { east: (length * length - south * south).isqrt(), south }
}

fn scatter(edit rng: Rng, most: Int) -> Offset {
  Offset { east: rng.between(-most, most), south: rng.between(-most, most) }
}

fn centered(chain: [Offset]) -> List<Point>? {
  east = try centering_shift(chain.map(offset => offset.east), map_width / meter)
  south = try centering_shift(chain.map(offset => offset.south), map_depth / meter)
  chain.map(offset => at_meters(offset.east + east, offset.south + south))
}

fn centering_shift(values: [Int], room: Int) -> Int? {
  (low, high) = (try values.min(), try values.max())
  if high - low > room - 2 * margin { return none }
  (room - low - high) / 2
}
