// A glider's flight, tick by tick. The brief's rules about height and the gauge are claims on the
// type Flight, so no code can make a flight that breaks them.
import ./air { Air, Height, Lift }
import ./point { Point, has_no_jumps, is_within_a_stride, meter }

pub const release_height = 150 * meter
pub const longest_lag = 8

// How many ticks late the gauge is.
pub type Lag = Int where 1 <= it <= longest_lag

// The sink is the height that a glider loses in a tick of still air.
pub table Glider | sink: Int {
  scout          | 240
  mail           | 480
}

// What's logged at the end of each tick. The gauge gives the height gained in a tick.
pub data Fix { place: Point, height: Height, gauge: Int }

pub type Flight {
  pub readonly air: Air,
  pub readonly lag: Lag,
  pub readonly glider: Glider,
  pub readonly fixes: List<Fix>,
}
  claim @fixes.size > 0 and @fixes[0].height == release_height
  // A glider never jumps, so it can't skip over a column, or save height by hurrying.
  claim every tick in 1..@fixes.size {
    is_within_a_stride(@fixes[tick - 1].place, @fixes[tick].place)
  }
  // Height follows the air along the path, at once, until the glider meets the ground.
  claim every tick in 1..@fixes.size {
    before = @fixes[tick - 1].height
    lift = @air.lift_at(@fixes[tick].place, before)
    before > 0 and @fixes[tick].height == max(0, before + lift - @glider.sink)
  }
  // The gauge shows the climb of exactly `lag` ticks ago. Until there is one, it shows still air.
  claim every tick in 0..@fixes.size {
    @fixes[tick].gauge
      == if tick > @lag {
        @fixes[tick - @lag].height - @fixes[tick - @lag - 1].height
      } else {
        -@glider.sink
      }
  }

pub fn Flight.new(air: Air, lag: Lag, glider: Glider, from: Point) -> Flight {
  release = Fix { place: from, height: release_height, gauge: -glider.sink }
  Flight { air, lag, glider, fixes: [release] }
}

pub fn Flight.latest(self) -> Fix { @fixes[@fixes.size - 1] }

pub fn Flight.has_landed(self) -> Bool { @latest().height == 0 }

// What the gauge goes on to show after a landing, for as many ticks as it could be late. Their
// number is the same whatever the lag, so it doesn't give that away.
pub fn Flight.run_on(self) -> List<Int> {
  claim result.size == if @latest().height == 0 { longest_lag } else { 0 }

  // It's as late as ever. The ground cuts the last tick's fall short, but not the rate of it.
  spec last = @fixes.size - 1
  claim every waited, reading in result {
    felt = last + 1 + waited - @lag
    if 1 <= felt < last {
      reading == @fixes[felt].height - @fixes[felt - 1].height
    } else if felt == last {
      reading == @air.lift_at(@fixes[last].place, @fixes[last - 1].height) - @glider.sink
    } else {
      reading == -@glider.sink
    }
  }

  if not @has_landed() { return [] }
  List.filled_by(longest_lag, waited => @lift_on(@fixes.size + waited - @lag) - @glider.sink)
}

// The lift that was met on a tick. There's none before the release, or after the flight.
fn Flight.lift_on(self, tick: Int) -> Lift {
  if 1 <= tick < @fixes.size {
    @air.lift_at(@fixes[tick].place, @fixes[tick - 1].height)
  } else {
    0
  }
}

pub spec fn Flight.finds_no_lift_from(self, start: Int) -> Bool {
  every tick in max(1, start)..@fixes.size {
    @air.lift_at(@fixes[tick].place, @fixes[tick - 1].height) == 0
  }
}

// Flies for one tick, which ends at the given place. A glider that has landed stays where it is.
pub fn Flight.advance(edit self, place: Point) {
  spec now = (old @fixes)[(old @fixes).size - 1]
  proved require now.height == 0 or is_within_a_stride(now.place, place)

  if @has_landed() { return }

  before = @latest().height
  height = max(0, before + @air.lift_at(place, before) - @glider.sink)
  felt = @fixes.size - @lag
  gauge = if felt > 0 { @fixes[felt].height - @fixes[felt - 1].height } else { -@glider.sink }
  @fixes.push(Fix { place, height, gauge })
}

// Flies through each place in turn, or as many as it reaches before it lands.
pub fn Flight.follow(edit self, path: [Point]) {
  proved require has_no_jumps(@fixes[@fixes.size - 1].place, path)
  spec start = (old @fixes).size
  claim identical(self, Flight { ..old self, fixes: @fixes })
  claim start <= @fixes.size <= start + path.size
  claim @fixes.size == start + path.size or @has_landed()
  claim @fixes[..start] == old @fixes
  claim every tick in start..@fixes.size { @fixes[tick].place == path[tick - start] }

  // A leg that finds no lift costs the whole of the glider's sink, for every tick of it.
  claim if @finds_no_lift_from(start) {
    @latest().height == max(0, old @latest().height - path.size * @glider.sink)
  }

  for place in path { @advance(place) }
}

// Height never comes from nowhere. A glider only holds its height while it's inside a column.
pub proof fn climbs_only_in_a_column(flight: Flight, tick: Size) {
  require 1 <= tick < flight.fixes.size

  spec before = flight.fixes[tick - 1]
  spec after = flight.fixes[tick]
  claim after.height < before.height or any column in flight.air.columns {
    after.place.squared_distance(column.center_at(before.height))
      < flight.air.radius * flight.air.radius
  }
}
