// One round of the puzzle: the scout's legs, and then up to three launches of the mail glider. The
// landscape and the flights are private, so the page can't show the true air before it's over.
import ./air { Air, Column }
import ./flight { Fix, Flight, Glider, Lag, release_height }
import ./landscape { Briefing, Landscape }
import ./leg { longest_leg, path_along, shortest_leg }
import ./point { Point }

part round_proofs

pub const most_launches = 3

pub type Outcome = open | delivered | lost

// What one glider logged between its release and now, and what its gauge went on to show if it
// has landed.
pub data Trail { fixes: List<Fix>, run_on: List<Int> = [] }

pub data Secret { air: Air, lag: Lag }

pub type Round {
  landscape: Landscape,
  // The scout has a new flight each time it's winched up from a field.
  scouting: List<Flight>,
  launches: List<Flight> = [],
  // The sketch that the latest launch trusted.
  pub readonly launched_sketch: List<Column> = [],
  pub readonly legs_left: Size,
  pub readonly outcome: Outcome = :open,
}
  claim @scouting.size > 0 and @launches.size <= most_launches
  claim if @outcome == :open { @launches.size < most_launches }
  // Every flight of the round is through the true air, and has the same lag.
  claim every flight in @scouting {
    identical(flight.air, @landscape.air) and flight.lag == @landscape.lag
  }
  claim every launch in @launches {
    identical(launch.air, @landscape.air) and launch.lag == @landscape.lag
  }
  // The scout sets out from the start. It's only winched up once it's on the ground, where it lies.
  claim every flight in @scouting { flight.glider == :scout }
  claim @scouting[0].fixes[0].place == @landscape.briefing.course.start
  claim every i in 1..@scouting.size {
    landing = @scouting[i - 1].latest()
    landing.height == 0 and @scouting[i].fixes[0].place == landing.place
  }
  // However the legs are drawn, the scout gets no more time in the air than its level allows.
  claim @scouting.sum(flight => flight.fixes.size - 1)
    <= (@landscape.briefing.level.legs - @legs_left) * longest_leg
  // Every launch is of the mail glider, from the start.
  claim every launch in @launches {
    launch.glider == :mail and launch.fixes[0].place == @landscape.briefing.course.start
  }
  // The latest launch flew on the sketch that's kept, and no launch before it reached the goal.
  claim if @launches.last() is some(latest) {
    sketch = Air { columns: @launched_sketch, radius: @landscape.air.radius }
    latest == @landscape.briefing.course.fly(sketch, @landscape.air, @landscape.lag)
  }
  claim every i in 0..@launches.size - 1 {
    not @landscape.briefing.course.is_completed_by(@launches[i])
  }
  // No move changes the landscape, and none changes anything once the round is over.
  claim every method { identical(@landscape, old @landscape) }
  claim every method { old @outcome == :open or identical(self, old self) }
  // The round is won if, and only if, a mail glider has reached the goal in the air.
  claim (@outcome == :delivered)
    == any launch in @launches { @landscape.briefing.course.is_completed_by(launch) }

pub fn Round.new(landscape: Landscape) -> Round {
  claim identical(result.landscape, landscape) and result.outcome == :open
  claim result.legs_left == landscape.briefing.level.legs and result.launches.is_empty()

  scout = Flight(landscape.air, landscape.lag, :scout, landscape.briefing.course.start)
  Round { landscape, scouting: [scout], legs_left: landscape.briefing.level.legs }
}

pub fn Round.briefing(self) -> Briefing { @landscape.briefing }

pub fn Round.scout(self) -> Fix {
  claim result == @scouting.last()?.fixes.last()

  @scouting[@scouting.size - 1].latest()
}

pub fn Round.scout_trails(self) -> List<Trail> {
  claim result.size == @scouting.size
  claim every i in 0..result.size { result[i].fixes == @scouting[i].fixes }
  claim every i in 0..result.size { result[i].run_on == @scouting[i].run_on() }

  @scouting.map(flight => Trail { fixes: flight.fixes, run_on: flight.run_on() })
}

pub fn Round.launch_count(self) -> Size {
  claim result == @launches.size

  @launches.size
}

pub fn Round.mail_trails(self) -> List<Trail> {
  claim result.size == @launches.size
  claim every i in 0..result.size { result[i].fixes == @launches[i].fixes }
  claim every i in 0..result.size { result[i].run_on == @launches[i].run_on() }

  @launches.map(flight => Trail { fixes: flight.fixes, run_on: flight.run_on() })
}

// The lag, on a level that gives it away.
pub fn Round.told_lag(self) -> Lag? {
  claim result == if @landscape.briefing.level == :first { some(@landscape.lag) } else { none }

  if @landscape.briefing.level.tells_lag { @landscape.lag } else { none }
}

pub fn Round.secret(self) -> Secret? {
  claim (result is none) == (@outcome == :open)
  claim if result is some(truth) { truth.air == @landscape.air and truth.lag == @landscape.lag }

  if @outcome == :open { return none }
  Secret { air: @landscape.air, lag: @landscape.lag }
}

// The air as it would be if these were its columns.
pub fn Round.imagine(self, columns: [Column]) -> Air {
  claim result.columns == columns and result.radius == @landscape.air.radius

  Air { columns: columns.list(), radius: @landscape.air.radius }
}

pub fn Round.can_scout(self) -> Bool { @outcome == :open and @legs_left > 0 }

// Flies the scout along a drawn line, and returns whether it did. A scout that has landed is first
// winched up where it lies, which uses an extra leg.
pub fn Round.fly_leg(edit self, line: [Point]) -> Bool {
  claim terminates
  claim never panics

  claim identical(self, Round { ..old self, scouting: @scouting, legs_left: @legs_left })
  spec leg = path_along(old @scout().place, line)
  claim result == (old @outcome == :open and old @legs_left > 0 and leg.size >= shortest_leg)
  claim if not result { identical(self, old self) }

  // The winch is used if, and only if, the scout is on the ground.
  spec winches = if old @scout().height == 0 { 1 } else { 0 }
  claim if result { @scouting.size == (old @scouting).size + winches }
  claim if result { @legs_left == max(0, old @legs_left - 1 - winches) }

  // Nothing that was logged before the leg changes.
  spec current = (old @scouting).size - 1 + winches
  spec start = if winches == 1 { 1 } else { (old @scouting)[current].fixes.size }
  claim if result { @scouting[..current] == (old @scouting)[..current] }
  claim if winches == 0 {
    @scouting[current].fixes[..start] == (old @scouting)[current].fixes
  }

  // The scout flies every tick of the leg, unless it lands first.
  claim if result {
    log = @scouting[current].fixes
    start < log.size <= start + leg.size
      and (log.size == start + leg.size or @scout().height == 0)
      and every tick in start..log.size { log[tick].place == leg[tick - start] }
  }

  // A leg that finds no lift costs height: the scout's sink for every tick, or all that's left.
  spec from_height = if winches == 1 { release_height } else { old @scout().height }
  claim if result and @scouting[current].finds_no_lift_from(start) {
    @scout().height == max(0, from_height - leg.size * Glider.scout.sink)
      and @scout().height < from_height
  }

  from = @scout().place
  path = path_along(from, line)
  if not @can_scout() or path.size < shortest_leg { return false }

  if @scout().height == 0 {
    @scouting.push(Flight(@landscape.air, @landscape.lag, :scout, from))
    if @legs_left > 1 { @legs_left -= 1 }
  }

  @scouting[@scouting.size - 1].follow(path)
  @legs_left -= 1
  true
}

pub fn Round.can_launch(self, columns: [Column]) -> Bool {
  @outcome == :open and columns.size == @landscape.briefing.level.columns
}

// Launches the mail glider on a sketch of every column, and returns whether it did.
pub fn Round.launch(edit self, columns: [Column]) -> Bool {
  claim terminates
  claim never panics

  claim identical(self, Round {
    ..old self,
    launches: @launches,
    launched_sketch: @launched_sketch,
    outcome: @outcome,
  })

  claim result == (old @outcome == :open and columns.size == @landscape.briefing.level.columns)
  claim if not result { identical(self, old self) }

  claim if result {
    course = @landscape.briefing.course
    @launches == old @launches + [course.fly(@imagine(columns), @landscape.air, @landscape.lag)]
  }

  claim if result { @launched_sketch == columns }

  // A miss only loses the round if it's the third.
  claim if result and @outcome != :delivered { (@outcome == :lost) == (@launches.size == 3) }

  // A sketch that's exactly the true columns always wins.
  claim if result and columns == @landscape.air.columns { @outcome == :delivered }

  if not @can_launch(columns) { return false }

  course = @landscape.briefing.course
  flight = course.fly(@imagine(columns), @landscape.air, @landscape.lag)
  has_arrived = course.is_completed_by(flight)
  @launches.push(flight)
  @launched_sketch = columns.list()
  if has_arrived {
    @outcome = :delivered
  } else if @launches.size == most_launches {
    @outcome = :lost
  }

  true
}

pub fn Round.give_up(edit self) {
  claim identical(self, Round { ..old self, outcome: @outcome })
  claim @outcome == if old @outcome == :delivered { :delivered } else { :lost }

  if @outcome == :open { @outcome = :lost }
}
