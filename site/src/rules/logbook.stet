// The logs that the player can read back. They hold only what a glider's instruments showed, and
// only as much of that as has been watched.
import ./flight { Fix, Glider }
import ./round { Round, Trail }

// The scout's log has a trail for each time that it was released. A launch's has just one.
pub data Log { glider: Glider, trails: List<Trail> }

// A second of a log. Flights count from 0, and ticks from 1 after each release.
pub data Second { flight: Size, tick: Size }
pub Second is Ordered

pub type Way = earlier | later

// A log's number is 0 for the scout's, and otherwise that of its launch.
pub const scout_log = 0

// The log that a glider last wrote in.
pub fn latest_log(round: Round, glider: Glider) -> Size {
  claim result == if glider == :scout { 0 } else { round.launch_count() }

  if glider == :mail { round.launch_count() } else { scout_log }
}

// Every log of the round, by its number. If a flight is being played, it's the last one in the log
// `playing`, and is cut off after the ticks that have been shown.
pub fn watched_logs(round: Round, playing: Size, ticks_shown: Size?) -> List<Log> {
  require playing <= round.launch_count()

  // There's a log for the scout and one for each launch, and each has all of its glider's flights.
  claim result.size == 1 + round.launch_count()
  claim result[0].glider == :scout and result[0].trails.size == round.scout_trails().size
  claim every number in 1..result.size {
    result[number].glider == :mail and result[number].trails.size == 1
  }

  // Each flight is just as it was flown, and the one that's playing has no second that's to come.
  // Its gauge only runs on once its last second has been shown.
  claim every number, log in result {
    every flight, trail in log.trails {
      flown = if number == 0 {
        round.scout_trails()[flight]
      } else {
        round.mail_trails()[number - 1]
      }

      if ticks_shown is some(shown) and number == playing and flight == log.trails.size - 1 {
        trail.fixes == flown.fixes[..min(shown + 1, flown.fixes.size)]
          and if shown + 1 < flown.fixes.size {
            trail.run_on.is_empty()
          } else {
            trail.run_on == flown.run_on
          }
      } else {
        trail == flown
      }
    }
  }

  var logs = [Log { glider: :scout, trails: round.scout_trails() }]
    + round.mail_trails().map(trail => Log { glider: :mail, trails: [trail] })
  if ticks_shown is some(ticks) {
    edit trails = logs[playing].trails
    edit trail = trails[trails.size - 1]
    if ticks + 1 < trail.fixes.size { trail.run_on.clear() }
    trail.fixes.truncate(ticks + 1)
  }

  logs
}

pub fn Log.has(self, second: Second) -> Bool {
  second.flight < @trails.size and 1 <= second.tick < @trails[second.flight].fixes.size
}

// What was logged at the end of a second.
pub fn Log.fix_at(self, second: Second) -> Fix {
  require @has(second)

  @trails[second.flight].fixes[second.tick]
}

// Every second, in the order that it was flown.
pub fn Log.seconds(self) -> List<Second> {
  claim every second: Second { result.has(second) == @has(second) }
  claim every j in 0..result.size {
    every i in 0..j { result[i] < result[j] }
  }

  var seconds = List<Second>()
  for flight, trail in @trails {
    for tick in 1..trail.fixes.size {
      invariant every second: Second {
        seconds.has(second) == (@has(second) and second < Second { flight, tick })
      }

      seconds.push(Second { flight, tick })
    }
  }

  seconds
}

// Where a step takes the mark. It stops at the log's ends, and with no mark it takes the first
// second.
pub fn Log.step(self, mark: Second?, way: Way) -> Second? {
  require if mark is some(from) { @has(from) }
  claim if result is some(to) {
    @has(to)
  } else {
    every second: Second { not @has(second) }
  }

  // It goes the right way, skips no second, and only stays put if there's none beyond.
  claim every second: Second {
    if @has(second) and result is some(to) {
      match (mark, way) {
        (none, _) => to <= second
        (some(from), :later) => from <= to and if from < second { from < to <= second }
        (some(from), :earlier) => to <= from and if second < from { second <= to < from }
      }
    }
  }

  seconds = @seconds()
  from = mark else return seconds.first()
  match way {
    :earlier => seconds.last_where(second => second < from) else from
    :later => seconds.first_where(second => second > from) else from
  }
}
