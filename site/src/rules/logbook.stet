// The logs that the player can read back. They hold only what a glider's instruments showed, and
// only as much of that as has been watched.
import ./flight { Fix, Glider }
import ./round { Round, Trail }

// The scout's log has a trail for each time that it was released. A launch's has just one.
pub data Log { glider: Glider, trails: List<Trail> }

// A second of a log. Flights count from 0, and ticks from 1 after each release.
pub data Second { flight: Size, tick: Size }
pub Second is Ordered

pub type Way = earlier | later

// A log's number is 0 for the scout's, and otherwise that of its launch.
pub const scout_log = 0

// The log that a glider last wrote in.
pub fn latest_log(round: Round, glider: Glider) -> Size {
  claim result == if glider == :scout { 0 } else { round.launch_count() }

  if glider == :mail { round.launch_count() } else { scout_log }
}

// Every log of the round, by its number. If a flight is being played, it's the last one in the log
// `playing`, and is cut off after the ticks that have been shown.
pub fn watched_logs(round: Round, playing: Size, ticks_shown: Size?) -> List<Log> {
  require playing <= round.launch_count()

  var logs = [Log { glider: :scout, trails: round.scout_trails() }]
    + round.mail_trails().map(trail => Log { glider: :mail, trails: [trail] })
  if ticks_shown is some(ticks) {
    edit trails = logs[playing].trails
    trails[trails.size - 1].fixes.truncate(ticks + 1)
  }

  logs
}

pub fn Log.has(self, second: Second) -> Bool {
  second.flight < @trails.size and 1 <= second.tick < @trails[second.flight].fixes.size
}

// What was logged at the end of a second.
pub fn Log.fix_at(self, second: Second) -> Fix {
  require @has(second)

  @trails[second.flight].fixes[second.tick]
}

// Every second, in the order that it was flown.
pub fn Log.seconds(self) -> List<Second> {
  var seconds = List<Second>()
  for flight, trail in @trails {
    for tick in 1..trail.fixes.size { seconds.push(Second { flight, tick }) }
  }

  seconds
}

// Where a step takes the mark. It stops at the log's ends, and with no mark it takes the first
// second.
pub fn Log.step(self, mark: Second?, way: Way) -> Second? {
  seconds = @seconds()
  from = mark else return seconds.first()
  match way {
    :earlier => seconds.last_where(second => second < from) else from
    :later => seconds.first_where(second => second > from) else from
  }
}
